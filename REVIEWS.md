# Reviews

## 2027-01-08, at 97d4547

I added the package to a separate program, and ran the README's four examples and the demo. I compared 360,000 random calls of the regulator and 8,000 small simulations with a second model, and all agreed. They included ties, budgets of 0, protected cores, counts past the limit, the largest bookings, and early finishes beside paused cores. Comparisons with no cores, 100 days, and the largest rates, periods and frames didn't panic. Then I varied the pool, the loan size and the number of equal renders, and tried the gaps that README.md and NOTES.md name.

### Bug: one of several equal renders can borrow far less than the others, for good

Each run simulates 10 s, with a bus of 400 and periods of 1 ms. Cores 1 to 3 are identical renders, with a rate of 300. No core is protected.

| Policy | Core 0 | Each render's budget | Loan size | What the renders borrowed |
|-|-|-:|-:|-|
| sharing | idle, with a budget of 10,100 | 0 | 10,000 | 49,984,519, **1,016,508** and 49,978,781 |
| sharing | idle, with a budget of 11,000 | 0 or 40,000 | 10,000 | 49,985,500, **10,002,883** and 49,989,625 |
| booking | the demo's playback, with a budget of 150,000 | 40,000 | 140,000 | 353,920,000, **50,550,000** and 353,780,000 |

They should borrow about the same: some 33.7, 36.7 and 252.8 million each. README.md says that "the line evens out equal renders". The owner asked for that in b745b67, because a picture is finished only when its slowest render is. In the first run, core 2 does a 49th of the work that each of the others does. Time doesn't mend it: with no budgets, the second run's ratio is still 5 to 1 after 100 s. It also happens with 5 and 7 renders.

The program does follow that ticket's rule for ordering the line, so the rule and the promise disagree. The owner may have to say which gives way.

### For the owner to decide

These follow the rules as written, but could hurt a user.

1. **Neither protection nor booking keeps playback on time if another core donates.** Take the demo's first machine, give the renders a rate of 900, and add an idle core with a budget of 130,000 as core 1. The total is then just what the bus can carry. Fixed budgets have no late frames. With playback protected, or booking, or both, 60 of 240 are late. With neither, all 240 are, and the worst delay is 5.8 s. Should lending be limited while playback has work?
2. **A slightly faster render can take the whole pool.** Share as above, with an idle budget of 10,000, loans of 10,000, and two renders with budgets of 40,000. The one with a rate of 300 borrows 99,980,005, and the one with 290 borrows nothing. README.md says only that a faster one "may still borrow more".
3. **A paused core that has finished early still takes a loan.** The budgets are 30, 30 and 40, and loans are 10. Cores 1 and 2 overflow at their limits, and are paused. Core 1 finishes early at 30, and then core 0 at 20. Core 1 gets the 10, though it has no work, and core 2 stays paused. Should finishing early withdraw a paused core's request?
4. **Many early finishes beside paused cores can take longer than a period.** With half of the cores paused and the other half finishing early, a period's calls took 0.2 ms for 256 cores, 2.5 ms for 1,024 and 40 ms for 4,096.
5. **A protected core that finishes early gives up nothing,** which is the open question in NOTES.md. With budgets of 60 (protected) and 40, core 0 finishes at 25, and core 1 is still paused at 40.
6. **A core can be resumed with a limit below the count that it last gave.** The budgets are 60 and 40, and loans are 10. Core 1 overflows at 40 and is paused, and a second interrupt reports 55. Core 0 finishes early at 25, and core 1 is resumed with a limit of 50. Another overflow sets that right, but nothing warns the caller that the counter may already be past the new limit.

Short periods and large unused loans behave as README.md and NOTES.md say, and the owner has settled both.

## 2027-01-08, at 1400675

I found no new bug. The code hasn't changed since the review above, so its bug is still open. From a separate program, I tried what that review didn't:

- **One argument changed at a time,** in 3,000 random machines of realistic size, with up to 12 cores, under each policy. Adding an idle core with nothing to lend, or writing a frame pattern out three times, changed no other report. Nor did reversing the cores, where nothing is lent. Protecting every core matched fixed budgets, and budgets as large as the bus matched no regulation. A longer run never lowered a count, and unregulated playback alone had no delay.
- **Several playbacks at once,** in 10,000 random pairs and 250 sets of identical ones, and renders that differ only in budget.
- **Sizes and times.** I tried periods longer than a frame, a run of 0 s, and a bus too slow for playback alone. A trace of a million frames adds about 10 ms or less to a run. Sharing for 10 s took 0.9 s with 64 cores, and 19 s with 512.
- **Other builds.** JavaScript and development builds printed the same comparisons as a plain build, even with counts over 2^53. An importer's `stet release` and `stet prove deps` pass. Called from C, 5 million random calls on 64 cores allocated nothing, and the limits and the pool always added up to the total.

### For the owner to decide

These follow the rules as written, but could hurt a user. Each run simulates 10 s, with a bus of 400, periods of 1 ms and loans of 10,000 unless it says otherwise. No core is protected, and the cores are listed in order.

1. **One more access in its budget can cost a render all of its loans.** Take an idle core with a budget of 20,000, and three renders with a rate of 300 and budgets of 39,999. Under sharing or booking, each borrows about 66.7 million. Raise the first one's budget to 40,000, and they borrow **0**, 99,983,336 and 99,976,669. Splitting a total that doesn't divide evenly gives such budgets. Likewise, sharing on the demo's first machine with loans of 150,000, raising one render's budget to 41,000 cuts its accesses from 668 to 410 million. README.md warns only of a faster render. Should a core that was paused without a loan get an early one in the next period, as one with no budget does?
2. **Under booking, one of several identical playbacks can be favored for good.** Take three playbacks, each with a budget of 60,000, a rate of 150 and a frame of 3,600,000 every 41,666 µs, and then an idle core. With an idle budget of 90,000, they have 0, 0 and 1 late frames. With 91,000 they have **0, 120 and 120**, and after 100 s, 0, 1,200 and 1,200. Sharing has none late with either budget. Only renders are promised even turns, but whoever mends the bug above should try this too.
3. **Booking can starve a second playback, by keeping what the first can't use.** Both have a frame every 41,666 µs. The first has a budget of 90,000, a rate of 50 and frames of 1,500,000, so it can use at most 50,000 a period, yet it books all 90,000. The second has a budget of 30,000, a rate of 200 and frames of 3,000,000. Sharing has no late frames. Under booking, **all 240** of the second's are late, and its worst delay is 2.7 s. The first has no delay under either. README.md doesn't say that booking can be worse for playback than sharing. Should playback book more than its rate can use?
4. **The regulator can't go in a freestanding C library.** A caller that only makes a regulator for one core and reads its pool is refused by `stet build --lib c --freestanding`, because it allocates. README.md promises only that the later calls don't. That's enough for simulated cores, but matters if SPEC.md's "kernel regulator" is meant for a real kernel.
