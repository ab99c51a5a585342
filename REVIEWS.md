# Reviews

## 2027-01-08, at 97d4547

I added the package to a separate program, and ran the README's four examples and the demo. I compared 360,000 random calls of the regulator and 8,000 small simulations with a second model, and all agreed. They included ties, budgets of 0, protected cores, counts past the limit, the largest bookings, and early finishes beside paused cores. Comparisons with no cores, 100 days, and the largest rates, periods and frames didn't panic. Then I varied the pool, the loan size and the number of equal renders, and tried the gaps that README.md and NOTES.md name.

### Bug: one of several equal renders can borrow far less than the others, for good

Each run simulates 10 s, with a bus of 400 and periods of 1 ms. Cores 1 to 3 are identical renders, with a rate of 300. No core is protected.

| Policy | Core 0 | Each render's budget | Loan size | What the renders borrowed |
|-|-|-:|-:|-|
| sharing | idle, with a budget of 10,100 | 0 | 10,000 | 49,984,519, **1,016,508** and 49,978,781 |
| sharing | idle, with a budget of 11,000 | 0 or 40,000 | 10,000 | 49,985,500, **10,002,883** and 49,989,625 |
| booking | the demo's playback, with a budget of 150,000 | 40,000 | 140,000 | 353,920,000, **50,550,000** and 353,780,000 |

They should borrow about the same: some 33.7, 36.7 and 252.8 million each. README.md says that "the line evens out equal renders". The owner asked for that in b745b67, because a picture is finished only when its slowest render is. In the first run, core 2 does a 49th of the work that each of the others does. Time doesn't mend it: with no budgets, the second run's ratio is still 5 to 1 after 100 s. It also happens with 5 and 7 renders.

The program does follow that ticket's rule for ordering the line, so the rule and the promise disagree. The owner may have to say which gives way.

### For the owner to decide

These follow the rules as written, but could hurt a user.

1. **Neither protection nor booking keeps playback on time if another core donates.** Take the demo's first machine, give the renders a rate of 900, and add an idle core with a budget of 130,000 as core 1. The total is then just what the bus can carry. Fixed budgets have no late frames. With playback protected, or booking, or both, 60 of 240 are late. With neither, all 240 are, and the worst delay is 5.8 s. Should lending be limited while playback has work?
2. **A slightly faster render can take the whole pool.** Share as above, with an idle budget of 10,000, loans of 10,000, and two renders with budgets of 40,000. The one with a rate of 300 borrows 99,980,005, and the one with 290 borrows nothing. README.md says only that a faster one "may still borrow more".
3. **A paused core that has finished early still takes a loan.** The budgets are 30, 30 and 40, and loans are 10. Cores 1 and 2 overflow at their limits, and are paused. Core 1 finishes early at 30, and then core 0 at 20. Core 1 gets the 10, though it has no work, and core 2 stays paused. Should finishing early withdraw a paused core's request?
4. **Many early finishes beside paused cores can take longer than a period.** With half of the cores paused and the other half finishing early, a period's calls took 0.2 ms for 256 cores, 2.5 ms for 1,024 and 40 ms for 4,096.
5. **A protected core that finishes early gives up nothing,** which is the open question in NOTES.md. With budgets of 60 (protected) and 40, core 0 finishes at 25, and core 1 is still paused at 40.
6. **A core can be resumed with a limit below the count that it last gave.** The budgets are 60 and 40, and loans are 10. Core 1 overflows at 40 and is paused, and a second interrupt reports 55. Core 0 finishes early at 25, and core 1 is resumed with a limit of 50. Another overflow sets that right, but nothing warns the caller that the counter may already be past the new limit.

Short periods and large unused loans behave as README.md and NOTES.md say, and the owner has settled both.
