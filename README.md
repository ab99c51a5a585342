# bandwidth

A memory bandwidth regulator, and a simulated machine to try it on.

Background renders can make playback stutter even from other cores, because all cores share the path to memory. The regulator gives each core a budget of memory accesses for each short period, pauses a core that runs out, and lends out what the others are predicted to leave unused. A core that knows what it will need can book it ahead, and one that finishes early can give up the rest.

In the demo, one core plays 240 frames while three others render:

| Policy | Late frames | Worst delay | The renders' accesses |
|-|-:|-:|-:|
| Unregulated | 180 | 36.0 ms | 3,448 million |
| Fixed budgets | 0 | 6.1 ms | 1,200 million |
| Sharing | 0 | 7.7 ms | 2,005 million |
| Booking | 0 | 6.1 ms | 1,958 million |

With sharing, each of the three renders borrows 268 million. Equal renders take turns at the pool.

Sharing can itself cause stutter. Renders slow playback, so it uses less, donates more, and is slowed again. That happens on the demo's second machine, where the budgets fill the bus:

| Policy | Late frames | Worst delay | The renders' accesses |
|-|-:|-:|-:|
| Fixed budgets | 0 | 17.6 ms | 2,500 million |
| Sharing | 120 | 30.0 ms | 3,337 million |
| Booking | 0 | 17.6 ms | 2,958 million |

To run it, and to add the package to your own program:

    stet build demo/main.stet -o tmp/demo && tmp/demo
    stet add PATH_TO_THIS_FOLDER studio/bandwidth

## Simulating a machine

```stet
import studio/bandwidth/comparison { compare }
import studio/bandwidth/simulation { Core, Playback, Scenario }

fn main() {
  // Rates and the bus's capacity are in accesses per microsecond.
  shot = Playback { rate: 150, frame_interval: 1s / 24, frame_sizes: [3_200_000, 2_000_000] }
  scenario = Scenario {
    bus_capacity: 400,
    period: 1ms,
    total: 270_000,  // The budgets have to add up to this.
    loan_size: 10_000,
    cores: [
      Core { task: :playback(shot), budget: 150_000, is_protected: false },
      Core { task: :render(900), budget: 120_000 },
    ],
  }

  Console.print("{compare(scenario, 10s)}")
}
```

That prints playback's delays, each core's accesses, loans, overflows and pauses, and what sharing and booking gained. For the numbers themselves, call the result's `reports(policy)`, `render_gain()` for sharing and `render_gain(:booking)`, or `simulation.run(scenario, :sharing, 10s)` for one policy. A frame's delay is how much later it finished than it would have with the machine to itself.

The `booking` policy is sharing, with every playback core booking each period after the first. Its work is what its unfinished frames still need, counting those that arrive before the period ends. With no work it books 0. Otherwise it books its work, or its rate times the period if that's less, but at least its budget. If some playbacks book more than their budgets, the unprotected ones with work then book less, by up to that much in all, lowest-numbered first. Each goes down at most to its rate times the period, so it lends only what it can't use.

The model is simple. An overloaded bus slows all the running cores by the same factor, interrupts take no time, and there are no caches.

Time passes in whole microseconds, and a core keeps its share of the bus for all of the one in which it's paused or finishes a frame. So each pause can cost playback up to a microsecond that real hardware wouldn't. That's 0.1% of a 1 ms period, but 10% of a 10 µs one, which is enough to make frames late.

## Driving the regulator yourself

Keep a counter for each core. Call `on_overflow` when a core wants to go past its limit, and `start_period` from your timer. After that, reset each counter, and resume each core whose account isn't paused. The regulator has no lock, so make one call at a time. If several cores overflow at once, call it for them in the order of `regulator.line`, as the simulator does.

```stet
import studio/bandwidth { Regulator, Reservation }

fn main() {
  reservations = [Reservation { budget: 60 }, Reservation { budget: 40 }]
  var regulator = Regulator.new(100, reservations, loan_size: 20)

  // The timer fires. Core 0 made no accesses, so it donates half of its budget.
  regulator.start_period([0, 40])

  // Core 1 keeps reaching its limit.
  var count = regulator.accounts[1].limit()
  while regulator.on_overflow(1, count) is :run(more) { count += more }
  Console.print("core 1 is paused after {count} accesses")  // That's 70.
}
```

- **Prediction.** Each period, a core's prediction moves halfway toward an eighth above what it just used. If it outran the prediction or was paused, it gets its whole budget back.
- **Donation.** A core donates the rest of its budget to the pool, unless it's protected. If playback can't afford to lose the rest of a period to a wrong prediction, have it book, or else protect it.
- **Overflow.** The core takes back what's left of its own donation. Failing that it borrows `loan_size`, or all of the pool if that's less, and failing that it's paused. A loan comes from the lowest-numbered donor first, and from as many as it takes.
- **The line.** Cores that ask at the same moment are served in the line's order, and nothing is held back for one that hasn't asked or booked. As each period starts, the overdue cores go first, in their old order. The others follow by tally, least first, and ties keep their order.
- **Tallies** even out equal renders, and equal playbacks. A core's tally is at first 0. As each period starts it loses a 1,024th of itself, with that loss rounded down, and then gains what the core borrowed in the last.
- **Overdue cores.** A core with no budget is passed over if it ends a period paused, having borrowed nothing, though that period had a donation. It's overdue once that has happened, since its last loan, as many times as there are cores.
- **Resuming.** The next period resumes a paused core, unless another's early finish does so first. If its budget is 0, it gets one of the period's first loans, in the new line's order, or else stays paused.

## Choosing budgets and loans

- **A render that reaches its limit sooner, even by a microsecond, may take the whole pool.** The line only orders cores that ask at the same moment. A higher rate, a smaller budget or a leftover fraction of an access can cause that, and smaller loans help. Beside an idle budget of 20,000, renders with budgets of 40,000, 39,999 and 39,999 borrow 0, 100 and 100 million in 10 s if loans are 10,000. With loans of 100, they borrow 67 million each.
- **Loans from another core can crowd the bus and make playback late,** even if playback is protected or has booked. Protecting that donor stops it.
- **A paused render with no budget borrows ahead of the bookings, which can make frames late.** Slow playback makes room only for what's booked, and not for that loan. A budget of even 1 takes away the render's place ahead of the bookings.

## Booking ahead

Call `book` at any time, to say how many accesses a core wants in the next period to start. A later booking replaces it, and it covers only that period.

```stet
import studio/bandwidth { Regulator, Reservation }

fn main() {
  reservations = [Reservation { budget: 60 }, Reservation { budget: 40 }]
  var regulator = Regulator.new(100, reservations, loan_size: 20)

  // Core 0 has a large frame coming, and core 1 will need little.
  regulator.book(0, 85)
  regulator.book(1, 10)
  regulator.start_period([0, 40])

  // Core 1 donated 30, and core 0 has already borrowed 25 of that.
  Console.print("{regulator.accounts.map(account => account.limit())}")  // That's [85, 10].
}
```

- **Up to the budget,** the booking becomes the core's prediction, whatever it just used, so booking 0 donates everything. A core that was paused still has its whole budget, and a protected one still donates nothing.
- **Over the budget,** the core borrows exactly what it lacks as the period starts, or all of the pool if that's less. Falling short doesn't pause it.
- **The order** is the new line's. The first paused core with no budget gets its one loan, so that nobody waits for ever. Then the bookings are filled. Then each other paused core with no budget gets its loan, unless it got something by booking.
- **Within the period,** a core that booked too little takes back its donation, borrows or is paused, like any other.

## Finishing early

Call `finish_early` at any time, with the core's count of accesses in this period, to say that it has run out of work. After that, set each counter to overflow at its account's limit, and resume each core whose account isn't paused. The simulator doesn't use this.

```stet
import studio/bandwidth { Regulator, Reservation }

fn main() {
  reservations = [Reservation { budget: 60 }, Reservation { budget: 40 }]
  var regulator = Regulator.new(100, reservations, loan_size: 10)

  // Core 0's frame came from the cache, after only 25 accesses.
  regulator.finish_early(0, 25)
  Console.print("the pool has {regulator.pool()}")  // That's 35.

  // So core 1 gets a loan, where it would have been paused.
  if regulator.on_overflow(1, 40) is :run(more) { Console.print("{more} more") }  // That's 10.
}
```

- **The rest** is the core's limit, less what it has borrowed, less its count. That goes into the pool, and its limit falls by as much. If it's 0 or less, nothing changes. It includes what the core was predicted to need, booked or was promised after a pause. The core keeps any loan, and no prediction or booking changes.
- **A protected core gives up nothing,** since its budget is never lent. Nor does a paused core, which has nothing left.
- **A paused core withdraws its request** for the rest of the period. It stays paused, borrows nothing even if the pool has something, and holds up nobody behind it. If it overflows at or past its limit, it's asking again, and borrows or waits like any other. The next period treats it like any paused core.
- **Paused cores that are asking borrow at once,** in the line's order. Each is served for the highest count that its overflows have given in this pause and this period. One that's resumed still has its whole budget in the next period.
- **If the core has work again,** it overflows as usual, and takes back what's left, borrows or is paused. It may finish early again.
- **Its `donation()`** is the highest that what it has lent, plus what it has in the pool, has been in this period.

## What's proved

A core's *grant* is its budget, less what it has lent, plus what it has borrowed. Its *limit* is its grant, less what it still has in the pool.

The proofs are about what each core is allowed to do. The regulator trusts the counts that it's given, and it's up to the caller to stop a core at its limit. Two things aren't proved, and don't always hold (see "Choosing budgets and loans"):

- **That playback is on time.** Even if it's protected or has booked, renders that borrow from another core can crowd the bus and make its frames late.
- **That equal renders borrow about the same.** Only the line's order, and the wait of a core with no budget, are proved.

### The regulator

These hold after any sequence of calls.

**Budgets and donations**

- A protected core lends nothing, and is always allowed its whole budget.
- What's borrowed equals what's lent. No core lends more than its predicted leftovers, plus what it gave up by finishing early.
- The cores' grants add up exactly to the total. So do their limits plus `pool()`.
- The first period starts with nothing donated. Each later one starts with all of the unprotected cores' predicted leftovers donated.
- A core's `donation()` is the most that it has had lent and in the pool together, in this period.

**Overflows and pauses**

- A core is never told to run past its grant.
- A core is paused only when it has used its grant, and the pool is empty for as long as it's asking. It stays paused until it gets more, from a new period, from another core's early finish, or by asking again after it withdrew.
- Within a period, it's only resumed with a limit above every count that its overflows gave in that pause (proved.stet).
- An overflow below the limit changes nothing. No overflow lowers the core's own limit, or changes another core's limit or any prediction.
- A core that overflows takes back what's left of its own donation before it borrows. It borrows whole loans, unless it empties the pool, and those never put its limit more than `loan_size` past its count, or its highest count if it was paused.
- Within a period, loans come from the lowest-numbered donor first.

**A new period**

- A core that was paused starts the next period with its whole budget, even if it was resumed before then.
- A core that hasn't booked starts with at least what it just used, up to its budget.
- If a core neither booked nor was paused, light use lowers its prediction: by at least half if it made no accesses, and by at least a fifth if it made up to half as many as predicted.
- No loan carries over, and only a paused core with no budget can stay paused.
- A core that hasn't booked starts with a loan only if it was paused with no budget, and no core ahead of it in the line stays paused. The loan is `loan_size`, and can only be less if the pool ends up empty.

**Booking**

- A booking changes no account and no other core's booking, and is used up as the next period starts. Up to the budget it's then the core's prediction, unless the core was paused.
- A core is allowed what it booked, up to its budget, whatever the other cores do, unless it finishes early itself (proved.stet).
- As a period starts, a core borrows no more than it booked over its budget. A paused core with no budget may get one loan, if that's more.
- If a core starts with less than it booked, the pool is empty, and at most one core that didn't book has borrowed. No core behind it in the line has borrowed, except that a paused core with no budget may have one loan.

**Finishing early**

- The core donates exactly the rest of its own budget, and its limit falls by as much. If it's paused, it only withdraws its request. Otherwise, if it has no rest or is protected, nothing changes.
- That never lowers its limit below its count, lowers another core's limit, or changes a prediction or a booking.
- A core that has withdrawn stays paused and borrows nothing for the rest of the period, unless it overflows at or past its limit (proved.stet). Then it's asking again. Nothing but its own early finish withdraws a core's request.
- Only paused cores that are asking borrow during the call, and none of those stays paused unless the pool is empty. None borrows while one that's ahead of it in the line is left asking.
- Each gets the fewest whole loans that take it past the highest count of its pause. If the pool ends up empty, the exact amounts are only tested.

**The line**

- The line holds every core exactly once, at first in order of number. Each period starts with it sorted, with the overdue cores first and the others by tally, and with overdue cores and ties in their old order. It doesn't change within a period. The tallies' formula, and exactly when a core is overdue, are only tested.
- A paused core with no budget doesn't wait for ever while others borrow. With n cores, it gets a loan within 2n later periods that have a donation, even one from an early finish, whatever the other cores do or book (proved.stet). Periods in which it finishes early itself don't count. If the pool runs out, that loan may be as little as one access.

**Time and panics**

- `start_period`, `on_overflow`, `book` and `finish_early` always finish and never panic, given a core that exists and a count for each core. Those arguments and the ranges of numbers are checked at run time.
- The compiler checks that they don't allocate, though not again in an importer's program, or for JavaScript.
- An overflow draws on donors no more times than there are cores, whatever the count and the loan size. There's no other proved limit on a call's time.

### The simulator

These hold for the simulated machine, with any number of cores, in every period of a regulated run:

- The regulator has the scenario's budgets, protected marks and loan size. With fixed budgets, every core is protected.
- Each core has the limit that the regulator gave it, and is paused exactly when the regulator says so.
- No core makes more accesses than its grant, and together they make no more than the total.
- A core is paused only when it has used its grant and the pool is empty. It then makes no accesses until the next period, when it has its whole budget.
- Under `booking`, playback with work is allowed its budget, or its rate times the period if that's less, and lends none of that. Working out when it has work, and how much to book, is only tested.

And these hold for the results:

- `run` and `compare` refuse a scenario exactly when its budgets don't add up to its total, and `run` never loops forever.
- A protected core's report shows nothing lent, and the reports show as much borrowed as lent.
- In a regulated run, no core's reported accesses exceed its budget for each period begun, plus what it borrowed, less what it lent. Together they don't exceed the total for each period begun.
- A comparison holds each policy's own run, and `render_accesses` adds up every render and nothing else.

The proofs about the machine and the results cover calls that return. The simulator's arithmetic is checked at run time, and isn't proved never to panic. They also say nothing of how fast a core runs, so only the tests would notice a bus that served too little.

## What's only tested

- The exact formulas for predictions and tallies, when a core is overdue, which donors lend as a period starts, the exact loans of paused cores when there are bookings or the pool runs out, and the regulator's answers as a whole, are compared with a regulator that hands out single tokens.
- The bus's shares, the timing of events, the order in which simulated cores are served, playback's bookings and delays, and the exact numbers in each report, loans included, are compared with a simulation that visits every access, on up to 70 cores. A run of 300 cores is compared with answers worked out by hand.
- Equal cores that borrow from an idle one, by overflowing together or by booking, end up no further apart than one loan, plus a 1,024th of a loan for each period. That's checked for up to 8 of them, with random pools, budgets and loan sizes. Equal renders or playbacks are also checked on seven simulated machines, with up to 31 renders.
- Under `booking`, if every core has a budget, no playback starts a booked period with less than it needs while an unprotected one has more than its rate can use.
- Runs with numbers of every allowed size don't panic, carry more than the bus can, or report a negative delay. An unregulated run has no pauses or loans.
- `render_gain`, its percentage and the printed tables are compared with answers worked out by hand.

## Speed

bench/main.stet measured 7 to 11 ns for an overflow and its share of the timer, with 4 cores or 4,096, on a noisy machine. A booking and its share of the timer took about 9 ns, and an early finish and its share about 13 ns. Once a core has found the pool empty, the next early finish visits every core to serve the paused ones, which took about 30 ns with 4 cores and 13 µs with 4,096. The next loan's search for donors also starts again from the core that finished. The timer sorts the line, in n log n steps at worst. With every core changing places, it took about 65 ns a core for 256 cores, 100 ns for 4,096 and 140 ns for 65,536. The simulator jumps from event to event, and visits every core at each. It ran an hour of 4 cores in about 1.7 s, and a minute of 64 cores in about 4.5 s. It simulates every overflow, so tiny loans are slow: a second of 4 cores with a `loan_size` of 1 took about 0.7 s.
