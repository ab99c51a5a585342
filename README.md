# bandwidth

This package is a memory bandwidth regulator, with a simulated machine to try it on.

Background renders can make playback stutter even from other cores, because all cores share the path to memory. The regulator gives each core a *budget* of memory accesses for each short *period*, and pauses a core that runs out. A core donates what it's predicted to leave unused to a *pool*, and the others borrow from that. A core that you mark as *protected* donates nothing, though it may borrow.

## Simulating a machine

Add the package to your program:

    stet add PATH_TO_THIS_FOLDER studio/bandwidth

Then put this in src/main.stet, and run it with `stet run src/main.stet`. The other examples run the same way.

```stet
import studio/bandwidth/comparison { compare }
import studio/bandwidth/simulation { Core, Playback, Scenario }

fn main() {
  // Rates and the bus's capacity are in accesses per microsecond.
  shot = Playback { rate: 150, frame_interval: 1s / 24, frame_sizes: [3_200_000, 2_000_000] }
  scenario = Scenario {
    bus_capacity: 400,
    period: 1ms,
    total: 270_000,  // The budgets have to add up to this.
    loan_size: 10_000,
    cores: [
      Core { task: :playback(shot), budget: 150_000, is_protected: false },
      Core { task: :render(900), budget: 120_000 },
    ],
  }

  Console.print("{compare(scenario, 10s)}")
}
```

That prints playback's delays, each core's accesses, loans, overflows and pauses, and what the renders gained. A frame's *delay* is how much later it finished than it would have with the machine to itself, and it's *late* if the next frame arrives first. The scenario runs under four policies:

- `unregulated` enforces nothing.
- `fixed` enforces the budgets, and lends nothing.
- `sharing` also lends what each core is predicted to leave unused.
- `booking` is sharing, but playback says ahead of each period what its frames need.

For the numbers themselves, call the result's `reports(policy)` or `render_gain(policy)`. To run just one policy, call `simulation.run(scenario, :sharing, 10s)`.

The model is simple. An overloaded bus slows all the running cores by the same factor, interrupts take no time, and there are no caches.

### The demo

Run `stet build demo/main.stet -o tmp/demo && tmp/demo` in this folder. One core plays 240 frames while three others render:

| Policy | Late frames | Worst delay | The renders' accesses |
|-|-:|-:|-:|
| Unregulated | 180 | 36.0 ms | 3,448 million |
| Fixed budgets | 0 | 6.1 ms | 1,200 million |
| Sharing | 0 | 7.7 ms | 2,005 million |
| Booking | 0 | 6.1 ms | 1,958 million |

On the demo's second machine, the budgets fill the bus:

| Policy | Late frames | Worst delay | The renders' accesses |
|-|-:|-:|-:|
| Fixed budgets | 0 | 17.6 ms | 2,500 million |
| Sharing | 120 | 30.0 ms | 3,337 million |
| Booking | 0 | 17.6 ms | 2,958 million |

## Driving the regulator yourself

Keep a counter of each core's accesses in the period. Each core has an account, and its *limit* is the count at which its counter should overflow. That's its budget, less what it has lent or has in the pool, plus what it has borrowed.

Call `on_overflow` when a core wants to go past its limit. The core takes back what's left of its own donation. Failing that, it borrows `loan_size`, or all of the pool if that's less. Failing that, it's paused.

Call `start_period` from your timer, with every core's count. Then reset each counter, set it to overflow at its account's limit, and resume each core whose account isn't paused. A core that was paused now has its whole budget. If that budget is 0, it stays paused until it gets a loan.

```stet
import studio/bandwidth { Regulator, Reservation }

fn main() {
  reservations = [Reservation { budget: 60 }, Reservation { budget: 40 }]
  var regulator = Regulator.new(100, reservations, loan_size: 20)

  // The timer fires. Core 0 made no accesses, so it donates half of its budget.
  regulator.start_period([0, 40])

  // Core 1 keeps reaching its limit.
  var count = regulator.accounts[1].limit()
  while regulator.on_overflow(1, count) is :run(more) { count += more }
  Console.print("core 1 is paused after {count} accesses")  // That's 70.
}
```

The regulator trusts your counts, and it's up to you to stop a core at its limit. It has no lock, so make one call at a time. If several cores overflow at once, call it for them in the order of `regulator.line`. The line favors the cores that have borrowed least of late, so that equal renders take turns at the pool.

### Booking ahead

Call `book` at any time, to say how many accesses a core wants in the next period to start. A booking covers only that period, and a later one replaces it.

```stet
import studio/bandwidth { Regulator, Reservation }

fn main() {
  reservations = [Reservation { budget: 60 }, Reservation { budget: 40 }]
  var regulator = Regulator.new(100, reservations, loan_size: 20)

  // Core 0 has a large frame coming, and core 1 will need little.
  regulator.book(0, 85)
  regulator.book(1, 10)
  regulator.start_period([0, 40])

  // Core 1 donated 30, and core 0 has already borrowed 25 of that.
  Console.print("{regulator.accounts.map(account => account.limit())}")  // That's [85, 10].
}
```

A core that books less than its budget donates the rest, unless it's protected or was paused. One that books more borrows exactly what it lacks as the period starts, or all of the pool if that's less. Falling short doesn't pause it. If it needs more later, it overflows like any other core.

### Finishing early

Call `finish_early` at any time, with the core's count, to say that it has run out of work. Then set each counter to overflow at its account's limit, and resume each core whose account isn't paused. The simulator doesn't use this call.

```stet
import studio/bandwidth { Regulator, Reservation }

fn main() {
  reservations = [Reservation { budget: 60 }, Reservation { budget: 40 }]
  var regulator = Regulator.new(100, reservations, loan_size: 10)

  // Core 0's frame came from the cache, after only 25 accesses.
  regulator.finish_early(0, 25)
  Console.print("the pool has {regulator.pool()}")  // That's 35.

  // So core 1 gets a loan, where it would have been paused.
  if regulator.on_overflow(1, 40) is :run(more) { Console.print("{more} more") }  // That's 10.
}
```

The core donates what's left of its own budget, unless it's protected, and paused cores borrow from that at once. If it has work again, it overflows as usual, and it may finish early again.

A core that's paused itself has nothing to give up, so it withdraws its request for a loan instead. It stays paused and borrows nothing for the rest of the period, unless it asks again by overflowing at or past its limit.

## What to watch for

- **Sharing can itself cause stutter,** as on the demo's second machine. Renders slow playback, so it uses less, donates more, and is slowed again. If playback can't afford to lose the rest of a period to a wrong prediction, have it book, or else protect it.
- **Loans from another core can crowd the bus and make playback late,** even if playback is protected or has booked. Protecting that donor stops it.
- **A paused render with no budget borrows ahead of the bookings, which can make frames late.** Playback that's too slow to use its budget makes room for what other playback books, but not for that loan. A budget of even 1 takes away the render's place ahead of the bookings.
- **A render that reaches its limit sooner, even by a microsecond, may take the whole pool.** The line only orders cores that ask at the same moment. A higher rate, a smaller budget or a leftover fraction of an access can cause that, and smaller loans help. Beside an idle budget of 20,000, renders with budgets of 40,000, 39,999 and 39,999 borrow 0, 100 and 100 million in 10 s if loans are 10,000. With loans of 100, they borrow 67 million each.
- **Short periods exaggerate simulated delays.** A core keeps its share of the bus for all of the microsecond in which it's paused or finishes a frame, so each pause can cost playback up to a microsecond that real hardware wouldn't. That's 10% of a 10 µs period, which is enough to make frames late, but only 0.1% of a 1 ms one.

## What's proved, and what's only tested

These are proved of the regulator, after any sequence of calls:

- A protected core lends nothing, cores borrow only what was donated, and the limits and the pool add up exactly to the total.
- A paused core has nothing left, and the pool is empty unless that core has withdrawn its request. It stays paused until it gets more, and has its whole budget in the next period.
- A core can use what it booked, up to its budget, unless it finishes early. It only starts a period with less than it booked if the pool is empty.
- Finishing early never lowers a core's limit below its count, or lowers another core's limit.
- A paused core with no budget doesn't wait for ever while others borrow, as long as it keeps asking. Its loan may be as little as one access.
- The four calls always finish and never panic, given a core that exists and a count for each core. Those arguments and the ranges of numbers are checked at run time. The compiler also checks that the calls don't allocate, though not again in an importer's program, or for JavaScript.

A simulation is proved to end, and to report as much borrowed as lent, with nothing lent by a protected core. If it's regulated, no core makes more accesses than it was granted.

These are only tested:

- The regulator's exact answers, including its predictions and who goes first in the line, are compared with a plain regulator that hands out single tokens.
- The simulator's timing, playback's bookings and the numbers in each report are compared with a plain simulation that visits every access. The gains and printed tables are compared with answers worked out by hand.
- Equal cores that ask at the same moments borrow about the same.
- The simulator doesn't panic, with numbers of any allowed size.

Nothing guarantees that playback is on time, or that renders share evenly, as the warnings above show. The fine print is beside the claims, mainly in bandwidth.stet, account.stet, proved.stet, machine.stet and simulation.stet. NOTES.md has the detailed rules.

## Speed

bench/main.stet measured these on a noisy machine.

| Work | Time |
|-|-|
| An overflow and its share of the timer, with 4 cores or 4,096 | 6 to 7 ns |
| A booking and its share of the timer | 8 ns |
| An early finish and its share of the timer | 12 ns |
| An early finish, with half of the cores paused | 27 ns with 4 cores, and 6 µs with 4,096 |
| The timer, with every core changing places in the line | 65 ns a core for 256 cores, 100 ns for 4,096 and 140 ns for 65,536 |
| Simulating an hour of 4 cores | 1.7 s |
| Simulating a minute of 64 cores | 4.5 s |

While any core is paused, an early finish may visit every core, and the next loan's search for donors starts again from the core that finished. The timer sorts the line, in n log n steps at worst. The simulator visits every core at each event, and every overflow is an event, so tiny loans are slow: a second of 4 cores with a `loan_size` of 1 took about 0.7 s.
