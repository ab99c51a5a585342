# Notes

## Rules that must always hold
1. A protected core never has its budget lent away.
2. A core borrows only what others have donated, and each period's grants add up exactly to the configured total. A core's grant is its budget, less what it has lent, plus what it has borrowed.
3. A core with nothing left is paused, and stays paused until it gets more. No core is paused while it has anything left, nor while the pool has, unless it has withdrawn its request. Within a period, it's only resumed with a limit above every count that its overflows gave in that pause, and never while its request is withdrawn.
4. Whatever the others do, a core can use its whole budget in the period after it was paused, and can use what it booked, up to its budget. Only finishing early gives any of that up.
5. No core waits for ever while others borrow. A paused core with no budget gets a loan within twice as many periods that have a donation as there are cores, not counting those in which it finishes early.
6. The line always holds every core exactly once.
7. If a core starts a period with less than it booked, the pool is empty, and at most one core that didn't book has borrowed.
8. Under `booking`, playback with work is always allowed its budget, or its rate times the period if that's less.
9. Finishing early never lowers the core's limit below its count, and never lowers another core's limit.
10. The four calls always finish, and never panic or allocate, given a core that exists and a count for each core. They refuse anything else.

## Other rules

### Predictions and loans
- Each period, a core's prediction moves halfway toward an eighth above what it just used, up to its budget. If it outran the prediction, that becomes its whole budget.
- A booking, up to the budget, becomes the prediction instead, even for a protected core, and later predictions follow from that.
- A core that was paused at any time in a period is predicted to need its whole budget in the next, even if it booked, withdrew or was resumed.
- Only finishing early donates anything in the first period, and no donation or loan carries over from one period to the next.
- A core's `donation()` is the highest that what it has lent, plus what it has in the pool, has been in this period.
- Overflows are answered in the order of the calls, and nothing is held back for a core that hasn't asked or booked. One below the limit changes nothing.
- Every loan comes from the lowest-numbered donor first, and from as many donors as it takes.
- A loan isn't taken back. Booked or not, it counts in the line and the reports, even if it's never used.
- Accesses that slip past a limit come out of that period's loans, and the core gets the fewest whole loans that let it run. If the pool can't cover them, the core gets what there is and is paused. It owes nothing in a later period.
- As a period starts, loans follow its donations at once, in the new line's order, before a donor can take anything back. The first paused core with no budget gets one loan, even if it booked less, and that counts toward its booking. Then the bookings are filled. Then each other paused core with no budget gets one loan, unless it got something by booking.

### The line
- The line is at first in order of number. As each period starts, the overdue cores go first, in their old order. The others follow by tally, least first, and ties keep their order. It doesn't change within a period.
- A core's tally is at first 0. As each period starts, it loses a 1,024th of itself, with that loss rounded down, and then gains what the core borrowed in the last. Taking back a donation isn't borrowing.
- A core with no budget is passed over if it ends a period paused, having borrowed nothing, though that period had a donation. That's so even if it withdrew, or the donation was taken back. It's overdue once that has happened, since its last loan, as many times as there are cores.

### Finishing early
- The core donates its limit, less what it has borrowed, less its count, if that's more than 0. That includes what it was predicted to need, booked or was promised after a pause. It keeps its loans, and no prediction or booking changes.
- The paused cores that are asking then borrow in the line's order, with or without a budget. Each is served for the highest count that its overflows have given in this pause and this period.
- A paused core withdraws whatever count it gives, and even if it's protected. It then holds up nobody, and the next period treats it like any paused core.

### The simulator
- Under `booking`, every playback core books each period after the first, and no other core books. Its work is what its unfinished frames still need, counting those that arrive before the period ends. With no work it books 0. Otherwise it books its work, or its rate times the period if that's less, but at least its budget. A period that the run's end cuts short is booked as a whole one.
- Those bookings are over their budgets by some amount in all, counting protected playback's. The unprotected playbacks with work book less by up to that much and no more, lowest-numbered first, each down to its rate times the period at most.
- Cores that overflow in the same microsecond are served in the line's order. Each gets all that it needs for that microsecond before the next is served.
- A late frame holds up the next, and none is dropped.
- A frame that's unfinished when a run ends counts as late if it was due, and its delay so far counts toward the worst but not the mean.

### Sizes
- The limits come from the width of a counter: a total or a frame is under 2^48 accesses, a rate is at most 2^20 a microsecond, and a run is at most 100 days.
- Any period from 1 µs is accepted, and so is any booking from 0, even one that's more than the total.
