# Notes

## Rules that must always hold
1. A protected core never has its budget lent away.
2. A core borrows only what others have donated.
3. A core with nothing left is paused, and stays paused until it gets more.
4. Each period's grants add up exactly to the configured total.
5. No core is paused while it has anything left, nor while the pool has, unless it has withdrawn its request.
6. A core that was paused has its whole budget in the next period, so a wrong prediction can't starve it. Only finishing early in that period gives any of it up.
7. No core waits for ever while others borrow. A paused core with no budget gets a loan within twice as many periods that have a donation as there are cores, not counting those in which it finishes early.
8. The line always holds every core exactly once.
9. A core can always use what it booked, up to its budget, whatever the others do, unless it gives that up by finishing early.
10. If a core starts a period with less than it booked, the pool is empty, and at most one core that didn't book has borrowed.
11. Under `booking`, playback with work is always allowed its budget, or its rate times the period if that's less.
12. Finishing early never lowers the core's limit below its count, and never lowers another core's limit.
13. The handlers, booking and finishing early always finish, and never panic or allocate, given a core that exists.
14. Within a period, a core is only resumed with a limit above every count that its overflows gave in that pause, and never while its request is withdrawn.

## Other rules
- Protection is a mark that the user sets on any core, playback or not. A protected core may borrow.
- Budgets that don't add up to the total are refused.
- Any period from 1 µs is accepted.
- Only finishing early donates anything in the first period, and no donation or loan carries over from one period to the next.
- The cores stand in a line, at first in order of number. As each period starts, the overdue cores go first, in their old order. The others follow by tally, least first, and ties keep their order. The line doesn't change within a period.
- A core's tally is at first 0. As each period starts, it loses a 1,024th of itself, with that loss rounded down, and then gains what the core borrowed in the last. Taking back a donation isn't borrowing.
- A core with no budget is passed over if it ends a period paused, having borrowed nothing, though that period had a donation, even one that was taken back. It's overdue once that has happened, since its last loan, as many times as there are cores.
- Overflows are answered in the order of the calls, and nothing is held back for a core that hasn't asked or booked. A caller can read the line, to serve simultaneous interrupts in its order.
- A loan that wasn't booked is the whole loan size, or all of the pool if that's less. Every loan comes from the lowest-numbered donor first, and from as many donors as it takes.
- As a period starts, loans follow its donations at once, in the new line's order, even before a donor can take anything back: one for the first paused core with no budget, then the bookings, and then one for each other paused core with no budget that got nothing by booking.
- A booking is any number from 0, even more than the total. It covers only the next period to start, and a later one replaces it. A core that doesn't exist is refused.
- The booking, up to the budget, becomes the core's prediction, and later predictions follow from that. A core that was paused is predicted to need its whole budget, whatever it booked. A protected core's prediction follows its booking, though it donates nothing.
- A core that booked more than its budget borrows exactly what its limit lacks, or all of the pool if that's less. That counts in the line and the reports. Falling short doesn't pause it.
- The first paused core with no budget gets its one loan even if it booked less, and that loan counts toward its booking.
- A core may finish early at any time, and more than once. It donates its limit, less what it has borrowed, less its count, if that's more than 0. That includes what it was predicted to need, booked or was promised after a pause. It keeps its loans, and no prediction or booking changes. A core that doesn't exist is refused.
- A protected core that finishes early gives up nothing (rule 1). Nor does a paused one, whatever count it gives, since its overflow showed that it had nothing left (rule 3).
- A paused core that finishes early, protected or not, withdraws its request for the rest of that period. It stays paused, borrows nothing and holds up nobody. If it overflows at or past its limit, it's asking again, in the same pause. It can still be passed over, and the next period treats it like any paused core.
- When a core gives something up, the paused cores that are asking borrow at once (rule 5), in the line's order, with or without a budget, and even before the donor can take anything back. Each is served for the highest count that its overflows have given in this pause. A new period forgets that count.
- A core that's resumed within a period still counts as paused in it, and so has its whole budget in the next (rule 6).
- A core's reported donation is the highest that what it has lent, plus what it has in the pool, has been in this period.
- Under `booking`, every playback core books each period after the first, and no other core books. Its work is what its unfinished frames still need, counting those that arrive before the period ends. With no work it books 0. Otherwise it books its work, or its rate times the period if that's less, but at least its budget. A period that the run's end cuts short is booked as a whole one.
- Those bookings are over their budgets by some amount in all, counting protected playback's. The unprotected playbacks with work then book less by up to that much, lowest-numbered first, each down to its rate times the period at most.
- Accesses that slip past a limit come out of that period's loans, and the core gets the fewest that let it run. If the pool can't cover them, the core gets what there is and is paused. It owes nothing in a later period.
- Simulated cores that overflow in the same microsecond are served in the line's order. Each gets all that it needs for that microsecond before the next is served.
- A loan isn't taken back, however large it is. It's reported as borrowed and lent even if the period ends before it's used.
- A frame is due when the next one arrives. A late frame holds up the next, and none is dropped.
- A frame that's unfinished when a run ends counts as late if it was due, and its delay so far counts toward the worst but not the mean.
- The limits come from the width of a counter: a total or a frame is under 2^48 accesses, a rate is at most 2^20 a microsecond, and a run is at most 100 days.
