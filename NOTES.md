# Notes

## Open questions
None.

## Rules that must always hold
1. A protected core never has its budget lent away.
2. A core borrows only what others have donated.
3. A core with nothing left is paused, and stays paused until it gets more.
4. Each period's grants add up exactly to the configured total.
5. No core is paused while it, or the pool, has anything left.
6. A core that was paused has its whole budget in the next period, so a wrong prediction can't starve it.
7. No core waits for ever while others borrow. A paused core with no budget gets a loan within as many periods that have a donation as there are cores.
8. The line always holds every core exactly once.

## Other rules
- Protection is a mark that the user sets on any core, playback or not. A protected core may borrow.
- Budgets that don't add up to the total are refused.
- Any period from 1 µs is accepted.
- Nothing is donated in the first period, and nothing carries over from one period to the next.
- The cores stand in a line, at first in order of number. As each period starts, it's reordered by what each borrowed in the last, least first, and ties keep their order. Taking back a donation isn't borrowing. The line doesn't change within a period.
- Overflows are answered in the order of the calls, and nothing is held back for a core that hasn't asked. A caller can read the line, to serve simultaneous interrupts in its order.
- A loan is the whole loan size, or all of the pool if that's less. It comes from the lowest-numbered donor first, and from as many donors as it takes.
- Donations are only made as a period starts, so that's when a paused core gets more. Paused cores with no budget count as having asked first, in the new line's order, even before a donor can take anything back.
- Accesses that slip past a limit come out of that period's loans, and the core gets the fewest that let it run. If the pool can't cover them, the core is paused and owes nothing later.
- Simulated cores that overflow in the same microsecond are served in the line's order. Each gets all that it needs for that microsecond before the next is served.
- A loan isn't taken back, however large it is. It's reported as borrowed and lent even if the period ends before it's used.
- A frame is due when the next one arrives. A late frame holds up the next, and none is dropped.
- A frame that's unfinished when a run ends counts as late if it was due, and its delay so far counts toward the worst but not the mean.
- The limits come from the width of a counter: a total or a frame is under 2^48 accesses, a rate is at most 2^20 a microsecond, and a run is at most 100 days.
