# Notes

## Open questions
- **Is playback protected?** SPEC.md lends out what playback leaves unused, and also says that a protected core's budget is never lent. So protection is a mark that the user sets on any core. Playback without it lends, and playback with it doesn't.
- **May a protected core borrow?** SPEC.md only says what the other cores may borrow. Here it may, on the same terms, since protection shouldn't leave a core worse off.
- **What if the budgets don't add up to the total?** That's refused. A remainder would be nobody's to donate.
- **How short can a period be?** Any from 1 µs is accepted, but the simulator shares out the bus in whole microseconds. At 10 µs, a render that makes one access a period can make all of playback's frames late. The alternatives are a finer clock, or refusing such periods.
- **Should renders share the pool evenly?** SPEC.md doesn't say, so loans go to whoever asks first and aren't taken back. If `loan_size` is as large as the pool, one render gets it all, used or not, while its equals are paused. The alternative is to take turns, or to limit each core's part.

## Rules that must always hold
1. A protected core never has its budget lent away.
2. A core borrows only what others have donated.
3. A core with nothing left is paused, and stays paused until it gets more.
4. Each period's grants add up exactly to the configured total.
5. No core is paused while it, or the pool, has anything left.
6. A core that was paused has its whole budget in the next period, so a wrong prediction can't starve it.

## Other rules
- Nothing is donated in the first period, and nothing carries over from one period to the next.
- Loans go to whoever asks first, and come from the lowest-numbered donor that has anything left.
- Donations are only made as a period starts, so that's when a paused core gets more. Paused cores with no budget count as having asked first, in order, even before a donor can take anything back.
- Accesses that slip past a limit come out of that period's loans. If the pool can't cover them, the core is paused and owes nothing later.
- Cores that overflow in the same microsecond are served in order, so lower-numbered renders borrow more, and the larger the loans, the greater the difference.
- A loan is reported as borrowed and lent even if the period ends before it's used.
- A frame is due when the next one arrives. A late frame holds up the next, and none is dropped.
- A frame that's unfinished when a run ends counts as late if it was due, and its delay so far counts toward the worst but not the mean.
- The limits come from the width of a counter: a total or a frame is under 2^48 accesses, a rate is at most 2^20 a microsecond, and a run is at most 100 days.
