# Notes

## Open questions
- **Is playback protected?** SPEC.md lends out what playback leaves unused, and also says that a protected core's budget is never lent. So protection is a mark that the user sets on any core. Playback without it lends, and playback with it doesn't.
- **May a protected core borrow?** SPEC.md only says what the other cores may borrow. Here it may, on the same terms, since protection shouldn't leave a core worse off.
- **What if the budgets don't add up to the total?** That's refused. A remainder would be nobody's to donate.

## Rules that must always hold
1. A protected core never has its budget lent away.
2. A core borrows only what others have donated.
3. A core with nothing left is paused, and stays paused until it gets more.
4. Each period's grants add up exactly to the configured total.
5. No core is paused while it, or the pool, has anything left.
6. A core that was paused has its whole budget in the next period, so a wrong prediction can't starve it.
