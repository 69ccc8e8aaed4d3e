# Reviews

## 2027-01-07, of 370e498, after canceling was added
**No bug was found.**

### What was tried
Each of these was a caller in another project that had added the package.
- About 85 million random calls in an optimized build, against a new model of README.md's rules. It checked rows, refusals, announcements and exact steps, for both kinds of round and cancels anywhere. It had 1 to 513 slots, 0 to 300 waiting, allowances of 1 to 2^56, many ties, and 15 types of key, with the integers' extremes.
- A million random, equal, rising and falling keys, and 16,777,217 random ones, with a late cancel of each kind of round. Every order was sorted, no cancel that was timed took over 2 µs, and memory didn't grow. The formulas were also run with limits of 2^56.
- Keys of 500 KB, values of up to 12 MB, and empty keys and values, in both kinds of build. Memory didn't grow.
- Writing to `rows()`, `progress` or `limits`, and holding `rows()` while the table changes. None of those compiles.
- A release with four new types of key, under `must not panic`, `claim terminates` and `claim never allocates`.

### For the owner to decide
README.md allows each of these, but each could hurt a user.
1. **If even one change is waiting, a new plan still overflows the list after a cancel.** Take 4,096 slots, 64 waiting, an allowance of 200 and 4,000 rows in order. Start a round, tick, put one row, cancel, and put a new plan of 4,000 rows. 3,937 of them are refused, against none without that one row. The ticket's rules ask for this, but it's also the trouble that the ticket set out to end. Calling `start`, `tick` and `cancel` once more first empties this list, and then all 4,000 are accepted. README.md doesn't mention that.
2. **After a cancel, a round can really take longer than `worst_case()`.** This is the open question in NOTES.md. Fill a table that has 100 slots, 8 waiting and an allowance of 10. Twice over, start a round, put 8 rows and cancel. The next round takes 82 ticks, and `worst_case()` says 81. Before its first tick, a change is refused with "Limits.waiting changes are already waiting for the next round" while `waiting_count()` is 0. So a caller can't rely on that count to tell whether there's room.
3. **A forecast made during a round is no guide to what follows a cancel.** With the same limits and 100 rows in order, put all 100 again, and start a round. `next_update()` says 11 ticks, and after a cancel it says 80. Nothing gives the second figure to a caller who is deciding whether to cancel.

### What's called proved
In a scratch copy, `cancel` was made to mark every slot as changed, which turns the next update into an ordinary round. Every claim was still proved, and tests/cancels.tests failed. So README.md now says that an update's count of changes after a cancel is only tested. It also no longer says that no round is due after *any* round with no new change, since one is after a cancel, or that `percent()` is always the share used, since it's 100 after a round that finishes early.
