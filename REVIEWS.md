# Reviews

## 2027-01-07, of 370e498, after canceling was added
**No bug was found.**

### What was tried
Each of these was a caller in another project that had added the package.
- About 85 million random calls in an optimized build, against a new model of README.md's rules. It checked rows, refusals, announcements and exact steps, for both kinds of round and cancels anywhere. It had 1 to 513 slots, 0 to 300 waiting, allowances of 1 to 2^56, many ties, and 15 types of key, with the integers' extremes.
- A million random, equal, rising and falling keys, and 16,777,217 random ones, with a late cancel of each kind of round. Every order was sorted, no cancel that was timed took over 2 µs, and memory didn't grow. The formulas were also run with limits of 2^56.
- Keys of 500 KB, values of up to 12 MB, and empty keys and values, in both kinds of build. Memory didn't grow.
- Writing to `rows()`, `progress` or `limits`, and holding `rows()` while the table changes. None of those compiles.
- A release with four new types of key, under `must not panic`, `claim terminates` and `claim never allocates`.

### For the owner to decide
README.md allows each of these, but each could hurt a user.
1. **If even one change is waiting, a new plan still overflows the list after a cancel.** Take 4,096 slots, 64 waiting, an allowance of 200 and 4,000 rows in order. Start a round, tick, put one row, cancel, and put a new plan of 4,000 rows. 3,937 of them are refused, against none without that one row. The ticket's rules ask for this, but it's also the trouble that the ticket set out to end. Calling `start`, `tick` and `cancel` once more first empties this list, and then all 4,000 are accepted. README.md doesn't mention that.
2. **After a cancel, a round can really take longer than `worst_case()`.** This is the open question in NOTES.md. Fill a table that has 100 slots, 8 waiting and an allowance of 10. Twice over, start a round, put 8 rows and cancel. The next round takes 82 ticks, and `worst_case()` says 81. Before its first tick, a change is refused with "Limits.waiting changes are already waiting for the next round" while `waiting_count()` is 0. So a caller can't rely on that count to tell whether there's room.
3. **A forecast made during a round is no guide to what follows a cancel.** With the same limits and 100 rows in order, put all 100 again, and start a round. `next_update()` says 11 ticks, and after a cancel it says 80. Nothing gives the second figure to a caller who is deciding whether to cancel.

### What's called proved
In a scratch copy, `cancel` was made to mark every slot as changed, which turns the next update into an ordinary round. Every claim was still proved, and tests/cancels.tests failed. So README.md now says that an update's count of changes after a cancel is only tested. It also no longer says that no round is due after *any* round with no new change, since one is after a cancel, or that `percent()` is always the share used, since it's 100 after a round that finishes early.

## 2027-01-07, of 68ac759, a second look
**No bug was found.** This review looked where the one above didn't, and skipped the check of what's called proved, as its issue asked.

### What was tried
Each of these was a caller in another project that had added the package.
- 45 million random calls against a model that never compares the table's keys. The keys included times, decimals, signed bytes, and distinct and refined types. The values included NaNs, -0.0, variants and nested optionals, and each came back unchanged. The first 150,000 calls for each of the ten types also passed in a development build, a release, JavaScript and Wasm.
- README.md's search for a waiting list, on 13,260 queues of different sizes, allowances and timings. No change was refused, and none went unseen for more than `2 * ticks - 1`.
- Page faults and memory for 15 kinds of row, with the table made in `main` or in a helper, and for 300 tables that replaced one another in one process. Only the first item below stood out.
- Moving a table of a million slots through `tasks.map`, `tasks.all`, `tasks.workers` and `cores.without_blocking`. None of those took new memory.
- Twenty more ways to copy a table, such as a constant, a spread, a `Frozen` and a caught failure. None compiles.
- The times of `start`, `submit`, `cancel`, `rows` and a round's first and last ticks, at 1,000 to a million slots. In an optimized build, no median was over 3 µs. A million rows were also sorted from Python, through a wrapper.

### For the owner to decide
4. **With a helper that makes the table, the blank row decides whether a tick brings in more stack.** Let the value be `[u8; 1_000_000]?`, with 8 slots, 1 waiting and an allowance of 1. Call `Table.new` in a `fn make()`, with a blank whose value is `none`, and make the other calls from `main`. In a release, the first tick that applies a waiting put grew the process by 960 KB. It took 0.5 to 0.8 ms, and the next such tick took under 0.2. With a blank of `some([0; 1_000_000])`, or with `Table.new` in `main`, nothing grew. A variant's empty case does the same, and it's 16 KB for values of 30 KB. README.md leaves the stack to the host, so this isn't counted as a bug. But it also says that no later call brings in more memory, whatever the blank row is, and rules 7 and 8 in NOTES.md make no exception for the stack.
5. **Dropping a table takes time that grows with it, and happens unasked just after its last use.** A `cancel()` took at most 1 µs. Where it was the table's last use, that line took about 1 ms with a million slots, and 9 to 12 ms with 16 million. README.md says that you can drop a table at any time, and doesn't mention the cost.
6. **Built as JavaScript, a round's ticks allocate.** With a million rows, an allowance of 1,000 and nothing but ticks running, Node collected about 16 MB of garbage five or six times in each round. A median tick took about 25 µs, and the longest 2.5 to 5 ms, against 2 µs and 36 µs in a native build. The order was right. README.md says that no such call allocates, and doesn't say which targets that's for.
