# Notes

## Open questions about the spec
- **What does the allowance count?** The spec says "comparisons and moves". Here it counts steps, and a step is at most one comparison and one move, so an allowance of 100 permits 100 of each. If the two are meant to share one budget, pass half of it.
- **What is a change?** The spec doesn't say. Here a table has numbered slots, and a change puts a row in a slot or empties one. So a change that was accepted can never be turned down later because the table is full.

## Rules that must always hold
1. No tick does more work than I allowed.
2. No round takes more steps or ticks than it announced before it started.
3. I never see a half-sorted table. Until a round finishes, I see the previous finished order.
4. A finished order is sorted, and has each row that the table had when the round started, once.
5. A change is either refused to my face, leaving everything as it was, or takes effect in the next round that starts.
6. Once the table is made, nothing allocates, recurses or panics.

## Other rules
- A put replaces the row in its slot. Removing from an empty slot is accepted and does nothing.
- Every waiting change takes a place in the list, even if a later one is for the same slot.
- A round starts only when the caller says so, and can't be canceled. One may be started with no new changes.
- Every tick of a round but the last takes its whole allowance.
- Readers see no rows until the first round has finished.
- Between rounds, `progress` keeps the last round's figures, and `percent()` is 100.
- `waiting` may be 0, and then changes are accepted only between rounds. `slots` and `allowance` are at least 1.
