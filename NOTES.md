# Notes

## Open questions about the spec
None.

## Rules that must always hold
A round is an ordinary one or an update, and each rule covers both.

What these notes say about memory, and about work that isn't counted in steps or ticks, covers native builds: development, optimized and release. It doesn't cover JavaScript or Wasm. Everything else holds in every build.

1. No tick does more work than I allowed.
2. No round takes more steps or ticks than it announced before it started, or announces more than the worst case for its limits, whatever I cancel.
3. I never see a half-sorted table. Until a round finishes, I see the previous finished order, whatever I cancel.
4. A finished order is sorted, and has each row that the table had when the round started, once. It's exactly the same whichever kind of round made it.
5. A change is either refused to my face, leaving everything as it was, or takes effect in the next round that starts and isn't canceled.
6. Once the table is made, nothing allocates, recurses or panics. That covers being refused, matching on the reason and reading its `name`. Making a text of a refusal, or saving an order in a list, is my own work, and may allocate.
7. Once my table is made, using it never makes its memory grow, whatever blank row I chose. The stack for calls made from deeper than where it was made is the host's job.
8. The blank row that I choose makes no difference to any later call.
9. I can add the package to my project and release it, even under `must not panic` and `must terminate`.
10. My program can't copy a table, or anything that holds one. If it tries, it doesn't compile. A deliberate `copy table` in a test is outside this rule.
11. Moving a table loses no row, waiting change or progress, and takes no new memory. Handing one to or from a `shared` or `locked` provider, through a port, is outside this rule.
12. Asking for an update never announces more than an ordinary round would.
13. Only making a table and dropping it do work that grows with the table. A tick's grows with its steps. Every other call's is fixed, including a cancel's, however far the round has got.
14. The count of free places always tells me whether a change that has to wait will find room.

## Other rules
- A put replaces the row in its slot. Removing from an empty slot is accepted and does nothing.
- Every waiting change takes a place in the list, even if a later one is for the same slot.
- A round starts only when the caller says so. One may be started with no new changes.
- Every tick of a round but the last takes its whole allowance.
- A slot counts as changed even if its changes left it as it was.
- Recording which slots have changed takes at most 16 bytes for each slot, whatever the rows are.
- Readers see no rows until the first round has finished.
- Before the first round, `progress` reports neither an update nor a cancel.
- `waiting` may be 0, and then changes are accepted only between rounds. `slots` and `allowance` are at least 1.
