# Notes

## Open questions
- **Is a counter's initial value counted once, or once for each worker?** A total is taken to be the plain sum of the copies. So if a counter starts at 5, each worker that joins adds 5 to its total, and retiring that worker doesn't take the 5 away. Replacing a worker 100 times adds 500.
- **How is a table folded?** The spec only speaks of counters' totals. Here the caller picks a fold for each block, and it's a sum, word by word, unless they say otherwise.
- **What if a survivor can't hold a sum?** The retirement is refused, since wrapping or clamping would change the total.
- **What do totals give for a block that's newer than they are?** They panic. Zero would be wrong for a block with other initial contents, and would hide the mistake.

## Rules that must always hold
1. Two workers' copies never share a cache line.
2. A worker that has just joined sees every block's initial contents, and a new block has them in every worker's copy.
3. A request goes to the fullest chunk that fits it.
4. Retiring a worker leaves the total of every word of every block exactly unchanged, unless the block is `:discard`.
5. My block is mine: no other block overlaps it, and it keeps its values while other blocks come and go and workers join.
6. A call that's refused changes nothing.
7. A pool never takes a block or a worker from a pool with a different id for one of its own.

## Other rules
- The fullest chunk is the one with the fewest free words, and a tie goes to the oldest. Within it, a block takes the start of the first gap that holds it.
- A block never spans chunks, and its offset never changes.
- A chunk is added only when no chunk fits. Empty chunks are kept for reuse, so a pool's memory is only returned when the pool is dropped.
- A block whose handle is dropped without `free` stays reserved.
- A pool may start with no workers, but its last worker can't retire, as there'd be no survivor.
- Ranks run from 0 with no holes. A new worker gets the highest, and when one retires, the highest takes over its rank.
- A fold takes the retiring worker's whole values, including the initial contents that they started from.
- If a worker fails in `run`, some others may not have run, and no update is undone.
