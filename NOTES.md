# Notes

## Rules that must always hold
1. Two workers' copies never share a cache line.
2. A worker that has just joined sees every block's initial contents, and a new block has them in every worker's copy.
3. A request goes to the fullest chunk that fits it.
4. Retiring a worker leaves the total of every word of every block exactly unchanged, unless the block is `:discard`.
5. A block belongs to its owner alone. No other block overlaps it, it keeps its values while other blocks come and go and workers join, and `collect` never changes it if it has no tag.
6. A call that's refused changes nothing.
7. A pool never takes a block or a worker from a pool with a different id for one of its own.
8. Every count is reported exactly once. If workers only add to a tagged `:sum` block, its entries so far, plus what it has yet to report, come to just what it would have totaled with no `collect`, through any joins, retirements and its own `free`. Skipping never leaves out a `:sum` or `:discard` block with a total that isn't 0.
9. What a pool asks for, used or not, stays within three times what it holds, as README.md defines that. So one more small block never makes it ask for many times as much.
10. A program that imports the package is released without its author proving any of the package's claims, whichever calls it makes and whichever claims it relies on.

## Other rules
- The fullest chunk is the one with the fewest free words.
- A block never spans chunks, and its offset never changes.
- A pool's last worker can't retire, as there'd be no survivor.
- Ranks run from 0 with no holes. A new worker gets the highest, and when one retires, the highest takes over its rank.
