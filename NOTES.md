# Notes

## Open questions
- **Is it enough that an importer's release checks the package's proofs by itself?** The ticket says that a program "is released without proving any of the package's claims". But Stet proves a package's claims again in each program that relies on one, unless the package is published and that program trusts it (Stet's SPEC.md, 15.6 and 18.2), and a package can't turn that off. So rule 10 is about what the program's author has to do.

## Rules that must always hold
1. Two workers' copies never share a cache line.
2. A worker that has just joined sees every block's initial contents, and a new block has them in every worker's copy.
3. A request goes to the fullest chunk that fits it.
4. Retiring a worker leaves the total of every word of every block exactly unchanged, unless the block is `:discard`.
5. My block is mine: no other block overlaps it, and it keeps its values while other blocks come and go and workers join.
6. A call that's refused changes nothing.
7. A pool never takes a block or a worker from a pool with a different id for one of its own.
8. Every count is reported exactly once. If workers only add to a tagged `:sum` block, its entries so far, plus what it has yet to report, come to just what it would have totaled with no `collect`, through any joins, retirements and its own `free`.
9. `collect` never changes a block that has no tag.
10. A program that imports the package is released without its author proving any of the package's claims, whichever calls it makes and whichever claims it relies on.
11. What a pool asks for, used or not, stays within three times what it holds, as README.md defines that. So one more small block never makes it ask for many times as much.
12. Skipping never leaves out a `:sum` or `:discard` block with a total that isn't 0.

## Other rules
- The fullest chunk is the one with the fewest free words, and a tie goes to the oldest. Within it, a block takes the start of the first gap that holds it.
- A block never spans chunks, and its offset never changes.
- A chunk is added only when no chunk fits. Empty chunks are kept for reuse, so freeing blocks gives no memory back.
- A pool may start with no workers, but its last worker can't retire, as there'd be no survivor.
- Ranks run from 0 with no holes. A new worker gets the highest, and when one retires, the highest takes over its rank.
- A fold takes the retiring worker's whole values, including the initial contents that they started from.
- A retirement is refused if one of its sums wouldn't fit in the survivor's word, since wrapping or clamping would change the total.
- A report has one entry for each tagged block that was live at any time in the interval, in order of allocation, apart from the idle ones if that call has `skip_idle`. Its totals are what `total` would have given just before the `collect`, or just before the block's `free`.
- A live block is idle if each word's total is what `collect` resets that word to, with or without workers. A freed block is never idle.
- A block that's left out of a report keeps its tag, and can be in any later one.
- `collect` resets each copy of a live tagged block, even one that it leaves out, to zeros for `:sum` and `:discard`, and otherwise to its initial contents. A worker who joins later still gets the initial contents.
- What's kept for a freed tagged block counts toward neither `usage` nor `max_chunks`, doesn't grow with the number of workers, and is let go at the next `collect`.
