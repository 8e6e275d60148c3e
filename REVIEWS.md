# Reviews

## 2027-01-09, of 039a5f7
There's one bug, which stops an importer's release. No wrong total, report or placement was found.

### Bug: a program that relies on one of the package's claims, and calls `free`, can't be released
Make a project with `stet new . tool empty`, remove src/main.tests, add the package as README.md says, and put this in src/main.stet:

```stet
must only panic explicitly

import local/perworker { Pool }

fn main() {
  var pool = Pool.new(3)
  hits = pool.allocate([1], tag: 1)
  pool.free(hits)
  for entry in pool.collect().entries() {
    if entry.size > 0 { Console.print("{entry.totals()[0]}") }
  }
}
```

**The right answer:** `stet release` passes. README.md says that a program which imports the package doesn't have to prove any of its claims. The index is safe by the claim on `Entry.totals`, and `stet run` prints 3.

**What it did:** it built no release, and `stet prove` fails on the same claim.

```text
release: FAILED: the claim at deps/local.perworker/space/chunk.stet:143 isn't proved.
```

The program is released if either the `free` or the `must` line is removed. `stet prove deps` proves all 326 claims in that project, and the release still fails afterward. It also fails with no `must` line, if the program has a claim of its own, such as `claim result.size == entry.size` on a function that returns `entry.totals()`.

### For the owner to decide
README.md or NOTES.md names each of these gaps. Each was tried, and could hurt a user.
- **Pools with the default id take each other's blocks.** With two `Pool.new(2)`, `b.free(a_counter)` freed b's own tagged counter, with no panic. The next block shared its words, and the report called the live counter freed. Should a pool have to be given an id?
- **`at` isn't checked, even with different ids.** Adding at one pool's block in another's `run` counted in the other's block. So did a position that was kept after a `free`, in the block that took its place.
- **A failed `run` keeps its updates.** When one of 16 workers failed, the other 15 counted each time that the batch was tried. The failure doesn't say which had run.
- **`skip_idle` is backward for a `:discard` block that doesn't start as zeros.** With one worker and [5], an interval in which it counted 5 had no entry, and the 5 was gone, while a quiet one had the entry [0]. That's the ticket's rule as written.
- **`skip_idle` never leaves out a `:sum` block that doesn't start as zeros.** With one worker, an untouched [5] is reported as [5], where the ticket calls it idle, and then as [0] in each quiet interval. This is the open question in NOTES.md.
- **A counter that doesn't start at 0 grows with each join.** With two workers and [5], replacing a worker 100 times took the total from 10 to 510.
- **Freed tagged blocks take memory that `max_chunks` doesn't limit.** Allocating and freeing 5 million tagged counters with `max_chunks: 1` and no `collect` took about 300 MB, while `usage` showed one empty chunk.

### What was tried
All of it was through programs that import the package, and none of those is committed.
- Random histories of 8.5 million calls, in an optimized build on real threads, against a model written for this review. It compared offsets, copies, totals, `usage`, refusals, and both kinds of report, which it also read again later. Pools began with 0 to 33 workers, had units of 1 to 2^20 + 1 words, and reached 60,000 chunks. The histories had every fold, the largest and least Ints, repeated tags, and runs that fail after writing.
- Times for 2 million tagged counters, 5,000 workers, a table of 4 million words, fragmented chunks, a pool that has emptied, and joins or runs between allocations. No load took 2 s.
- The ticket's case 7, whose counts are right. Skipping added 2% to 3% to a `collect`.
- A pool inside another's `run`, several at once on other cores, and one in a task that's past its deadline.
- Copying a handle, holding a copy across a `join` or a `free`, and using the pool inside its own `run`. None of those compiles.
- README.md's examples and the demo, and each rule that README.md calls proved, against its claims.
