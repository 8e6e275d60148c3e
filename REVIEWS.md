# Reviews

## 2027-01-09, of 82be623
This looked where the review below didn't, and found two bugs, both about memory. No wrong total, report or placement was found. The code is the same as it was then, and that review's bug still happens.

### Bug: a pool of 4 MB runs out of memory under a limit of 64 MB
Make a project as in the review below, and put this in src/main.stet:

```stet
import local/perworker { Options, Pool }
import tasks

fn count(counters: Size) -> i128 {
  var pool = Pool.new(16, Options { max_chunks: 40 })
  blocks = List.filled_by(counters, _ => pool.allocate([1]))
  blocks.sum(block => pool.total(block))
}

fn count_within(counters: Size, megabytes: Int) -> i128 {
  tasks.isolated(limits: tasks.Limits { memory: megabytes << 20 }, () => count(counters))
}

fn main() {
  Console.print("{count_within(30_720, megabytes: 8)}")
  Console.print("{count_within(30_721, megabytes: 64)}")
}
```

**The right answer:** 491520 and then 491536. The copies take 4 MB, `max_chunks` keeps them to about 5 MB, and with one counter fewer the job fits in 8 MB. So does a pool of 40,000 counters that starts with one worker and is then joined by 15.

**What it did:** it printed 491520, and then `allocate` was stopped and the program exited with 1, both in `stet run` and in a release. It needs a limit of about 72 MB.

```text
task stopped: Memory (its limit is 65536 KB, and it's using 5501 KB and asked for 65536 KB more)
```

The process's limit is hit in the same way. That comes from `STET_MEMORY`, or from a container. These pools had 16 workers and 40,000 counters each, and were filled in a `locked port`'s method, called from `tasks.isolated`:
- With `STET_MEMORY=512M`, the eighth pool was stopped, "with 453 MB in use". The process never had more than 50 MB resident. Twelve pools of 30,000 counters were fine.
- With `STET_MEMORY=32M`, the first pool ended the whole process, with exit code 102.

### Minor bug: a report takes more memory for freed blocks than README.md says
In `Pool.new(16)`, keep one tagged counter, allocate and free 5 million others with tags, and call `collect`.

**The right answer:** memory stays at about 319 MB. README.md says that the report takes over the freed blocks' memory, and otherwise takes an amount in proportion to the live tagged blocks, of which there's one.

**What it did:** resident memory went from 319 MB to 436 MB, which is 24 more bytes for each freed block. `entries()` then took it to 671 MB, a cost that README.md doesn't mention. All of it was given back once the report was dropped.

### For the owner to decide
This gap, which NOTES.md names, adds to the seven in the review below.
- **A dropped handle silently keeps its block, and no report ever says that it closed.** With `max_chunks: 1`, repeating `streams["news"] = pool.allocate([0], tag: 1)` compiled with no warning, and was refused with `:full` after 1,024 times. The program had one handle, and the report had 1,024 live entries. Should a `Block` have to be freed?

### What was tried
None of the programs is committed.
- One pool behind a `locked port`, with 16 tasks on four cores making 80,000 random calls. The reports added up to exactly what was counted.
- A `run` that panics or passes a CPU limit inside `tasks.isolated`, and pools that are used afterward.
- Closures that fail with two types, return early, return pools of their own or recurse 30,000 deep, with 0 to 16 workers.
- That `run` really uses every core, with 1 to 64 workers and units as small as one word.
- Passing one copy as another's contents while the pool grows, a `Worker` as a map's key, and `max_chunks: 0`.
- README.md's figures for memory, which are right for `totals` and for freed blocks.
- The three benchmarks. bench/streams.stet took 7.6 s to 9.4 s against README.md's 3.9 s, but README.md records a day as slow, so that isn't counted as a bug. Skipping added 6% to 12% to a `collect`.
- Times for 2,700 chunks that each have a different largest gap (3.6 µs to allocate and free), for 10 to 130,000 tags among a million counters, and for retiring 1,023 workers.
- Releasing the package, README.md's examples, and four importers that rely on its claims. Those four use `run`, `join`, `retire`, `copy_of` and `skip_idle`, but not `free`, and were all released.
- The project's tests with `--js`, `--wasm`, `--optimized`, `--coverage` and `--for 3m`, which all passed.

## 2027-01-09, of 039a5f7
There's one bug, which stops an importer's release. No wrong total, report or placement was found.

### Bug: a program that relies on one of the package's claims, and calls `free`, can't be released
Make a project with `stet new . tool empty`, remove src/main.tests, add the package as README.md says, and put this in src/main.stet:

```stet
must only panic explicitly

import local/perworker { Pool }

fn main() {
  var pool = Pool.new(3)
  hits = pool.allocate([1], tag: 1)
  pool.free(hits)
  for entry in pool.collect().entries() {
    if entry.size > 0 { Console.print("{entry.totals()[0]}") }
  }
}
```

**The right answer:** `stet release` passes. README.md says that a program which imports the package doesn't have to prove any of its claims. The index is safe by the claim on `Entry.totals`, and `stet run` prints 3.

**What it did:** it built no release, and `stet prove` fails on the same claim.

```text
release: FAILED: the claim at deps/local.perworker/space/chunk.stet:143 isn't proved.
```

The program is released if either the `free` or the `must` line is removed. `stet prove deps` proves all 326 claims in that project, and the release still fails afterward. It also fails with no `must` line, if the program has a claim of its own, such as `claim result.size == entry.size` on a function that returns `entry.totals()`.

### For the owner to decide
README.md or NOTES.md names each of these gaps. Each was tried, and could hurt a user.
- **Pools with the default id take each other's blocks.** With two `Pool.new(2)`, `b.free(a_counter)` freed b's own tagged counter, with no panic. The next block shared its words, and the report called the live counter freed. Should a pool have to be given an id?
- **`at` isn't checked, even with different ids.** Adding at one pool's block in another's `run` counted in the other's block. So did a position that was kept after a `free`, in the block that took its place.
- **A failed `run` keeps its updates.** When one of 16 workers failed, the other 15 counted each time that the batch was tried. The failure doesn't say which had run.
- **`skip_idle` is backward for a `:discard` block that doesn't start as zeros.** With one worker and [5], an interval in which it counted 5 had no entry, and the 5 was gone, while a quiet one had the entry [0]. That's the ticket's rule as written.
- **`skip_idle` never leaves out a `:sum` block that doesn't start as zeros.** With one worker, an untouched [5] is reported as [5], where the ticket calls it idle, and then as [0] in each quiet interval. This is the open question in NOTES.md.
- **A counter that doesn't start at 0 grows with each join.** With two workers and [5], replacing a worker 100 times took the total from 10 to 510.
- **Freed tagged blocks take memory that `max_chunks` doesn't limit.** Allocating and freeing 5 million tagged counters with `max_chunks: 1` and no `collect` took about 300 MB, while `usage` showed one empty chunk.

### What was tried
All of it was through programs that import the package, and none of those is committed.
- Random histories of 8.5 million calls, in an optimized build on real threads, against a model written for this review. It compared offsets, copies, totals, `usage`, refusals, and both kinds of report, which it also read again later. Pools began with 0 to 33 workers, had units of 1 to 2^20 + 1 words, and reached 60,000 chunks. The histories had every fold, the largest and least Ints, repeated tags, and runs that fail after writing.
- Times for 2 million tagged counters, 5,000 workers, a table of 4 million words, fragmented chunks, a pool that has emptied, and joins or runs between allocations. No load took 2 s.
- The ticket's case 7, whose counts are right. Skipping added 2% to 3% to a `collect`.
- A pool inside another's `run`, several at once on other cores, and one in a task that's past its deadline.
- Copying a handle, holding a copy across a `join` or a `free`, and using the pool inside its own `run`. None of those compiles.
- README.md's examples and the demo, and each rule that README.md calls proved, against its claims.
