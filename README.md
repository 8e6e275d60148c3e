# perworker
An allocator for per-worker variables. One allocation reserves the same offset for every worker, so threads update private copies of a counter or a table with no locks, atomics or shared cache lines. Workers can join, and can retire by folding their values into a survivor.

Add it to a project with `stet add PATH_TO_THIS_FOLDER local/perworker`.

```stet
import local/perworker { Pool }

fn main() {
  var pool = Pool.new(3)
  hits = pool.allocate([0])  // A counter.
  sizes = pool.allocate([0; 8])  // A table of 8 words.
  helper = pool.join()

  pool.run((rank, edit mine) => {  // This runs once for each worker, on several threads.
    mine[hits.at()] += 10
    mine[sizes.at(rank)] += 1
  })

  pool.retire(helper, survivor: pool.workers()[0])
  Console.print("{pool.total(hits)} {pool.total(sizes, 3)}")  // This prints "40 1".
  pool.free(hits)
}
```

demo/main.stet is a longer example, a streaming service's metrics. Build it with `stet build demo/main.stet -o tmp/demo`, and run `tmp/demo`.

## Calls
Sizes count words, and a word is a 64-bit Int.

| Call | What it does |
|-|-|
| `Pool.new(worker_count, options)` | Makes an empty pool. `Options` has `unit_words` (1,024 by default), which is also the largest block, `max_chunks` (no limit by default) and `id` (any Int, and 0 by default). |
| `pool.allocate(initial, on_retire, tag)` | Returns a `Block`, whose copies all start as `initial`. `on_retire` is `:sum` (the default), `:min`, `:max`, `:bit_or` or `:discard`. `tag` is optional, and is any Int that names the block in reports. It fails with `:empty`, `:too_large` or `:full`. |
| `pool.free(block)` | Gives the block back. It takes the handle, so a double free or a use after free doesn't compile. A tagged block's totals are kept for the next report. |
| `pool.run((rank, edit mine) => …)` | Runs all the workers at once, and returns their results. The closure can't do input or output, so read a batch first. |
| `mine[block.at(index)]`, `copy_in(edit mine, block)` | In `run`, finds one word of the worker's own copy, or all of it. |
| `pool.copy_of(block, worker)` | Between runs, finds any worker's copy, to read or change. |
| `pool.total(block, index)` | Gives one word's total by the block's fold, exactly, as an i128. |
| `pool.totals()` | Works out the total of every word of every block at once, on several threads, for a report on the whole pool. Read the result with `.total(block, index)`, which panics for a block that was allocated after the call. It takes as much memory as one worker's copies. If a sum in a `:sum` or `:discard` block overflows a word, it takes twice that, and three times during the call. |
| `pool.collect(skip_idle)` | Ends an interval. It returns a `Report` of the tagged blocks, including those that were freed in it, and resets the live ones. `skip_idle` is false by default, and leaves idle blocks out of the report. It never fails. |
| `pool.join()` | Adds a `Worker`, who sees every block's initial contents. |
| `pool.retire(worker, survivor)` | Folds one worker's copies into another's. It fails with `:unknown_worker`, `:same_worker` or `:overflow`. |
| `pool.workers()`, `pool.rank_of(worker)` | Lists the workers, or finds one's position in that list. A retirement can change a rank, so keep the `Worker`. |
| `pool.usage()` | Gives each chunk's free words and largest gap. |

### Totals
A total follows its block's fold, word by word.

| Fold | The total of the present workers' copies | With no workers |
|-|-|-|
| `:sum`, `:discard` | Their exact sum | 0 |
| `:min` | The least | The block's initial word |
| `:max` | The greatest | The block's initial word |
| `:bit_or` | Their bitwise or | The block's initial word |

Retiring a worker changes no total, apart from a `:discard` block's, which loses that worker's copy.

**Start counters at 0.** A counter's initial value counts once for each worker that has ever had a copy, so each join adds it to the total, and a retirement doesn't take it away. If a counter starts at 5, replacing a worker 100 times adds 500.

### Reporting by interval
Give a block a tag, and each `collect` reports what it counted since the last.

```stet
import local/perworker { Pool }

fn export_metrics(edit pool: Pool) {
  for entry in pool.collect().entries() {
    Console.print("{entry.tag}: {entry.total()}{if entry.is_freed { ", closed" } else { "" }}")
  }
}

fn main() {
  var pool = Pool.new(3)
  packets = pool.allocate([0], tag: 1)
  worst_delay = pool.allocate([0], on_retire: :max, tag: 2)
  pool.run((rank, edit mine) => {
    mine[packets.at()] += 10
    mine[worst_delay.at()] = max(mine[worst_delay.at()], 50 + rank)
  })

  export_metrics(edit pool)  // This prints "1: 30" and "2: 52".

  pool.run((_, edit mine) => { mine[packets.at()] += 1 })
  pool.free(packets)
  export_metrics(edit pool)  // This prints "1: 3, closed" and "2: 0".
}
```

Unless idle blocks are skipped, `report.entries()` has an `Entry` for each tagged block that was live at any time in the interval, in order of allocation, even if blocks share a tag. An entry has `tag`, `size` and `is_freed`. `entry.total(index)` gives one word's total as an i128, and `entry.totals()` lists them all. They're what `pool.total` would have given just before the `collect`, or just before the block was freed. Nothing that happens to the pool later changes a report. An entry borrows from its report, so keep the report.

The same call resets every copy of each live tagged block, to zeros for `:sum` and `:discard`, and otherwise to the block's initial contents. A worker who joins later still gets the initial contents, which count in that interval. A block with no tag is never reported or reset.

**A freed tagged block takes memory until the next `collect`,** so a program that uses tags and never collects grows without limit. It takes 48 bytes, and 16 more for each word, however many workers there are. Neither `usage` nor `max_chunks` counts that.

A report takes over that memory. If more than an eighth of the pool's words are in live tagged blocks, it also takes as much as `totals` does, and otherwise an amount in proportion to those blocks, which is 100 to 200 bytes for a counter. Each call of `entries()` makes a list that takes 48 more bytes for each entry, freed or live.

### Leaving out idle blocks
`pool.collect(skip_idle: true)` leaves out each live block that's *idle*, which means that the total of each of its words is what `collect` resets that word to: 0 for `:sum` and `:discard`, and the initial value for the other folds. That goes for a pool with no workers too. If any word differs, the block gets its whole entry. A freed block is never idle.

The entries that remain are just as they'd be in a plain report, and in the same order, and there may be none. A block that's left out is still reset, keeps its tag, and can be in any later report. The option applies to one call, so a program may mix both kinds. It doesn't make the report take less memory. It takes 8 more bytes for each entry, and may ask for twice that, and during the call it takes a byte for each tagged block.

### Choosing a memory limit
**A pool asks for at most three times what it holds,** counting memory that it hasn't used yet, as a limit does. It holds:
- 8 bytes for each word of each chunk, used or free, for each worker and once more for the initial contents. So even its first block takes a whole chunk.
- 48 bytes for each tagged block that the next report will have, and 16 for each word of those that are freed.
- 256 bytes for each chunk, 256 for each of the most workers that it has had at once, and 16 KB.

With 16 workers and `max_chunks: 40`, and no tags, that's at most 5.6 MB, so allow 17 MB. Add room for your handles, which take 32 bytes each, and for any totals and reports.

Empty chunks are kept, but retired workers' memory is given back as they go. That can move the copies, so during a call, the three times is of the most that the pool has held.

### A run that fails
If a worker fails, so does `run`, and some of the others may not have run. It keeps the updates that it made, so **running the batch again counts them twice.**

### Several pools
**If a program has several pools, give each its own id,** as in `Pool.new(4, Options { id: 1 })`. A block or a worker is *foreign* to a pool, and to that pool's totals, if it came from a pool with a different id.
- `free`, `copy_of` and both kinds of `total` panic for a foreign block, before they change anything.
- For a foreign worker, `copy_of` panics and `rank_of` gives none. `retire` fails with `:unknown_worker` if either worker is foreign.
- Workers of pools with different ids are never equal.

### Mistakes that aren't caught
These silently give wrong values:
- **Mixing up pools that have the same id,** such as two with the default. They can't be told apart, so a handle is taken for whatever has the same number there, and `free` or `retire` can remove the wrong one. After such a `free`, `collect` can report or reset the wrong block too.
- **Using `at` or `copy_in` with another pool's `mine`.** They see no pool, so they're unchecked whatever the ids are.
- **Keeping a position from `at` after its block is freed.** It then reaches whichever block takes that place.

This one silently fills the pool:
- **Dropping a handle without `free`,** as `streams[name] = pool.allocate([0])` does if the map already has that name. The block stays reserved until the pool is dropped, and if it has a tag, reports go on showing it as live. So free a handle before you replace or remove it, as in `if streams.swap_remove(name) is some(block) { pool.free(block) }`. A program needn't free its blocks before it ends.

## How it works
```text
              chunk 0  chunk 1  chunk 2
128 bytes   |  unit  |  unit  |  unit  | room to grow |    worker 0
128 bytes   |  unit  |  unit  |  unit  | room to grow |    worker 1
128 bytes
```
The region is one list of words, and a copy is at `padding + rank * stride + offset` (region.stet). Each chunk has one bitmap for all of its units (space/bitmap.stet), and knows its largest gap (space/chunk.stet). A request searches only the fullest chunk that fits it, where finer hints lead straight to a gap (space/peaks.stet). That chunk is found by a vector scan of the hints (space/shortlist.stet), or past 1,024 chunks, from heaps (space/ranking.stet). Units of more than 2^20 words get a plain scan instead (space/roster.stet).

With six workers or more, a new block of zeros isn't written into every lane. Its copies wait in a nursery, which is a second, small region that's already zero, and each worker's thread moves its own into place at the next `run` (nursery.stet). So blocks that start as zeros are the cheapest.

A ledger lists the tagged blocks in order of allocation, and keeps the totals of those that are freed (ledger.stet). `collect` hands it to the report (report.stet), and starts a new one with the blocks that are still live.

## Speed
These times are from four cores of a shared Intel Xeon, where they vary by a third from run to run.

bench/streams.stet is a streaming service with 16 workers and 10,000 streams, each with four blocks. In each round 1,000 streams close, as many open, and there are 160,000 events. Every tenth round reads all the totals, and replaces a worker. For 2,000 rounds:

| | Time | Peak memory |
|-|-:|-:|
| With one call of `totals` for each report | 3.9 s | 67 MB |
| With a call of `total` for each word | 5.0 s | 62 MB |

About half of that time goes on the events, and 53 MB is the copies themselves, while there are 17 workers.

The same load can report by interval, with every block tagged (`streams 2000 10000 collect`), or by reading `totals` and resetting the copies in a `run` (`by-hand`). These are medians of five runs, on a day when the machine took about twice as long as above:

| | By hand | With `collect` |
|-|-:|-:|
| Packets reported, of 320 million | 208 million | 320 million |
| Words in a report | 390,000 | 780,000 |
| Ending an interval | 4.4 ms | 6.6 ms |
| Reading every word of its report | 1.7 ms | 4.9 ms |
| Closing 1,000 streams | 0.36 ms | 2.9 ms |
| All 2,000 rounds | 7.6 s | 14.9 s |
| Peak memory | 69 MB | 94 MB |

Most of the difference is in `free`, which has to read every worker's copy of a tagged block before its words are reused. `collect` also does some work for each block, so in a pool of nothing but tagged counters it takes three to five times as long as by hand: 42 ms for a million, with 16 workers. With few tags it's quicker, since it only visits those blocks: 8 ms for 111,000 among a million.

bench/idle.stet has 16 workers and 10,000 streams too, but in each interval only 1,000 have traffic, and 100 others close. Skipping idle blocks adds about 0.2 ms, or 5%, to a `collect`. These are medians of five runs, each with 200 intervals of both kinds:

| | Plain | With `skip_idle` |
|-|-:|-:|
| Entries in a report | 40,000 | 4,400 |
| Ending an interval | 4.4 ms | 4.6 ms |
| Reading every word of its report | 1.5 ms | 0.25 ms |

bench/main.stet times each call, with four workers:

| | 10,000 live blocks | 1,000,000 live blocks |
|-|-:|-:|
| Free a random block and allocate another | 125 ns | 420 ns |
| Join and retire a worker | 0.12 ms | 7 ms |

Growing in small steps, so as to fit under a memory limit, makes allocating slower while the pool grows. On the way to 10,000 blocks it takes 140 ns, against 110 ns if the memory were doubled each time, and on the way to a million, 150 ns against 145 ns. It makes no difference that can be measured to the times above. A retirement that gives memory back moves every copy, which happens each time that about a third of the workers have gone. Filling a pool of 3 GB and then retiring 19 of its 20 workers takes 6.4 s, against 3.0 s if the memory were kept.

With a unit of millions of words, allocating and freeing a small block takes about four times as long as with the default.

An update to a counter that's in the cache takes each worker 1.4 ns, against 2.5 ns if the copies are packed side by side. A call of `run` costs about 800 ns, so give it a batch of work.

## What's proved
The rules below share three limits:
- They're about calls that don't panic, and they assume that several threads give the same results as one would.
- Apart from the first, they're about a pool's own blocks and workers. Once a pool has freed a block of another with the same id, nothing is proved of its copies, totals or reports.
- `run` is only proved for this project's closures, and not for yours. That the rules still hold after any other `run` is only tested.

The rules are:
- **Foreign handles.** A pool's id never changes, and its blocks, workers and totals carry it. `free`, `copy_of` and both kinds of `total` never accept a foreign block, since they check it on every call. A foreign worker has no rank, `copy_of` never accepts it, and `retire` refuses it.
- **Retiring.** `retire` keeps the total of every word of every block that isn't `:discard`. The survivor gets each block's fold of the two copies, and the other workers keep theirs. It succeeds exactly when it names two different workers of the pool, and each sum of their copies of a `:sum` block fits in a word.
- **Joining.** A new worker's copy of each block has the contents that the block was allocated with, and the other workers keep their values.
- **Allocating.** A new block has its initial contents in every worker's copy. No two blocks overlap, and `allocate`, `free` and `totals` leave every other copy as it was, even as the pool grows.
- **Placement.** A request goes to the first gap that holds it in the fullest chunk that has one, and a tie goes to the oldest chunk. A chunk is added only if none fits, and `:full` is only given if none fits and the pool has reached `max_chunks`. `free` gives back just the block's words, and `usage` is exact.
- **Refusals.** A refused `allocate` or `retire` changes nothing that a caller can see.
- **Totals.** `total` follows the table under [Totals](#totals), for every fold, with or without workers. `totals` gives what `total` would have at the call. If there are workers, a `:min` or `:max` total is one of their values, and a `:bit_or` total has just their bits.
- **Reports.** A plain report has one entry for each tagged block that was live in its interval, in order of allocation, with the block's tag and whether it was freed. Its totals are what `total` would have given just before the `collect` or the `free`. A freed block is in no later report.
- **Skipping.** With `skip_idle`, a report has those same entries in the same order, except for the [idle blocks](#leaving-out-idle-blocks). A freed block, or a `:sum` or `:discard` block with a total that isn't 0, always has its entry.
- **Starting afresh.** `collect` resets every copy of each live tagged block, even one that it leaves out, to zeros for `:sum` and `:discard`, and otherwise to its initial contents. It changes no block that has no tag, and no worker, rank or placement.
- **Counting once.** `collect` reports all that a tagged `:sum` block has counted, with or without `skip_idle`, and leaves it at zero. Until then, adding through `copy_of` raises that count by just the amount, and a join raises a live block's by its initial contents. `allocate`, `free`, `retire` and `totals` leave it alone. That's proved one call at a time (counting.stet). Additions in `run` are only tested.
- **Private copies.** `copy_of` gives the worker's own copy, and a write there changes no other. In `run`, a worker reads and writes its own copies. That's proved for a closure that reads all of `mine`, and for one that overwrites all of it (laws.stet).
- **Cache lines.** No worker's copy shares a line of 64 or 128 bytes with another worker's, or with the program's other data, however the memory is aligned.

The claims are on the calls in perworker.stet, and terms.stet defines their words.

**A program that imports the package owes none of these proofs.** If it relies on no claim, its release proves none. If it relies on one, through a `must` line or a claim of its own, Stet checks the package's proofs again by itself, which takes 15 to 30 s on four cores the first time, and needs nothing from the program's author. Stet only skips that for a copy from `stet publish` that the program marks as `trusted`.

## What's only tested
- That proper calls return, with no panic or endless loop.
- That a `run` keeps the words that a worker doesn't write, even if it fails. Random histories of every call are compared with a plain model (tests/model.tests).
- No update is lost on real threads, with 20,000 blocks (test/threads.stet), or under the streaming service's load (test/streams.sh).
- Every fold's totals are right with real threads and vector instructions, in 20,000 blocks whose workers retire (test/folds.stet).
- Over a whole history, with additions in `run` and both kinds of report, a counter's entries add up to its total in a pool that never collects (tests/collect.tests). The streaming service's 30 reports show all of its 48,000,000 packets (test/streams.sh).
- Every fold's reports and resets are right with real threads and vector instructions (test/intervals.stet).
- A skipping report that comes straight after another report has no entries (tests/skipping.tests).
- Skipping leaves the right number of entries and packets for 10,000 streams, on real threads (test/idle.sh).
- A freed tagged block keeps just one total for each word, however many workers there are (perworker.tests).
- A plain `collect` asks for no memory for freed blocks, and `entries()` for 48 bytes an entry (tests/memory.tests). With 5 million freed blocks, the process's memory rises by less than 10 MB (test/freed_blocks.stet).
- Only a `:sum` or `:discard` block can make `totals` take extra memory, and no longer once it's freed (totals.tests, perworker.tests).
- A pool asks for at most three times what it holds, in hundreds of shapes, as it grows, and as workers join and retire (test/memory.stet). One of 5 MB fits under a limit of 16 MB (tests/memory.tests).
- A large unit doesn't make `allocate` and `free` much slower for small blocks (test/large_units.stet).
- A second `free` of a block, or a use of its handle after the first, doesn't compile (test/misuse.sh).
- A program that relies on none of the package's claims proves none (test/importer.sh). One that relies on those of any call has nothing to mend (test/release.sh, test/importer_claims.sh), and no proof needs a saved file or the longer search (test/short_proofs.sh).

## What's checked at run time
These panic, as tests/misuse.tests shows:
- An index outside a block, in `at`, in any `total`, or on a copy.
- A foreign block, in `free`, `copy_of` or either `total`.
- `copy_of` for a worker who is foreign, or has retired.
- Reading totals for a block that's newer than they are.
- Freeing a block whose words aren't all in use in one unit, or that's taken for a tagged block of another size. That catches some blocks of other pools with the same id, but not all.

The package's own indexes and sums are checked where they aren't proved. Indexing `mine` without `at` can reach the same worker's other blocks, but never another worker's.
