# perworker
This package is for a Stet program whose threads all update the same counters and tables, such as a streaming service's metrics. It gives each worker a private copy of each one, so an update needs no lock or atomic, and no two workers share a cache line. The program reads the total of the copies when it wants one. Workers can join, and can retire by folding their values into a survivor.

The rules for copies, totals and reports are [proved](#whats-proved), with the exceptions that are listed there. The limit on memory, and what happens on real threads, are [only tested](#whats-only-tested). Read the [warnings](#warnings) before you rely on it, since a few mistakes give wrong counts with no error.

## Counting on several threads
Add the package to your project with `stet add PATH_TO_THIS_FOLDER local/perworker`. Then put this in src/main.stet, and run it with `stet run`.

```stet
import local/perworker { Pool }

fn main() {
  var pool = Pool.new(3)
  hits = pool.allocate([0])  // This is a counter.
  sizes = pool.allocate([0; 8])  // This is a table of 8 words.
  helper = pool.join()

  pool.run((rank, edit mine) => {  // This runs once for each worker, on several threads.
    mine[hits.at()] += 10
    mine[sizes.at(rank)] += 1
  })

  pool.retire(helper, survivor: pool.workers()[0])
  Console.print("{pool.total(hits)} hits, and {pool.total(sizes, 3)} of size 3")
  pool.free(hits)
}
```
```text
40 hits, and 1 of size 3
```

A *pool* holds the workers and their copies. Each `allocate` makes a *block* of one or more *words*, which are 64-bit Ints, and gives every worker a copy of it. In `run`, `mine` has one worker's copies, and `rank` is that worker's position, from 0. A block's *fold* says how its copies are combined, and is a sum unless you choose another. The pool grows by a *chunk* at a time, which has a *unit* of 1,024 words for each worker by default.

## Reporting by interval
Give a block a *tag*, and each `collect` reports what that block has counted since the last, even if it has been freed.

```stet
import local/perworker { Pool }

fn export_metrics(edit pool: Pool) {
  for entry in pool.collect().entries() {
    Console.print("{entry.tag}: {entry.total()}{if entry.is_freed { ", closed" } else { "" }}")
  }
}

fn main() {
  var pool = Pool.new(3)
  packets = pool.allocate([0], tag: 1)
  worst_delay = pool.allocate([0], on_retire: :max, tag: 2)
  pool.run((rank, edit mine) => {
    mine[packets.at()] += 10
    mine[worst_delay.at()] = max(mine[worst_delay.at()], 50 + rank)
  })

  export_metrics(edit pool)

  pool.run((_, edit mine) => { mine[packets.at()] += 1 })
  pool.free(packets)
  export_metrics(edit pool)
}
```
```text
1: 30
2: 52
1: 3, closed
2: 0
```

demo/main.stet is a longer example, which keeps a streaming service's metrics. Run it from this folder with `stet run demo/main.stet`.

## What's proved
The rules below share three limits:
- They're about calls that don't panic, and they assume that several threads give the same results as one would.
- Apart from the first, they're about a pool's own blocks and workers, and not [foreign ones](#several-pools). Once a pool has freed a block of another with the same id, nothing is proved of its copies, totals or reports.
- `run` is only proved for this project's closures, and not for yours. That the rules still hold after any other `run` is only tested.

The rules are:
- **Foreign handles.** A pool's id never changes, and its blocks, workers and totals carry it. `free`, `copy_of` and both kinds of `total` never accept a foreign block, since they check it on every call. A foreign worker has no rank, `copy_of` never accepts it, and `retire` refuses it.
- **Retiring.** `retire` keeps the total of every word of every block that isn't `:discard`. The survivor gets each block's fold of the two copies, and the other workers keep theirs. It succeeds exactly when it names two different workers of the pool, and each sum of their copies of a `:sum` block fits in a word.
- **Joining.** A new worker's copy of each block has the contents that the block was allocated with, and the other workers keep their values.
- **Allocating.** A new block has its initial contents in every worker's copy. No two blocks overlap, and `allocate`, `free` and `totals` leave every other copy as it was, even as the pool grows.
- **Placement.** A request goes to the first gap that holds it in the fullest chunk that has one, and a tie goes to the oldest chunk. A chunk is added only if none fits, and `:full` is only given if none fits and the pool has reached `max_chunks`. `free` gives back just the block's words, and `usage` is exact.
- **Refusals.** A refused `allocate` or `retire` changes nothing that a caller can see.
- **Totals.** `total` follows the table under [Totals](#totals), for every fold, with or without workers. `totals` gives what `total` would have at the call. If there are workers, a `:min` or `:max` total is one of their values, and a `:bit_or` total has just their bits.
- **Reports.** A plain report has one entry for each tagged block that was live in its interval, in order of allocation, with the block's tag and whether it was freed. Its totals are what `total` would have given just before the `collect` or the `free`. A freed block is in no later report.
- **Skipping.** With `skip_idle`, a report has those same entries in the same order, except for the [idle blocks](#leaving-out-idle-blocks). A freed block, or a `:sum` or `:discard` block with a total that isn't 0, always has its entry.
- **Starting afresh.** `collect` resets every copy of each live tagged block, even one that it leaves out, to zeros for `:sum` and `:discard`, and otherwise to its initial contents. It changes no block that has no tag, and no worker, rank or placement.
- **Counting once.** `collect` reports all that a tagged `:sum` block has counted, with or without `skip_idle`, and leaves it at zero. Until then, adding through `copy_of` raises that count by just the amount, and a join raises a live block's by its initial contents. `allocate`, `free`, `retire` and `totals` leave it alone. That's proved one call at a time (counting.stet). Additions in `run` are only tested.
- **Private copies.** `copy_of` gives the worker's own copy, and a write there changes no other. In `run`, a worker reads and writes its own copies. That's proved for a closure that reads all of `mine`, and for one that overwrites all of it (laws.stet).
- **Cache lines.** No worker's copy shares a line of 64 or 128 bytes with another worker's, or with the program's other data, however the memory is aligned.

Most of the claims are on the calls in perworker.stet, and terms.stet defines their words.

**A program that imports the package owes none of these proofs.** If it relies on no claim, its release proves none. If it relies on one, through a `must` line or a claim of its own, Stet checks the package's proofs again by itself, which takes about half a minute on four cores the first time, and needs nothing from the program's author. Stet only skips that for a copy from `stet publish` that the program marks as `trusted`.

## What's only tested
These are checked by tests, and aren't proved:
- Proper calls return, with no panic or endless loop.
- A `run` keeps the words that a worker doesn't write, even if it fails. Random histories of every call are compared with a plain model (tests/model.tests).
- No update is lost on real threads, with 20,000 blocks (test/threads.stet), or under the streaming service's load (test/streams.sh).
- Every fold's totals are right with real threads and vector instructions, in 20,000 blocks whose workers retire (test/folds.stet).
- Over a whole history, with additions in `run` and both kinds of report, a counter's entries add up to its total in a pool that never collects (tests/collect.tests). The streaming service's 30 reports show all of its 48,000,000 packets (test/streams.sh).
- Every fold's reports and resets are right with real threads and vector instructions (test/intervals.stet).
- A skipping report that comes straight after another report has no entries (tests/skipping.tests).
- Skipping leaves the right number of entries and packets for 10,000 streams, on real threads (test/idle.sh).
- A freed tagged block keeps just one total for each word, however many workers there are (perworker.tests).
- A plain `collect` asks for no memory for freed blocks, and `entries()` for 48 bytes an entry (tests/memory.tests). With 5 million freed blocks, the process's memory rises by less than 10 MB (test/freed_blocks.stet).
- Only a `:sum` or `:discard` block can make `totals` take extra memory, and no longer once it's freed (totals.tests, perworker.tests).
- A pool asks for at most three times what it holds, in hundreds of shapes, as it grows, and as workers join and retire (test/memory.stet). One of 5 MB fits under a limit of 16 MB (tests/memory.tests).
- A large unit doesn't make `allocate` and `free` much slower for small blocks (test/large_units.stet).
- A second `free` of a block, or a use of its handle after the first, doesn't compile (test/misuse.sh).
- A program that relies on none of the package's claims proves none (test/importer.sh). One that relies on those of any call has nothing to mend (test/release.sh, test/importer_claims.sh), and no proof needs a saved file or the longer search (test/short_proofs.sh).
- The programs on this page print what it shows (test/readme.sh).

## What's checked at run time
Each of these mistakes panics, as tests/misuse.tests shows:
- An index outside a block, in `at`, in any `total`, or on a copy.
- A foreign block, in `free`, `copy_of` or either `total`.
- `copy_of` for a worker who is foreign, or has retired.
- Reading totals for a block that's newer than they are.
- Freeing a block whose words aren't all in use in one unit, or that's taken for a tagged block of another size. That catches some blocks of other pools with the same id, but not all.

The package's own indexes and sums are checked where they aren't proved. Indexing `mine` without `at` can reach the same worker's other blocks, but never another worker's.

## Calls
Every size is a number of words.

| Call | What it does |
|-|-|
| `Pool.new(worker_count, options)` | Makes an empty pool, which may start with no workers. `Options` has `unit_words` (1,024 by default), which is also the largest block, `max_chunks` (no limit by default) and `id` (any Int, and 0 by default). |
| `pool.allocate(initial, on_retire, tag)` | Returns a `Block`, whose copies all start as `initial`. `on_retire` is `:sum` (the default), `:min`, `:max`, `:bit_or` or `:discard`. `tag` is optional, and is any Int that names the block in reports. It fails with `:empty`, `:too_large` or `:full`. |
| `pool.free(block)` | Gives the block back. It takes the handle, so a double free or a use after free doesn't compile. A tagged block's totals are kept for the next report. |
| `pool.run((rank, edit mine) => …)` | Runs all the workers at once, and returns their results. The closure can't do input or output, so read a batch first. |
| `mine[block.at(index)]`, `copy_in(edit mine, block)` | In `run`, finds one word of the worker's own copy, or all of it. |
| `pool.copy_of(block, worker)` | Between runs, finds any worker's copy, to read or change. |
| `pool.total(block, index)` | Gives one word's total by the block's fold, exactly, as an i128. |
| `pool.totals()` | Works out the total of every word of every block at once, on several threads, for a report on the whole pool. Read the result with `.total(block, index)`, which panics for a block that was allocated after the call. |
| `pool.collect(skip_idle)` | Ends an interval. It returns a `Report` of the tagged blocks, including those that were freed in it, and resets the live ones. `skip_idle` is false by default, and leaves idle blocks out of the report. It never fails. |
| `pool.join()` | Adds a `Worker`, who sees every block's initial contents. |
| `pool.retire(worker, survivor)` | Folds one worker's copies into another's, including the initial contents that they started from. It fails with `:unknown_worker` or `:same_worker`, or with `:overflow` if a sum wouldn't fit in the survivor's word. |
| `pool.workers()`, `pool.rank_of(worker)` | Lists the workers, or finds one's position in that list. A retirement can change a rank, so keep the `Worker`. |
| `pool.usage()` | Gives each chunk's free words and largest gap. |

### Totals
A total follows its block's fold, word by word.

| Fold | The total of the present workers' copies | With no workers |
|-|-|-|
| `:sum`, `:discard` | Their exact sum | 0 |
| `:min` | The least | The block's initial word |
| `:max` | The greatest | The block's initial word |
| `:bit_or` | Their bitwise or | The block's initial word |

Retiring a worker changes no total, apart from a `:discard` block's, which loses that worker's copy.

### Reports
Unless idle blocks are skipped, `report.entries()` has an `Entry` for each tagged block that was live at any time in the interval, in order of allocation, even if blocks share a tag. An entry has `tag`, `size` and `is_freed`. `entry.total(index)` gives one word's total as an i128, and `entry.totals()` lists them all. They're what `pool.total` would have given just before the `collect`, or just before the block was freed. Nothing that happens to the pool later changes a report. An entry borrows from its report, so keep the report.

`collect` also resets every copy of each live tagged block, to zeros for `:sum` and `:discard`, and otherwise to the block's initial contents. A worker who joins later still gets the initial contents, which count in that interval. A block with no tag is never reported or reset.

### Leaving out idle blocks
`pool.collect(skip_idle: true)` leaves out each live block that's *idle*, which means that the total of each of its words is what `collect` resets that word to: 0 for `:sum` and `:discard`, and the initial value for the other folds. That goes for a pool with no workers too. If any word differs, the block gets its whole entry. A freed block is never idle.

The entries that remain are just as they'd be in a plain report, and in the same order, and there may be none. A block that's left out is still reset, keeps its tag, and can be in any later report. The option applies to one call, so a program may mix both kinds.

## Warnings
### Initial values
**Start counters at 0.** A counter's initial value counts once for each worker that has ever had a copy, so each join adds it to the total, and a retirement doesn't take it away. If a counter starts at 5, replacing a worker 100 times adds 500.

### A run that fails
If a worker fails, so does `run`, and some of the others may not have run. It keeps the updates that it made, so **running the batch again counts them twice.**

### Several pools
**If a program has several pools, give each its own id,** as in `Pool.new(4, Options { id: 1 })`. A block or a worker is *foreign* to a pool, and to that pool's totals, if it came from a pool with a different id.
- `free`, `copy_of` and both kinds of `total` panic for a foreign block, before they change anything.
- For a foreign worker, `copy_of` panics and `rank_of` gives none. `retire` fails with `:unknown_worker` if either worker is foreign.
- Workers of pools with different ids are never equal.

### Mistakes that aren't caught
These silently give wrong values:
- **Mixing up pools that have the same id,** such as two with the default. They can't be told apart, so a handle is taken for whatever has the same number there, and `free` or `retire` can remove the wrong one. After such a `free`, `collect` can report or reset the wrong block too.
- **Using `at` or `copy_in` with another pool's `mine`.** They see no pool, so they're unchecked whatever the ids are.
- **Keeping a position from `at` after its block is freed.** It then reaches whichever block takes that place.

This one silently fills the pool:
- **Dropping a handle without `free`,** as `streams[name] = pool.allocate([0])` does if the map already has that name. The block stays reserved until the pool is dropped, and if it has a tag, reports go on showing it as live. So free a handle before you replace or remove it, as in `if streams.swap_remove(name) is some(block) { pool.free(block) }`. A program needn't free its blocks before it ends.

## Memory
### Choosing a memory limit
**A pool asks for at most three times what it holds,** counting memory that it hasn't used yet, as a limit does. It holds:
- 8 bytes for each word of each chunk, used or free, for each worker and once more for the initial contents. So even its first block takes a whole chunk.
- 48 bytes for each tagged block that the next report will have, and 16 for each word of those that are freed.
- 256 bytes for each chunk, 256 for each of the most workers that it has had at once, and 16 KB.

With 16 workers and `max_chunks: 40`, and no tags, that's at most 5.6 MB, so allow 17 MB. Add room for your handles, which take 32 bytes each, and for any totals and reports.

Empty chunks are kept for reuse, so freeing blocks gives no memory back. Retired workers' memory is given back as they go. That can move the copies, so during a call, the three times is of the most that the pool has held.

### What totals and reports take
The result of `totals` takes as much memory as one worker's copies. If a sum in a `:sum` or `:discard` block overflows a word, it takes twice that, and three times during the call.

**A freed tagged block takes memory until the next `collect`,** so a program that uses tags and never collects grows without limit. It takes 48 bytes, and 16 more for each word, however many workers there are. Neither `usage` nor `max_chunks` counts that.

A report takes over that memory. If more than an eighth of the pool's words are in live tagged blocks, it also takes as much as `totals` does, and otherwise an amount in proportion to those blocks, which is 100 to 200 bytes for a counter. Each call of `entries()` makes a list that takes 48 more bytes for each entry, freed or live.

Skipping idle blocks doesn't make a report take less memory. It takes 8 more bytes for each entry, and may ask for twice that, and during the call it takes a byte for each tagged block.

## Speed
These are medians of five runs, all made on 2027-01-09, on four cores of a shared Intel Xeon. The same program can take twice as long there on one day as on another, so only compare them with each other. To time one yourself, build it as in `stet build bench/streams.stet -o tmp/streams`.

bench/main.stet times each call, with four workers:

| | 10,000 live blocks | 1,000,000 live blocks |
|-|-:|-:|
| Allocate a block, while the pool grows | 300 ns | 450 ns |
| Free a random block and allocate another | 170 ns | 620 ns |
| Join and retire a worker | 0.11 ms | 8.4 ms |

An update to a counter that's in the cache takes each worker 1.4 ns, against 2.8 ns if the copies are packed side by side. A call of `run` costs about 500 ns, so give it a batch of work.

bench/streams.stet is a streaming service with 16 workers and 10,000 streams, each with four blocks. In each of 2,000 rounds, 1,000 streams close, as many open, and there are 160,000 events. Every tenth round makes a report, in one of four ways, and replaces a worker.

| How it reports | Making and reading a report | Closing 1,000 streams | All the rounds | Peak memory |
|-|-:|-:|-:|-:|
| It calls `totals` once. | 4.3 ms | 0.36 ms | 7.8 s | 70 MB |
| It calls `total` for each word. | 14 ms | 0.40 ms | 10.2 s | 66 MB |
| It calls `totals`, and resets the copies in a `run`. | 6.7 ms | 0.39 ms | 8.3 s | 70 MB |
| It tags every block, and calls `collect`. | 12 ms | 3.3 ms | 16.2 s | 95 MB |

The events take 5 to 6 s of that time, and the copies themselves take 53 MB while there are 17 workers. The third way misses the streams that have closed, so it reports only 208 million of the 320 million packets. `collect` reports them all, and most of its extra time is in `free`, which has to read every worker's copy of a tagged block before its words are reused.

bench/idle.stet has 16 workers and 10,000 streams too, but in each interval only 1,000 have traffic, and 100 others close.

| | Plain | With `skip_idle` |
|-|-:|-:|
| Entries in a report | 40,000 | 4,400 |
| Ending an interval | 4.6 ms | 5.3 ms |
| Reading every word of its report | 1.5 ms | 0.25 ms |

Three costs don't show in those tables:
- `collect` does some work for each tagged block. In a pool of nothing but tagged counters, it takes several times as long as reading `totals` and resetting the copies yourself. With few tags it's quicker, since it only visits those blocks.
- A retirement that gives memory back moves every copy, which happens each time that about a third of the workers have gone.
- With a unit of millions of words, allocating and freeing a small block takes several times as long as with the default.

## How it works
```text
              chunk 0  chunk 1  chunk 2
128 bytes   |  unit  |  unit  |  unit  | room to grow |    worker 0
128 bytes   |  unit  |  unit  |  unit  | room to grow |    worker 1
128 bytes
```
The region is one list of words, with a lane for each worker, and a copy is at `padding + rank * stride + offset` (region.stet). Each chunk has one bitmap for all of its units (space/bitmap.stet), and knows its largest gap (space/chunk.stet). A request searches only the fullest chunk that fits it, where finer hints lead straight to a gap (space/peaks.stet). That chunk is found by a vector scan of the hints (space/shortlist.stet), or past 1,024 chunks, from heaps (space/ranking.stet). Units of more than 2^20 words get a plain scan instead (space/roster.stet).

With six workers or more, a new block of zeros isn't written into every lane. Its copies wait in a nursery, which is a second, small region that's already zero, and each worker's thread moves its own into place at the next `run` (nursery.stet). So blocks that start as zeros are the cheapest.

A ledger lists the tagged blocks in order of allocation, and keeps the totals of those that are freed (ledger.stet). `collect` hands it to the report (report.stet), and starts a new one with the blocks that are still live.

sizing.stet decides when the region and the nursery grow and shrink, and says how that keeps a pool within its limit on memory.

## Working on the package
perworker.stet has the public calls. The workings of `allocate` are in allocating.stet, and those of `collect` are in collecting.stet. NOTES.md lists the rules that every change has to keep, and .ci/run runs every proof and test.

| What you're adding | Where it goes |
|-|-|
| A claim about one call | It goes on that function, and the pool's terms for it go in terms.stet. |
| A promise that no one call can state | It goes in laws.stet or counting.stet if it's about a pool, and otherwise at the end of its module. |
| A lemma that's only a step in other proofs | It goes in the proofs folder beside its module, which is proofs/ or space/proofs/. Stet looks after proofs/found/ by itself. |
| A test of one module, which may see its private names | It goes beside the code, as region.tests does for region.stet. |
| A test of how the calls work together, which sees only what a user would | It goes in tests/, and tests/helpers.tests has the helpers that tests share. `stet test` runs these and the ones beside the code. |
| A check that needs a built program, for real threads, real memory, timing or an importing project | It goes in test/, as a script or a program, and test/helpers/ has what those share. Only `stet test --scripts` runs them. |
