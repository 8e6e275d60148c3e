# perworker
An allocator for per-worker variables. One allocation reserves the same offset for every worker, so threads update private copies of a counter or a table with no locks, atomics or shared cache lines. Workers can join, and can retire by folding their values into a survivor.

Add it to a project with `stet add PATH_TO_THIS_FOLDER local/perworker`.

```stet
import local/perworker { Pool }

fn main() {
  var pool = Pool.new(3)
  hits = pool.allocate([0])  // A counter.
  sizes = pool.allocate([0; 8])  // A table of 8 words.
  helper = pool.join()

  pool.run((rank, edit mine) => {  // This runs once for each worker, on several threads.
    mine[hits.at()] += 10
    mine[sizes.at(rank)] += 1
  })

  pool.retire(helper, survivor: pool.workers()[0])
  Console.print("{pool.total(hits)} {pool.total(sizes, 3)}")  // This prints "40 1".
  pool.free(hits)
}
```

demo/main.stet is a longer example, a streaming service's metrics. Build it with `stet build demo/main.stet -o tmp/demo`, and run `tmp/demo`.

## Calls
Sizes count words, and a word is a 64-bit Int.

| Call | What it does |
|-|-|
| `Pool.new(worker_count, options)` | Makes an empty pool. `Options` has `unit_words` (1,024 by default), which is also the largest block, and `max_chunks` (no limit by default). |
| `pool.allocate(initial, on_retire)` | Returns a `Block`, whose copies all start as `initial`. `on_retire` is `:sum` (the default), `:min`, `:max`, `:bit_or` or `:discard`. It fails with `:empty`, `:too_large` or `:full`. |
| `pool.free(block)` | Gives the block back. It takes the handle, so a double free or a use after free doesn't compile. |
| `pool.run((rank, edit mine) => …)` | Runs all the workers at once, and returns their results. The closure can't do input or output, so read a batch first. |
| `mine[block.at(index)]`, `copy_in(edit mine, block)` | In `run`, finds one word of the worker's own copy, or all of it. |
| `pool.copy_of(block, worker)` | Between runs, finds any worker's copy, to read or change. |
| `pool.total(block, index)` | Adds up one word of all the copies, exactly, as an i128. |
| `pool.join()` | Adds a `Worker`, who sees every block's initial contents. |
| `pool.retire(worker, survivor)` | Folds one worker's copies into another's. It fails with `:unknown_worker`, `:same_worker` or `:overflow`. |
| `pool.workers()`, `pool.rank_of(worker)` | Lists the workers, or finds one's position in that list. A retirement can change a rank, so keep the `Worker`. |
| `pool.usage()` | Gives each chunk's free words and largest gap. |

Use a `Block` or a `Worker` only with the pool that it came from, since nothing checks that.

## How it works
```text
              chunk 0  chunk 1  chunk 2
128 bytes   |  unit  |  unit  |  unit  | room to grow |    worker 0
128 bytes   |  unit  |  unit  |  unit  | room to grow |    worker 1
128 bytes
```
The region is one list of words, and a copy is at `padding + rank * stride + offset` (region.stet). Each chunk has one bitmap for all of its units, and knows its largest gap (space/chunk.stet). Chunks are indexed by that gap, so a request searches only the bitmap of the fullest chunk that fits it (space/ranking.stet).

bench/main.stet gave these times, with four workers on four cores of an AMD EPYC:

| | 10,000 live blocks | 1,000,000 live blocks |
|-|-:|-:|
| Free a random block and allocate another | 150 ns | 350 ns |
| Join and retire a worker | 0.16 ms | 20 ms |

An update takes each worker 1.3 ns, against 12 ns if the copies are packed side by side. A call of `run` costs about 400 ns, so give it a batch of work.

## What's proved
- Different workers' parts of the region never share a cache line of 64 or 128 bytes, however the region is aligned. That `run` lends each thread just its own part is only tested.
- Retiring a worker keeps the total of every word that's marked `:sum`, and `total` returns that exact sum. That `allocate` marks the right words is only tested.
- A retirement succeeds exactly when it names two different workers of the pool and every sum fits in a word. Otherwise it changes nothing.
- A new worker starts with the pool's record of initial contents. That `allocate` keeps the record right is only tested.

These cover calls that return. The package's own indexes and sums are checked at run time where they aren't proved.

## What's only tested
- A request goes to the fullest chunk that fits, blocks never overlap, and the gap hints are exact. These are compared with a plain allocator, on random histories.
- Each copy keeps its values as the pool grows and as blocks and workers come and go, each fold gives the right answer, and a refused allocation changes nothing (tests/model.tests).
- No update is lost on real threads, with 20,000 blocks (test/threads.stet).

## What's checked at run time
An index outside a block panics in `at` and `total`, as does `copy_of` for a worker who has retired. Indexing `mine` in any other way can reach the same worker's other blocks, but never another worker's.
