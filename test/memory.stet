// Checks that a pool never asks for more than three times what it holds, as README.md defines that,
// whatever its shape and size. A memory limit counts what's asked for, whether it's used or not.

import perworker { Block, Options, Pool }
import random
import runtime
import tasks
import ./helpers/process { memory_in_use }

const multiple = 3

type Contents = zeros | ones | tagged_ones

data Shape { workers: Size, unit_words: Size, counters: Size, contents: Contents, joins: Size }

type Call = allocate | free | join | retire

data TooMuch { call: Call, held: Int, asked: Int }

// A pool, and what a user could work out of its size.
type Watched {
  shape: Shape,
  pool: Pool,
  left_at_start: Int,
  workers: Size,
  most_workers: Size,
  chunks: Size = 0,
  ledger_bytes: Size = 0,
  most_held: Int = 0,
}

fn memory_left() -> Int {
  runtime.read(:memory_left) else panic("there's no memory limit")
}

fn Watched.check(edit self, call: Call) {
  @most_workers = max(@most_workers, @workers)
  held = 8 * (@workers + 1) * @chunks * @shape.unit_words
    + 256 * (@chunks + @most_workers)
    + 16 * 1024
    + @ledger_bytes

  @most_held = max(@most_held, held)
  asked = @left_at_start - memory_left()
  if asked > multiple * held { fail TooMuch { call, held, asked } }
}

fn Watched.allocate(edit self) -> Block {
  is_tagged = @shape.contents is :tagged_ones
  block =
    @pool.allocate([Int(@shape.contents is not :zeros)], tag: if is_tagged { 1 } else { none })
  @chunks = max(@chunks, block.at() / @shape.unit_words + 1)
  if is_tagged { @ledger_bytes += 48 }
  @check(:allocate)
  block
}

fn Watched.free(edit self, take block: Block) {
  @pool.free(block)
  if @shape.contents is :tagged_ones { @ledger_bytes += 16 }
  @check(:free)
}

fn Watched.join(edit self) {
  @pool.join()
  @workers += 1
  @check(:join)
}

fn Watched.retire(edit self) {
  @pool.retire(@pool.workers()[0], survivor: @pool.workers()[1])
  @workers -= 1
  @check(:retire)
}

// Grows a pool and shrinks it again, and returns the most that it held. `blocks` has a place for
// each handle, so that all the memory that's asked for here is the pool's.
fn live(shape: Shape, edit blocks: [Block?]) -> Int {
  left_at_start = memory_left()
  pool = Pool.new(shape.workers, Options { unit_words: shape.unit_words })
  var watched = Watched {
    shape,
    pool,
    left_at_start,
    workers: shape.workers,
    most_workers: shape.workers,
  }

  for edit block in blocks { block = watched.allocate() }
  for _ in 0..shape.joins { watched.join() }
  watched.free(watched.allocate())
  while watched.workers > 1 { watched.retire() }

  // Taking a word from each chunk in turn gives every chunk every size of gap.
  for word in 0..min(shape.unit_words, blocks.size) {
    for index in word..blocks.size by shape.unit_words {
      if blocks[index].take() is some(block) { watched.free(block) }
    }
  }

  watched.most_held
}

fn live_within(shape: Shape, bytes: Int) -> Int {
  handle_bytes = 40 * shape.counters
  tasks.isolated(limits: tasks.Limits { memory: bytes + handle_bytes }, () => {
    var blocks = List<Block?>.filled_by(shape.counters, _ => none)
    live(shape, edit blocks)
  })
}

// The first life is checked between calls, and the limit on the second checks it during them.
fn check(shape: Shape) {
  _ = live_within(shape, bytes: multiple * live_within(shape, bytes: 4 << 30)) catch e {
    Console.print("{shape}: {e}")
    panic("a pool asked for too much")
  }
}

// A task's pool only uses one thread. This one uses several, and is measured by the process's
// count.
fn check_process() {
  unit_words = 1 << 19
  at_start = memory_in_use().counted
  var pool = Pool.new(16, Options { unit_words })
  hits = pool.allocate([0])
  pool.run((_, edit mine) => { mine[hits.at()] += 1 })
  for workers in reverse 1..16 {
    pool.retire(pool.workers()[0], survivor: pool.workers()[1])
    if memory_in_use().counted - at_start > multiple * 8 * (workers + 1) * unit_words {
      panic("the process didn't get a retired worker's memory back")
    }
  }

  if pool.total(hits) != 16 { panic("a count was lost as the pool shrank") }
}

fn main() {
  check_process()

  var rng = random.new(1)
  for _ in 0..400 {
    (workers, joins) = (rng.below(1 << rng.below(7)), rng.below(1 << rng.below(7)))
    check(Shape {
      workers,
      unit_words: rng.between(1, 1 << rng.below(15)),
      counters: rng.between(0, 1 << rng.below(18)),
      contents: Contents.all[rng.below(Contents.all.size)],
      joins,
    })
  }

  // These have thousands of chunks, or of workers, or a very large unit.
  for contents in Contents.all {
    check(Shape { workers: 0, unit_words: 256, counters: 270_000, contents, joins: 0 })
    check(Shape { workers: 1, unit_words: 1024, counters: 1_100_000, contents, joins: 1 })
    check(Shape { workers: 1000, unit_words: 64, counters: 1000, contents, joins: 1000 })
    check(Shape { workers: 6, unit_words: (1 << 20) + 1, counters: 9000, contents, joins: 3 })
  }
}
