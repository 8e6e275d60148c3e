// Runs random histories through a pool and through a model, in which each copy is a list of its
// own.

import perworker { Block, Fold, Options, Pool, Report, Worker, copy_in }
import random { Rng }
import ../space/plain { PlainSpace }

const max_chunks = 5

// A real block, and what the model expects of it.
type Tracked {
  block: Block,
  serial: Size,
  tag: Int?,
  offset: Size,
  initial: List<Int>,
  fold: Fold,
  copies: Map<Worker, List<Int>>,
}

data PlainEntry { tag: Int, totals: List<i128>, is_freed: Bool }

type World {
  pool: Pool,
  rng: Rng,
  space: PlainSpace,
  workers: List<Worker>,
  blocks: List<Tracked>,
  tagged_share: F64,
  allocations: Size = 0,
  // The entry of each tagged block that has been freed in this interval, with its serial.
  freed: List<(Size, PlainEntry)> = [],
  // Every report so far, and what it has to say.
  reports: List<(Report, List<PlainEntry>)> = [],
}

fn World.allocate(edit self) {
  size = @rng.between(1, min(@space.unit_words, 9))
  is_zero = @rng.chance(0.5)
  initial = List.filled_by(size, _ => if is_zero { 0 } else { random_word(edit @rng) })
  fold = Fold.all[@rng.below(Fold.all.size)]
  tag: Int? = if @rng.chance(@tagged_share) { random_word(edit @rng) } else { none }
  if @space.chunks.size < max_chunks and @space.chunks.all(chunk => chunk.largest_gap() < size) {
    @space.add_chunk()
  }

  offset = @space.reserve(size) else {
    expect @pool.allocate(initial, fold, tag) fails :full
    return
  }

  copies = Map.of(@workers, worker => (worker, initial))
  block = @pool.allocate(initial, fold, tag)
  @blocks.push(Tracked { block, serial: @allocations, tag, offset, initial, fold, copies })
  @allocations += 1
}

// Some words are so large that two of them overflow.
fn random_word(edit rng: Rng) -> Int {
  rng.between(-6, 6) * if rng.chance(0.1) { 1 << 60 } else { 1 }
}

fn World.free(edit self) {
  if @blocks.is_empty() { return }
  tracked = @blocks.swap_remove(@rng.below(@blocks.size))
  @space.release(tracked.offset, tracked.initial.size)
  if tracked.entry(is_freed: true) is some(entry) { @freed.push((tracked.serial, entry)) }
  @pool.free(take tracked.block)
}

// Every worker changes every word of its copies, each in a different way.
fn World.run(edit self) {
  masks = List.filled_by(@workers.size, _ => @rng.below(1000))
  @pool.run((rank, edit mine) => {
    for tracked in @blocks {
      for edit word in copy_in(edit mine, tracked.block) { word ^= masks[rank] }
    }
  })

  for rank, worker in @pool.workers() {
    for edit tracked in @blocks {
      for edit word in tracked.copies[worker] { word ^= masks[rank] }
    }
  }
}

data Stalled {}

// One worker fails and the rest write nothing, so every copy has to stay as it is.
fn World.run_and_fail(edit self) {
  if @workers.is_empty() { return }
  failing = @rng.below(@workers.size)
  expect @pool.run((rank, _) => if rank == failing { fail Stalled {} }) fails Stalled {}
}

fn World.edit_copy(edit self) {
  if @blocks.is_empty() or @workers.is_empty() { return }
  worker = @workers[@rng.below(@workers.size)]
  edit tracked = @blocks[@rng.below(@blocks.size)]
  (index, word) = (@rng.below(tracked.initial.size), random_word(edit @rng))
  @pool.copy_of(tracked.block, worker)[index] = word
  tracked.copies[worker][index] = word
}

fn World.join(edit self) {
  worker = @pool.join()
  @workers.push(worker)
  for edit tracked in @blocks { tracked.copies[worker] = tracked.initial }
}

fn World.retire(edit self) {
  @rng.shuffle(edit @workers)
  [leaving, survivor, ..] = @workers else return
  folded = @blocks.map(tracked => tracked.folded(leaving, survivor))
  if folded.flatten().any(word => Int.of(word) is none) {
    expect @pool.retire(leaving, survivor) fails :overflow
    return
  }

  totals = @lasting_totals()
  @pool.retire(leaving, survivor)
  expect @lasting_totals() == totals
  for n, words in folded {
    @blocks[n].copies[survivor] = words.map(word => Int(word))
    @blocks[n].copies.swap_remove(leaving)
  }

  @workers.remove(0)
}

// Returns the totals that no retirement may change.
fn World.lasting_totals(self) -> List<i128> {
  @blocks.flat_map(tracked => {
    size = if tracked.fold is :discard { 0 } else { tracked.initial.size }
    List.filled_by(size, index => @pool.total(tracked.block, index))
  })
}

fn Tracked.folded(self, leaving: Worker, survivor: Worker) -> List<i128> {
  List.filled_by(@initial.size, index => {
    kept = @copies[survivor][index]
    given = @copies[leaving][index]
    match @fold {
      :sum => i128(kept) + given
      :min => i128(min(kept, given))
      :max => i128(max(kept, given))
      :bit_or => i128(kept | given)
      :discard => i128(kept)
    }
  })
}

fn Tracked.total(self, index: Int) -> i128 {
  words = @copies.values().map(words => words[index])
  match @fold {
    :sum | :discard => words.sum(word => i128(word))
    :min => words.min() else @initial[index]
    :max => words.max() else @initial[index]
    :bit_or => {
      var bits = if words.is_empty() { @initial[index] } else { 0 }
      for word in words { bits |= word }
      bits
    }
  }
}

fn Tracked.entry(self, is_freed: Bool) -> PlainEntry? {
  totals = List.filled_by(@initial.size, index => @total(index))
  PlainEntry { tag: try @tag, totals, is_freed }
}

fn World.collect(edit self) {
  skip_idle = @rng.chance(0.5)
  var due = replace(edit @freed, [])
  for edit tracked in @blocks {
    entry = tracked.entry(is_freed: false) else continue
    fresh = tracked.initial.map(word => if tracked.fold is :sum | :discard { 0 } else { word })
    is_idle = entry.totals == fresh.map(word => i128(word))
    if not (skip_idle and is_idle) { due.push((tracked.serial, entry)) }
    tracked.copies = Map.of(@workers, worker => (worker, fresh))
  }

  @reports.push((@pool.collect(skip_idle), due.sorted_by(pair => pair.0).map(pair => pair.1)))
}

// `compare` then checks each `total` against the model.
fn World.report(edit self) {
  totals = @pool.totals()
  for tracked in @blocks {
    for index in 0..tracked.block.size {
      expect totals.total(tracked.block, index) == @pool.total(tracked.block, index)
    }
  }
}

fn World.compare(self) {
  expect Set.of(@pool.workers()) == Set.of(@workers)
  expect @pool.usage().map(chunk => (Int(chunk.free_words), Int(chunk.largest_gap)))
    == @space.chunks.map(chunk => (chunk.free_words(), chunk.largest_gap()))

  for tracked in @blocks {
    expect tracked.block.at() == tracked.offset
    for worker, words in tracked.copies { expect @pool.copy_of(tracked.block, worker) == words }
    for index in 0..tracked.initial.size {
      expect @pool.total(tracked.block, index) == tracked.total(index)
    }
  }
}

test "a pool agrees with the model after every step" (seed: u32, size: u8, is_crowded: Bool) {
  unit_words = Int(size) % 70 + 1
  worker_count = Int(seed) % 4 + if is_crowded { 8 } else { 0 }
  pool = Pool.new(worker_count, Options { unit_words, max_chunks })
  workers = pool.workers()
  var world = World {
    pool,
    rng: random.new(seed),
    space: PlainSpace { unit_words },
    workers,
    blocks: [],
    tagged_share: [0.0, 0.2, 0.6, 1.0][Int(seed) / 4 % 4],
  }

  for _ in 0..74 {
    match world.rng.below(17) {
      0..=3 => world.allocate()
      4 | 5 => world.free()
      6 => world.run()
      7 | 8 => world.join()
      9 | 10 => world.edit_copy()
      11 => world.report()
      12 => world.run_and_fail()
      13 | 14 => world.collect()
      else => world.retire()
    }

    world.compare()
  }

  // The reports are only read now, to show that nothing that came after one has changed it.
  world.collect()
  for (report, expected) in world.reports {
    expect expected == report.entries().map(entry => {
      PlainEntry { tag: entry.tag, totals: entry.totals(), is_freed: entry.is_freed }
    })
  }
}
