// A caller's mistakes have to panic, since they'd otherwise reach another block's words.

import perworker { Block, Options, Pool }
import sim
import tasks

// With 16 workers a new block of zeros is in the nursery, and with 2 it's in the region.
fn worker_count() -> Size { each(2, 16) }

// Returns a table of two words, which has a neighbor on each side.
fn table_between_others(edit pool: Pool) -> Block {
  _ = pool.allocate([0, 0])
  block = pool.allocate([0, 0])
  _ = pool.allocate([0, 0])
  block
}

fn panics<E: Copy>(call: concurrent fn() -> i128 fails E) -> Bool {
  sim.allow_panics(1)
  _ = tasks.isolated(f: call) catch tasks.StopReport(e) { return e.reason is :panic }
  false
}

test "at panics for just the indexes that are outside the block" {
  var pool = Pool.new(1)
  block = table_between_others(edit pool)
  for index in -1..=2 { expect panics(() => block.at(index)) == (index is -1 | 2) }
}

test "a pool's total panics for just the indexes that are outside the block" {
  var pool = Pool.new(worker_count())
  block = table_between_others(edit pool)
  for index in -1..=2 {
    expect panics(() => pool.total(block, index)) == (index is -1 | 2)
  }
}

test "totals panic for just the indexes that are outside the block" {
  var pool = Pool.new(worker_count())
  block = table_between_others(edit pool)
  totals = pool.totals()
  for index in -1..=2 {
    expect panics(() => totals.total(block, index)) == (index is -1 | 2)
  }
}

test "an entry's total panics for just the indexes that are outside the block" {
  var pool = Pool.new(worker_count())
  blocks = List.filled_by(3, tag => pool.allocate([0, 0], tag: tag))
  if each(false, true) {
    for block in take blocks { pool.free(block) }
  }

  report = pool.collect()
  for index in -1..=2 {
    expect panics(() => report.entries()[1].total(index)) == (index is -1 | 2)
  }
}

test "a copy ends where its block does" {
  var pool = Pool.new(worker_count())
  block = table_between_others(edit pool)
  worker = pool.workers()[1]
  for index in -1..=2 {
    expect panics(() => pool.copy_of(block, worker)[index]) == (index is -1 | 2)
  }
}

test "copy_of panics for a retired worker, even once another has its rank" {
  var pool = Pool.new(worker_count())
  retired = pool.join()
  pool.retire(retired, survivor: pool.workers()[0])
  successor = pool.join()
  block = table_between_others(edit pool)
  expect panics(() => pool.copy_of(block, retired)[0])
  expect not panics(() => pool.copy_of(block, successor)[0])
}

test "totals panic for a block that's newer than they are, even in a freed one's place" {
  var pool = Pool.new(worker_count())
  freed = pool.allocate([0])
  kept = pool.allocate([1])
  pool.copy_of(freed, pool.workers()[0])[0] = 500
  pool.free(freed)
  totals = pool.totals()
  newer = pool.allocate([0])
  expect newer.at() == 0
  expect panics(() => totals.total(newer))
  expect totals.total(kept) == pool.workers().size
  expect pool.totals().total(newer) == 0
}

test "with equal ids, freeing another pool's block panics if its words are free or pass a unit" {
  (own_size, other_size) = each((3, 3), (2, 3), (4, 5))
  did_panic = panics(() => {
    var pool = Pool.new(1, Options { unit_words: 4 }), other = Pool.new(1)
    for size in [own_size, 4] {
      _ = pool.allocate(List.filled(size, 0)) catch _ { return 0 }
    }

    pool.free(other.allocate(List.filled(other_size, 0)) catch _ { return 0 })
    0
  })

  expect did_panic == (other_size > own_size)
}

// Returns a pool of two workers, and its only counter, which totals 1000.
fn pool_with_counter(id: Int) -> (Pool, Block) {
  var pool = Pool.new(2, Options { id })
  counter = pool.allocate([0])
  pool.run((_, edit mine) => { mine[counter.at()] += 500 })
  (pool, counter)
}

fn two_ids() -> (Int, Int) { each((1, 2), (0, 1 << 32)) }

test "free panics for a foreign block" {
  (id, other_id) = two_ids()
  expect panics(() => {
    var pool = pool_with_counter(id).0
    (_, foreign) = pool_with_counter(other_id)
    pool.free(foreign)
    0
  })
}

test "copy_of and both kinds of total panic for a foreign block" {
  (id, other_id) = two_ids()
  var (pool, counter) = pool_with_counter(id)
  (_, foreign) = pool_with_counter(other_id)
  totals = pool.totals()
  expect panics(() => pool.total(foreign))
  expect panics(() => pool.copy_of(foreign, pool.workers()[0])[0])
  expect panics(() => totals.total(foreign))
  expect pool.total(counter) == 1000 and totals.total(counter) == 1000
}

test "a foreign worker is unknown, whether it was there from the start or joined" {
  (id, other_id) = two_ids()
  var (pool, counter) = pool_with_counter(id)
  var other = pool_with_counter(other_id).0
  (own, foreign) = if each(false, true) {
    (pool.join(), other.join())
  } else {
    (pool.workers()[1], other.workers()[1])
  }

  workers = pool.workers()
  expect pool.retire(foreign, survivor: workers[0]) fails :unknown_worker
  expect pool.retire(workers[0], survivor: foreign) fails :unknown_worker
  expect pool.retire(foreign, survivor: foreign) fails :unknown_worker
  expect pool.workers() == workers and pool.total(counter) == 1000
  expect pool.rank_of(foreign) is none and foreign != own
  expect panics(() => pool.copy_of(counter, foreign)[0])
}
