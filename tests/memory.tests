// How much memory pools and their reports ask for.

import perworker { Options, Pool }
import sim
import tasks

const limits = tasks.Limits { memory: 16 << 20 }

// Allocates counters that start at 1, lets more workers join, and adds up the totals.
fn count(workers: Size, counters: Size, joins: Size = 0) -> i128 {
  var pool = Pool.new(workers, Options { max_chunks: 40 })
  blocks = List.filled_by(counters, _ => pool.allocate([1]))
  for _ in 0..joins { pool.join() }
  blocks.sum(block => pool.total(block))
}

test "a pool of 4 or 5 MB fits under a limit of 16 MB" {
  (counters, total) = each((30_720, 491_520), (30_721, 491_536), (40_960, 655_360))
  expect tasks.isolated(limits, () => count(workers: 16, counters)) == total
}

test "it also fits if most of its workers join later" {
  expect tasks.isolated(limits, () => count(workers: 1, counters: 40_960, joins: 15)) == 655_360
}

// Makes a pool with live tagged blocks of these sizes, and frees as many tagged counters before
// each.
fn with_freed(workers: u8, sizes: [u8], freed_before_each: Int) -> Pool {
  var pool = Pool.new(Int(workers) % 9)
  for size in sizes {
    for _ in 0..freed_before_each { pool.free(pool.allocate([1], tag: 1)) }
    _ = pool.allocate(List.filled(Int(size) + 1, 1), tag: 2)
  }

  pool
}

test "what a plain collect asks for doesn't depend on how many blocks were freed" (
  workers: u8,
  sizes: List<u8>,
  freed: u8,
) {
  bytes = [1, 1 + Int(freed)].map(count => {
    var pool = with_freed(workers, sizes, freed_before_each: count)
    sim.bytes_allocated(() => { _ = pool.collect() })
  })

  expect bytes[0] == bytes[1]
}

test "listing the entries takes 48 bytes for each" {
  var pool = with_freed(workers: 2, sizes: [0, 30], freed_before_each: 499)
  report = pool.collect(skip_idle: each(false, true))
  expect sim.bytes_allocated(() => { _ = report.entries() }) == 48 * 1000
}
