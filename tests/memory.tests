// Pools that have to fit under a memory limit.

import perworker { Options, Pool }
import tasks

const limits = tasks.Limits { memory: 16 << 20 }

// Allocates counters that start at 1, lets more workers join, and adds up the totals.
fn count(workers: Size, counters: Size, joins: Size = 0) -> i128 {
  var pool = Pool.new(workers, Options { max_chunks: 40 })
  blocks = List.filled_by(counters, _ => pool.allocate([1]))
  for _ in 0..joins { pool.join() }
  blocks.sum(block => pool.total(block))
}

test "a pool of 4 or 5 MB fits under a limit of 16 MB" {
  (counters, total) = each((30_720, 491_520), (30_721, 491_536), (40_960, 655_360))
  expect tasks.isolated(limits, () => count(workers: 16, counters)) == total
}

test "it also fits if most of its workers join later" {
  expect tasks.isolated(limits, () => count(workers: 1, counters: 40_960, joins: 15)) == 655_360
}
