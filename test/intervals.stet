// Ordinary tests use neither vector instructions nor threads. This checks every fold's reports and
// resets with both, in a large pool where most blocks are tagged, and in one where few are.

import perworker { Block, Fold, Pool, copy_in }
import random

const block_count = 20_000
const worker_count = 17
const interval_count = 3

type Tracked { block: Block, fold: Fold, initial: List<Int>, tag: Int? }

// What a worker adds to each word of its copies. It differs from one interval to the next.
fn amount(interval: Int, rank: Int) -> Int { (rank - 5) * (interval_count - interval) }

fn plain_total(fold: Fold, initial: Int, interval: Int) -> i128 {
  start = if interval > 0 and fold is :sum | :discard { 0 } else { initial }
  var total = start + amount(interval, 0)
  for rank in 1..worker_count {
    word = start + amount(interval, rank)
    total = match fold {
      :sum | :discard => total + word
      :min => min(total, word)
      :max => max(total, word)
      :bit_or => total | word
    }
  }

  total
}

fn check_intervals(tagged_share: F64) {
  var pool = Pool.new(worker_count), rng = random.new(7)
  var blocks = List.filled_by(block_count, number => {
    fold = Fold.all[rng.below(Fold.all.size)]
    limit = rng.below(2) * 100
    initial = List.filled_by(rng.between(1, 20), _ => rng.between(-limit, limit))
    tag: Int? = if rng.chance(tagged_share) { number } else { none }
    Tracked { block: pool.allocate(initial, fold, tag), fold, initial, tag }
  })

  for interval in 0..interval_count {
    pool.run((rank, edit mine) => {
      for tracked in blocks {
        for edit word in copy_in(edit mine, tracked.block) { word += amount(interval, rank) }
      }
    })

    live_count = blocks.size * 3 / 4
    expected = blocks.filter_map(tracked => {
      tag = try tracked.tag
      (
        tag,
        tracked.initial.map(word => plain_total(tracked.fold, word, interval)),
        tag >= live_count,
      )
    })

    for tracked in take blocks.split_off(live_count) { pool.free(take tracked.block) }
    report = pool.collect()
    if report.entries().map(entry => (entry.tag, entry.totals(), entry.is_freed)) != expected {
      panic("report {interval} is wrong")
    }
  }

  for rank, worker in pool.workers() {
    added = List.filled_by(interval_count, interval => amount(interval, rank)).sum()
    for tracked in blocks {
      if tracked.tag is none
          and pool.copy_of(tracked.block, worker) != tracked.initial.map(word => word + added) {
        panic("a block with no tag has changed")
      }
    }
  }
}

fn main() {
  for tagged_share in [0.9, 0.05] { check_intervals(tagged_share) }
}
