// Ordinary tests use neither vector instructions nor threads. This checks every fold's totals with
// both, in a large pool whose workers retire one by one.

import perworker { Block, Fold, Pool }
import random

const block_count = 20_000
const worker_count = 17

type Tracked { block: Block, fold: Fold, totals: List<i128> }

fn plain_total(fold: Fold, words: [Int]) -> i128 {
  var total = i128(words[0])
  for word in words[1..] {
    total = match fold {
      :sum | :discard => total + word
      :min => min(total, word)
      :max => max(total, word)
      :bit_or => Int(total) | word
    }
  }

  total
}

fn plain_totals(pool: Pool, block: Block, fold: Fold) -> List<i128> {
  workers = pool.workers()
  List.filled_by(block.size, index => {
    plain_total(fold, workers.map(worker => pool.copy_of(block, worker)[index]))
  })
}

fn check_totals(edit pool: Pool, blocks: [Tracked]) {
  totals = pool.totals()
  for tracked in blocks {
    for index, expected in tracked.totals {
      if pool.total(tracked.block, index) != expected
          or totals.total(tracked.block, index) != expected {
        panic("a {tracked.fold} block's total is wrong")
      }
    }
  }
}

fn main() {
  var pool = Pool.new(worker_count), rng = random.new(7)
  var blocks = List.filled_by(block_count, _ => {
    fold = Fold.all[rng.below(Fold.all.size)]
    block = pool.allocate(List.filled(rng.between(1, 9), 0), fold)

    // Sums always fit in a word, and the other folds' words would often overflow one.
    scale = if fold is :sum | :discard { 1 } else { 1 << 52 }
    for worker in pool.workers() {
      for edit word in pool.copy_of(block, worker) { word = rng.between(-2000, 2000) * scale }
    }

    totals = plain_totals(pool, block, fold)
    Tracked { block, fold, totals }
  })

  check_totals(edit pool, blocks)
  while pool.workers().size > 1 {
    pair = rng.sample(pool.workers(), 2)
    pool.retire(pair[0], survivor: pair[1])
    for edit tracked in blocks {
      if tracked.fold is :discard { tracked.totals = plain_totals(pool, tracked.block, :discard) }
    }

    check_totals(edit pool, blocks)
  }
}
