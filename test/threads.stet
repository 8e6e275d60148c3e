// Ordinary tests run workers one after another. This runs them on real threads, with thousands of
// blocks, while blocks and workers come and go. A lost or misplaced update would change a total.

import perworker { Block, Pool, copy_in }
import random { Rng }

const block_count = 20_000
const rounds = 24

type Tracked { block: Block, initial: Int, total: Int }

fn allocate_any(edit pool: Pool, edit rng: Rng) -> Tracked {
  initial = if rng.chance(0.5) { 0 } else { rng.below(100) }
  block = pool.allocate(List.filled(if rng.chance(0.75) { 1 } else { rng.between(2, 80) }, initial))
  Tracked { block, initial, total: initial * pool.workers().size }
}

fn update(edit pool: Pool, edit blocks: [Tracked]) {
  amounts = pool.run((rank, edit mine) => {
    for n, tracked in blocks {
      for edit word in copy_in(edit mine, tracked.block) { word += n * (rank + 1) }
    }

    rank + 1
  })

  for n in 0..blocks.size { blocks[n].total += n * amounts.sum() }
}

fn join(edit pool: Pool, edit blocks: [Tracked]) {
  worker = pool.join()
  for edit tracked in blocks {
    if pool.copy_of(tracked.block, worker).any(word => word != tracked.initial) {
      panic("a new worker's copy doesn't have the initial contents")
    }

    tracked.total += tracked.initial
  }
}

fn retire_any(edit pool: Pool, edit rng: Rng) {
  pair = rng.sample(pool.workers(), 2)
  pool.retire(pair[0], survivor: pair[1])
}

fn check_totals(blocks: [Tracked], total: fn(Block, Int) -> i128) {
  for tracked in blocks {
    for index in 0..tracked.block.size {
      if total(tracked.block, index) != tracked.total { panic("a total is wrong") }
    }
  }
}

fn main() {
  var pool = Pool.new(2), rng = random.new(7)
  var blocks = List.filled_by(block_count, _ => allocate_any(edit pool, edit rng))
  for round in 0..rounds {
    update(edit pool, edit blocks)
    for _ in 0..1000 {
      tracked = blocks.swap_remove(rng.below(block_count))
      pool.free(take tracked.block)
      blocks.push(allocate_any(edit pool, edit rng))
    }

    if round % 3 == 2 { retire_any(edit pool, edit rng) } else { join(edit pool, edit blocks) }
    check_totals(blocks, (block, index) => pool.total(block, index))
    totals = pool.totals()
    check_totals(blocks, (block, index) => totals.total(block, index))
  }
}
