// Times each of a pool's calls, with thousands of live blocks and with a million.

import perworker { Block, Pool }
import random { Rng }

const worker_count = 4
const zeros = [0; 32]

// Three blocks in four are counters, and the rest are tables of up to 32 words.
fn allocate_any(edit pool: Pool, edit rng: Rng) -> Block {
  size = if rng.below(4) > 0 { 1 } else { rng.between(2, zeros.size) }
  pool.allocate(zeros[..size])
}

fn time<E>(name: Str, count: Int, work: fn() fails E) fails E {
  start = Clock.monotonic()
  work()
  nanoseconds = (Clock.monotonic() - start).float_seconds() * 1e9 / F64(count)
  Console.print("  {name.pad_end(36)}{nanoseconds.to_fixed(1).pad_start(12)} ns")
}

fn time_calls(block_count: Size) {
  Console.print("{block_count.with_commas()} live blocks")
  var pool = Pool.new(worker_count), rng = random.new(1), blocks = List<Block>()
  time("allocate, as the pool grows", block_count, () => {
    for _ in 0..block_count { blocks.push(allocate_any(edit pool, edit rng)) }
  })

  turns = 3_000_000
  time("free one at random, and allocate", turns, () => {
    for _ in 0..turns {
      pool.free(blocks.swap_remove(rng.below(block_count)))
      blocks.push(allocate_any(edit pool, edit rng))
    }
  })

  rounds = 100
  time("join and retire", rounds, () => {
    for _ in 0..rounds { pool.retire(pool.join(), survivor: pool.workers()[0]) }
  })

  used = blocks.sum(block => Int(block.size))
  free = pool.usage().sum(chunk => Int(chunk.free_words))
  Console.print("  {pool.usage().size} chunks are {100 * used / (used + free)}% full")
}

// Compares a pool with the layout that it avoids, where workers' copies are next to each other.
fn time_updates() {
  Console.print("{worker_count} workers updating two counters")
  var pool = Pool.new(worker_count), rng = random.new(1)
  counters = List.filled_by(2, _ => pool.allocate([0]))
  events = List.filled_by(4096, _ => rng.below(counters.size))
  passes = 50_000
  time("an update in a pool", passes * events.size, () => {
    pool.run((_, edit mine) => {
      for _ in 0..passes {
        for event in events { mine[counters[event].at()] += 1 }
      }
    })
  })

  var packed = List.filled(worker_count * counters.size, 0)
  time("an update with no padding", passes * events.size, () => {
    packed.parallel_chunks(counters.size, (_, edit mine) => {
      for _ in 0..passes {
        for event in events { mine[event] += 1 }
      }
    })
  })

  Console.print("  they counted {counters.sum(counter => pool.total(counter))} and {packed.sum()}")
  runs = 100_000
  time("a run with one update", runs, () => {
    for _ in 0..runs {
      pool.run((_, edit mine) => { mine[counters[0].at()] += 1 })
    }
  })
}

fn main() {
  for block_count in [10_000, 1_000_000] { time_calls(block_count) }
  time_updates()
}
