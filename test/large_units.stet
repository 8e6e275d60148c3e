// A pool needs a large unit to hold one large table, and that mustn't slow down its small blocks.
// This compares times, so it leaves a wide margin. A search of the whole unit would take about a
// thousand times as long.

import perworker { Options, Pool }

const large_unit = 1 << 22
const most_slowdown = 50

// Returns the best of several times, since other work on the machine can only add to one.
fn time_counters(edit pool: Pool) -> Duration {
  var best = 1h
  for _ in 0..20 {
    start = Clock.monotonic()
    for _ in 0..1000 { pool.free(pool.allocate([0])) }
    best = min(best, Clock.monotonic() - start)
  }

  best
}

fn main() {
  var usual = Pool.new(1), large = Pool.new(1, Options { unit_words: large_unit })
  _ = large.allocate(List.filled(large_unit, 0))
  (expected, found) = (time_counters(edit usual), time_counters(edit large))
  if found > expected * most_slowdown {
    panic("counters took {found} beside a large table, and {expected} without it")
  }
}
