// A pool needs a large unit to hold one large table, and that mustn't slow down its small blocks,
// whatever is around them. This compares times, so it leaves a wide margin. A search of the whole
// unit would take about a thousand times as long.

import perworker { Block, Options, Pool }

const usual_unit = 1024
const most_slowdown = 50

// What the pool has, apart from the block that's timed.
type Layout =
  | nothing
  | whole_table    // The block goes in a second chunk.
  | half_table     // It goes after a long run of used words.
  | half_of_holes  // It goes after many gaps that are too small.
  | half_freed     // It's freed between two long gaps.

// Returns the best of several times, since other work on the machine can only add to one.
fn best_time<E>(work: fn() -> Duration fails E) -> Duration fails E {
  var best = 1h
  for _ in 0..20 { best = min(best, work()) }
  best
}

fn time_blocks(edit pool: Pool) -> Duration {
  start = Clock.monotonic()
  for _ in 0..1000 { pool.free(pool.allocate([0, 0])) }
  Clock.monotonic() - start
}

// Frees blocks from the first to the last, so that each joins the gap that a table has left.
fn time_frees_after_a_table(edit pool: Pool, table_words: Size) -> Duration {
  large = pool.allocate(List.filled(table_words, 0))
  blocks = List.filled_by(250, _ => pool.allocate([0, 0]))
  pool.free(large)
  start = Clock.monotonic()
  for block in take blocks { pool.free(block) }
  Clock.monotonic() - start
}

fn make_holes(edit pool: Pool, words: Size) {
  var holes = List<Block>()
  for _ in 0..words / 64 {
    holes.push(pool.allocate([0]))
    _ = pool.allocate([0; 63])
  }

  for block in take holes { pool.free(block) }
}

fn time(layout: Layout, unit_words: Size) -> Duration {
  var pool = Pool.new(1, Options { unit_words })
  half = unit_words / 2
  match layout {
    :nothing => {}
    :whole_table => _ = pool.allocate(List.filled(unit_words, 0))
    :half_table => _ = pool.allocate(List.filled(half, 0))
    :half_of_holes => make_holes(edit pool, half)
    :half_freed => return best_time(() => time_frees_after_a_table(edit pool, half))
  }

  best_time(() => time_blocks(edit pool))
}

fn main() {
  // The first of these is the largest unit that a Shortlist takes.
  for unit_words in [1 << 20, 1 << 22] {
    for layout in Layout.all {
      (usual, found) = (time(layout, usual_unit), time(layout, unit_words))
      if found > usual * most_slowdown {
        panic("with {layout}, a unit of {unit_words} took {found}, and a usual one {usual}")
      }
    }
  }
}
