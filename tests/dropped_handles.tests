// A handle that's dropped without `free` keeps its block, as README.md warns.

import perworker { Block, Options, Pool }

test "a handle that's replaced keeps its block, unless it's freed first" {
  var pool = Pool.new(1, Options { max_chunks: 1 }), streams = Map<Text, Block>()
  is_freed_first = each(false, true)
  for _ in 0..1024 {
    if is_freed_first and streams.swap_remove("news") is some(block) { pool.free(block) }
    streams["news"] = pool.allocate([0], tag: 1)
  }

  live_count = pool.collect().entries().count(entry => not entry.is_freed)
  if is_freed_first {
    expect live_count == 1 and pool.usage()[0].free_words == 1023
  } else {
    expect live_count == 1024
    expect pool.allocate([0]) fails :full
  }
}
