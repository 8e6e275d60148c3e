// Why a call is refused, and what the caller is told.

import perworker { ChunkUsage, Options, Pool }

fn refusal<E: Shown>(call: fn() fails E) -> Text {
  call() catch e { return "{e}" }
  "it wasn't refused"
}

test "each refusal says why" {
  var pool = Pool.new(2, Options { unit_words: 2, max_chunks: 1 })
  _ = pool.allocate([Int.max_value(), 0])
  expect refusal(() => { _ = pool.allocate([]) }) == "a block needs at least one word"
  expect refusal(() => { _ = pool.allocate([0; 3]) })
    == "the block has more words than the pool's unit_words"
  expect refusal(() => { _ = pool.allocate([0]) })
    == "no chunk has room for the block, and the pool has reached its max_chunks"

  workers = pool.workers()
  foreign = Pool.new(1, Options { id: 1 }).workers()[0]
  expect refusal(() => pool.retire(foreign, survivor: workers[0]))
    == "the worker or its survivor isn't in the pool"
  expect refusal(() => pool.retire(workers[0], survivor: workers[0]))
    == "a worker can't be its own survivor"
  expect refusal(() => pool.retire(workers[0], survivor: workers[1]))
    == "a sum is too large for the survivor's copy"
}

test "a refused block isn't reported, and chunks that have emptied are used again" {
  var pool = Pool.new(2, Options { unit_words: 4, max_chunks: 2 })
  first = pool.allocate([0; 4])
  second = pool.allocate([0; 4])
  expect pool.allocate([0; 5], tag: 1) fails :too_large
  expect pool.allocate([0], tag: 2) fails :full
  expect pool.collect().entries().is_empty()

  pool.free(second)
  pool.free(first)
  expect pool.usage() == [ChunkUsage { free_words: 4, largest_gap: 4 }; 2]
  expect pool.allocate([0]).at() == 0
}
