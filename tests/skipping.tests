// Leaving idle blocks out of a report, as a caller sees it.

import perworker { Fold, Options, Pool }
import ./helpers { copies, filled, shown }

fn shown_skipping(edit pool: Pool) -> Text { shown(pool.collect(skip_idle: true)) }

// The units for which a few tagged words are much of a pool, and little of it. `collect` works out
// their totals in a different way for each.
fn each_pool(worker_count: Size) -> Pool {
  Pool.new(worker_count, Options { unit_words: each(4, 1024) })
}

test "idle counters are left out of just the reports that ask for that" {
  var pool = each_pool(3)
  _ = pool.allocate([0], tag: 1)
  _ = filled(edit pool, [0], :sum, 2, [10, 20, 30])
  _ = pool.allocate([0], tag: 3)
  untagged = filled(edit pool, [0], :sum, none, [1, 2, 3])
  expect shown_skipping(edit pool) == "2 [60]"
  expect shown_skipping(edit pool) == ""
  expect shown(pool.collect()) == "1 [0], 2 [0], 3 [0]"
  expect pool.total(untagged) == 6
}

test "a block of any fold is idle at what it's reset to, and 0 can be news" {
  var pool = each_pool(2)
  blocks = [
    pool.allocate([100], :min, tag: 1),
    pool.allocate([-1], :max, tag: 2),
    pool.allocate([8], :bit_or, tag: 3),
    pool.allocate([0], :discard, tag: 4),
  ]

  expect shown_skipping(edit pool) == ""
  for n, word in [0, 0, 9, 2] { pool.copy_of(blocks[n], pool.workers()[0])[0] = word }
  expect shown_skipping(edit pool) == "1 [0], 2 [0], 3 [9], 4 [2]"
  expect shown_skipping(edit pool) == ""
}

test "a table gets its whole entry if any word differs, and is reset even if it's left out" {
  var pool = each_pool(2)
  _ = filled(edit pool, [0; 4], :sum, 7, [0, 0, 0, 1, 0, 0, 0, 0])
  greatest = filled(edit pool, [3, 5], :max, 7, [2, 4, 3, 5])
  first = pool.collect(skip_idle: true)
  expect shown(first) == "7 [0, 0, 0, 1]"
  expect copies(pool, greatest) == [[3, 5], [3, 5]]

  pool.copy_of(greatest, pool.workers()[0]).copy_from([5, 5])
  expect shown_skipping(edit pool) == "7 [5, 5]"
  expect shown(first) == "7 [0, 0, 0, 1]"
}

test "a freed block is never idle" {
  var pool = each_pool(1)
  first = pool.allocate([0], tag: 5)
  second = pool.allocate([0], tag: 0)
  _ = filled(edit pool, [0], :sum, -3, [4])
  pool.free(first)
  expect shown_skipping(edit pool) == "5 [0] freed, -3 [4]"
  pool.free(second)
  expect shown_skipping(edit pool) == "0 [0] freed"
  expect shown_skipping(edit pool) == ""
}

test "copies that cancel out are idle, and a total that would wrap to 0 isn't" {
  var pool = each_pool(3)
  canceled = filled(edit pool, [0], :sum, 1, [5, -5, 0])
  _ = filled(edit pool, [0], :sum, 2, [Int.max_value(), Int.max_value(), 2])
  expect shown_skipping(edit pool) == "2 [18446744073709551616]"
  expect copies(pool, canceled) == [[0], [0], [0]]
}

test "blocks are idle in a pool with no workers, and after one joins" {
  var pool = each_pool(0)
  least = pool.allocate([7], :min, tag: 1)
  _ = pool.allocate([0], tag: 2)
  expect shown_skipping(edit pool) == ""
  worker = pool.join()
  expect shown_skipping(edit pool) == ""
  pool.copy_of(least, worker)[0] = 6
  expect shown_skipping(edit pool) == "1 [6]"
}

test "a count that equals a table's initial contents is still reported" {
  var pool = each_pool(1)
  blocks = [pool.allocate([0, 5], tag: 1), pool.allocate([0, 5], :discard, tag: 2)]
  expect shown_skipping(edit pool) == "1 [0, 5], 2 [0, 5]"
  expect shown_skipping(edit pool) == ""
  for block in blocks { pool.copy_of(block, pool.workers()[0])[1] += 5 }
  expect shown_skipping(edit pool) == "1 [0, 5], 2 [0, 5]"
}

test "a block that starts as [5] is idle when it's quiet, and not when it counts 5" {
  var pool = each_pool(1)
  blocks = [pool.allocate([5], :discard, tag: 1), pool.allocate([5], tag: 2)]
  expect shown_skipping(edit pool) == "1 [5], 2 [5]"
  expect shown_skipping(edit pool) == ""

  for block in blocks { pool.copy_of(block, pool.workers()[0])[0] += 5 }
  expect shown_skipping(edit pool) == "1 [5], 2 [5]"
  expect shown_skipping(edit pool) == ""
  expect shown(pool.collect()) == "1 [0], 2 [0]"

  pool.join()
  expect shown_skipping(edit pool) == "1 [5], 2 [5]"
}

test "a block is idle if its totals are what it's reset to, unless it's freed" {
  var pool = each_pool(2)
  scratch = pool.allocate([0, 3], :discard, tag: 1)
  counter = pool.allocate([5], tag: 2)
  _ = pool.allocate([7], :min, tag: 3)
  expect shown_skipping(edit pool) == "1 [0, 6], 2 [10]"

  workers = pool.workers()
  pool.copy_of(scratch, workers[0]).copy_from([0, 3])
  pool.copy_of(counter, workers[0])[0] = 4
  pool.copy_of(counter, workers[1])[0] = -4
  expect shown_skipping(edit pool) == "1 [0, 3]"

  pool.free(counter)
  expect shown_skipping(edit pool) == "2 [0] freed"
}

test "with no workers, a block that's reset to zeros is idle whatever it starts as" {
  var pool = each_pool(0)
  _ = pool.allocate([5], tag: 1)
  _ = pool.allocate([5], :discard, tag: 2)
  expect shown_skipping(edit pool) == ""
  expect shown(pool.collect()) == "1 [0], 2 [0]"
}

test "a block is judged by its own initial contents, and not by those that its place once had" {
  var pool = each_pool(2)
  pool.free(pool.allocate([9, 9], :max, tag: 1))
  _ = pool.allocate([0], :max, tag: 2)
  _ = filled(edit pool, [0], :max, 3, [9, 0])
  expect shown_skipping(edit pool) == "1 [9, 9] freed, 3 [9]"
}

test "negative words, and the least and largest tags, are reported like any others" {
  var pool = each_pool(2)
  flags = pool.allocate([-8], :bit_or, tag: Int.min_value())
  least = pool.allocate([0], :min, tag: Int.max_value())
  expect shown_skipping(edit pool) == ""

  pool.copy_of(flags, pool.workers()[0])[0] = 3
  pool.copy_of(least, pool.workers()[1])[0] = Int.min_value()
  expect shown_skipping(edit pool)
    == "-9223372036854775808 [-5], 9223372036854775807 [-9223372036854775808]"
  expect copies(pool, flags) == [[-8], [-8]]
}

test "a maximum that's below the initial contents isn't idle" {
  var pool = each_pool(2)
  greatest = filled(edit pool, [3, 5], :max, 1, [1, 5, 2, 5])
  expect shown_skipping(edit pool) == "1 [2, 5]"
  expect copies(pool, greatest) == [[3, 5], [3, 5]]
  expect shown_skipping(edit pool) == ""
}

data Stalled {}

test "what a run counted before it failed is reported once" {
  var pool = each_pool(1)
  hits = pool.allocate([0], tag: 1)
  expect pool.run((rank, edit mine) => {
    mine[hits.at()] += 10
    if rank == 0 { fail Stalled {} }
  }) fails Stalled {}

  expect shown_skipping(edit pool) == "1 [10]"
  expect shown_skipping(edit pool) == ""
}

test "an interval in which nothing happens has no entries" (
  workers: u8,
  requests: List<(Int, List<Int>, Fold)>,
  skips_first: Bool,
) {
  var pool = Pool.new(Int(workers) % 9)
  for (first, rest, fold) in requests { _ = pool.allocate([first] + rest, fold, tag: 1) }
  _ = pool.collect(skips_first)
  expect shown_skipping(edit pool) == ""
}
