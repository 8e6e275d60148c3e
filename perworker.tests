import ./tests/helpers { copies, set_copies }

// Checks every word of these blocks, in both ways of reading totals.
fn Pool.expect_totals(edit self, blocks: [Block], expected: [i128]) {
  expect each_word(blocks, (block, index) => @total(block, index)) == expected
  totals = @totals()
  expect each_word(blocks, (block, index) => totals.total(block, index)) == expected
}

fn each_word(blocks: [Block], total: fn(Block, Int) -> i128) -> List<i128> {
  blocks.flat_map(block => List.filled_by(block.size, index => total(block, index)))
}

test "each worker has its own copy, which starts with the initial contents" {
  var pool = Pool.new(3)
  block = pool.allocate([1, 2])
  pool.copy_of(block, pool.workers()[1])[0] += 10
  expect copies(pool, block) == [[1, 2], [11, 2], [1, 2]]
  expect pool.total(block) == 13 and pool.total(block, 1) == 6
}

test "a block that reuses freed words doesn't see their old values" {
  var pool = Pool.new(2)
  first = pool.allocate([1, 2, 3])
  pool.copy_of(first, pool.workers()[1]).fill(99)
  pool.free(first)
  second = pool.allocate([0, 0])
  expect second.offset == 0 and copies(pool, second) == [[0, 0], [0, 0]]
}

test "handles and values survive the pool's growth" {
  var pool = Pool.new(2, Options { unit_words: 3 })
  counter = pool.allocate([5])
  pool.copy_of(counter, pool.workers()[1])[0] = 6
  tables = List.filled_by(20, n => pool.allocate([n, n, n]))
  expect pool.usage().size == 21
  expect copies(pool, counter) == [[5], [6]]
  for n, block in tables { expect copies(pool, block) == [[n, n, n], [n, n, n]] }
}

test "a total is exact even if it's too large for a word" {
  var pool = Pool.new(3)
  counter = pool.allocate([Int.max_value()])
  expect pool.total(counter) == i128(Int.max_value()) * 3
  expect pool.totals().total(counter) == i128(Int.max_value()) * 3
}

test "a request that's refused changes nothing" {
  var pool = Pool.new(2, Options { unit_words: 3, max_chunks: 3 })
  for _ in 0..3 { _ = pool.allocate([1, 2]) }
  expect pool.allocate([]) fails :empty
  expect pool.allocate([0; 4]) fails :too_large
  expect pool.allocate([0; 2]) fails :full
  expect pool.usage() == [ChunkUsage { free_words: 1, largest_gap: 1 }; 3]
  expect pool.region.lane(1) == [1, 2, 0, 1, 2, 0, 1, 2, 0]
  expect pool.allocate([0]).offset == 2
}

test "a pool that may have no chunks refuses every block" {
  var pool = Pool.new(1, Options { max_chunks: 0 })
  expect pool.allocate([0]) fails :full
}

test "workers that run together update only their own copies" {
  var pool = Pool.new(3)
  hits = pool.allocate([0])
  marks = pool.allocate([0, 0])
  results = pool.run((rank, edit mine) => {
    for _ in 0..100 { mine[hits.at()] += rank }
    copy_in(edit mine, marks).fill(rank)
    mine[marks.at(1)] += 10
    "worker {rank}"
  })

  expect results == ["worker 0", "worker 1", "worker 2"]
  expect copies(pool, hits) == [[0], [100], [200]]
  expect copies(pool, marks) == [[0, 10], [1, 11], [2, 12]]
}

data Stalled { rank: Int }

test "a worker's failure reaches the caller" {
  var pool = Pool.new(3)
  expect pool.run((rank, _) => if rank == 1 { fail Stalled { rank } }) fails Stalled { rank: 1 }
}

test "a run that fails keeps its updates, so running the batch again counts them twice" {
  var pool = Pool.new(1)
  hits = pool.allocate([0])
  for attempt in 1..=2 {
    expect pool.run((rank, edit mine) => {
      mine[hits.at()] += 10
      if rank == 0 { fail Stalled { rank } }
    }) fails Stalled { rank: 0 }

    expect pool.total(hits) == 10 * attempt
  }
}

test "every worker has a new block's contents, even after a run in which some failed" {
  var pool = Pool.new(16)
  pool.free(pool.allocate([7, 7]))
  block = pool.allocate([0, 0])
  pool.copy_of(block, pool.workers()[15])[1] = 3
  expect pool.run((rank, _) => if rank >= 1 { fail Stalled { rank } }) fails Stalled { rank: 1 }
  expect pool.total(block) == 0 and pool.total(block, 1) == 3
}

test "a change to a block that's still in the nursery survives whatever comes next" {
  var pool = Pool.new(16, Options { unit_words: 8 })
  pool.free(pool.allocate([7; 8]))
  block = pool.allocate([0, 0])
  workers = pool.workers()
  pool.copy_of(block, workers[2])[1] = 3
  expect pool.nursery.find(block.offset) is not none
  match each(0..5) {
    0 => {}
    1 => pool.run((_, _) => {})
    2 => pool.join()
    3 => pool.retire(workers[2], survivor: workers[5])
    else => for _ in 0..9 { expect pool.total(pool.allocate([0, 0]), 1) == 0 }
  }

  expect pool.total(block) == 0 and pool.total(block, 1) == 3
}

test "a new worker sees the initial contents, and not what the others have written" {
  var pool = Pool.new(2, Options { unit_words: 3 })
  counter = pool.allocate([0])
  limits = pool.allocate([10, -20, 30])
  pool.run((_, edit mine) => mine.fill(7))
  worker = pool.join()
  expect pool.copy_of(limits, worker) == [10, -20, 30]
  expect copies(pool, counter) == [[7], [7], [0]]
}

test "a new worker sees zeros in a block that took the place of other contents" {
  var pool = Pool.new(1)
  pool.free(pool.allocate([4, 5]))
  block = pool.allocate(List.filled(each(1, 2, 3), 0))
  expect pool.copy_of(block, pool.join()) == List.filled(block.size, 0)
}

test "blocks can be allocated before any worker has joined" {
  var pool = Pool.new(0)
  credits = pool.allocate([5])
  expect pool.total(credits) == 0 and pool.run((rank, _) => rank).is_empty()
  pool.join()
  expect pool.total(credits) == 5
}

test "retiring any worker into any other keeps a counter's total" {
  var pool = Pool.new(4)
  counter = pool.allocate([5])
  values = [1, -20, 300, 4000]
  pool.run((rank, edit mine) => { mine[counter.at()] = values[rank] })
  workers = pool.workers()
  leaving = each(0..4)
  staying = (leaving + each(1..4)) % 4

  pool.retire(workers[leaving], survivor: workers[staying])
  expect pool.total(counter) == 4281
  expect pool.rank_of(workers[leaving]) is none
  for rank, worker in workers {
    gained = if rank == staying { values[leaving] } else { 0 }
    if rank != leaving {
      expect pool.copy_of(counter, worker) == [values[rank] + gained]
    }
  }
}

test "each block is folded in its own way" {
  var pool = Pool.new(1)
  blocks = [Fold.sum, :min, :max, :bit_or, :discard].map(fold => pool.allocate([3, 12], fold))
  leaving = pool.join()
  for block in blocks { pool.copy_of(block, leaving).copy_from([6, -16]) }
  pool.retire(leaving, survivor: pool.workers()[0])
  folded = blocks.flat_map(block => copies(pool, block))
  expect folded == [[9, -4], [3, -16], [6, 12], [7, -4], [3, 12]]
}

test "a retirement that would overflow a word is refused, and folds nothing" {
  var pool = Pool.new(2)
  extreme = each(Int.max_value(), Int.min_value())
  small = pool.allocate([1])
  large = pool.allocate([extreme])
  workers = pool.workers()
  expect pool.retire(workers[0], workers[1]) fails :overflow
  expect copies(pool, small) == [[1], [1]] and copies(pool, large) == [[extreme], [extreme]]

  // The values stay in memory once they're freed, but no longer count.
  pool.free(large)
  pool.retire(workers[0], workers[1])
  expect copies(pool, small) == [[2]]
}

test "in the nursery, a block's own words decide whether a sum fits, and not the stale ones" {
  var pool = Pool.new(16)
  pool.free(pool.allocate([Int.max_value()]))
  counter = pool.allocate([0])
  workers = pool.workers()
  pool.copy_of(counter, workers[0])[0] = Int.max_value()
  pool.copy_of(counter, workers[1])[0] = 1
  expect pool.retire(workers[0], workers[0]) fails :same_worker
  expect pool.nursery.find(counter.offset) is not none

  if each(false, true) {
    earlier = copies(pool, counter)
    expect pool.retire(workers[0], workers[1]) fails :overflow
    expect copies(pool, counter) == earlier and pool.workers() == workers
  }

  pool.retire(workers[0], workers[2])
  expect pool.total(counter) == i128(Int.max_value()) + 1
}

test "a retired worker isn't mistaken for the one that replaces it" {
  var pool = Pool.new(0)
  counter = pool.allocate([0])
  first = pool.join()
  retired = pool.join()
  pool.copy_of(counter, retired)[0] = 9
  pool.retire(retired, survivor: first)
  expect pool.retire(first, survivor: first) fails :same_worker

  expect pool.join() != retired
  expect pool.retire(retired, survivor: first) fails :unknown_worker
  expect pool.retire(first, survivor: retired) fails :unknown_worker
  expect copies(pool, counter) == [[9], [0]]
}

test "the highest rank takes over a retired worker's, and a new worker gets the highest" {
  var pool = Pool.new(4)
  counter = pool.allocate([0])
  set_copies(edit pool, counter, [1, 20, 300, 4000])
  workers = pool.workers()
  pool.retire(workers[1], survivor: workers[2])
  expect pool.workers() == [workers[0], workers[3], workers[2]]
  expect copies(pool, counter) == [[1], [4000], [320]]

  joined = pool.join()
  expect pool.rank_of(joined) == 3 and pool.total(counter) == 4321
  expect pool.retire(workers[1], survivor: workers[1]) fails :unknown_worker
}

test "a :discard block's total can be too large for a word, and doesn't stop a retirement" {
  var pool = Pool.new(2)
  blocks = [pool.allocate([Int.max_value()], :discard)]
  pool.expect_totals(blocks, [18446744073709551614])
  pool.retire(pool.workers()[1], survivor: pool.workers()[0])
  pool.expect_totals(blocks, [9223372036854775807])
}

test "a total follows its block's fold, and a retirement only changes a :discard block's" {
  var pool = Pool.new(3)
  blocks = [Fold.max, :min, :bit_or, :discard].map(fold => pool.allocate([0], fold))
  for n, values in [[50, 70, 20], [9, 4, Int.max_value()], [1, 5, 4], [3, 4, 5]] {
    set_copies(edit pool, blocks[n], values)
  }

  pool.expect_totals(blocks, [70, 4, 5, 12])
  pool.retire(pool.workers()[1], survivor: pool.workers()[0])
  pool.expect_totals(blocks, [70, 4, 5, 8])
}

test "a table's totals are folded word by word, and can be negative" {
  var pool = Pool.new(2)
  blocks = [pool.allocate([-100, -100], :max)]
  pool.copy_of(blocks[0], pool.workers()[0]).copy_from([-7, -100])
  pool.copy_of(blocks[0], pool.workers()[1]).copy_from([-9, -3])
  pool.expect_totals(blocks, [-7, -3])
  pool.join()
  pool.expect_totals(blocks, [-7, -3])
}

test "a total follows the fold of a block that's still in the nursery" {
  var pool = Pool.new(16)
  blocks = [Fold.min, :max].map(fold => pool.allocate([0], fold))
  for block in blocks {
    pool.copy_of(block, pool.workers()[3])[0] = -5
    pool.copy_of(block, pool.workers()[15])[0] = 8
    expect pool.nursery.find(block.offset) is not none
  }

  pool.expect_totals(blocks, [-5, 8])
}

test "the zeros in a lane of the nursery that has no worker aren't part of a total" {
  var pool = Pool.new(8)
  pool.free(pool.allocate([0]))
  pool.retire(pool.workers()[7], survivor: pool.workers()[0])
  blocks = [Fold.min, :max].map(fold => pool.allocate([0], fold))
  set_copies(edit pool, blocks[0], [4; 7])
  set_copies(edit pool, blocks[1], [-4; 7])
  expect blocks.all(block => pool.nursery.find(block.offset) is not none)
  pool.expect_totals(blocks, [4, -4])
}

test "with no workers, a sum is 0 and any other total is the initial word" {
  var pool = Pool.new(0)
  blocks = [Fold.sum, :min, :max, :bit_or, :discard].map(fold => pool.allocate([7, -2], fold))
  pool.expect_totals(blocks, [0, 0, 7, -2, 7, -2, 7, -2, 0, 0])
  pool.expect_totals([pool.allocate([0], :min)], [0])
}

test "each join adds a counter's initial value to its total, but doesn't change a minimum" {
  var pool = Pool.new(0)
  blocks = [pool.allocate([7], :min), pool.allocate([5])]
  pool.expect_totals(blocks, [7, 0])
  first = pool.join()
  pool.expect_totals(blocks, [7, 5])
  second = pool.join()
  pool.expect_totals(blocks, [7, 10])
  pool.retire(second, survivor: first)
  pool.expect_totals(blocks, [7, 10])
}

test "a block doesn't inherit the fold of the one whose place it takes" {
  var pool = Pool.new(3)
  var blocks = List.filled_by(1, _ => pool.allocate([2], :max))
  pool.expect_totals(blocks, [2])
  pool.free(blocks.remove(0))
  blocks.push(pool.allocate([2]))
  expect blocks[0].offset == 0
  pool.expect_totals(blocks, [6])
}

test "a maximum is still right beside a sum that's too large for a word" {
  var pool = Pool.new(2)
  blocks = [pool.allocate([Int.max_value()]), pool.allocate([0], :max)]
  set_copies(edit pool, blocks[1], [3, 9])
  pool.expect_totals(blocks, [18446744073709551614, 9])
}

test "a minimum that starts at the largest Int doesn't widen the totals, even once it's freed" {
  var pool = Pool.new(3)
  least = pool.allocate([Int.max_value()], :min)
  expect pool.totals().words is :narrow(_)
  pool.free(least)
  expect pool.totals().words is :narrow(_)
}

test "what a freed block leaves behind doesn't widen the totals" {
  var pool = Pool.new(3)
  pool.free(pool.allocate([Int.max_value()], each(Fold.all)))
  expect pool.totals().words is :narrow(_)
}

test "a collect reads whole lanes only if enough words are tagged, and its totals are the same" {
  var pool = Pool.new(2, Options { unit_words: 4 * sparse_ratio })
  (size, word) = (each(4, 5), each(3, Int.max_value()))
  pool.free(pool.allocate([1; 9], tag: 1))
  _ = pool.allocate([9])
  _ = pool.allocate(List.filled(size, word), tag: 2)
  expect (pool.live_totals() is :by_offset(_)) == (size == 5)
  expect pool.collect().entries().map(entry => entry.totals())
    == [List.filled(9, i128(2)), List.filled(size, 2 * i128(word))]
}

test "a freed block keeps one total a word, and only if it's tagged, until the next collect" {
  var pool = Pool.new(each(1, 16))
  for _ in 0..3 {
    pool.free(pool.allocate([0; 5]))
    expect pool.ledger.accounts.is_empty() and pool.ledger.freed_totals.is_empty()
    pool.free(pool.allocate([0; 5], tag: 1))
    expect pool.ledger.accounts.size == 1 and pool.ledger.freed_totals.size == 5
    _ = pool.collect()
  }
}
