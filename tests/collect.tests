// Reporting by interval, as a caller sees it.

import perworker { Block, Options, Pool }
import ./helpers { copies, filled, shown }

test "each fold is reported and starts afresh, and a block with no tag is left alone" {
  var pool = Pool.new(3)
  blocks = [
    filled(edit pool, [0], :sum, 1, [10, 20, 30]),
    filled(edit pool, [0], :max, 2, [50, 70, 20]),
    filled(edit pool, [100], :min, 3, [9, 4, 100]),
    filled(edit pool, [8], :bit_or, 4, [9, 12, 8]),
    filled(edit pool, [0], :sum, none, [1, 2, 3]),
  ]

  worst = blocks[1].at()
  earlier = pool.totals()
  first = pool.collect()
  expect shown(first) == "1 [60], 2 [70], 3 [4], 4 [13]"
  expect blocks.map(block => copies(pool, block).flatten())
    == [[0, 0, 0], [0, 0, 0], [100, 100, 100], [8, 8, 8], [1, 2, 3]]

  pool.run((rank, edit mine) => if rank == 1 { mine[worst] = max(mine[worst], 30) })
  expect pool.total(blocks[1]) == 30 and pool.totals().total(blocks[1]) == 30
  expect shown(pool.collect()) == "1 [0], 2 [30], 3 [100], 4 [8]"
  expect first.entries()[1].total() == 70 and earlier.total(blocks[1]) == 70
}

test "a freed block is reported once, and its words can be reused before then" {
  var pool = Pool.new(2, Options { unit_words: 4, max_chunks: 1 })
  first = filled(edit pool, [0; 4], :sum, 7, [1, 2, 3, 4, 10, 20, 30, 40])
  expect pool.allocate([0], tag: 8) fails :full
  pool.free(first)
  expect pool.usage().map(chunk => chunk.free_words) == [4]
  expect filled(edit pool, [0, 0], :max, 7, [5, 1, 2, 6]).at() == 0
  expect shown(pool.collect()) == "7 [11, 22, 33, 44] freed, 7 [5, 6]"
  expect shown(pool.collect()) == "7 [0, 0]"
}

test "entries are in order of allocation, whatever their tags and places" {
  var pool = Pool.new(1)
  expect pool.collect().entries().is_empty()
  first = pool.allocate([0], tag: 5)
  second = pool.allocate([0], tag: 0)
  third = pool.allocate([0], tag: -3)
  pool.free(first)
  expect pool.allocate([0], tag: 2).at() == 0
  pool.free(third)
  expect shown(pool.collect()) == "5 [0] freed, 0 [0], -3 [0] freed, 2 [0]"
  pool.free(second)
  expect shown(pool.collect()) == "0 [0] freed, 2 [0]"
  expect shown(pool.collect()) == "2 [0]"
}

test "an initial value counts only in the interval in which its copy was made" {
  var pool = Pool.new(2)
  blocks = [pool.allocate([5], tag: 1), pool.allocate([5], :discard, tag: 2)]
  expect shown(pool.collect()) == "1 [10], 2 [10]"
  for block in blocks { expect copies(pool, block) == [[0], [0]] }

  (first, third) = (pool.workers()[0], pool.join())
  for block in blocks {
    expect pool.copy_of(block, third) == [5]
    pool.copy_of(block, first)[0] += 3
  }

  pool.retire(third, survivor: first)
  expect shown(pool.collect()) == "1 [8], 2 [3]"
  expect shown(pool.collect()) == "1 [0], 2 [0]"
}

test "blocks that are still in the nursery are reported, freed and reset" {
  var pool = Pool.new(16), words = List.filled(16, 0)
  (words[3], words[15]) = (-5, 8)
  tagged = filled(edit pool, [0], :sum, 1, words)
  least = filled(edit pool, [0], :min, 2, words)
  untagged = filled(edit pool, [0], :sum, none, words)
  pool.free(least)
  expect shown(pool.collect()) == "1 [3], 2 [-5] freed"

  pool.run((_, edit mine) => {
    mine[tagged.at()] += 1
    mine[untagged.at()] += 1
  })

  expect shown(pool.collect()) == "1 [16]"
  expect pool.total(untagged) == 19
}

test "counts survive when all but one of the workers are replaced" {
  var pool = Pool.new(16)
  counter = pool.allocate([0], tag: 1)
  pool.run((_, edit mine) => { mine[counter.at()] += 1 })
  workers = pool.workers()
  for worker in workers[1..] { pool.retire(worker, survivor: workers[0]) }
  for _ in 0..15 { pool.join() }

  pair = pool.allocate([0, 0], tag: 2)
  pool.run((_, edit mine) => {
    mine[counter.at()] += 1
    mine[pair.at(1)] += 2
  })

  expect shown(pool.collect()) == "1 [32], 2 [0, 32]"
}

test "a total that's too large for a word is reported exactly, whether it's live or freed" {
  var pool = Pool.new(2)
  _ = filled(edit pool, [0], :sum, 1, [Int.max_value(); 2])
  pool.free(filled(edit pool, [0], :sum, 2, [Int.max_value(); 2]))
  workers = pool.workers()
  expect pool.retire(workers[0], workers[1]) fails :overflow
  expect shown(pool.collect()) == "1 [18446744073709551614], 2 [18446744073709551614] freed"
  pool.retire(workers[0], workers[1])
}

test "a pool with no workers reports, and a worker who joins adds nothing to a freed block" {
  var pool = Pool.new(0)
  _ = pool.allocate([7], :min, tag: 1)
  _ = pool.allocate([5], tag: 2)
  last = pool.allocate([5], tag: 3)
  expect shown(pool.collect()) == "1 [7], 2 [0], 3 [0]"
  pool.free(last)
  pool.join()
  expect shown(pool.collect()) == "1 [7], 2 [5], 3 [0] freed"
}

test "a block with no tag isn't reset or reported for the tagged one whose place it took" {
  var pool = Pool.new(2)
  pool.free(filled(edit pool, [0], :sum, 1, [1, 2]))
  pool.free(filled(edit pool, [0], :sum, none, [10, 20]))
  untagged = filled(edit pool, [0], :sum, none, [4, 5])
  expect untagged.at() == 0
  expect shown(pool.collect()) == "1 [3] freed"
  expect copies(pool, untagged) == [[4], [5]]
}

type Step = add(u8, u16) | add_in_run(u16) | join | retire(u8, u8) | free | collect(Bool)

// A pool with one tagged counter. `counted` has its entries so far, or if the pool never collects,
// the total that it had when it was freed.
type Counting { pool: Pool, counter: Block?, collects: Bool, counted: i128 = 0 }

fn Counting.apply(edit self, step: Step) {
  workers = @pool.workers()
  match step {
    :add(rank, amount) => if @counter is some(counter) and not workers.is_empty() {
      @pool.copy_of(counter, workers[Int(rank) % workers.size])[0] += amount
    }
    :add_in_run(amount) => if @counter is some(counter) {
      @pool.run((rank, edit mine) => { mine[counter.at()] += rank + amount })
    }
    :join => @pool.join()
    :retire(from, into) => if workers.size > 1 {
      leaving = Int(from) % workers.size
      staying = (leaving + 1 + Int(into) % (workers.size - 1)) % workers.size
      @pool.retire(workers[leaving], survivor: workers[staying])
    }
    :free => if @counter.take() is some(counter) {
      if not @collects { @counted = @pool.total(counter) }
      @pool.free(counter)
    }
    :collect(skip_idle) => if @collects {
      @counted += @pool.collect(skip_idle).entries().sum(entry => entry.total())
    }
  }
}

test "a counter's entries add up to what it would total with no collect" (
  workers: u8,
  initial: u8,
  steps: List<Step>,
) {
  counts = [false, true].map(collects => {
    var pool = Pool.new(Int(workers) % 9)
    counter = pool.allocate([Int(initial)], tag: 0)
    var counting = Counting { pool, counter, collects }
    for step in steps + [Step.free, :join, :collect(false), :collect(false)] {
      counting.apply(step)
    }

    counting.counted
  })

  expect counts[0] == counts[1]
}
