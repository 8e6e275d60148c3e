// An allocator for per-worker variables. One allocation reserves the same offset for every worker,
// so each has a private copy to update, with no locks and no shared cache lines.
//
// Sizes and offsets count words, and a word is an Int.
//
// This file has the public calls and their claims. The workings of `allocate` are in
// allocating.stet, and those of `collect` are in collecting.stet.

pub module

part allocating, collecting, terms, laws, counting, proofs/perworker, proofs/reset

import parallel
import ./fold
import ./ledger { Account, Ledger }
import ./nursery { Nursery, are_apart, write_zeros }
import ./region { Region }
import ./report { LiveTotals }
import ./sizing
import ./space/space { Space }
import ./totals { WordTotals }

// A free word keeps whatever was left in it. This fold can't overflow, so that neither holds up a
// retirement nor makes totals take more memory.
const free_fold = Fold.bit_or

pub type Entry = report.Entry
pub type Fold = fold.Fold
pub type Report = report.Report
pub type UnitWords = space.UnitWords

pub data Options {
  // Each worker's share of a chunk, which is also the size of the largest block.
  unit_words: UnitWords = 1024,
  // With none, the pool grows for as long as there's memory.
  max_chunks: Size? = none,
  // A program with several pools should give each its own, so that they refuse each other's blocks
  // and workers.
  id: Int = 0,
}

// The handle of an allocation, which finds every worker's copy of it. It can't be copied, and
// `free` takes it, so a second free or a later use doesn't compile. A pool with another id panics
// if it's given one.
pub unique type Block {
  offset: Size,
  pub readonly size: Size,
  // How many blocks the pool had given out before this one.
  serial: Size,
  pool_id: Int,
}
  // No list is long enough to break this. It spares `mine[block.at()]` three of its four guards.
  where offset <= 1 << 55 and 1 <= size <= 1 << 55

// Identifies a worker of the pool that it came from. A retired worker's id is never used again.
pub type Worker { id: Size, pool_id: Int }

Worker is Equal

// It's unique because a copy would leave one handle standing for two blocks.
pub unique type Pool {
  id: Int,
  // A worker's position here is its rank, by which its lane is found in the region.
  members: Set<Worker>,
  next_worker_id: Size,
  next_serial: Size = 0,
  max_chunks: Size?,
  space: Space,
  region: Region,
  // A block that's in here has only stale words at its offset in the region.
  nursery: Nursery = Nursery.new(),
  // What a new worker's lane starts as. It has each block's initial contents at the block's offset.
  // Every word past its end is zero, so it's empty while all blocks start as zeros.
  template: List<Int> = [],
  // Each word's fold, which is `free_fold` if it's in no block.
  folds: List<Fold> = [],
  // How many words have been freed since the lanes were last widened, which sets the size of the
  // next step. More than a lane's worth makes no difference to that, so the count stops there.
  freed_since_widening: Size = 0,
  ledger: Ledger = Ledger.new(),
  // What each live block was allocated with, by its offset.
  requests: ProofOnly<SpecMap<Size, Request>> = proof_only(SpecMap()),
}
  claim @members.size == @region.lane_count
  claim every worker in @members { worker.id < @next_worker_id and worker.pool_id == @id }
  // As claims on the type, the terms of `is_valid` would have to be proved again by each program
  // that writes to a copy. `free` has its own claim, and laws.stet has one for `copy_of`.
  claim every pub method except [free, copy_of] {
    if (old self).is_valid() { @is_valid() }
  }
  claim every pub method except [copy_of] { @id == old @id and @next_serial >= old @next_serial }

pub type AllocateError = empty | too_large | full

AllocateError is Shown {
  fn text(self) -> Text {
    match self {
      :empty => "a block needs at least one word"
      :too_large => "the block has more words than the pool's unit_words"
      :full => "no chunk has room for the block, and the pool has reached its max_chunks"
    }
  }
}

pub type RetireError = unknown_worker | same_worker | overflow

RetireError is Shown {
  fn text(self) -> Text {
    match self {
      :unknown_worker => "the worker or its survivor isn't in the pool"
      :same_worker => "a worker can't be its own survivor"
      :overflow => "a sum is too large for the survivor's copy"
    }
  }
}

pub data ChunkUsage { free_words: Size, largest_gap: Size }

// Every block's totals, as they were when `Pool.totals` was called.
pub type Totals { words: WordTotals, next_serial: Size, pool_id: Int }

pub fn Pool.new(worker_count: Size, options: Options = Options {}) -> Pool {
  claim result.id == options.id and result.members.size == worker_count
  claim result.space.unit_words == options.unit_words and result.max_chunks == options.max_chunks
  claim result.space.chunks.is_empty()
  claim result.requests.is_empty() and result.ledger.accounts.is_empty() and result.is_valid()

  Pool {
    id: options.id,
    members: Set.of(List.filled_by(worker_count, id => Worker { id, pool_id: options.id })),
    next_worker_id: worker_count,
    max_chunks: options.max_chunks,
    space: Space.new(options.unit_words),
    region: Region.new(worker_count, 0),
  }
}

// Reserves a block in the fullest chunk that fits it, and starts every worker's copy as `initial`.
// A chunk is added only if none fits. A counter is a block of one word, as in `allocate([0])`.
// `on_retire` says how a retiring worker's copy is folded into its survivor's, and what a total is.
// A block with a `tag` is reported under that name, and reset, by each `collect`.
pub fn Pool.allocate(edit self, initial: [Int], on_retire: Fold = :sum, tag: Int? = none) -> Block
    fails AllocateError {
  spec space = old @space
  spec has_size = 1 <= initial.size <= space.unit_words

  // It's refused only for these reasons.
  claim (fails :empty) == initial.is_empty()
  claim (fails :too_large) == (initial.size > space.unit_words)
  claim (fails :full)
    == (has_size and space.is_full_for(initial.size) and space.chunks.size == @max_chunks)

  // It goes to the fullest chunk that fits it, or else starts a new one, and takes no other words.
  claim if succeeds {
    if space.is_full_for(initial.size) {
      result.offset == space.end() and @space.chunks.size == space.chunks.size + 1
    } else {
      space.is_place_for(initial.size, result.offset) and @space.chunks.size == space.chunks.size
    }
  }

  claim if succeeds {
    every offset in 0..@space.end() {
      was_free = space.is_free(offset) or offset >= space.end()
      @space.is_free(offset)
        == (was_free and not (result.offset <= offset < result.offset + result.size))
    }
  }

  claim if succeeds {
    result.size == initial.size and old @next_serial <= result.serial < @next_serial
  }

  claim if succeeds { result.pool_id == @id }

  // The pool remembers the request, and every worker's copy starts as `initial`.
  claim if succeeds and (old self).is_valid() {
    @has(result)
      and not (old @requests).has(result.offset)
      and @requests == (old @requests).with_entry(result.offset, Request {
        initial,
        fold: on_retire,
        tag,
        serial: result.serial,
      })
      and every rank in 0..@members.size { @words(result, rank) == initial }
  }

  // If it has a tag, it's the last block of the next report.
  claim if succeeds {
    if tag is some(name) {
      account = Account {
        tag: name,
        serial: result.serial,
        offset: result.offset,
        size: result.size,
      }

      @ledger.accounts == old @ledger.accounts + [account]
    } else {
      @ledger.accounts == old @ledger.accounts
    }
  }

  claim @ledger.freed_totals == old @ledger.freed_totals

  // A refusal changes nothing, and no call changes another block.
  claim if fails { identical(self, old self) }
  claim identical(@members, old @members)
  claim every other: Block {
    if (old self).has(other) { @keeps(old self, other) }
  }

  size = initial.size
  if size == 0 { fail :empty }
  if size > @space.unit_words { fail :too_large }

  offset = @reserve(size) else {
    @add_chunk()
    @reserve(size) else panic("an empty chunk fits any block up to a unit")
  }

  @initialize(offset, initial, on_retire, tag)
  Block { offset, size, serial: @next_serial - 1, pool_id: @id }
}

// Gives a block's words back. If a handle is just dropped, they stay reserved. A tagged block's
// totals are kept until the next `collect`.
pub fn Pool.free(edit self, take block: Block) {
  claim block.pool_id == @id
  claim if (old self).has(block) { @is_valid() }
  claim @requests == (old @requests).without(block.offset)
  claim every offset: Int {
    @space.is_free(offset)
      == ((old @space).is_free(offset) or block.offset <= offset < block.offset + block.size)
  }

  claim identical(@members, old @members)
  claim every other: Block {
    if (old self).has(block) and (old self).has(other) and other.offset != block.offset {
      @keeps(old self, other)
    }
  }

  // If it has a tag, it keeps its place in the next report, with the totals that it has now.
  claim @ledger.accounts.size == old @ledger.accounts.size
  claim if (old self).has(block) {
    @ledger.keeps_totals(old @ledger) and every position, account in @ledger.accounts {
      earlier = (old @ledger.accounts)[position]
      if earlier.serial == block.serial {
        account == Account { ..earlier, kept_at: account.kept_at }
          and not account.is_live()
          and every index in 0..block.size {
            @ledger.kept(account, index) == (old self).total_of(block, index)
          }
      } else {
        account == earlier
      }
    }
  }

  block.check_pool(@id)
  if @ledger.find(block.serial) is some(position) { @ledger.close(position, @block_totals(block)) }
  @requests = proof_only(@requests.without(block.offset))
  @space.release(block.offset, block.size)
  @nursery.forget(block.offset)
  set_folds(edit @folds, block.offset, block.size, free_fold)
  @freed_since_widening = min(@freed_since_widening + block.size, @region.lane_size)
}

// Returns a worker's copy of a block, which can be changed in place. It panics if the worker has
// retired, or is from another pool.
pub fn Pool.copy_of(self, block: Block, worker: Worker) -> edit [Int] {
  block.check_pool(@id)
  rank = @rank_of(worker) else panic("the worker isn't in the pool")
  if edit @nursery.copy_of(block.offset, rank) is some(words) { return words[..block.size] }
  copy_in(edit @region.lane(rank), block)
}

// Calls `work(rank, edit mine)` once for each worker, on several threads, and returns the results.
// `rank` is the worker's position in `workers()`. `mine` has all of that worker's copies, which
// `Block.at` and `copy_in` find, and none of any other's.
//
// If `work` fails then so does this, some workers may not have run, and updates aren't undone.
pub fn Pool.run<R: Owned, E>(
  edit self,
  work: pure fn(Int, edit [Int]) -> R fails E,
) -> ignorable List<R> fails E {
  claim identical(self, Pool { ..old self, region: @region, nursery: @nursery })

  @nursery.move_out_and_run(edit @region, work)
}

// Returns where a word of this block is in any worker's `mine`, as in `mine[hits.at()] += 1`.
pub fn Block.at(self, index: Int = 0) -> Size {
  require 0 <= index < @size

  @offset + index
}

// Returns a worker's whole copy of a block from its `mine`, to be read or changed in place.
pub fn copy_in(mine: [Int], block: Block) -> edit [Int] {
  mine[block.offset..block.offset + block.size]
}

// Returns the total of a counter, or of one word of a table. For `:sum` and `:discard`, that's the
// exact sum of the workers' copies. For the other folds it's the least, the greatest or the bitwise
// or of them, or the block's initial word if there are no workers.
pub fn Pool.total(self, block: Block, index: Int = 0) -> i128 {
  require 0 <= index < block.size
  claim block.pool_id == @id
  claim if @has(block) { result == @total_of(block, index) }

  block.check_pool(@id)
  offset = block.at(index)
  if @members.is_empty() { return @total_without_workers(offset) }
  if @nursery.find(block.offset) is some(start) {
    return @nursery.total(start + index, @folds[offset], @members.size)
  }

  // Whoever reads a table's first word is likely to go on to the rest.
  if index == 0 and block.size > 1 { @region.prefetch(block.offset, block.size) }
  @region.total(offset, @folds[offset], @members.size)
}

// Works out the total of every word of every block, on several threads. For a report on most of a
// pool's blocks, that's faster than calling `total` for each word.
pub fn Pool.totals(edit self) -> Totals {
  spec was = old self

  claim every block: Block {
    if was.has(block) {
      every index in 0..block.size {
        result.words.get(block.offset + index) == was.total_of(block, index)
      }
    }
  }

  claim result.pool_id == @id and result.next_serial == @next_serial
  claim identical(self, Pool { ..was, region: @region, nursery: @nursery })
  claim every block: Block {
    if was.has(block) { @keeps(was, block) }
  }

  @move_out()
  Totals { words: @word_totals(), next_serial: @next_serial, pool_id: @id }
}

// Returns what `Pool.total` would have when these were worked out. It panics if the block is newer
// than they are, since its words may have been another block's then.
pub fn Totals.total(self, block: Block, index: Int = 0) -> i128 {
  require 0 <= index < block.size, block.serial < @next_serial
  claim block.pool_id == @pool_id
  claim @words.get(block.offset + index) == result

  block.check_pool(@pool_id)
  @words.at(block.at(index))
}

// Ends the present interval, and reports every tagged block that was live in it, including those
// that have been freed. Each copy of a live one then starts afresh, as zeros for `:sum` and
// `:discard`, and otherwise as the block's initial contents.
//
// With `skip_idle`, the report leaves out each live block whose totals equal what it's reset to,
// though that's still reset. So no count is lost.
pub fn Pool.collect(edit self, skip_idle: Bool = false) -> Report {
  spec was = old self

  claim result.accounts() == was.ledger.accounts
  claim if was.is_valid() {
    every position, account in was.ledger.accounts {
      every index in 0..account.size { result.get(position, index) == was.due(account, index) }
    }
  }

  // Each of those blocks has an entry, in the same order, unless it's idle and that's skipped.
  claim if not skip_idle {
    result.positions() == range_list(0, was.ledger.accounts.size)
  }

  claim if skip_idle and was.is_valid() { result.positions() == was.unskippable_positions() }

  // Nothing is left of the blocks that were freed.
  claim @ledger.accounts == was.ledger.accounts.filter(account => account.is_live())
  claim @ledger.freed_totals.is_empty()

  claim every block: Block {
    if was.has(block) and was.request_for(block).tag is not none { @is_fresh(block) }
  }

  // It never changes a block that has no tag.
  claim every block: Block {
    if was.has(block) and was.request_for(block).tag is none { @keeps(was, block) }
  }

  claim identical(self, Pool { ..was, region: @region, nursery: @nursery, ledger: @ledger })

  @move_out()
  proof same_copies_report_alike(self, was)
  live_totals = @live_totals()
  listed = if skip_idle { @positions_not_idle(live_totals) } else { none }
  ended = replace(edit @ledger, @ledger.carried_forward())
  @reset_tagged()
  Report.new(ended, live_totals, listed)
}

// Adds a worker, whose copy of each block has that block's initial contents.
pub fn Pool.join(edit self) -> ignorable Worker {
  spec was = old self

  claim @workers() == was.workers() + [result] and @rank_of(result) == was.members.size
  claim result.id == was.next_worker_id and @next_worker_id > result.id
  claim identical(self, Pool {
    ..was,
    members: @members,
    next_worker_id: @next_worker_id,
    region: @region,
    nursery: @nursery,
  })

  claim every block: Block {
    if was.has(block) {
      @words(block, was.members.size) == was.request_for(block).initial
    }
  }

  // The other workers keep their values.
  claim every block: Block {
    if was.has(block) { @keeps(was, block) }
  }

  @move_out()
  worker = Worker { id: @next_worker_id, pool_id: @id }
  @next_worker_id += 1
  @region.add_lane(@template)
  @members.add(worker)
  worker
}

// Folds a worker's copy of each block into the survivor's, and removes the worker. The worker with
// the highest rank takes over its rank. If this fails, nothing has changed.
pub fn Pool.retire(edit self, worker: Worker, survivor: Worker) fails RetireError {
  spec was = old self
  spec from = was.rank_of(worker) else -1
  spec into = was.rank_of(survivor) else -1

  // Every word keeps its total, unless the worker's copy is to be discarded.
  claim every block: Block {
    if was.has(block) and was.request_for(block).fold is not :discard {
      every index in 0..block.size { @total_of(block, index) == was.total_of(block, index) }
    }
  }

  // The survivor gets each block's fold of the two copies, and the others keep theirs.
  claim if succeeds {
    @workers() == was.workers().swap_removed(from) and every block: Block {
      if was.has(block) { @has_folded(was, block, from, into) }
    }
  }

  // It's refused only for these reasons.
  claim (fails :unknown_worker) == (from < 0 or into < 0)
  claim (fails :same_worker) == (from >= 0 and worker == survivor)
  claim if was.is_valid() {
    succeeds == (from >= 0 and into >= 0 and worker != survivor and was.sums_fit(from, into))
  }

  // A refusal changes nothing, though after an overflow a copy may have left the nursery.
  claim if fails { fails :overflow or identical(self, was) }
  claim if fails {
    every block: Block {
      if was.has(block) { @keeps(was, block) }
    }
  }

  claim if fails { identical(@members, was.members) }
  claim identical(self, Pool { ..was, members: @members, region: @region, nursery: @nursery })

  leaving = @rank_of(worker) else fail :unknown_worker
  staying = @rank_of(survivor) else fail :unknown_worker
  if leaving == staying { fail :same_worker }
  @move_out()
  if not @region.merge_lanes(leaving, staying, @folds) { fail :overflow }
  @members.swap_remove(worker)
  @region.trim()
  @nursery.trim(@region)

  prove every block: Block {
    if was.has(block) {
      every index in 0..block.size {
        @folds.get(block.offset + index) == was.request_for(block).fold
          and @column(block, index) == @region.column(block.offset + index)
      }
    }
  }
}

// Returns the workers, in order of rank.
pub fn Pool.workers(self) -> List<Worker> { @members.keys() }

// Returns a worker's position in `workers()`, or none if it has retired or is from another pool.
pub fn Pool.rank_of(self, worker: Worker) -> Size? {
  claim if result is some(rank) {
    @workers().get(rank) == worker
  } else {
    not @workers().has(worker)
  }

  @members.position(worker)
}

// Says how much room each chunk has left.
pub fn Pool.usage(self) -> List<ChunkUsage> {
  claim result.size == @space.chunks.size
  claim every number, usage in result {
    map = @space.chunks[number].map
    usage.free_words == map.free_before(map.size())
      and usage.largest_gap == map.largest_gap_in(0, map.size())
  }

  @space.chunks.map(chunk => {
    ChunkUsage { free_words: chunk.free_words, largest_gap: chunk.largest_gap }
  })
}

// A foreign block's offset would lead to some other block's words.
fn Block.check_pool(self, pool_id: Int) {
  if @pool_id != pool_id { panic("the block is from another pool") }
}

// With no copies to combine, a word's total is what `collect` would reset it to.
fn Pool.total_without_workers(self, offset: Size) -> Int {
  fresh_word(@folds[offset], @template, offset)
}

// Every copy has to be in the region.
fn Pool.word_totals(self) -> WordTotals {
  claim every block: Block {
    if @has(block) and @nursery.is_clear() {
      every index in 0..block.size { result.get(block.offset + index) == @total_of(block, index) }
    }
  }

  prove every block: Block {
    if @has(block) and @nursery.is_clear() {
      every index in 0..block.size {
        @column(block, index) == @region.column(block.offset + index)
      }
    }
  }

  if @members.is_empty() {
    WordTotals.narrow(List.filled_by(@folds.size, offset => @total_without_workers(offset)))
  } else {
    WordTotals.new(@region, @folds)
  }
}

fn Pool.block_totals(self, block: Block) -> List<i128> {
  claim result.size == block.size
  claim if @has(block) {
    every index, total in result { total == @total_of(block, index) }
  }

  List.filled_by(block.size, index => @total(block, index))
}

// Puts every copy in the region.
fn Pool.move_out(edit self) {
  claim if (old self).is_valid() { @is_valid() and @nursery.is_clear() }
  claim identical(self, Pool { ..old self, region: @region, nursery: @nursery })
  claim not (old self).is_valid() or every start, request in @requests {
    every rank in 0..@members.size {
      every index in 0..request.initial.size {
        @region.word(rank, start + index) == (old self).word_at(start, rank, index)
      }
    }
  }

  claim every block: Block {
    if (old self).has(block) {
      every index in 0..block.size {
        @region.column(block.offset + index) == (old self).column(block, index)
      }
    }
  }

  proof blocks_are_whole(self)
  @nursery.move_out(edit @region)
}
