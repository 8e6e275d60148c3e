// The workings of `Pool.collect`: totaling the tagged blocks, finding the idle ones, and resetting
// every copy.

part of perworker

// If fewer than one word in this many is tagged, it's quicker to visit those blocks than to read
// whole lanes, and the report is smaller.
const sparse_ratio = 8

// Whether a word is reset to 0 with no need to read the template. Sums start again from nothing,
// and every word past the template's end is zero.
inline fn resets_to_zero(fold: Fold, template: [Int], offset: Size) -> Bool {
  fold.has_summed_total() or offset >= template.size
}

// Returns what `collect` resets a word to, in a block with this fold.
inline fn fresh_word(fold: Fold, template: [Int], offset: Size) -> Int {
  if resets_to_zero(fold, template, offset) { 0 } else { template[offset] }
}

fn Pool.block_of(self, account: Account) -> Block {
  Block { offset: account.offset, size: account.size, serial: account.serial, pool_id: @id }
}

// Every copy has to be in the region.
fn Pool.live_totals(self) -> LiveTotals {
  claim every position, account in @ledger.accounts {
    if @is_valid() and @nursery.is_clear() and account.is_live() {
      every index in 0..account.size {
        result.get(position, account, index) == @due(account, index)
      }
    }
  }

  proof accounts_are_of_tagged_blocks(self)
  if @ledger.live_words() > @folds.size / sparse_ratio { return :by_offset(@word_totals()) }
  :by_account(Map.of_pairs(parallel.map(@ledger.live_positions(), position => {
    (position, @block_totals(@block_of(@ledger.accounts[position])))
  })))
}

// Returns the positions in the ledger of the blocks that aren't idle.
fn Pool.positions_not_idle(self, totals: LiveTotals) -> List<Int> {
  claim if @is_valid() and @has_totals(totals) { result == @unskippable_positions() }

  are_idle = parallel.filled_by(@ledger.accounts.size, position => @is_idle(position, totals))
  var positions = List<Int>()
  for position in 0..are_idle.size {
    if not are_idle[position] { positions.push(position) }
  }

  positions
}

// Whether a block is live, and each of its totals is what `collect` resets that word to.
fn Pool.is_idle(self, position: Size, totals: LiveTotals) -> Bool {
  claim if @is_valid() and @has_totals(totals) {
    result == @is_skippable(@ledger.accounts[position])
  }

  proof accounts_are_of_tagged_blocks(self)
  account = @ledger.accounts[position]
  if not account.is_live() { return false }
  fold = @folds[account.offset]
  for index in 0..account.size {
    fresh = fresh_word(fold, @template, account.offset + index)
    if totals.at(position, account, index) != fresh { return false }
  }

  true
}

// Resets every copy of each block in the ledger. They all have to be live, and in the region.
fn Pool.reset_tagged(edit self) {
  spec was = old self
  spec is_ready = was.is_valid()
    and was.nursery.is_clear()
    and every account in was.ledger.accounts { account.is_live() }

  claim identical(self, Pool { ..was, region: @region })
  claim if is_ready { @is_valid() }
  claim every block: Block {
    if is_ready and was.has(block) {
      if was.request_for(block).tag is none { @keeps(was, block) } else { @is_fresh(block) }
    }
  }

  proof accounts_cover_tagged_words(self)
  reset_lanes(edit @region, @ledger.accounts, @folds, @template)
}

fn reset_lanes(edit region: Region, accounts: [Account], folds: [Fold], template: [Int]) {
  claim region.lane_count == old region.lane_count and region.lane_size == old region.lane_size
  claim if have_one_fold_each(accounts, folds) {
    every rank in 0..region.lane_count {
      every offset in 0..region.lane_size {
        region.word(rank, offset)
          == (reset_word(offset, accounts, folds, template) else (old region).word(rank, offset))
      }
    }
  }

  _ = region.map_lanes((_, edit lane) => reset_lane(edit lane, accounts, folds, template))
}

fn reset_lane(edit lane: [Int], accounts: [Account], folds: [Fold], template: [Int]) {
  claim if have_one_fold_each(accounts, folds) {
    is_reset(lane, old lane, accounts, folds, template)
  }

  for account in accounts {
    edit words = lane[account.offset..account.offset + account.size]
    fold = folds[account.offset]
    if resets_to_zero(fold, template, account.offset) {  // Then so do the later words.
      write_zeros(edit words)
    } else {
      for index, edit word in words { word = fresh_word(fold, template, account.offset + index) }
    }
  }
}
