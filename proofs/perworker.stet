// Lemmas that the proofs of a pool's claims use as steps. None of this is built.

part of perworker

// The nursery has all of a live block or none of it.
proof fn blocks_are_whole(pool: Pool) {
  claim not pool.is_valid()
    or every start, request in pool.requests { pool.nursery.is_whole(start, request.initial.size) }
}

proof fn kept_blocks_have_same_columns(pool: Pool, was: Pool) {
  require pool.members.size == was.members.size
  claim every block: Block {
    if pool.keeps(was, block) {
      every index in 0..block.size { pool.column(block, index) == was.column(block, index) }
    }
  }
}

// A report doesn't depend on where the copies are kept.
proof fn same_copies_report_alike(pool: Pool, was: Pool) {
  require identical(pool, Pool { ..was, region: pool.region, nursery: pool.nursery })
  require every block: Block {
    if was.has(block) { pool.keeps(was, block) }
  }

  claim not was.is_valid() or every account in was.ledger.accounts {
    every index in 0..account.size { pool.due(account, index) == was.due(account, index) }
  }

  claim if was.is_valid() { pool.unskippable_positions() == was.unskippable_positions() }

  if not was.is_valid() { return }
  accounts_are_of_tagged_blocks(was)
  kept_blocks_have_same_columns(pool, was)
  accounts = was.ledger.accounts
  filter_same(
    range_list(0, accounts.size),
    position => pool.ledger.accounts.get(position) is some(account)
      and not pool.is_skippable(account),
    position => was.ledger.accounts.get(position) is some(account)
      and not was.is_skippable(account),
  )
}

proof fn fresh_sums_are_zero(pool: Pool, block: Block) {
  require pool.is_fresh(block)
  claim every index in 0..block.size {
    pool.request_for(block).fold is not :sum or pool.total_of(block, index) == 0
  } by {
    zeros_sum_to_zero(pool.column(block, index))
  }
}

proof fn zeros_sum_to_zero(words: [Int]) {
  claim if words.all(word => word == 0) { words.sum() == 0 }
}
