// Claims that every count is reported exactly once. What's due for a tagged :sum block only grows
// by what's added to it, and by its initial contents when a worker joins. `collect` reports all of
// that, even if it skips idle blocks, and leaves nothing due.
//
// Each claim is on a function that makes one kind of call. Nothing calls these.

part of perworker

// Whether a block is :sum, or has been freed, after which its fold makes no difference.
spec fn Pool.is_counted(self, account: Account) -> Bool {
  not account.is_live() or @request_for(@block_of(account)).fold is :sum
}

// Whether each such block is still to be reported, with `gain` more for each word than before.
spec fn Pool.has_gained(self, was: Pool, gain: fn(Account, Int) -> Int) -> Bool {
  every position, earlier in was.ledger.accounts {
    @ledger.accounts.get(position) is some(account)
      and account.serial == earlier.serial
      and (not was.is_counted(earlier) or every index in 0..earlier.size {
        @due(account, index) == was.due(earlier, index) + gain(earlier, index)
      })
  }
}

fn collecting_reports_all_that_is_due(edit pool: Pool, skip_idle: Bool) -> Report {
  spec was = old pool

  proved require was.is_valid()
  claim every position, account in was.ledger.accounts {
    every index in 0..account.size { result.get(position, index) == was.due(account, index) }
  }

  // A block that has closed is never left out, and nor is a :sum or :discard block with a count.
  claim every position, account in was.ledger.accounts {
    result.positions().has(position)
      or (account.is_live() and every index in 0..account.size {
        was.request_for(was.block_of(account)).fold is :min | :max | :bit_or
          or was.due(account, index) == 0
      })
  }

  claim every account in pool.ledger.accounts {
    if pool.is_counted(account) {
      every index in 0..account.size { pool.due(account, index) == 0 }
    }
  }

  collected = pool.collect(skip_idle)
  prove every account in pool.ledger.accounts {
    every index in 0..account.size {
      not pool.is_counted(account) or pool.due(account, index) == 0
    }
  } by {
    fresh_sums_are_zero(pool, pool.block_of(account))
  }

  collected
}

fn adding_is_due(edit pool: Pool, block: Block, worker: Worker, at: Int, amount: Int) {
  spec was = old pool

  proved require was.has(block)
  claim pool.has_gained(was, (account, index) => if account.serial == block.serial and index == at {
    amount
  } else {
    0
  })

  proof accounts_are_of_tagged_blocks(pool)
  spec rank = was.rank_of(worker) else 0
  pool.copy_of(block, worker)[at] += amount
  prove every other: Block {
    if was.has(other) {
      every index in 0..other.size {
        pool.column(other, index)
          == if other.offset == block.offset and index == at {
            was.column(other, index).with_item_at(rank, was.word(block, rank, at) + amount)
          } else {
            was.column(other, index)
          }
      }
    }
  }
}

fn joining_adds_initial_contents(edit pool: Pool) {
  spec was = old pool

  proved require was.is_valid()
  claim pool.has_gained(was, (account, index) => {
    if account.is_live() {
      was.request_for(was.block_of(account)).initial.get(index) else 0
    } else {
      0
    }
  })

  proof accounts_are_of_tagged_blocks(pool)
  pool.join()
  prove every block: Block {
    if was.has(block) {
      every index in 0..block.size {
        pool.column(block, index)
          == was.column(block, index) + [was.request_for(block).initial[index]]
      }
    }
  }
}

fn retiring_keeps_what_is_due(edit pool: Pool, worker: Worker, survivor: Worker) {
  proved require pool.is_valid()
  claim pool.has_gained(old pool, (_, _) => 0)

  pool.retire(worker, survivor)
}

fn allocating_keeps_what_is_due(edit pool: Pool, initial: [Int], on_retire: Fold, tag: Int?) {
  proved require pool.is_valid()
  claim pool.has_gained(old pool, (_, _) => 0)

  proof accounts_are_of_tagged_blocks(pool)
  _ = pool.allocate(initial, on_retire, tag)
  proof kept_blocks_have_same_columns(pool, old pool)
}

fn freeing_keeps_what_is_due(edit pool: Pool, take block: Block) {
  proved require pool.has(block)
  claim pool.has_gained(old pool, (_, _) => 0)

  proof accounts_are_of_tagged_blocks(pool)
  pool.free(block)
  proof kept_blocks_have_same_columns(pool, old pool)
}

fn reading_totals_keeps_what_is_due(edit pool: Pool) {
  proved require pool.is_valid()
  claim pool.has_gained(old pool, (_, _) => 0)

  _ = pool.totals()
}
