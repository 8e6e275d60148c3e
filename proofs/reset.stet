// Why resetting the accounts' words resets just the tagged blocks. None of this is built.

part of perworker

spec fn is_covered(offset: Int, accounts: [Account]) -> Bool {
  any account in accounts { account.offset <= offset < account.offset + account.size }
}

spec fn have_one_fold_each(accounts: [Account], folds: [Fold]) -> Bool {
  every account in accounts {
    every offset in account.offset..account.offset + account.size {
      folds.get(offset) == folds.get(account.offset)
    }
  }
}

// What resetting these blocks writes at an offset, if anything.
spec fn reset_word(offset: Int, accounts: [Account], folds: [Fold], template: [Int]) -> Int? {
  if not is_covered(offset, accounts) { return none }
  if folds.get(offset) is some(:sum | :discard) { 0 } else { template.get(offset) else 0 }
}

// Whether these blocks' words in `lane` have been reset, and the rest are as it `was`.
spec fn is_reset(
  lane: [Int],
  was: [Int],
  accounts: [Account],
  folds: [Fold],
  template: [Int],
) -> Bool {
  lane.size == was.size and every offset, word in lane {
    word == (reset_word(offset, accounts, folds, template) else was[offset])
  }
}

proof fn accounts_cover_tagged_words(pool: Pool) {
  spec accounts = pool.ledger.accounts
  spec are_live = pool.is_valid() and every account in accounts { account.is_live() }

  claim if are_live { have_one_fold_each(accounts, pool.folds) }
  claim every block: Block {
    if are_live and pool.has(block) {
      every index in 0..block.size {
        is_covered(block.offset + index, accounts) == (pool.request_for(block).tag is not none)
      }
    }
  }

  accounts_are_of_tagged_blocks(pool)
}
