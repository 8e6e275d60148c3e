// Sets and reads copies and reports, for the tests in this folder and in perworker.tests.

import perworker { Block, Fold, Pool, Report }

// Returns every worker's copy of a block, in order of rank.
pub fn copies(pool: Pool, block: Block) -> List<List<Int>> {
  pool.workers().map(worker => pool.copy_of(block, worker).list())
}

// Gives each worker's copy of a block its share of `words`, in order of rank.
pub fn set_copies(edit pool: Pool, block: Block, words: [Int]) {
  for rank, worker in pool.workers() {
    pool.copy_of(block, worker).copy_from(words.chunk(rank, block.size))
  }
}

// Allocates a block, and sets its copies.
pub fn filled(edit pool: Pool, initial: [Int], fold: Fold, tag: Int?, words: [Int]) -> Block {
  block = pool.allocate(initial, fold, tag)
  set_copies(edit pool, block, words)
  block
}

// Writes each entry as its tag and totals, and "freed" if it is.
pub fn shown(report: Report) -> Text {
  report.entries()
    .map(entry => "{entry.tag} {entry.totals()}{if entry.is_freed { " freed" } else { "" }}")
    .join(", ")
}
