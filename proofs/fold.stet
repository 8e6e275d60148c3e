// Why a retirement keeps a total, whichever two workers it names, and why a :bit_or total has just
// the copies' bits. None of this is built.

part of fold

// The copies that are left once the one at `from` has been folded into the one at `into`.
pub spec fn Fold.retired(self, copies: [Int], from: Int, into: Int) -> [Int] {
  require 0 <= from < copies.size, 0 <= into < copies.size

  copies.with_item_at(into, @folded(copies[into], copies[from])).swap_removed(from)
}

pub proof fn retiring_keeps_total(fold: Fold, copies: [Int], from: Int, into: Int) {
  require fold is not :discard, are_words(copies)
  require 0 <= from < copies.size, 0 <= into < copies.size, from != into

  spec left = fold.retired(copies, from, into)
  claim fold.combined(left) == fold.combined(copies)

  if fold is not :sum {
    // The two lists have the same covers, so each one's total covers the other's.
    (before, after) = (fold.merged(copies), fold.merged(left))
    retiring_keeps_covers(fold, copies, from, into, before)
    retiring_keeps_covers(fold, copies, from, into, after)
  }
}

// Whether folding `word` into `bound` would leave it as it is.
spec fn Fold.covers(self, bound: Int, word: Int) -> Bool { @folded(bound, word) == bound }

proof fn folded_is_least_cover(fold: Fold, a: Int, b: Int, bound: Int) {
  require fold is :min | :max | :bit_or, is_word(a), is_word(b), is_word(bound)
  claim is_word(fold.folded(a, b))
  claim fold.covers(bound, fold.folded(a, b)) == (fold.covers(bound, a) and fold.covers(bound, b))
}

proof fn merged_is_least_cover(fold: Fold, copies: [Int], bound: Int) {
  require fold is :min | :max | :bit_or, not copies.is_empty(), are_words(copies), is_word(bound)
  claim fold.covers(bound, fold.merged(copies)) == every word in copies { fold.covers(bound, word) }

  if copies.size > 1 {
    (earlier, last) = (copies[..copies.size - 1], copies[copies.size - 1])
    merged_is_least_cover(fold, earlier, bound)
    folded_is_least_cover(fold, fold.merged(earlier), last, bound)
  }
}

proof fn retiring_keeps_covers(fold: Fold, copies: [Int], from: Int, into: Int, bound: Int) {
  require fold is :min | :max | :bit_or, are_words(copies), is_word(bound)
  require 0 <= from < copies.size, 0 <= into < copies.size, from != into

  spec left = fold.retired(copies, from, into)
  claim fold.covers(bound, fold.merged(left)) == fold.covers(bound, fold.merged(copies))

  folded_is_least_cover(fold, copies[into], copies[from], bound)
  merged_is_least_cover(fold, copies, bound)

  // The copies that are left are the same, but with one word in place of those two.
  merged_is_least_cover(fold, left, bound)
}

proof fn or_has_bits_of_both(a: Int, b: Int, mask: Int) {
  require is_word(a), is_word(b), is_word(mask)
  claim (((a | b) & mask) == 0) == ((a & mask) == 0 and (b & mask) == 0)
}
