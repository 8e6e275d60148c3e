// Why a retirement keeps a total, whichever two workers it names, and why a :bit_or total has just
// the copies' bits. None of this is built.

part of fold

// The copies that are left once the one at `from` has been folded into the one at `into`.
pub spec fn Fold.retired(self, copies: [Int], from: Int, into: Int) -> [Int] {
  require 0 <= from < copies.size, 0 <= into < copies.size

  copies.with_item_at(into, @folded(copies[into], copies[from])).swap_removed(from)
}

pub proof fn retiring_keeps_total(kind: Fold, copies: [Int], from: Int, into: Int) {
  require kind is not :discard, are_words(copies)
  require 0 <= from < copies.size, 0 <= into < copies.size, from != into

  spec left = kind.retired(copies, from, into)
  claim kind.combined(left) == kind.combined(copies)

  if kind is not :sum {
    // The two lists have the same covers, so each one's total covers the other's.
    (before, after) = (kind.merged(copies), kind.merged(left))
    retiring_keeps_covers(kind, copies, from, into, before)
    retiring_keeps_covers(kind, copies, from, into, after)
  }
}

// Whether folding `word` into `bound` would leave it as it is.
spec fn Fold.covers(self, bound: Int, word: Int) -> Bool { @folded(bound, word) == bound }

proof fn folded_is_least_cover(kind: Fold, a: Int, b: Int, bound: Int) {
  require kind is :min | :max | :bit_or, is_word(a), is_word(b), is_word(bound)
  claim is_word(kind.folded(a, b))
  claim kind.covers(bound, kind.folded(a, b)) == (kind.covers(bound, a) and kind.covers(bound, b))
}

proof fn merged_is_least_cover(kind: Fold, copies: [Int], bound: Int) {
  require kind is :min | :max | :bit_or, not copies.is_empty(), are_words(copies), is_word(bound)
  claim kind.covers(bound, kind.merged(copies)) == every word in copies { kind.covers(bound, word) }

  if copies.size > 1 {
    (earlier, last) = (copies[..copies.size - 1], copies[copies.size - 1])
    merged_is_least_cover(kind, earlier, bound)
    folded_is_least_cover(kind, kind.merged(earlier), last, bound)
  }
}

proof fn retiring_keeps_covers(kind: Fold, copies: [Int], from: Int, into: Int, bound: Int) {
  require kind is :min | :max | :bit_or, are_words(copies), is_word(bound)
  require 0 <= from < copies.size, 0 <= into < copies.size, from != into

  spec left = kind.retired(copies, from, into)
  claim kind.covers(bound, kind.merged(left)) == kind.covers(bound, kind.merged(copies))

  folded_is_least_cover(kind, copies[into], copies[from], bound)
  merged_is_least_cover(kind, copies, bound)

  // The copies that are left are the same, but with one word in place of those two.
  merged_is_least_cover(kind, left, bound)
}

proof fn or_has_bits_of_both(a: Int, b: Int, mask: Int) {
  require is_word(a), is_word(b), is_word(mask)
  claim (((a | b) & mask) == 0) == ((a & mask) == 0 and (b & mask) == 0)
}
