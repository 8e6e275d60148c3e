// How workers' values are combined, word by word, for a total or when one retires.

part proofs/fold

import parallel

// How many words a thread takes at a time.
pub const piece_words = 1 << 15

pub type Fold =
  | sum  // For counters and histograms.
  | min
  | max
  | bit_or   // For sets of flags, and Bloom filters.
  | discard  // For scratch space. The survivor keeps its own values, and a total is a sum.

// Whether a total is the sum of the copies. Only a sum can be too large for a word.
internal inline fn Fold.has_summed_total(self) -> Bool { self is :sum | :discard }

// Folds `retiring` into `survivor`. If a sum wouldn't fit in a word, it changes nothing and returns
// false.
pub fn fold_words(folds: [Fold], edit survivor: [Int], retiring: [Int]) -> Bool {
  require survivor.size == folds.size, retiring.size == folds.size
  claim result == every offset, fold in folds {
    if fold is :sum {
      Int.min_value() <= (old survivor)[offset] + retiring[offset] <= Int.max_value()
    }
  }

  claim result or survivor == old survivor
  claim if result {
    every offset, fold in folds {
      survivor[offset] == fold.folded((old survivor)[offset], retiring[offset])
    }
  }

  pieces = folds.size.ceil_div(piece_words)
  fits = parallel.filled_by(
    pieces,
    k => sums_fit(
      folds.chunk_up_to(k, piece_words),
      survivor.chunk_up_to(k, piece_words),
      retiring.chunk_up_to(k, piece_words),
    ),
  )

  if fits.has(false) { return false }
  survivor.parallel_chunks(piece_words, (start, edit piece) => {
    end = start + piece.size
    fold_piece(folds[start..end], edit piece, retiring[start..end])
  })

  true
}

simd fn sums_fit(folds: [Fold], survivor: [Int], retiring: [Int]) -> Bool {
  require survivor.size == folds.size, retiring.size == folds.size
  claim result == every offset, fold in folds {
    if fold is :sum {
      Int.min_value() <= survivor[offset] + retiring[offset] <= Int.max_value()
    }
  }

  var signs = 0
  for offset in 0..folds.size {
    sign = overflow_sign(survivor[offset], retiring[offset])
    signs |= if folds[offset] is :sum { sign } else { 0 }
  }

  signs >= 0
}

// Is negative if `a + b` doesn't fit in a word, which is when the wrapped sum differs in sign from
// both. Unlike `checked_add`, it can be vectorized.
pub inline fn overflow_sign(a: Int, b: Int) -> Int {
  claim (result >= 0) == (Int.min_value() <= a + b <= Int.max_value())

  wrapped = a +% b
  (a ^ wrapped) & (b ^ wrapped)
}

fn fold_piece(folds: [Fold], edit survivor: [Int], retiring: [Int]) {
  require survivor.size == folds.size, retiring.size == folds.size
  claim every offset, fold in folds {
    survivor[offset] == fold.folded((old survivor)[offset], retiring[offset])
  }

  for offset, fold in folds {
    survivor[offset] = fold.apply(survivor[offset], retiring[offset])
  }
}

internal fn Fold.apply(self, survivor: Int, retiring: Int) -> Int {
  match self {
    :sum => survivor + retiring
    :min => min(survivor, retiring)
    :max => max(survivor, retiring)
    :bit_or => survivor | retiring
    :discard => survivor
  }
}

// The definitions below are only for claims.

// A proof's numbers have no limit, but `|` only has its usual laws for those that fit in a word.
pub spec fn is_word(number: Int) -> Bool { Int.min_value() <= number <= Int.max_value() }

pub spec fn are_words(numbers: [Int]) -> Bool {
  every number in numbers { is_word(number) }
}

// What a survivor's word should become.
pub spec fn Fold.folded(self, survivor: Int, retiring: Int) -> Int {
  match self {
    :sum => survivor + retiring
    :min => if retiring < survivor { retiring } else { survivor }
    :max => if retiring > survivor { retiring } else { survivor }
    :bit_or => survivor | retiring
    :discard => survivor
  }
}

// What a word's total should be, given the present workers' copies of it.
pub spec fn Fold.total(self, copies: [Int], initial: Int) -> Int {
  if copies.is_empty() and self is :min | :max | :bit_or { initial } else { @combined(copies) }
}

// The total of one or more copies.
pub spec fn Fold.combined(self, copies: [Int]) -> Int {
  if self is :sum | :discard { copies.sum() } else { @merged(copies) }
}

// What the first copy would become if each of the others were folded into it.
pub spec fn Fold.merged(self, copies: [Int]) -> Int {
  claim if self is not :sum and are_words(copies) { is_word(result) }

  last = copies.last() else return 0
  if copies.size == 1 { last } else { @folded(@merged(copies[..copies.size - 1]), last) }
}

// The total of a :min or a :max block is one of the copies, and none goes beyond it.
pub proof fn extremes_were_seen(copies: [Int], initial: Int) {
  require not copies.is_empty()

  spec least = Fold.min.total(copies, initial)
  spec greatest = Fold.max.total(copies, initial)
  claim copies.has(least) and copies.has(greatest)
  claim every word in copies { least <= word <= greatest }
}

// The total of a :bit_or block has just the bits that some copy has.
pub proof fn bits_were_seen(copies: [Int], initial: Int, mask: Int) {
  require not copies.is_empty(), are_words(copies), is_word(mask)
  claim ((Fold.bit_or.total(copies, initial) & mask) == 0)
    == every word in copies { (word & mask) == 0 }

  if copies.size > 1 {
    (earlier, last) = (copies[..copies.size - 1], copies[copies.size - 1])
    bits_were_seen(earlier, initial, mask)
    or_has_bits_of_both(Fold.bit_or.merged(earlier), last, mask)
  }
}
