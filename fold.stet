// How a retiring worker's values are combined with a survivor's, word by word.

pub type Fold =
  | sum  // For counters and histograms.
  | min
  | max
  | bit_or   // For sets of flags, and Bloom filters.
  | discard  // For scratch space. The survivor keeps its own values.

// Returns the survivor's new words, or none if a sum doesn't fit in a word.
pub fn fold_words(folds: [Fold], survivor: [Int], retiring: [Int]) -> List<Int>? {
  require folds.size <= survivor.size, folds.size <= retiring.size
  claim (result is none) == any offset, fold in folds {
    fold is :sum and not Int.min_value() <= survivor[offset] + retiring[offset] <= Int.max_value()
  }

  claim if result is some(folded) {
    folded.size == folds.size and every offset, fold in folds {
      if fold is :sum { folded[offset] == survivor[offset] + retiring[offset] }
    }
  }

  var folded = List.filled(folds.size, 0)
  for offset, fold in folds {
    folded[offset] = try fold.apply(survivor[offset], retiring[offset])
  }

  folded
}

fn Fold.apply(self, survivor: Int, retiring: Int) -> Int? {
  match self {
    :sum => survivor.checked_add(retiring)
    :min => min(survivor, retiring)
    :max => max(survivor, retiring)
    :bit_or => survivor | retiring
    :discard => survivor
  }
}
