import random

// The slow and obvious version. It returns none if a sum doesn't fit in a word.
fn plain_fold_words(folds: [Fold], survivor: [Int], retiring: [Int]) -> List<Int>? {
  var folded = List<Int>()
  for offset, fold in folds {
    (kept, given) = (survivor[offset], retiring[offset])
    folded.push(match fold {
      :sum => try kept.checked_add(given)
      :min => min(kept, given)
      :max => max(kept, given)
      :bit_or => kept | given
      :discard => kept
    })
  }

  folded
}

fn compare(folds: [Fold], survivor: [Int], retiring: [Int]) {
  expected = plain_fold_words(folds, survivor, retiring)
  var folded = copy survivor
  expect fold_words(folds, edit folded, retiring) == (expected is not none)
  expect folded == (expected else survivor.list())
}

const edges = [Int.min_value(), Int.min_value() + 1, -1, 0, 1, Int.max_value() - 1, Int.max_value()]

test "it agrees with the plain version at the ends of a word's range" {
  fold = each(Fold.all)
  for kept in edges {
    for given in edges { compare([fold], [kept], [given]) }
  }
}

test "it agrees with the plain version on any words" (words: List<(Fold, Int, Int)>) {
  compare(words.map(word => word.0), words.map(word => word.1), words.map(word => word.2))
}

test "every piece is folded, unless a sum overflows in the last" {
  size = piece_words + 5
  var rng = random.new(1)
  folds = List.filled_by(size, _ => Fold.all[rng.below(Fold.all.size)]) + [Fold.sum]
  survivor = List.filled_by(size, _ => rng.between(-99, 99)) + [Int.max_value()]
  retiring = List.filled_by(size, _ => rng.between(-99, 99)) + [each(0, 1)]
  compare(folds, survivor, retiring)
}
