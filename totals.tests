import random

test "each tile is combined, whichever of them has a sum that overflows" {
  size = 2 * tile_words + each(0, 1)
  var region = Region.new(3, size + 5), rng = random.new(1)
  for rank in 0..3 {
    for edit word in region.lane(rank) { word = rng.between(-99, 99) }
  }

  var folds = List.filled_by(size, _ => Fold.all[rng.below(Fold.all.size)])
  overflowing: Size? = each(none, 0, tile_words, size - 1)
  if overflowing is some(offset) {
    folds[offset] = :sum
    region.write_to_all(offset, [Int.max_value()])
  }

  totals = WordTotals.new(region, folds)
  expect (totals is :wide(_)) == (overflowing is not none)
  for offset, fold in folds { expect totals.at(offset) == region.total(offset, fold, 3) }
}

test "only a sum makes the totals wide" {
  fold = each(Fold.all)
  var region = Region.new(3, 1)
  region.write_to_all(0, [each(Int.min_value(), Int.max_value())])
  expect (WordTotals.new(region, [fold]) is :wide(_)) == (fold is :sum | :discard)
}
