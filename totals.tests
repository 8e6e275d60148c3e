import random

test "each tile is added up, whichever of them has a sum that overflows" {
  size = 2 * tile_words + each(0, 1)
  var region = Region.new(3, size + 5), rng = random.new(1)
  for number in 0..3 {
    for edit word in region.lane(number) { word = rng.between(-99, 99) }
  }

  overflowing: Size? = each(none, 0, tile_words, size - 1)
  if overflowing is some(offset) { region.write_to_all(offset, [Int.max_value()]) }
  sums = Sums.new(region, size)
  expect (sums is :wide(_)) == (overflowing is not none)
  for offset in 0..size { expect sums.at(offset) == region.total(offset) }
}
