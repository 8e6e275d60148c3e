import random

test "the largest hints and chunk numbers fit in a key" {
  var list = Shortlist.new()
  list.update(max_chunks - 1, free_words: max_unit_words, gap: max_unit_words)
  expect list.fullest_that_fits(each(1, max_unit_words)) == max_chunks - 1
  expect list.fullest_that_fits(max_unit_words + 1) is none
}

test "it agrees with a search of every chunk" (seed: u32, most: u8) {
  var rng = random.new(seed), list = Shortlist.new(), hints = List.filled(50, (0, 0))
  for _ in 0..300 {
    size = if rng.chance(0.5) { 1 } else { rng.between(1, Int(most) + 1) }
    var expected: Int? = none, fewest = 257
    for chunk, (free_words, gap) in hints {
      if gap >= size and free_words < fewest { (expected, fewest) = (chunk, free_words) }
    }

    expect list.fullest_that_fits(size) == expected

    // Changing the winner would show if it were remembered for too long.
    changed = if expected is some(winner) and rng.chance(0.4) { winner } else { rng.below(50) }
    gap = rng.between(0, most)
    free_words = if gap == 0 { 0 } else { rng.between(gap, min(gap + 40, 256)) }
    hints[changed] = (free_words, gap)
    list.update(changed, free_words, gap)
  }
}
