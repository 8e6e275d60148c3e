import random

test "a fuller chunk is passed over if its gaps are too small" {
  var ranking = Ranking.new(128)
  ranking.update(0, free_words: 128, gap: 128)
  ranking.update(1, free_words: 10, gap: 2)
  ranking.update(2, free_words: 40, gap: 3)
  ranking.update(3, free_words: 30, gap: 30)
  expect [2, 3, 31, 129].map(size => ranking.fullest_that_fits(size)) == [1, 3, 0, none]
}

test "a tie goes to the lowest chunk, even if its gap is larger" {
  var ranking = Ranking.new(16)
  ranking.update(0, free_words: 8, gap: 8)
  ranking.update(1, free_words: 8, gap: 2)
  expect ranking.fullest_that_fits(1) == 0
}

// Small values of `most` put many chunks in one group, which makes its heap deep.
test "it agrees with a search of every chunk" (seed: u32, most: u8) {
  var rng = random.new(seed), ranking = Ranking.new(256), hints = List.filled(50, (0, 0))
  for _ in 0..300 {
    size = rng.between(1, Int(most) + 1)
    var expected: Int? = none, fewest = 257
    for chunk, (free_words, gap) in hints {
      if gap >= size and free_words < fewest { (expected, fewest) = (chunk, free_words) }
    }

    expect ranking.fullest_that_fits(size) == expected

    // Changing the winner brings the rest of its heap to the top, where a mistake would show.
    changed = if expected is some(winner) and rng.chance(0.4) { winner } else { rng.below(50) }
    gap = rng.between(0, most)
    free_words = if gap == 0 { 0 } else { rng.between(gap, min(gap + 40, 256)) }
    hints[changed] = (free_words, gap)
    ranking.update(changed, free_words, gap)
  }
}
