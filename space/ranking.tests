test "a fuller chunk is passed over if its gaps are too small" {
  var ranking = Ranking.new(128)
  ranking.update(0, free_words: 128, gap: 128)
  ranking.update(1, free_words: 10, gap: 2)
  ranking.update(2, free_words: 40, gap: 3)
  ranking.update(3, free_words: 30, gap: 30)
  expect [2, 3, 31, 129].map(size => ranking.fullest_that_fits(size)) == [1, 3, 0, none]
}

test "a tie goes to the lowest chunk, even if its gap is larger" {
  var ranking = Ranking.new(16)
  ranking.update(0, free_words: 8, gap: 8)
  ranking.update(1, free_words: 8, gap: 2)
  expect ranking.fullest_that_fits(1) == 0
}
