test "the largest hints and chunk numbers fit in a key" {
  var list = Shortlist.new()
  list.update(max_chunks - 1, free_words: max_unit_words, gap: max_unit_words)
  expect list.fullest_that_fits(each(1, max_unit_words)) == max_chunks - 1
  expect list.fullest_that_fits(max_unit_words + 1) is none
}
