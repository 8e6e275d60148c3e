// The rule for choosing a chunk, which each way of finding one is proved to follow.

// What a search knows of a chunk. One that's full, or that doesn't exist, has zeros.
pub spec data Hint { free_words: Int, gap: Int }

pub spec fn Hint.new(free_words: Int, gap: Int) -> Hint {
  Hint { free_words: if gap == 0 { 0 } else { free_words }, gap }
}

// Whether `found` is the chunk with the fewest free words, of those that have a gap of at least
// `size`, or is none because there are none. A tie goes to the lowest number.
pub spec fn is_fullest_that_fits(found: Size?, size: Size, hint: fn(Size) -> Hint) -> Bool {
  best = found else return every chunk: Size { hint(chunk).gap < size }
  hint(best).gap >= size and every chunk: Size {
    hint(chunk).gap < size
      or hint(best).free_words < hint(chunk).free_words
      or (hint(best).free_words == hint(chunk).free_words and best <= chunk)
  }
}
