// Finds the fullest chunk that fits a request, by comparing every chunk's hints with vector
// instructions. Up to about a thousand chunks, that costs less than keeping them in order.

import ./hint { Hint, is_fullest_that_fits }

const chunk_bits = 10
pub const max_chunks = 1 << chunk_bits
pub const max_unit_words = 1 << 20

// The lists grow by this many at a time, so that a search takes whole vectors.
const row = 32
const no_key = u32.max_value()

pub type Shortlist {
  // A chunk's free words and then its number, so the least key wins.
  keys: List<u32> = [],
  gaps: List<i32> = [],
  // The least key of the chunks that aren't full, which is where a counter goes. It's no_key if
  // that has to be found again.
  fullest: u32 = no_key,
}
  claim @keys.size == @gaps.size
  claim every chunk, key in @keys {
    0 <= @gaps[chunk] <= max_unit_words
      and (@gaps[chunk] == 0 or (key % max_chunks == chunk and key != no_key))
  }
  claim @fullest == no_key or is_least_key(@fullest, @keys, @gaps, 1)

pub fn Shortlist.new() -> Shortlist {
  claim every chunk: Size { result.hint(chunk).gap == 0 }

  Shortlist {}
}

// Returns the chunk with the fewest free words, of those that have a gap of at least `size`. A tie
// goes to the lowest number.
pub fn Shortlist.fullest_that_fits(edit self, size: Size) -> Size? {
  require size >= 1
  claim is_fullest_that_fits(result, size, chunk => @hint(chunk))
  claim every chunk: Size { @hint(chunk) == (old self).hint(chunk) }

  if size > max_unit_words { return none }
  if size == 1 and @fullest == no_key { @fullest = least_key(@keys, @gaps, 1) }
  key = if size == 1 { @fullest } else { least_key(@keys, @gaps, i32(size)) }
  if key == no_key { none } else { Size(key % max_chunks) }
}

// Records a chunk's hints, whether it's new or has changed.
pub fn Shortlist.update(edit self, chunk: Size, free_words: Size, gap: Size) {
  require chunk < max_chunks, gap <= free_words <= max_unit_words
  claim @hint(chunk) == Hint.new(free_words, gap)
  claim every other: Size { other == chunk or @hint(other) == (old self).hint(other) }

  if chunk >= @keys.size {
    @keys.grow_to((chunk + 1).round_up(row), 0)
    @gaps.grow_to(@keys.size, 0)
  }

  key = u32(free_words * max_chunks + chunk)
  @keys[chunk] = key
  @gaps[chunk] = i32(gap)
  if @fullest == no_key { return }
  if (gap > 0) & (key <= @fullest) {
    @fullest = key
  } else if @fullest % max_chunks == chunk {
    @fullest = no_key
  }
}

simd fn least_key(keys: [u32], gaps: [i32], size: i32) -> u32 {
  require keys.size == gaps.size
  claim every chunk, key in keys { gaps[chunk] < size or result <= key }
  claim result == no_key or any chunk, key in keys { gaps[chunk] >= size and result == key }

  var least = no_key
  for chunk in 0..keys.size {
    least = min(least, keys[chunk] | if gaps[chunk] < size { no_key } else { 0 })
  }

  least
}

// The definitions below are only for claims.

pub spec fn Shortlist.hint(self, chunk: Size) -> Hint {
  Hint.new(Int(@keys.get(chunk) else 0) / max_chunks, Int(@gaps.get(chunk) else 0))
}

spec fn is_least_key(least: u32, keys: [u32], gaps: [i32], size: Int) -> Bool {
  keys.get(least % max_chunks) == least
    and (gaps.get(least % max_chunks) else 0) >= size
    and every chunk, key in keys { (gaps.get(chunk) else 0) < size or least <= key }
}
