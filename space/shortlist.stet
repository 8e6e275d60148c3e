// Finds the fullest chunk that fits a request, by comparing every chunk's hints with vector
// instructions. Up to about a thousand chunks, that costs less than keeping them in order.

const chunk_bits = 10
pub const max_chunks = 1 << chunk_bits
pub const max_unit_words = 1 << 20

// The lists grow by this many at a time, so that a search takes whole vectors.
const row = 32
const no_key = u32.max_value()

pub type Shortlist {
  // A chunk's free words and then its number, so the least key wins.
  keys: List<u32> = [],
  gaps: List<i32> = [],
  // The least key of the chunks that aren't full, which is where a counter goes. It's no_key if
  // that has to be found again.
  fullest: u32 = no_key,
}

pub fn Shortlist.new() -> Shortlist { Shortlist {} }

// Returns the chunk with the fewest free words, of those that have a gap of at least `size`. A tie
// goes to the lowest number.
pub fn Shortlist.fullest_that_fits(edit self, size: Size) -> Size? {
  require size >= 1

  if size > max_unit_words { return none }
  if size == 1 and @fullest == no_key { @fullest = least_key(@keys, @gaps, 1) }
  key = if size == 1 { @fullest } else { least_key(@keys, @gaps, i32(size)) }
  if key == no_key { none } else { Size(key % max_chunks) }
}

// Records a chunk's hints, whether it's new or has changed.
pub fn Shortlist.update(edit self, chunk: Size, free_words: Size, gap: Size) {
  require chunk < max_chunks, gap <= free_words <= max_unit_words

  if chunk >= @keys.size {
    @keys.grow_to((chunk + 1).round_up(row), 0)
    @gaps.grow_to(@keys.size, 0)
  }

  key = u32(free_words * max_chunks + chunk)
  @keys[chunk] = key
  @gaps[chunk] = i32(gap)
  if @fullest == no_key { return }
  if (gap > 0) & (key <= @fullest) {
    @fullest = key
  } else if @fullest % max_chunks == chunk {
    @fullest = no_key
  }
}

simd fn least_key(keys: [u32], gaps: [i32], size: i32) -> u32 {
  require keys.size == gaps.size

  var least = no_key
  for chunk in 0..keys.size {
    least = min(least, keys[chunk] | if gaps[chunk] < size { no_key } else { 0 })
  }

  least
}
