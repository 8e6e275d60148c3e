// One chunk's occupancy map. Every worker's unit of the chunk has the same layout, so one bit
// stands for the same word in all of them. A gap is a run of free words that can't be extended.

part proofs/bitmap

const all_ones = u64.max_value()

// A bit is set if its word is in use. At least one bit follows the unit's last word, and all such
// bits are set, so a scan for the end of a gap needs no other limit.
pub type Bitmap { used: List<u64> }

pub fn Bitmap.new(unit_words: Size) -> Bitmap {
  claim result.size() == (unit_words / 64 + 1) * 64
  claim every word: Int { result.is_free(word) == (0 <= word < unit_words) }

  var used = List.filled(unit_words / 64 + 1, u64(0))
  used[unit_words / 64] = all_ones <<% (unit_words % 64)
  Bitmap { used }
}

// Returns a bit for each gap that starts in an item of the map.
pub fn Bitmap.gap_starts(self, index: Size) -> u64 {
  claim every k in 0..64 { has_bit(result, k) == (@gap_at(index * 64 + k) > 0) }

  previous = if index == 0 { all_ones } else { @used[index - 1] }
  ~@used[index] & ((@used[index] <<% 1) | (previous >> 63))
}

// Returns where an item's last gap starts. The item has to have one.
pub inline fn Bitmap.last_gap_start(self, index: Size) -> Int {
  claim every word in index * 64..index * 64 + 64 {
    if @gap_at(word) > 0 { word <= result < index * 64 + 64 and @gap_at(result) > 0 }
  }

  index * 64 + @gap_starts(index).bit_width() - 1
}

// Counts the free words from `start` on, but stops at 64.
pub fn Bitmap.short_run_from(self, start: Size) -> Size {
  require start / 64 < @used.size
  claim result == min(@run_from(start), 64)

  @bits_before(start + 64).trailing_zeros()
}

// Counts the free words that come just before `end`, but stops at 64.
pub fn Bitmap.short_run_to(self, end: Size) -> Size {
  claim result == min(end - @run_start(end), 64)

  bits = @bits_before(end)
  spec run = end - @run_start(end)
  prove run >= 64 or has_bit(bits, 63 - run)
  prove bits == 0 or not @is_free(end - 1 - bits.leading_zeros())
  bits.leading_zeros()
}

// Returns the bits of the 64 words before `end`. A word that's outside the map counts as used.
inline fn Bitmap.bits_before(self, end: Int) -> u64 {
  require end >= 0
  claim every k in 0..64 { has_bit(result, k) == not @is_free(end - 64 + k) }

  index = end / 64
  shift_pair(@used.get(index - 1) else all_ones, @used.get(index) else all_ones, end % 64)
}

// Shifts a number of 128 bits to the right, and returns its low half.
inline fn shift_pair(low: u64, high: u64, count: Size) -> u64 {
  require count < 64
  claim every k in 0..64 {
    has_bit(result, k)
      == if k + count < 64 { has_bit(low, k + count) } else { has_bit(high, k + count - 64) }
  }

  (low >> count) | ((high <<% 1) <<% (63 - count))
}

pub fn Bitmap.is_used(self, start: Size, end: Size) -> Bool {
  claim if result and start < end {
    every word in start..end { not @is_free(word) }
  }

  if end == start + 1 { return (@used[start / 64] >> (start % 64)) % 2 == 1 }
  for index in start / 64..end.ceil_div(64) {
    if (~@used[index] & range_mask(index, start, end)) != 0 { return false }
  }

  true
}

pub fn Bitmap.flip(edit self, start: Size, end: Size) {
  require start < end
  claim @size() == (old self).size()
  claim every word: Int {
    @is_free(word) == ((old self).is_free(word) != (start <= word < end))
  }

  if end == start + 1 {
    @used[start / 64] ^= u64(1) << (start % 64)
    return
  }

  for index in start / 64..end.ceil_div(64) { @used[index] ^= range_mask(index, start, end) }
}

// Returns the bits of the map's item `index` that are in `start..end`. At least one has to be.
fn range_mask(index: Size, start: Size, end: Size) -> u64 {
  claim every k in 0..64 { has_bit(result, k) == (start <= index * 64 + k < end) }

  first = index * 64
  (all_ones <<% max(start - first, 0)) & (all_ones >> max(first + 64 - end, 0))
}

// The definitions below are only for claims.

pub spec fn Bitmap.is_free(self, word: Int) -> Bool {
  0 <= word < 64 * @used.size and not has_bit(@used[word / 64], word % 64)
}

// The number of words that the map has bits for.
pub spec fn Bitmap.size(self) -> Int { 64 * @used.size }

// How many words in a row are free, from this one on.
pub spec fn Bitmap.run_from(self, start: Int) -> Int {
  opaque

  decreases max(@size() - start, 0)
  claim result >= 0 and not @is_free(start + result)
  claim every word in start..start + result { @is_free(word) }

  if @is_free(start) { 1 + @run_from(start + 1) } else { 0 }
}

// Where the free words that come just before `end` begin, or `end` if there are none.
pub spec fn Bitmap.run_start(self, end: Int) -> Int {
  opaque

  decreases max(end, 0)
  claim min(end, 0) <= result <= end and not @is_free(result - 1)
  claim every word in result..end { @is_free(word) }

  if @is_free(end - 1) { @run_start(end - 1) } else { end }
}

// The size of the gap that starts at a word, or 0 if none does.
pub spec fn Bitmap.gap_at(self, start: Int) -> Int {
  if @is_free(start - 1) { 0 } else { @run_from(start) }
}

// The size of the largest gap that starts in `from..to`.
pub spec fn Bitmap.largest_gap_in(self, from: Int, to: Int) -> Int {
  opaque

  decreases max(to - from, 0)
  claim result >= 0
  claim every start in from..to { @gap_at(start) <= result }
  claim result == 0 or any start in from..to { @gap_at(start) == result }

  if to <= from { 0 } else { max(@largest_gap_in(from, to - 1), @gap_at(to - 1)) }
}

// How many of the words before `end` are free.
pub spec fn Bitmap.free_before(self, end: Int) -> Int {
  decreases max(end, 0)
  claim result >= 0

  if end <= 0 { 0 } else { @free_before(end - 1) + Int(@is_free(end - 1)) }
}

// Whether this map is as it `was`, but with the words in `start..end` flipped.
pub spec fn Bitmap.is_flipped(self, was: Bitmap, start: Int, end: Int) -> Bool {
  @size() == was.size() and every word in 0..@size() {
    @is_free(word) == (was.is_free(word) != (start <= word < end))
  }
}
