// One chunk's occupancy map. Every worker's unit of the chunk has the same layout, so one bit
// stands for the same word in all of them. A gap is a run of free words that can't be extended.

const all_ones = u64.max_value()

// A bit is set if its word is in use. At least one bit follows the unit's last word, and all such
// bits are set, so a scan for the end of a gap needs no other limit.
pub type Bitmap { used: List<u64> }

pub fn Bitmap.new(unit_words: Size) -> Bitmap {
  claim result.size() == (unit_words / 64 + 1) * 64
  claim every word: Int { result.is_free(word) == (0 <= word < unit_words) }

  var used = List.filled(unit_words / 64 + 1, u64(0))
  used[unit_words / 64] = all_ones <<% (unit_words % 64)
  Bitmap { used }
}

// Returns a bit for each gap that starts in an item of the map.
pub fn Bitmap.gap_starts(self, index: Size) -> u64 {
  claim every k in 0..64 { has_bit(result, k) == (@gap_at(index * 64 + k) > 0) }

  previous = if index == 0 { all_ones } else { @used[index - 1] }
  ~@used[index] & ((@used[index] <<% 1) | (previous >> 63))
}

// Returns where an item's last gap starts. The item has to have one.
pub inline fn Bitmap.last_gap_start(self, index: Size) -> Int {
  claim every word in index * 64..index * 64 + 64 {
    if @gap_at(word) > 0 { word <= result < index * 64 + 64 and @gap_at(result) > 0 }
  }

  index * 64 + @gap_starts(index).bit_width() - 1
}

// Counts the free words from `start` on, but stops at 64.
pub fn Bitmap.short_run_from(self, start: Size) -> Size {
  require start / 64 < @used.size
  claim result == min(@run_from(start), 64)

  @bits_before(start + 64).trailing_zeros()
}

// Counts the free words that come just before `end`, but stops at 64.
pub fn Bitmap.short_run_to(self, end: Size) -> Size {
  claim result == min(end - @run_start(end), 64)

  bits = @bits_before(end)
  spec run = end - @run_start(end)
  prove run >= 64 or has_bit(bits, 63 - run)
  prove bits == 0 or not @is_free(end - 1 - bits.leading_zeros())
  bits.leading_zeros()
}

// Returns the bits of the 64 words before `end`. A word that's outside the map counts as used.
inline fn Bitmap.bits_before(self, end: Int) -> u64 {
  require end >= 0
  claim every k in 0..64 { has_bit(result, k) == not @is_free(end - 64 + k) }

  index = end / 64
  shift_pair(@used.get(index - 1) else all_ones, @used.get(index) else all_ones, end % 64)
}

// Shifts a number of 128 bits to the right, and returns its low half.
inline fn shift_pair(low: u64, high: u64, count: Size) -> u64 {
  require count < 64
  claim every k in 0..64 {
    has_bit(result, k)
      == if k + count < 64 { has_bit(low, k + count) } else { has_bit(high, k + count - 64) }
  }

  (low >> count) | ((high <<% 1) <<% (63 - count))
}

pub fn Bitmap.is_used(self, start: Size, end: Size) -> Bool {
  claim if result and start < end {
    every word in start..end { not @is_free(word) }
  }

  if end == start + 1 { return (@used[start / 64] >> (start % 64)) % 2 == 1 }
  for index in start / 64..end.ceil_div(64) {
    if (~@used[index] & range_mask(index, start, end)) != 0 { return false }
  }

  true
}

pub fn Bitmap.flip(edit self, start: Size, end: Size) {
  require start < end
  claim @size() == (old self).size()
  claim every word: Int {
    @is_free(word) == ((old self).is_free(word) != (start <= word < end))
  }

  if end == start + 1 {
    @used[start / 64] ^= u64(1) << (start % 64)
    return
  }

  for index in start / 64..end.ceil_div(64) { @used[index] ^= range_mask(index, start, end) }
}

// Returns the bits of the map's item `index` that are in `start..end`. At least one has to be.
fn range_mask(index: Size, start: Size, end: Size) -> u64 {
  claim every k in 0..64 { has_bit(result, k) == (start <= index * 64 + k < end) }

  first = index * 64
  (all_ones <<% max(start - first, 0)) & (all_ones >> max(first + 64 - end, 0))
}

// The definitions below are only for claims.

pub spec fn Bitmap.is_free(self, word: Int) -> Bool {
  0 <= word < 64 * @used.size and not has_bit(@used[word / 64], word % 64)
}

// The number of words that the map has bits for.
pub spec fn Bitmap.size(self) -> Int { 64 * @used.size }

// How many words in a row are free, from this one on.
pub spec fn Bitmap.run_from(self, start: Int) -> Int {
  opaque

  decreases max(@size() - start, 0)
  claim result >= 0 and not @is_free(start + result)
  claim every word in start..start + result { @is_free(word) }

  if @is_free(start) { 1 + @run_from(start + 1) } else { 0 }
}

// Where the free words that come just before `end` begin, or `end` if there are none.
pub spec fn Bitmap.run_start(self, end: Int) -> Int {
  opaque

  decreases max(end, 0)
  claim min(end, 0) <= result <= end and not @is_free(result - 1)
  claim every word in result..end { @is_free(word) }

  if @is_free(end - 1) { @run_start(end - 1) } else { end }
}

// The size of the gap that starts at a word, or 0 if none does.
pub spec fn Bitmap.gap_at(self, start: Int) -> Int {
  if @is_free(start - 1) { 0 } else { @run_from(start) }
}

// The size of the largest gap that starts in `from..to`.
pub spec fn Bitmap.largest_gap_in(self, from: Int, to: Int) -> Int {
  opaque

  decreases max(to - from, 0)
  claim result >= 0
  claim every start in from..to { @gap_at(start) <= result }
  claim result == 0 or any start in from..to { @gap_at(start) == result }

  if to <= from { 0 } else { max(@largest_gap_in(from, to - 1), @gap_at(to - 1)) }
}

// How many of the words before `end` are free.
pub spec fn Bitmap.free_before(self, end: Int) -> Int {
  decreases max(end, 0)
  claim result >= 0

  if end <= 0 { 0 } else { @free_before(end - 1) + Int(@is_free(end - 1)) }
}

// Whether this map is as it `was`, but with the words in `start..end` flipped.
pub spec fn Bitmap.is_flipped(self, was: Bitmap, start: Int, end: Int) -> Bool {
  @size() == was.size() and every word in 0..@size() {
    @is_free(word) == (was.is_free(word) != (start <= word < end))
  }
}

// Taking words from the start of a gap moves that gap's start, and changes no other.
pub proof fn taking_shortens_one_gap(was: Bitmap, now: Bitmap, start: Int, end: Int) {
  require start < end <= start + was.gap_at(start), now.is_flipped(was, start, end)
  claim was.gap_at(end) == 0
  claim every word in 0..=was.size() {
    now.gap_at(word)
      == if word == start {
        0
      } else if word == end {
        start + was.gap_at(start) - end
      } else {
        was.gap_at(word)
      }
  }
}

// Freeing words joins them to the gaps on both sides, which run from `first` to `last`.
pub proof fn freeing_joins_gaps(was: Bitmap, now: Bitmap, first: Int, start: Int, end: Int) {
  require 0 <= first <= start < end < was.size(), now.is_flipped(was, start, end)
  require not was.is_free(first - 1),
    every word in first..end { was.is_free(word) == (word < start) }
  claim was.gap_at(first) == start - first and was.gap_at(end) == was.run_from(end)
  claim every word in 0..=was.size() {
    now.gap_at(word)
      == if word == first {
        end + was.run_from(end) - first
      } else if word == end {
        0
      } else {
        was.gap_at(word)
      }
  }
}

pub proof fn taking_lowers_the_count(was: Bitmap, now: Bitmap, start: Int, end: Int, upto: Int) {
  require 0 <= start <= end, 0 <= upto <= was.size(), now.is_flipped(was, start, end)
  require every word in start..end { was.is_free(word) }
  claim now.free_before(upto) == was.free_before(upto) - (min(end, upto) - min(start, upto))
}

// A run has no more words than are free.
pub proof fn runs_are_counted(map: Bitmap, start: Int, upto: Int) {
  require 0 <= start, 0 <= upto
  claim map.free_before(upto) >= min(start + map.run_from(start), upto) - start
}

pub proof fn one_run_is_the_count(map: Bitmap, size: Int, upto: Int) {
  require 0 <= size, 0 <= upto, every word in 0..upto { map.is_free(word) == (word < size) }
  claim map.free_before(upto) == min(size, upto)
}
