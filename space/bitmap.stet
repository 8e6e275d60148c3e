// One chunk's occupancy map. Every worker's unit of the chunk has the same layout, so one bit
// stands for the same word in all of them. A gap is a run of free words that can't be extended.

const all_ones = u64.max_value()

// A bit is set if its word is in use. At least one bit follows the unit's last word, and all such
// bits are set, so a scan for the end of a gap needs no other limit.
pub type Bitmap { used: List<u64> }

pub fn Bitmap.new(unit_words: Size) -> Bitmap {
  claim every word: Int { result.is_free(word) == (0 <= word < unit_words) }

  var used = List.filled(unit_words / 64 + 1, u64(0))
  used[unit_words / 64] = all_ones <<% (unit_words % 64)
  Bitmap { used }
}

// Returns a bit for each gap that starts in an item of the map.
pub fn Bitmap.gap_starts(self, index: Size) -> u64 {
  previous = if index == 0 { all_ones } else { @used[index - 1] }
  ~@used[index] & ((@used[index] <<% 1) | (previous >> 63))
}

// Returns the size of the largest of some of an item's gaps, or 0 if there are none.
pub fn Bitmap.largest_gap_at(self, index: Size, starts: u64) -> Size {
  var most = 0, rest = starts
  while rest != 0 {
    start = index * 64 + rest.trailing_zeros()
    most = max(most, @next_used(start) - start)
    rest &= rest - 1
  }

  most
}

// Returns the first used word from `from` on, or the end of the unit.
pub fn Bitmap.next_used(self, from: Size) -> Size {
  claim from <= result and not @is_free(result)
  claim every word in from..result { @is_free(word) }

  var index = from / 64, bits = @used[index] & (all_ones <<% (from % 64))
  while bits == 0 {
    invariant from / 64 <= index < @used.size
    invariant every word in from..index * 64 { @is_free(word) }
    invariant every k in 0..64 {
      has_bit(bits, k) == (index * 64 + k >= from and has_bit(@used[index], k))
    }

    index += 1
    bits = @used[index]
  }

  index * 64 + bits.trailing_zeros()
}

// Returns where the free words that come just before `end` begin, or `end` if there are none.
pub fn Bitmap.gap_start(self, end: Size) -> Size {
  var index = end / 64, bits = @used[index] & ~(all_ones <<% (end % 64))
  while bits == 0 and index > 0 {
    index -= 1
    bits = @used[index]
  }

  index * 64 + bits.bit_width()
}

pub fn Bitmap.is_used(self, start: Size, end: Size) -> Bool {
  claim if result and start < end {
    every word in start..end { not @is_free(word) }
  }

  if end == start + 1 { return (@used[start / 64] >> (start % 64)) % 2 == 1 }
  for index in start / 64..end.ceil_div(64) {
    invariant every word in start..min(end, index * 64) { not @is_free(word) }

    if (~@used[index] & range_mask(index, start, end)) != 0 { return false }
  }

  true
}

pub fn Bitmap.flip(edit self, start: Size, end: Size) {
  proved require start < end
  claim every word: Int {
    @is_free(word) == ((old self).is_free(word) != (start <= word < end))
  }

  if end == start + 1 {
    @used[start / 64] ^= u64(1) << (start % 64)
    return
  }

  for index in start / 64..end.ceil_div(64) {
    invariant every word: Int {
      @is_free(word) == ((old self).is_free(word) != (start <= word < min(end, index * 64)))
    }

    @used[index] ^= range_mask(index, start, end)
  }
}

// Returns the bits of the map's item `index` that are in `start..end`. At least one has to be.
fn range_mask(index: Size, start: Size, end: Size) -> u64 {
  claim every k in 0..64 { has_bit(result, k) == (start <= index * 64 + k < end) }

  first = index * 64
  (all_ones <<% max(start - first, 0)) & (all_ones >> max(first + 64 - end, 0))
}

// The definitions below are only for claims.

pub spec fn Bitmap.is_free(self, word: Int) -> Bool {
  0 <= word < 64 * @used.size and not has_bit(@used[word / 64], word % 64)
}
