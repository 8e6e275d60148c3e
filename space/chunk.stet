// One chunk's occupancy map. Every worker's unit of the chunk has the same layout, so one bit
// stands for the same word in all of them. A gap is a run of free words that can't be extended.

const all_ones = u64.max_value()

pub type Chunk {
  // A bit is set if its word is in use. At least one bit follows the unit's last word, and all such
  // bits are set, so a scan for the end of a gap needs no other limit.
  used: List<u64>,
  // For each item of the map, the largest gap that starts in it.
  item_gaps: List<Size>,
  pub readonly free_words: Size,
  // This hint is always exact, so a request never searches a chunk that can't hold it.
  pub readonly largest_gap: Size,
  // No item before this one has a free word.
  search_from: Size = 0,
}

pub fn Chunk.new(unit_words: Size) -> Chunk {
  var used = List.filled(unit_words / 64 + 1, u64(0))
  used[unit_words / 64] = all_ones <<% (unit_words % 64)
  var item_gaps = List<Size>.filled(unit_words.ceil_div(64), 0)
  item_gaps[0] = unit_words
  Chunk { used, item_gaps, free_words: unit_words, largest_gap: unit_words }
}

// Takes `size` words from the start of the first gap that holds them, and returns where that is.
pub fn Chunk.reserve(edit self, size: Size) -> Size {
  require 1 <= size <= @largest_gap

  var index = @search_from
  while @item_gaps[index] == 0 { index += 1 }
  @search_from = index
  while @item_gaps[index] < size { index += 1 }

  var starts = @gap_starts(index), start = 0, gap = 0, largest_other = 0
  while gap < size {
    largest_other = max(largest_other, gap)
    start = index * 64 + starts.trailing_zeros()
    gap = @next_used(start) - start
    starts &= starts - 1
  }

  end = start + size
  @item_gaps[index] = max(largest_other, @largest_gap_at(index, starts))
  if gap > size { @item_gaps[end / 64] = max(@item_gaps[end / 64], gap - size) }
  @flip(start, end)
  @free_words -= size
  if gap - size == @free_words {  // This was the only gap.
    @largest_gap = @free_words
  } else if gap == @largest_gap {
    @largest_gap = largest(@item_gaps)
  }

  start
}

pub fn Chunk.release(edit self, start: Size, size: Size) {
  require size >= 1, @is_used(start, start + size)

  end = start + size
  first = @gap_start(start)
  merged = @next_used(end) - first
  @flip(start, end)
  @item_gaps[first / 64] = max(@item_gaps[first / 64], merged)

  // A gap that followed the block no longer starts there.
  if (end / 64 != first / 64) & (first + merged > end) {
    @item_gaps[end / 64] = @largest_gap_at(end / 64, @gap_starts(end / 64))
  }

  @free_words += size
  @largest_gap = max(@largest_gap, merged)
  @search_from = min(@search_from, first / 64)
}

simd fn largest(gaps: [Size]) -> Size {
  var most: Size = 0
  for gap in gaps { most = max(most, gap) }
  most
}

// Returns a bit for each gap that starts in an item of the map.
fn Chunk.gap_starts(self, index: Size) -> u64 {
  previous = if index == 0 { all_ones } else { @used[index - 1] }
  ~@used[index] & ((@used[index] <<% 1) | (previous >> 63))
}

// Returns the size of the largest of some of an item's gaps, or 0 if there are none.
fn Chunk.largest_gap_at(self, index: Size, starts: u64) -> Size {
  var most = 0, rest = starts
  while rest != 0 {
    start = index * 64 + rest.trailing_zeros()
    most = max(most, @next_used(start) - start)
    rest &= rest - 1
  }

  most
}

// Returns the first used word from `from` on, or the end of the unit.
fn Chunk.next_used(self, from: Size) -> Size {
  var index = from / 64, bits = @used[index] & (all_ones <<% (from % 64))
  while bits == 0 {
    index += 1
    bits = @used[index]
  }

  index * 64 + bits.trailing_zeros()
}

// Returns where the free words that come just before `end` begin, or `end` if there are none.
fn Chunk.gap_start(self, end: Size) -> Size {
  var index = end / 64, bits = @used[index] & ~(all_ones <<% (end % 64))
  while bits == 0 and index > 0 {
    index -= 1
    bits = @used[index]
  }

  index * 64 + bits.bit_width()
}

fn Chunk.is_used(self, start: Size, end: Size) -> Bool {
  if end == start + 1 { return (@used[start / 64] >> (start % 64)) % 2 == 1 }
  for index in start / 64..end.ceil_div(64) {
    if (~@used[index] & range_mask(index, start, end)) != 0 { return false }
  }

  true
}

fn Chunk.flip(edit self, start: Size, end: Size) {
  if end == start + 1 {
    @used[start / 64] ^= u64(1) << (start % 64)
    return
  }

  for index in start / 64..end.ceil_div(64) { @used[index] ^= range_mask(index, start, end) }
}

// Returns the bits of the map's item `index` that are in `start..end`. At least one has to be.
fn range_mask(index: Size, start: Size, end: Size) -> u64 {
  first = index * 64
  (all_ones <<% max(start - first, 0)) & (all_ones >> max(first + 64 - end, 0))
}
