// One chunk's occupancy map. Every worker's unit of the chunk has the same layout, so one bit
// stands for the same word in all of them. A gap is a run of free words that can't be extended.

const all_ones = u64.max_value()

pub type Chunk {
  // A bit is set if its word is in use. At least one bit follows the unit's last word, and all such
  // bits are set, so a scan for the end of a gap needs no other limit.
  used: List<u64>,
  pub readonly free_words: Size,
  // This hint is always exact, so a request never searches a chunk that can't hold it.
  pub readonly largest_gap: Size,
  // No word before this one is free.
  search_from: Size = 0,
}

pub fn Chunk.new(unit_words: Size) -> Chunk {
  var used = List.filled(unit_words / 64, u64(0))
  used.push(all_ones <<% (unit_words % 64))
  Chunk { used, free_words: unit_words, largest_gap: unit_words }
}

// Takes `size` words from the start of the first gap that holds them, and returns where that is.
pub fn Chunk.reserve(edit self, size: Size) -> Size {
  require 1 <= size <= @largest_gap

  @search_from = @next_free(@search_from)
  var start = @search_from, end = @next_used(start), unseen = @free_words, largest_other = 0
  while end - start < size {
    largest_other = max(largest_other, end - start)
    unseen -= end - start
    start = @next_free(end)
    end = @next_used(start)
  }

  gap = end - start
  if gap == @largest_gap {
    @largest_gap = @largest_gap_from(end, unseen - gap, max(largest_other, gap - size))
  }

  @flip(start, start + size)
  @free_words -= size
  start
}

pub fn Chunk.release(edit self, start: Size, size: Size) {
  require size >= 1, @is_used(start, start + size)

  end = start + size
  merged = @next_used(end) - @gap_start(start)
  @flip(start, end)
  @free_words += size
  @largest_gap = max(@largest_gap, merged)
  @search_from = min(@search_from, start)
}

// Returns the size of the largest gap from `from` on, or `at_least` if that's more. Those gaps have
// `free_words` words in all, so the scan stops once too few are left to make a larger one.
fn Chunk.largest_gap_from(self, from: Size, free_words: Size, at_least: Size) -> Size {
  var largest = at_least, unseen = free_words, end = from
  while largest < min(unseen, @largest_gap) {
    start = @next_free(end)
    end = @next_used(start)
    largest = max(largest, end - start)
    unseen -= end - start
  }

  largest
}

// Returns the first free word from `from` on. There has to be one.
fn Chunk.next_free(self, from: Size) -> Size {
  var index = from / 64, bits = ~@used[index] & (all_ones <<% (from % 64))
  while bits == 0 {
    index += 1
    bits = ~@used[index]
  }

  index * 64 + bits.trailing_zeros()
}

// Returns the first used word from `from` on, or the end of the unit.
fn Chunk.next_used(self, from: Size) -> Size {
  var index = from / 64, bits = @used[index] & (all_ones <<% (from % 64))
  while bits == 0 {
    index += 1
    bits = @used[index]
  }

  index * 64 + bits.trailing_zeros()
}

// Returns where the free words that come just before `end` begin, or `end` if there are none.
fn Chunk.gap_start(self, end: Size) -> Size {
  var index = end / 64, bits = @used[index] & ~(all_ones <<% (end % 64))
  while bits == 0 and index > 0 {
    index -= 1
    bits = @used[index]
  }

  index * 64 + bits.bit_width()
}

fn Chunk.is_used(self, start: Size, end: Size) -> Bool {
  for index in start / 64..end.ceil_div(64) {
    if (~@used[index] & range_mask(index, start, end)) != 0 { return false }
  }

  true
}

fn Chunk.flip(edit self, start: Size, end: Size) {
  for index in start / 64..end.ceil_div(64) { @used[index] ^= range_mask(index, start, end) }
}

// Returns the bits of the map's item `index` that are in `start..end`. At least one has to be.
fn range_mask(index: Size, start: Size, end: Size) -> u64 {
  first = index * 64
  (all_ones <<% max(start - first, 0)) & (all_ones >> max(first + 64 - end, 0))
}
