// One chunk's occupancy map, and the hints that keep a search of it short.

import ./bitmap { Bitmap }
import ./peaks { Peaks }

pub type Chunk {
  pub readonly map: Bitmap,
  // For each item of the map, the largest gap that starts in it.
  item_gaps: Peaks,
  pub readonly free_words: Size,
  // This hint is always exact, so a request never searches a chunk that can't hold it.
  pub readonly largest_gap: Size,
}
  // Every hint is exact.
  claim @free_words == @map.free_before(@map.size())
  claim @largest_gap == @map.largest_gap_in(0, @map.size())
  claim are_item_gaps(@item_gaps.sizes, @map)

pub fn Chunk.new(unit_words: Size) -> Chunk {
  claim every word: Int { result.map.is_free(word) == (0 <= word < unit_words) }
  claim result.map.gap_at(0) == unit_words

  var item_gaps = Peaks.new(unit_words.ceil_div(64))
  item_gaps.set(0, unit_words)
  map = Bitmap.new(unit_words)
  proof bitmap.one_run_is_the_count(map, unit_words, map.size())

  Chunk { map, item_gaps, free_words: unit_words, largest_gap: unit_words }
}

// Takes `size` words from the start of the first gap that holds them, and returns where that is.
pub fn Chunk.reserve(edit self, size: Size) -> Size {
  require 1 <= size <= @largest_gap
  claim every word in result..result + size { (old @map).is_free(word) }
  claim (old @map).gap_at(result) >= size
  claim every earlier in 0..result { (old @map).gap_at(earlier) < size }
  claim every word: Int {
    @map.is_free(word) == ((old @map).is_free(word) and not (result <= word < result + size))
  }

  index = @item_gaps.first_at_least(size) else panic("the largest gap starts in some item")
  (start, gap, largest_other) = @first_gap_that_fits(index, size)
  end = start + size
  spec was = @map
  @item_gaps.set(index, largest_other)
  if gap > size {
    @item_gaps.set(end / 64, max(@item_gaps.sizes[end / 64], gap - size))
  }

  @map.flip(start, end)
  @free_words -= size

  proof bitmap.taking_shortens_one_gap(was, @map, start, end)
  proof bitmap.taking_lowers_the_count(was, @map, start, end, @map.size())
  prove are_item_gaps(@item_gaps.sizes, @map)
  prove every word in 0..@map.size() { @map.gap_at(word) <= @free_words } by {
    bitmap.runs_are_counted(@map, word, @map.size())
  }

  if gap - size == @free_words {  // This was the only gap.
    @largest_gap = @free_words
  } else if gap == @largest_gap {
    @largest_gap = @item_gaps.largest()
  }

  start
}

// Returns the start and the size of an item's first gap that holds `size` words, and the size of
// the largest of its other gaps.
inline fn Chunk.first_gap_that_fits(self, index: Size, size: Size) -> (Size, Size, Size) {
  spec first = index * 64

  proved require 1 <= size <= @map.largest_gap_in(first, first + 64)
  claim first <= result.0 < first + 64 and size <= result.1 and result.1 == @map.gap_at(result.0)
  claim every word in first..result.0 { @map.gap_at(word) < size }
  claim every word in first..first + 64 { word == result.0 or @map.gap_at(word) <= result.2 }
  claim result.2 == 0
    or any word in first..first + 64 { word != result.0 and @map.gap_at(word) == result.2 }

  var starts = @map.gap_starts(index), start = 0, gap = 0, largest_other = 0
  while gap < size {
    spec next = if gap == 0 { first } else { start + 1 }

    invariant gap == 0 or (first <= start < first + 64 and gap == @map.gap_at(start))
    invariant every k in 0..64 {
      has_bit(starts, k) == (first + k >= next and @map.gap_at(first + k) > 0)
    }

    invariant every word in first..next - 1 { @map.gap_at(word) <= largest_other }
    invariant largest_other == 0
      or any word in first..next - 1 { @map.gap_at(word) == largest_other }

    largest_other = max(largest_other, gap)
    start = index * 64 + starts.trailing_zeros()
    gap = @gap_at(start)
    starts &= starts - 1
  }

  (start, gap, max(largest_other, @largest_gap_at(index, starts)))
}

pub fn Chunk.release(edit self, start: Size, size: Size) {
  require size >= 1, @map.is_used(start, start + size)
  claim every word: Int {
    @map.is_free(word) == ((old @map).is_free(word) or start <= word < start + size)
  }

  end = start + size
  (first, following) = (@gap_start(start), @gap_at(end))
  merged = end + following - first

  // A gap that follows the block will no longer start there.
  if (end / 64 != first / 64) & (following > 0) {
    others = @map.gap_starts(end / 64) & ~(u64(1) << (end % 64))
    @item_gaps.set(end / 64, @largest_gap_at(end / 64, others))
  }

  spec was = @map
  @map.flip(start, end)
  proof bitmap.freeing_joins_gaps(was, @map, first, start, end)
  proof bitmap.taking_lowers_the_count(@map, was, start, end, @map.size())
  @item_gaps.set(first / 64, max(@item_gaps.sizes[first / 64], merged))
  prove every word in 0..@map.size() {
    @map.gap_at(word) <= (@item_gaps.sizes.get(word / 64) else 0)
  }

  @free_words += size
  @largest_gap = max(@largest_gap, merged)
}

// Returns the size of the gap that starts at a word, or 0 if the word is in use. Only one gap of 64
// words or more can start in an item, so that one's size is the item's hint.
inline fn Chunk.gap_at(self, start: Size) -> Size {
  claim if not @map.is_free(start - 1) { result == @map.run_from(start) }

  run = @map.short_run_from(start)
  if run < 64 { run } else { @item_gaps.sizes[start / 64] }
}

// Returns where the free words that come just before `end` begin, or `end` if there are none.
inline fn Chunk.gap_start(self, end: Size) -> Size {
  claim result == @map.run_start(end)

  run = @map.short_run_to(end)
  if run < 64 { return end - run }

  // No gap starts inside this one, so it's the last to start in an earlier item.
  index = @item_gaps.last_positive(end / 64) else panic("every gap starts in some item")

  // These steps say why, and keep the search short for an importer's release.
  spec first = @map.run_start(end)
  prove 0 <= first <= end - 64 and @map.gap_at(first) >= 64
  prove every word in first + 1..end { @map.gap_at(word) == 0 }
  prove index == first / 64
  @map.last_gap_start(index)
}

// Returns the size of the largest of some of an item's gaps, or 0 if there are none.
fn Chunk.largest_gap_at(self, index: Size, starts: u64) -> Size {
  spec first = index * 64

  proved require every k in 0..64 {
    if has_bit(starts, k) { @map.gap_at(first + k) > 0 }
  }

  claim every k in 0..64 {
    if has_bit(starts, k) { @map.gap_at(first + k) <= result }
  }

  claim result == 0 or any k in 0..64 { has_bit(starts, k) and @map.gap_at(first + k) == result }

  var most = 0, rest = starts
  while rest != 0 {
    invariant every k in 0..64 {
      if has_bit(rest, k) { has_bit(starts, k) }
    }

    invariant every k in 0..64 {
      if has_bit(starts, k) { has_bit(rest, k) or @map.gap_at(first + k) <= most }
    }

    most = max(most, @gap_at(index * 64 + rest.trailing_zeros()))
    rest &= rest - 1
  }

  most
}

// Whether these are the largest gaps that start in each item of a map. This is only for claims.
spec fn are_item_gaps(gaps: [Size], map: Bitmap) -> Bool {
  64 * gaps.size <= map.size()
    and (every word in 0..map.size() { map.gap_at(word) <= (gaps.get(word / 64) else 0) })
    and every index, gap in gaps {
      gap == 0 or any word in index * 64..index * 64 + 64 { map.gap_at(word) == gap }
    }
}
