// One chunk's occupancy map, and the hints that keep a search of it short.

import cost
import ./bitmap { Bitmap }

// The most work that finding or joining gaps takes, in a unit of any size.
const max_search_steps = 10_000

pub type Chunk {
  pub readonly map: Bitmap,
  // For each item of the map, the largest gap that starts in it.
  item_gaps: List<Size>,
  pub readonly free_words: Size,
  // This hint is always exact, so a request never searches a chunk that can't hold it.
  pub readonly largest_gap: Size,
  // No item before this one has a free word.
  search_from: Size = 0,
}
  // Every hint is exact.
  claim @free_words == @map.free_before(@map.size())
  claim @largest_gap == @map.largest_gap_in(0, @map.size())
  claim are_item_gaps(@item_gaps, @map)
  claim every index in 0..min(@search_from, @item_gaps.size) { @item_gaps[index] == 0 }

pub fn Chunk.new(unit_words: Size) -> Chunk {
  claim every word: Int { result.map.is_free(word) == (0 <= word < unit_words) }
  claim result.map.gap_at(0) == unit_words

  var item_gaps = List<Size>.filled(unit_words.ceil_div(64), 0)
  item_gaps[0] = unit_words
  map = Bitmap.new(unit_words)
  proof bitmap.one_run_is_the_count(map, unit_words, map.size())

  Chunk { map, item_gaps, free_words: unit_words, largest_gap: unit_words }
}

// Takes `size` words from the start of the first gap that holds them, and returns where that is.
pub fn Chunk.reserve(edit self, size: Size) -> Size {
  require 1 <= size <= @largest_gap
  claim every word in result..result + size { (old @map).is_free(word) }
  claim (old @map).gap_at(result) >= size
  claim every earlier in 0..result { (old @map).gap_at(earlier) < size }
  claim every word: Int {
    @map.is_free(word) == ((old @map).is_free(word) and not (result <= word < result + size))
  }

  claim cost.steps() <= max_search_steps + size

  index = @first_item_that_fits(size)
  (start, gap, largest_other) = first_gap_that_fits(@map, index, size)
  end = start + size
  spec was = @map
  @item_gaps[index] = largest_other
  if gap > size { @item_gaps[end / 64] = max(@item_gaps[end / 64], gap - size) }
  @map.flip(start, end)
  @free_words -= size

  proof bitmap.taking_shortens_one_gap(was, @map, start, end)
  proof bitmap.taking_lowers_the_count(was, @map, start, end, @map.size())
  prove are_item_gaps(@item_gaps, @map)
  prove every word in 0..@map.size() { @map.gap_at(word) <= @free_words } by {
    bitmap.runs_are_counted(@map, word, @map.size())
  }

  if gap - size == @free_words {  // This was the only gap.
    @largest_gap = @free_words
  } else if gap == @largest_gap {
    @largest_gap = largest(@item_gaps)
  }

  start
}

// Returns the first item of the map in which a gap of at least `size` starts.
inline fn Chunk.first_item_that_fits(edit self, size: Size) -> Size {
  proved require size >= 1
  claim result < @item_gaps.size and @item_gaps[result] >= size
  claim @search_from <= result
  claim every word in 0..result * 64 { @map.gap_at(word) < size }

  var index = @search_from
  while @item_gaps[index] == 0 { index += 1 }
  @search_from = index
  while @item_gaps[index] < size { index += 1 }
  index
}

// Returns the start and the size of an item's first gap that holds `size` words, and the size of
// the largest of its other gaps.
inline fn first_gap_that_fits(map: Bitmap, index: Size, size: Size) -> (Size, Size, Size) {
  spec first = index * 64

  proved require 1 <= size <= map.largest_gap_in(first, first + 64)
  claim first <= result.0 < first + 64 and size <= result.1 and result.1 == map.gap_at(result.0)
  claim every word in first..result.0 { map.gap_at(word) < size }
  claim every word in first..first + 64 { word == result.0 or map.gap_at(word) <= result.2 }
  claim result.2 == 0
    or any word in first..first + 64 { word != result.0 and map.gap_at(word) == result.2 }

  var starts = map.gap_starts(index), start = 0, gap = 0, largest_other = 0
  while gap < size {
    spec next = if gap == 0 { first } else { start + 1 }

    invariant gap == 0 or (first <= start < first + 64 and gap == map.gap_at(start))
    invariant every k in 0..64 {
      has_bit(starts, k) == (first + k >= next and map.gap_at(first + k) > 0)
    }

    invariant every word in first..next - 1 { map.gap_at(word) <= largest_other }
    invariant largest_other == 0
      or any word in first..next - 1 { map.gap_at(word) == largest_other }

    largest_other = max(largest_other, gap)
    start = index * 64 + starts.trailing_zeros()
    gap = map.next_used(start) - start
    starts &= starts - 1
  }

  (start, gap, max(largest_other, map.largest_gap_at(index, starts)))
}

pub fn Chunk.release(edit self, start: Size, size: Size) {
  require size >= 1, @map.is_used(start, start + size)
  claim every word: Int {
    @map.is_free(word) == ((old @map).is_free(word) or start <= word < start + size)
  }

  claim cost.steps() <= max_search_steps + size

  end = start + size
  first = @map.gap_start(start)
  merged = @map.next_used(end) - first
  spec was = @map
  @map.flip(start, end)
  proof bitmap.freeing_joins_gaps(was, @map, first, start, end)
  proof bitmap.taking_lowers_the_count(@map, was, start, end, @map.size())
  @item_gaps[first / 64] = max(@item_gaps[first / 64], merged)

  // A gap that followed the block no longer starts there.
  if (end / 64 != first / 64) & (first + merged > end) {
    @item_gaps[end / 64] = item_gap(@map, end / 64)
  }

  prove every word in 0..@map.size() { @map.gap_at(word) <= (@item_gaps.get(word / 64) else 0) }

  @free_words += size
  @largest_gap = max(@largest_gap, merged)
  @search_from = min(@search_from, first / 64)
}

// Returns the size of the largest gap that starts in an item of the map.
inline fn item_gap(map: Bitmap, index: Size) -> Size {
  claim every word in index * 64..index * 64 + 64 { map.gap_at(word) <= result }
  claim result == 0 or any word in index * 64..index * 64 + 64 { map.gap_at(word) == result }

  map.largest_gap_at(index, map.gap_starts(index))
}

simd fn largest(gaps: [Size]) -> Size {
  claim every gap in gaps { gap <= result }
  claim result == 0 or gaps.has(result)

  var most: Size = 0
  for gap in gaps { most = max(most, gap) }
  most
}

// Whether these are the largest gaps that start in each item of a map. This is only for claims.
spec fn are_item_gaps(gaps: [Size], map: Bitmap) -> Bool {
  64 * gaps.size <= map.size()
    and (every word in 0..map.size() { map.gap_at(word) <= (gaps.get(word / 64) else 0) })
    and every index, gap in gaps {
      gap == 0 or any word in index * 64..index * 64 + 64 { map.gap_at(word) == gap }
    }
}
