// One chunk's occupancy map, and the hints that keep a search of it short.

import ./bitmap { Bitmap }

pub type Chunk {
  pub readonly map: Bitmap,
  // For each item of the map, the largest gap that starts in it.
  item_gaps: List<Size>,
  pub readonly free_words: Size,
  // This hint is always exact, so a request never searches a chunk that can't hold it.
  pub readonly largest_gap: Size,
  // No item before this one has a free word.
  search_from: Size = 0,
}

pub fn Chunk.new(unit_words: Size) -> Chunk {
  claim every word: Int { result.map.is_free(word) == (0 <= word < unit_words) }

  var item_gaps = List<Size>.filled(unit_words.ceil_div(64), 0)
  item_gaps[0] = unit_words
  Chunk { map: Bitmap.new(unit_words), item_gaps, free_words: unit_words, largest_gap: unit_words }
}

// Takes `size` words from the start of the first gap that holds them, and returns where that is.
pub fn Chunk.reserve(edit self, size: Size) -> Size {
  require 1 <= size <= @largest_gap
  claim every word in result..result + size { (old @map).is_free(word) }
  claim every word: Int {
    @map.is_free(word) == ((old @map).is_free(word) and not (result <= word < result + size))
  }

  var index = @search_from
  while @item_gaps[index] == 0 { index += 1 }
  @search_from = index
  while @item_gaps[index] < size { index += 1 }

  var starts = @map.gap_starts(index), start = 0, gap = 0, largest_other = 0
  while gap < size {
    invariant every word in start..start + gap { @map.is_free(word) }

    largest_other = max(largest_other, gap)
    start = index * 64 + starts.trailing_zeros()
    gap = @map.next_used(start) - start
    starts &= starts - 1
  }

  end = start + size
  @item_gaps[index] = max(largest_other, @map.largest_gap_at(index, starts))
  if gap > size { @item_gaps[end / 64] = max(@item_gaps[end / 64], gap - size) }
  @map.flip(start, end)
  @free_words -= size
  if gap - size == @free_words {  // This was the only gap.
    @largest_gap = @free_words
  } else if gap == @largest_gap {
    @largest_gap = largest(@item_gaps)
  }

  start
}

pub fn Chunk.release(edit self, start: Size, size: Size) {
  require size >= 1, @map.is_used(start, start + size)
  claim every word: Int {
    @map.is_free(word) == ((old @map).is_free(word) or start <= word < start + size)
  }

  end = start + size
  first = @map.gap_start(start)
  merged = @map.next_used(end) - first
  @map.flip(start, end)
  @item_gaps[first / 64] = max(@item_gaps[first / 64], merged)

  // A gap that followed the block no longer starts there.
  if (end / 64 != first / 64) & (first + merged > end) {
    @item_gaps[end / 64] = @map.largest_gap_at(end / 64, @map.gap_starts(end / 64))
  }

  @free_words += size
  @largest_gap = max(@largest_gap, merged)
  @search_from = min(@search_from, first / 64)
}

simd fn largest(gaps: [Size]) -> Size {
  var most: Size = 0
  for gap in gaps { most = max(most, gap) }
  most
}
