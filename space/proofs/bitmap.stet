// How taking and freeing words change a map's gaps and its count. None of this is built.

part of bitmap

// Taking words from the start of a gap moves that gap's start, and changes no other.
pub proof fn taking_shortens_one_gap(was: Bitmap, now: Bitmap, start: Int, end: Int) {
  require start < end <= start + was.gap_at(start), now.is_flipped(was, start, end)
  claim was.gap_at(end) == 0
  claim every word in 0..=was.size() {
    now.gap_at(word)
      == if word == start {
        0
      } else if word == end {
        start + was.gap_at(start) - end
      } else {
        was.gap_at(word)
      }
  }
}

// Freeing words joins them to the gaps on both sides, which run from `first` to `last`.
pub proof fn freeing_joins_gaps(was: Bitmap, now: Bitmap, first: Int, start: Int, end: Int) {
  require 0 <= first <= start < end < was.size(), now.is_flipped(was, start, end)
  require not was.is_free(first - 1),
    every word in first..end { was.is_free(word) == (word < start) }
  claim was.gap_at(first) == start - first and was.gap_at(end) == was.run_from(end)
  claim every word in 0..=was.size() {
    now.gap_at(word)
      == if word == first {
        end + was.run_from(end) - first
      } else if word == end {
        0
      } else {
        was.gap_at(word)
      }
  }
}

pub proof fn taking_lowers_the_count(was: Bitmap, now: Bitmap, start: Int, end: Int, upto: Int) {
  require 0 <= start <= end, 0 <= upto <= was.size(), now.is_flipped(was, start, end)
  require every word in start..end { was.is_free(word) }
  claim now.free_before(upto) == was.free_before(upto) - (min(end, upto) - min(start, upto))
}

// A run has no more words than are free.
pub proof fn runs_are_counted(map: Bitmap, start: Int, upto: Int) {
  require 0 <= start, 0 <= upto
  claim map.free_before(upto) >= min(start + map.run_from(start), upto) - start
}

pub proof fn one_run_is_the_count(map: Bitmap, size: Int, upto: Int) {
  require 0 <= size, 0 <= upto, every word in 0..upto { map.is_free(word) == (word < size) }
  claim map.free_before(upto) == min(size, upto)
}
