// Works out every word's total at once. Reading whole lanes in order, on several threads, takes a
// fraction of the time that visiting each block's copies does.

import parallel
import ./fold { Fold, overflow_sign }
import ./region { Region }

// The totals of this many words stay in the nearest cache while each lane is combined with them.
const tile_words = 2048

// The total at each offset. They take half the memory in the usual case, that no sum overflows.
pub type WordTotals = narrow(List<Int>) | wide(List<i128>)

// Works out the total of each word that has a fold.
pub fn WordTotals.new(region: Region, folds: [Fold]) -> WordTotals {
  require folds.size <= region.lane_size, region.lane_count >= 1
  claim every offset, fold in folds { result.get(offset) == fold.combined(region.column(offset)) }

  size = folds.size
  var totals = List.filled(size, 0)
  bounds = List.filled_by(size.ceil_div(tile_words) + 1, tile => min(tile * tile_words, size))
  fits = parallel.map_parts(edit totals, bounds, (k, edit tile) => {
    combine_lanes(folds[bounds[k]..bounds[k + 1]], edit tile, region, bounds[k])
  })

  prove every k in 0..bounds.size - 1 {
    every offset in bounds[k]..bounds[k + 1] {
      not fits[k] or totals[offset] == folds[offset].combined(region.column(offset))
    }
  }

  prove every offset in 0..size {
    k = offset / tile_words
    k < fits.size and bounds[k] <= offset < bounds[k + 1]
  }

  if fits.has(false) {
    return :wide(
      parallel.filled_by(size, offset => region.total(offset, folds[offset], region.lane_count))
    )
  }

  :narrow(totals)
}

pub fn WordTotals.at(self, offset: Size) -> i128 {
  match self {
    :narrow(totals) => totals[offset]
    :wide(totals) => totals[offset]
  }
}

// Turns a tile of zeros into the totals of the words from `start` on, or returns false if a sum
// overflowed. Most words are sums, so it's quickest to add them all up, and then redo the others.
inline fn combine_lanes(folds: [Fold], edit tile: [Int], region: Region, start: Size) -> Bool {
  require tile.size == folds.size
  claim if result and every word in old tile { word == 0 } {
    every index, fold in folds { tile[index] == fold.combined(region.column(start + index)) }
  }

  for rank in 0..region.lane_count {
    invariant every index, fold in folds {
      if fold.has_summed_total() {
        tile[index] == (old tile)[index] + region.column(start + index)[..rank].sum()
      }
    }

    if not add_words(folds, edit tile, region.lane(rank)[start..start + tile.size]) { return false }
  }

  for index, fold in folds {
    if not fold.has_summed_total() {
      tile[index] = region.merged(start + index, fold, region.lane_count)
    }
  }

  true
}

// Returns false if a word whose total is a sum overflowed, and then `sums` is of no use.
simd fn add_words(folds: [Fold], edit sums: [Int], words: [Int]) -> Bool {
  require sums.size == folds.size, words.size == folds.size
  claim if result {
    every offset, fold in folds {
      if fold.has_summed_total() { sums[offset] == (old sums)[offset] + words[offset] }
    }
  }

  var signs = 0
  for offset in 0..folds.size {
    sign = overflow_sign(sums[offset], words[offset])
    signs |= if folds[offset].has_summed_total() { sign } else { 0 }
    sums[offset] = sums[offset] +% words[offset]
  }

  signs >= 0
}

// The total at an offset, if there's one. This is only for claims.
pub spec fn WordTotals.get(self, offset: Int) -> Int? {
  match self {
    :narrow(totals) => totals.get(offset)
    :wide(totals) => if 0 <= offset < totals.size { totals[offset] } else { none }
  }
}
