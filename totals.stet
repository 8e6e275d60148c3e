// Adds up every lane at once. Reading whole lanes in order, on several threads, takes a fraction of
// the time that visiting each block's copies does.

import parallel
import ./fold { overflow_sign }
import ./region { Region }

// The sums of this many words stay in the nearest cache while each lane is added to them.
const tile_words = 2048

// The total at each offset. They take half the memory in the usual case, that no sum overflows.
pub type Sums = narrow(List<Int>) | wide(List<i128>)

// Adds up the first `size` words of each lane.
pub fn Sums.new(region: Region, size: Size) -> Sums {
  require size <= region.lane_size
  claim every offset in 0..size { result.get(offset) == region.column(offset).sum() }

  var sums = List.filled(size, 0)
  bounds = List.filled_by(size.ceil_div(tile_words) + 1, tile => min(tile * tile_words, size))
  fits =
    parallel.map_parts(edit sums, bounds, (k, edit tile) => add_lanes(edit tile, region, bounds[k]))
  prove every k in 0..bounds.size - 1 {
    every offset in bounds[k]..bounds[k + 1] {
      not fits[k] or sums[offset] == region.column(offset).sum()
    }
  }

  prove every offset in 0..size {
    k = offset / tile_words
    k < fits.size and bounds[k] <= offset < bounds[k + 1]
  }

  if fits.has(false) {
    return :wide(parallel.filled_by(size, offset => region.total(offset)))
  }

  :narrow(sums)
}

pub fn Sums.at(self, offset: Size) -> i128 {
  match self {
    :narrow(sums) => sums[offset]
    :wide(sums) => sums[offset]
  }
}

// Adds each lane's words from `start` on to `tile`, and returns false if a sum overflowed.
inline fn add_lanes(edit tile: [Int], region: Region, start: Size) -> Bool {
  claim if result {
    every index, sum in tile {
      sum == (old tile)[index] + region.column(start + index).sum()
    }
  }

  for number in 0..region.lane_count {
    invariant every index, sum in tile {
      sum == (old tile)[index] + region.column(start + index)[..number].sum()
    }

    if not add_words(edit tile, region.lane(number)[start..start + tile.size]) { return false }
  }

  true
}

// Returns false if a sum overflowed, and then `sums` is of no use.
simd fn add_words(edit sums: [Int], words: [Int]) -> Bool {
  require words.size == sums.size
  claim if result {
    every offset, sum in sums { sum == (old sums)[offset] + words[offset] }
  }

  var signs = 0
  for offset in 0..sums.size {
    signs |= overflow_sign(sums[offset], words[offset])
    sums[offset] = sums[offset] +% words[offset]
  }

  signs >= 0
}

// The total at an offset, if there's one. This is only for claims.
pub spec fn Sums.get(self, offset: Int) -> Int? {
  match self {
    :narrow(sums) => sums.get(offset)
    :wide(sums) => if 0 <= offset < sums.size { sums[offset] } else { none }
  }
}
