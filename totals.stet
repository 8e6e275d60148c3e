// Adds up every lane at once. Reading whole lanes in order, on several threads, takes a fraction of
// the time that visiting each block's copies does.

import parallel
import ./fold { overflow_sign }
import ./region { Region }

// The sums of this many words stay in the nearest cache while each lane is added to them.
const tile_words = 2048

// The total at each offset. They take half the memory in the usual case, that no sum overflows.
pub type Sums = narrow(List<Int>) | wide(List<i128>)

type Overflow {}

// Adds up the first `size` words of each lane.
pub fn Sums.new(region: Region, size: Size) -> Sums {
  require size <= region.lane_size

  var sums = List.filled(size, 0)
  sums.parallel_chunks(tile_words, (start, edit tile) => {
    for number in 0..region.lane_count {
      if not add_words(edit tile, region.lane(number)[start..start + tile.size]) {
        fail Overflow {}
      }
    }
  }) catch _ {
    return :wide(parallel.filled_by(size, offset => region.total(offset)))
  }

  :narrow(sums)
}

pub fn Sums.at(self, offset: Size) -> i128 {
  match self {
    :narrow(sums) => sums[offset]
    :wide(sums) => sums[offset]
  }
}

// Returns false if a sum overflowed, and then `sums` is of no use.
simd fn add_words(edit sums: [Int], words: [Int]) -> Bool {
  require words.size == sums.size

  var signs = 0
  for offset in 0..sums.size {
    signs |= overflow_sign(sums[offset], words[offset])
    sums[offset] = sums[offset] +% words[offset]
  }

  signs >= 0
}
