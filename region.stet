// The memory that holds every copy, as one list of words.
//
//                   chunk 0  chunk 1  chunk 2
//     padding     |  unit  |  unit  |  unit  | room to grow |     lane 0
//     padding     |  unit  |  unit  |  unit  | room to grow |     lane 1
//     padding
//
// A chunk's units are equally spaced, one stride apart. A worker's units are side by side in a
// lane, so that a thread can be lent all of its own copies, and no others, as one slice. A lane is
// found by its worker's rank.

import parallel
import ./fold { Fold, fold_words, piece_words, retiring_keeps_total }
import ./sizing

// This is 128 bytes, which covers processors with lines of that size, and those that fetch lines of
// 64 in pairs. A list's alignment can't be chosen, so lanes are kept a whole line apart, from each
// other and from whatever is next to the list.
const padding = 16

pub const line_words = 8

pub type Region {
  words: List<Int>,
  // How many words the list has room for. A memory limit counts them all, used or not.
  capacity: Size,
  pub readonly lane_count: Size,
  pub readonly lane_size: Size,
}
  claim @words.size == padding + @lane_count * (@lane_size + padding)

pub fn Region.new(lane_count: Size, lane_size: Size) -> Region {
  claim result.lane_count == lane_count and result.lane_size == lane_size
  claim every rank in 0..lane_count {
    every offset in 0..lane_size { result.word(rank, offset) == 0 }
  }

  words = List.filled(padding + lane_count * (lane_size + padding), 0)
  Region { capacity: words.size, words, lane_count, lane_size }
}

pub fn Region.lane(self, rank: Size) -> edit [Int] {
  require rank < @lane_count

  start = @lane_start(rank)
  @words[start..start + @lane_size]
}

// Returns the total of the words at one offset of the first `count` lanes.
pub inline fn Region.total(self, offset: Size, fold: Fold, count: Size) -> i128 {
  require offset < @lane_size, 1 <= count <= @lane_count
  claim result == fold.combined(@column(offset)[..count])

  if fold.has_summed_total() { @sum(offset, count) } else { @merged(offset, fold, count) }
}

inline fn Region.sum(self, offset: Size, count: Size) -> i128 {
  require offset < @lane_size, count <= @lane_count
  claim result == @column(offset)[..count].sum()

  var total = i128(0)
  for rank in 0..count {
    invariant total == @column(offset)[..rank].sum()

    total += @lane(rank)[offset]
  }

  total
}

// Does `total` for a fold whose total isn't a sum, and so fits in a word.
pub fn Region.merged(self, offset: Size, fold: Fold, count: Size) -> Int {
  require offset < @lane_size, 1 <= count <= @lane_count, not fold.has_summed_total()
  claim result == fold.merged(@column(offset)[..count])

  var merged = @lane(0)[offset]
  for rank in 1..count {
    invariant merged == fold.merged(@column(offset)[..rank])

    merged = fold.apply(merged, @lane(rank)[offset])
  }

  merged
}

// Starts to load the `size` words at one offset of every lane into the cache. It stops after a few
// lines, since by then the processor sees the pattern.
pub fn Region.prefetch(self, offset: Size, size: Size) {
  stride = @stride()
  for index in 0..min(size, 8 * line_words) + line_words - 1 by line_words {
    var position = padding + offset + min(index, size - 1)
    while position < @words.size {
      @words.prefetch(position)
      position += stride
    }
  }
}

// Writes the same contents at one offset of every lane.
pub fn Region.write_to_all(edit self, offset: Size, contents: [Int]) {
  require offset + contents.size <= @lane_size
  claim every rank in 0..@lane_count {
    every at in 0..@lane_size {
      @word(rank, at) == (contents.get(at - offset) else (old self).word(rank, at))
    }
  }

  @prefetch(offset, contents.size)
  for rank in 0..@lane_count {
    @lane(rank)[offset..offset + contents.size].copy_from(contents)
  }
}

// Adds a lane after the others, which has `contents` and then zeros.
pub fn Region.add_lane(edit self, contents: [Int]) {
  require contents.size <= @lane_size
  claim @lane_count == old @lane_count + 1
  claim every offset, word in contents { @word(old @lane_count, offset) == word }
  claim every offset in contents.size..@lane_size { @word(old @lane_count, offset) == 0 }
  claim every rank in 0..old @lane_count {
    every offset in 0..@lane_size { @word(rank, offset) == (old self).word(rank, offset) }
  }

  end = @lane_start(@lane_count + 1)
  @make_room(end)
  @words.extend(contents)
  @words.grow_to(end, 0)
  @lane_count += 1
}

// Folds the start of lane `from` into lane `into`, and removes it. If a sum wouldn't fit in a word,
// it changes nothing and returns false.
pub fn Region.merge_lanes(edit self, from: Size, into: Size, folds: [Fold]) -> Bool {
  require from < @lane_count, into < @lane_count, from != into, folds.size <= @lane_size
  claim if result { @lane_count == old @lane_count - 1 } else { identical(self, old self) }
  claim result == (old self).can_merge(from, into, folds)
  claim every offset, fold in folds {
    fold is :discard or fold.combined(@column(offset)) == fold.combined((old self).column(offset))
  }

  claim if result {
    every rank in 0..@lane_count {
      source = if rank == from { @lane_count } else { rank }
      every offset, fold in folds {
        (kept, given) = ((old self).word(source, offset), (old self).word(from, offset))
        @word(rank, offset) == if source == into { fold.folded(kept, given) } else { kept }
      }
    }
  }

  if not @fold_lane(from, into, folds) { return false }
  @swap_remove_lane(from)
  prove every offset, fold in folds {
    fold is :discard or fold.combined(@column(offset)) == fold.combined((old self).column(offset))
  } by {
    if fold is not :discard {
      retiring_keeps_total(fold, (old self).column(offset), from, into)
    }
  }

  true
}

fn Region.fold_lane(edit self, from: Size, into: Size, folds: [Fold]) -> Bool {
  require from < @lane_count, into < @lane_count, from != into, folds.size <= @lane_size
  claim result == (old self).can_merge(from, into, folds)
  claim result or identical(self, old self)
  claim every offset, fold in folds {
    (kept, given) = ((old self).word(into, offset), (old self).word(from, offset))
    if result {
      @column(offset) == (old self).column(offset).with_item_at(into, fold.folded(kept, given))
    }
  }

  (source, target, size) = (@lane_start(from), @lane_start(into), folds.size)
  @words.edit_split(max(source, target), (edit low, edit high) => {
    if source < target {
      fold_words(folds, edit high[..size], low[source..source + size])
    } else {
      fold_words(folds, edit low[target..target + size], high[..size])
    }
  })
}

// Removes a lane by moving the last one into its place, so that there are never any holes.
fn Region.swap_remove_lane(edit self, rank: Size) {
  require rank < @lane_count
  claim @lane_count == old @lane_count - 1
  claim every offset in 0..@lane_size {
    @column(offset) == (old self).column(offset).swap_removed(rank)
  }

  last_start = @lane_start(@lane_count - 1)
  (start, size) = (@lane_start(rank), @lane_size)
  if start < last_start {
    @words.edit_split(last_start, (edit others, edit last) => {
      copy_in_parallel(edit others[start..start + size], last[..size])
    })
  }

  @words.truncate(last_start)
  @lane_count -= 1
}

fn copy_in_parallel(edit target: [Int], source: [Int]) {
  require target.size == source.size
  claim target == source

  target.parallel_chunks(
    piece_words,
    (start, edit piece) => piece.copy_from(source[start..start + piece.size]),
  )
}

// Makes each lane longer. The words move in memory, but keep their offsets.
pub fn Region.widen(edit self, lane_size: Size) {
  require lane_size >= @lane_size
  claim @lane_size == lane_size
  claim every rank in 0..@lane_count {
    every offset in 0..old @lane_size { @word(rank, offset) == (old self).word(rank, offset) }
  }

  size = padding + @lane_count * (lane_size + padding)
  @make_room(size)

  // Going from the last lane to the first needs no second region, which would double the peak.
  @words.grow_to(size, 0)
  for rank in reverse 0..@lane_count {
    invariant every other in 0..@lane_count {
      every offset in 0..@lane_size {
        stride = padding + if other < rank { @lane_size } else { lane_size }
        @words.get(padding + other * stride + offset) == (old self).word(other, offset)
      }
    }

    start = padding + rank * (lane_size + padding)
    @words.copy_items(padding + rank * (@lane_size + padding), start, @lane_size)
    @words[start + @lane_size..start + lane_size + padding].fill(0)
  }

  @lane_size = lane_size
}

// Makes room for `size` words in all.
fn Region.make_room(edit self, size: Size) {
  claim identical(self, Region { ..old self, capacity: @capacity })

  if size <= @capacity { return }
  @capacity = sizing.grown_capacity(size)
  @words.reserve_exact(@capacity - @words.size)
}

// Gives the spare room back, if removing lanes has left too much of it.
pub fn Region.trim(edit self) {
  claim identical(self, Region { ..old self, capacity: @capacity })

  if not sizing.is_region_oversized(@capacity, @words.size, @stride()) { return }
  @words.shrink_to_fit()
  @capacity = @words.size
}

// Lends every lane to `work` at once, on several threads, and returns the results in order.
pub inline fn Region.map_lanes<R: Owned, E>(
  edit self,
  work: pure fn(Int, edit [Int]) -> R fails E,
) -> List<R> fails E {
  bounds = List.filled_by(@lane_count + 1, rank => @lane_start(rank))
  parallel.map_parts(edit @words, bounds, (rank, edit part) => work(rank, edit part[..@lane_size]))
}

fn Region.stride(self) -> Int { @lane_size + padding }

fn Region.lane_start(self, rank: Size) -> Int { padding + rank * @stride() }

// The definitions below are only for claims.

spec fn Region.position(self, rank: Int, offset: Int) -> Int {
  padding + rank * (@lane_size + padding) + offset
}

pub spec fn Region.word(self, rank: Int, offset: Int) -> Int {
  @words.get(@position(rank, offset)) else 0
}

// The words at one offset of every lane.
pub spec fn Region.column(self, offset: Int) -> [Int] {
  range_list(0, @lane_count).map(rank => @word(rank, offset))
}

// Whether each sum of two lanes' words fits in one.
pub spec fn Region.can_merge(self, from: Int, into: Int, folds: [Fold]) -> Bool {
  every offset, fold in folds {
    if fold is :sum {
      Int.min_value() <= @word(from, offset) + @word(into, offset) <= Int.max_value()
    }
  }
}

// The code's lanes are where `position` says.
pub proof fn lane_is_in_position(region: Region, rank: Size) {
  require rank < region.lane_count
  claim region.lane(rank).size == region.lane_size
  claim every offset in 0..region.lane_size {
    region.lane(rank)[offset] == region.word(rank, offset)
  }
}

// No byte of one lane is in the same cache line as a byte of another, wherever the region starts.
pub proof fn lanes_share_no_line(region: Region, base: Size, first: Size, second: Size) {
  require first < second < region.lane_count

  spec last_of_first = base + 8 * region.position(first, region.lane_size - 1) + 7
  spec first_of_second = base + 8 * region.position(second, 0)
  claim last_of_first / 64 < first_of_second / 64
  claim last_of_first / 128 < first_of_second / 128
}

// Nor is one in the same line as a byte outside the region, such as one of the nursery's.
pub proof fn lanes_share_no_line_outside(region: Region, base: Size, rank: Size) {
  require base >= 1, rank < region.lane_count

  spec first = base + 8 * region.position(rank, 0)
  spec last = base + 8 * region.position(rank, region.lane_size - 1) + 7
  claim (base - 1) / 128 < first / 128
  claim last / 128 < (base + 8 * region.words.size) / 128
}
