// The memory that holds every copy, as one list of words.
//
//                   chunk 0  chunk 1  chunk 2
//     padding     |  unit  |  unit  |  unit  | room to grow |     lane 0
//     padding     |  unit  |  unit  |  unit  | room to grow |     lane 1
//     padding
//
// A chunk's units are equally spaced, one stride apart. A worker's units are side by side in a
// lane, so that a thread can be lent all of its own copies, and no others, as one slice.

import parallel

// This is 128 bytes, which covers processors with lines of that size, and those that fetch lines of
// 64 in pairs. A list's alignment can't be chosen, so lanes are kept a whole line apart, from each
// other and from whatever is next to the list.
const padding = 16

pub type Region { words: List<Int>, pub readonly lane_count: Size, pub readonly lane_size: Size }

pub fn Region.new(lane_count: Size, lane_size: Size) -> Region {
  words = List.filled(padding + lane_count * (lane_size + padding), 0)
  Region { words, lane_count, lane_size }
}

pub fn Region.lane(self, number: Size) -> edit [Int] {
  require number < @lane_count

  start = @lane_start(number)
  @words[start..start + @lane_size]
}

// Adds up the words at one offset of every lane.
pub fn Region.total(self, offset: Size) -> i128 {
  require offset < @lane_size

  var total = i128(0)
  for number in 0..@lane_count { total += @lane(number)[offset] }
  total
}

// Writes the same contents at one offset of every lane.
pub fn Region.write_to_all(edit self, offset: Size, contents: [Int]) {
  require offset + contents.size <= @lane_size

  for number in 0..@lane_count {
    @lane(number)[offset..offset + contents.size].copy_from(contents)
  }
}

// Adds a lane of zeros after the others.
pub fn Region.add_lane(edit self) {
  @words.grow_by(@stride(), 0)
  @lane_count += 1
}

// Removes a lane by moving the last one into its place, so that there are never any holes.
pub fn Region.swap_remove_lane(edit self, number: Size) {
  require number < @lane_count

  last_start = @lane_start(@lane_count - 1)
  @words.copy_items(last_start, @lane_start(number), @lane_size)
  @words.truncate(last_start)
  @lane_count -= 1
}

// Makes each lane longer. The words move in memory, but keep their offsets.
pub fn Region.widen(edit self, lane_size: Size) {
  require lane_size >= @lane_size

  var wider = Region.new(@lane_count, lane_size)
  for number in 0..@lane_count { wider.lane(number)[..@lane_size].copy_from(@lane(number)) }
  self = wider
}

// Lends every lane to `work` at once, on several threads, and returns the results in order.
pub fn Region.map_lanes<R: Owned, E>(
  edit self,
  work: pure fn(Int, edit [Int]) -> R fails E,
) -> List<R> fails E {
  bounds = List.filled_by(@lane_count + 1, number => @lane_start(number))
  parallel.map_parts(
    edit @words,
    bounds,
    (number, edit part) => work(number, edit part[..@lane_size]),
  )
}

fn Region.stride(self) -> Int { @lane_size + padding }

fn Region.lane_start(self, number: Size) -> Int { padding + number * @stride() }
