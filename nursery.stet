// Holds the copies of new blocks of zeros, until each worker's thread can move its own into place.
//
// Writing a new block into every lane would cost the allocating thread a cache miss for each
// worker. Here there's nothing to write, since unused words are always zero. They're seldom written
// later either, and pages that are only read take no memory.

import ./region { Region, line_words }

// These keep the slots in the cache. When the nursery is full, its blocks are moved out early.
const max_words = 1 << 16
const max_blocks = 1 << 13

// Below this many words in all, waking other threads costs more than it saves.
const min_parallel_words = 1 << 15

// Where a block is, in each of the nursery's lanes.
type Slot { start: Size, size: Size }

pub type Nursery {
  // It may have more lanes than there are workers. Those, and every word from `used` on, are zero.
  region: Region = Region.new(0, 0),
  slots_by_offset: Map<Size, Slot> = Map(),
  used: Size = 0,
}

type Outcome<R: Owned, E: Owned> = returned(R) | failed(E)

pub fn Nursery.new() -> Nursery { Nursery {} }

// Gives the block at `offset` a copy of `size` zeros for each lane of `home`. It returns false if
// the block is too large, and then the caller has to write them.
pub fn Nursery.admit(edit self, edit home: Region, offset: Size, size: Size) -> Bool {
  if not @has_room(home, size) {
    wanted = min(home.lane_size / 4, max_words)
    if size > wanted { return false }
    @move_out(edit home)
    if @region.lane_count < home.lane_count or @region.lane_size < wanted {
      @region = Region.new(home.lane_count, wanted)
    }
  }

  @slots_by_offset[offset] = Slot { start: @used, size }
  @used += size
  true
}

// Drops a block that has been freed, if it's here.
pub fn Nursery.forget(edit self, offset: Size) {
  if @used > 0 { @slots_by_offset.swap_remove(offset) }
}

// Returns where the block at `offset` starts in the nursery's lanes, or none if it isn't here.
pub fn Nursery.find(self, offset: Size) -> Size? {
  if @used == 0 { none } else { @slots_by_offset.get(offset)?.start }
}

pub fn Nursery.lane(self, number: Size) -> edit [Int] { @region.lane(number) }

pub fn Nursery.total(self, position: Size) -> i128 {
  claim result == @column(position).sum()

  @region.total(position)
}

// Moves every block to its offset in `home`, which has to be done before that gains or loses a
// lane.
pub fn Nursery.move_out(edit self, edit home: Region) {
  if @used * home.lane_count >= min_parallel_words {
    _ = @move_out_and_run(edit home, (_, _) => {})
  } else if @used > 0 {
    for number in 0..home.lane_count {
      if @copy_lane(number, edit home.lane(number)) { @wipe_lane(number) }
    }

    @clear()
  }
}

// Does `move_out` and then `home.map_lanes(work)`, but in one visit to each lane.
pub fn Nursery.move_out_and_run<R: Owned, E>(
  edit self,
  edit home: Region,
  work: pure fn(Int, edit [Int]) -> R fails E,
) -> List<R> fails E {
  if @used == 0 { return home.map_lanes(work) }

  // A failure is held back, since it would stop the loop with some lanes still to be copied.
  visits = home.map_lanes((number, edit lane) => {
    was_edited = @copy_lane(number, edit lane)
    outcome = Outcome<R, E>.returned(work(number, edit lane)) catch e { :failed(e) }
    (was_edited, outcome)
  })

  for number, (was_edited, _) in visits {
    if was_edited { @wipe_lane(number) }
  }

  @clear()
  var results = List<R>()
  for (_, outcome) in take visits {
    match take outcome {
      :returned(value) => results.push(value)
      :failed(e) => fail e
    }
  }

  results
}

fn Nursery.has_room(self, home: Region, size: Size) -> Bool {
  size <= @region.lane_size - @used
    and @slots_by_offset.size < max_blocks
    and home.lane_count <= @region.lane_count
}

// Copies one worker's blocks to their offsets in its lane. It returns whether any word wasn't zero.
simd fn Nursery.copy_lane(self, number: Size, edit lane: [Int]) -> Bool {
  words = @lane(number)[..@used]
  var bits = 0
  for word in words { bits |= word }

  if bits == 0 {
    for offset, slot in @slots_by_offset { write_zeros(edit lane[offset..offset + slot.size]) }
    return false
  }

  for offset, slot in @slots_by_offset {
    lane[offset..offset + slot.size].copy_from(words[slot.start..slot.start + slot.size])
  }

  true
}

// Stores that miss the cache wait for each other, but prefetches don't, so each line gets one
// first.
inline fn write_zeros(edit words: [Int]) {
  words.prefetch(words.size - 1)
  if words.size == 1 {
    words[0] = 0
  } else if words.size < line_words {
    words.fill(0)
  } else {
    last = words.size - line_words
    var start: Size = 0
    while start < last {
      words.prefetch(start)
      for k in 0..line_words { words[start + k] = 0 }
      start += line_words
    }

    words.prefetch(last)
    for k in 0..line_words { words[last + k] = 0 }
  }
}

fn Nursery.wipe_lane(edit self, number: Size) { @lane(number)[..@used].fill(0) }

fn Nursery.clear(edit self) {
  @slots_by_offset.clear()
  @used = 0
}

// The definitions below are only for claims.

// Where the nursery keeps the word at any offset, if it's part of a block that's here.
pub spec fn Nursery.position_of(self, offset: Int) -> Int? {
  for first, slot in @slots_by_offset {
    if first <= offset < first + slot.size { return slot.start + offset - first }
  }

  none
}

pub spec fn Nursery.column(self, position: Int) -> [Int] { @region.column(position) }
