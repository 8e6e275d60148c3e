// Holds the copies of new blocks of zeros, until each worker's thread can move its own into place.
//
// Writing a new block into every lane would cost the allocating thread a cache miss for each
// worker. Here there's nothing to write, since unused words are always zero. They're seldom written
// later either, and pages that are only read take no memory.

import ./fold { Fold }
import ./region { Region, line_words }
import ./sizing

// These keep the slots in the cache. When the nursery is full, its blocks are moved out early.
const max_words = 1 << 16
const max_blocks = 1 << 13

// Below this many words in all, waking other threads costs more than it saves.
const min_parallel_words = 1 << 15

// Where a block is, in each of the nursery's lanes.
type Slot { start: Size, size: Size }

pub type Nursery {
  // It may have more lanes than there are workers.
  region: Region = Region.new(0, 0),
  slots_by_offset: Map<Size, Slot> = Map(),
  used: Size = 0,
}

type Outcome<R: Owned, E: Owned> = returned(R) | failed(E)

pub fn Nursery.new() -> Nursery {
  claim result.is_clear()

  Nursery {}
}

// Gives the block at `offset` a copy of `size` zeros for each lane of `home`. It returns false if
// the block is too large, and then the caller has to write them.
pub fn Nursery.admit(edit self, edit home: Region, offset: Size, size: Size) -> Bool {
  spec was_sound = (old self).serves(old home) and size >= 1

  claim home.lane_count == old home.lane_count and home.lane_size == old home.lane_size
  claim result or (identical(self, old self) and identical(home, old home))
  claim if was_sound { @serves(home) }
  claim if was_sound and result {
    @size_at(offset) == size and every rank in 0..home.lane_count {
      every index in 0..size { @word(home, offset, rank, index) == 0 }
    }
  }

  claim every other: Int {
    other == offset or @size_at(other) is none or @size_at(other) == (old self).size_at(other)
  }

  claim if was_sound {
    every other: Int { other == offset or @keeps(home, old self, old home, other) }
  }

  if not @has_room(home, size) {
    wanted = min(sizing.nursery_share(home.lane_size), max_words)
    if size > wanted { return false }
    @move_out(edit home)
    if @region.lane_count < home.lane_count or @region.lane_size < wanted {
      @region = Region.new(home.lane_count, wanted)
    }
  }

  @slots_by_offset[offset] = Slot { start: @used, size }
  @used += size
  true
}

// Drops a block that has been freed, if it's here.
pub fn Nursery.forget(edit self, offset: Size) {
  claim if (old self).is_valid() { @is_valid() and @size_at(offset) is none }
  claim identical(@region, old @region) and @used == old @used
  claim every other: Int {
    other == offset or @slots_by_offset.get(other) == (old @slots_by_offset).get(other)
  }

  if @used > 0 { @slots_by_offset.swap_remove(offset) }
}

// Returns where the block at `offset` starts in the nursery's lanes, or none if it isn't here.
pub fn Nursery.find(self, offset: Size) -> Size? {
  if @used == 0 { none } else { @slots_by_offset.get(offset)?.start }
}

// Returns one worker's copy of the block at `offset`, or none if that isn't here.
pub fn Nursery.copy_of(self, offset: Size, rank: Size) -> edit [Int]? {
  if @used == 0 { return none }
  slot = try @slots_by_offset.get(offset)
  @region.lane(rank)[slot.start..slot.start + slot.size]
}

// Returns the total of the workers' words at one position. It leaves out any other lanes, whose
// zeros could pass for a minimum or a maximum.
pub fn Nursery.total(self, position: Size, fold: Fold, worker_count: Size) -> i128 {
  claim 0 <= position < @region.lane_size
  claim result
    == fold.combined(range_list(0, worker_count).map(rank => @region.word(rank, position)))

  @region.total(position, fold, worker_count)
}

// Moves every block to its offset in `home`, which has to be done before that gains or loses a
// lane.
pub fn Nursery.move_out(edit self, edit home: Region) {
  claim home.lane_count == old home.lane_count and home.lane_size == old home.lane_size
  claim identical(self, old self) or @slots_by_offset.is_empty()
  claim if (old self).serves(old home) {
    @is_clear() and every offset: Int { @keeps(home, old self, old home, offset) }
  }

  if @used == 0 { return }
  edits = @copy_lanes(edit home)
  @clear(rank => rank < edits.size and edits[rank])
}

// Gives an empty nursery's memory back, if retirements have left it far more lanes than `home` has.
pub fn Nursery.trim(edit self, home: Region) {
  claim if (old self).is_clear() { @is_clear() }

  if @used == 0 and sizing.is_nursery_oversized(@region.lane_count, home.lane_count) {
    self = Nursery {}
  }
}

// Does `move_out` and then `home.map_lanes(work)`, but in one visit to each lane.
pub inline fn Nursery.move_out_and_run<R: Owned, E>(
  edit self,
  edit home: Region,
  work: pure fn(Int, edit [Int]) -> R fails E,
) -> List<R> fails E {
  claim if (old self).serves(old home) { @is_clear() }
  claim home.lane_count == old home.lane_count and home.lane_size == old home.lane_size

  if @used == 0 { return home.map_lanes(work) }

  // A failure is held back, since it would stop the loop with some lanes still to be copied.
  visits = home.map_lanes((rank, edit lane) => {
    was_edited = @copy_lane(rank, edit lane)
    outcome = Outcome<R, E>.returned(work(rank, edit lane)) catch e { :failed(e) }
    (was_edited, outcome)
  })

  prove if @is_valid() {
    every rank, visit in visits { visit.0 or @is_zero(rank) }
  }

  @clear(rank => rank < visits.size and visits[rank].0)
  results_of(visits)
}

// Returns what each visit's work did, or fails as the first that failed.
fn results_of<R: Owned, E: Owned>(take visits: List<(Bool, Outcome<R, E>)>) -> List<R> fails E {
  claim succeeds == every visit in visits { visit.1 is :returned(_) }
  claim if succeeds {
    result.size == visits.size and every rank, visit in visits {
      visit.1 is :returned(value) and identical(value, result[rank])
    }
  }

  var results = List<R>()
  for (_, outcome) in take visits {
    match take outcome {
      :returned(value) => results.push(value)
      :failed(e) => fail e
    }
  }

  results
}

fn Nursery.has_room(self, home: Region, size: Size) -> Bool {
  size <= @region.lane_size - @used
    and @slots_by_offset.size < max_blocks
    and home.lane_count <= @region.lane_count
}

// Does `copy_lane` for each lane of `home`, and returns the results.
fn Nursery.copy_lanes(self, edit home: Region) -> List<Bool> {
  claim home.lane_count == old home.lane_count and home.lane_size == old home.lane_size
  claim result.size == home.lane_count
  claim if @is_valid() {
    every rank, was_edited in result { was_edited or @is_zero(rank) }
  }

  claim if @is_valid() {
    every rank in 0..home.lane_count { @fills(old home, rank, home.lane(rank)) }
  }

  if @used * home.lane_count >= min_parallel_words {
    return home.map_lanes((rank, edit lane) => @copy_lane(rank, edit lane))
  }

  var edits = List<Bool>()
  for rank in 0..home.lane_count {
    // The lanes that are still to come are as they were.
    invariant every other in rank..home.lane_count { home.lane(other) == (old home).lane(other) }

    // The earlier ones are filled.
    invariant if @is_valid() {
      every other in 0..rank { @fills(old home, other, home.lane(other)) }
    }

    edits.push(@copy_lane(rank, edit home.lane(rank)))
  }

  edits
}

// Copies one worker's blocks to their offsets in its lane. It returns whether any word wasn't zero.
simd fn Nursery.copy_lane(self, rank: Size, edit lane: [Int]) -> Bool {
  claim if @is_valid() { result or @is_zero(rank) }
  claim if @is_valid() { @has_copied(rank, lane, old lane, SpecMap()) }

  words = @region.lane(rank)[..@used]
  var bits = 0
  for position, word in words {
    invariant if bits == 0 {
      every earlier in 0..position { words[earlier] == 0 }
    }

    bits |= word
  }

  if bits == 0 {
    for offset, slot in @slots_by_offset {
      invariant if @is_valid() { @has_copied(rank, lane, old lane, _rest) }

      write_zeros(edit lane[offset..offset + slot.size])
    }

    return false
  }

  for offset, slot in @slots_by_offset {
    invariant if @is_valid() { @has_copied(rank, lane, old lane, _rest) }

    lane[offset..offset + slot.size].copy_from(words[slot.start..slot.start + slot.size])
  }

  true
}

// Stores that miss the cache wait for each other, but prefetches don't, so each line gets one
// first.
pub inline fn write_zeros(edit words: [Int]) {
  claim every word in words { word == 0 }

  words.prefetch(words.size - 1)
  if words.size == 1 {
    words[0] = 0
  } else if words.size < line_words {
    words.fill(0)
  } else {
    last = words.size - line_words
    var start: Size = 0
    while start < last {
      words.prefetch(start)
      for k in 0..line_words { words[start + k] = 0 }
      start += line_words
    }

    words.prefetch(last)
    for k in 0..line_words { words[last + k] = 0 }
  }
}

fn Nursery.wipe_lane(edit self, rank: Size) {
  claim if (old self).is_valid() { @is_valid() and @is_zero(rank) }
  claim @region.lane_count == old @region.lane_count and @region.lane_size == old @region.lane_size
  claim every other in 0..@region.lane_count {
    every position in 0..@region.lane_size {
      other == rank or @region.word(other, position) == (old @region).word(other, position)
    }
  }

  @region.lane(rank)[..@used].fill(0)
}

// Forgets every block, and wipes the lanes that were edited.
fn Nursery.clear(edit self, was_edited: fn(Size) -> Bool) {
  spec is_told_right = (old self).is_valid()
    and every rank in 0..old @region.lane_count { was_edited(rank) or (old self).is_zero(rank) }

  claim @slots_by_offset.is_empty()
  claim if is_told_right { @is_clear() }

  for rank in 0..@region.lane_count {
    invariant if is_told_right {
      @is_valid() and every other in 0..@region.lane_count {
        @is_zero(other) or (rank <= other and was_edited(other))
      }
    }

    if was_edited(rank) { @wipe_lane(rank) }
  }

  @slots_by_offset.clear()
  @used = 0
}

// The definitions below are only for claims.

pub spec fn are_apart(first: Int, first_size: Int, second: Int, second_size: Int) -> Bool {
  first + first_size <= second or second + second_size <= first
}

// Whether the slots are apart, and the words that new blocks will be given are zeros.
pub spec fn Nursery.is_valid(self) -> Bool {
  @used <= @region.lane_size
    and (every _, slot in @slots_by_offset { slot.size >= 1 and slot.start + slot.size <= @used })
    and (every first, a in @slots_by_offset {
      every second, b in @slots_by_offset {
        first == second or are_apart(a.start, a.size, b.start, b.size)
      }
    })
    and every rank in 0..@region.lane_count {
      every position in @used..@region.lane_size { @region.word(rank, position) == 0 }
    }
}

// Whether it has no blocks, and every word is zero.
pub spec fn Nursery.is_clear(self) -> Bool {
  @used == 0 and @slots_by_offset.is_empty() and @is_valid()
}

// The size of the block at `offset`, if it's here.
pub spec fn Nursery.size_at(self, offset: Int) -> Int? { @slots_by_offset.get(offset)?.size }

// Whether it's valid, with a lane for each of `home`'s, and only zeros in any others.
pub spec fn Nursery.serves(self, home: Region) -> Bool {
  @is_valid()
    and (@used == 0 or home.lane_count <= @region.lane_count)
    and every rank in home.lane_count..@region.lane_count { @is_zero(rank) }
}

spec fn Nursery.is_zero(self, rank: Int) -> Bool {
  every position in 0..@region.lane_size { @region.word(rank, position) == 0 }
}

// Whether the `size` words at `offset` are exactly one of the blocks here, or touch none of them.
pub spec fn Nursery.is_whole(self, offset: Int, size: Int) -> Bool {
  every other, slot in @slots_by_offset {
    if other == offset { slot.size == size } else { are_apart(offset, size, other, slot.size) }
  }
}

spec fn Nursery.own_word(self, offset: Int, rank: Int, index: Int) -> Int? {
  slot = @slots_by_offset.get(offset) else return none
  @region.word(rank, slot.start + index)
}

// Whether `lane` is what moving every block out would make of one of `home`'s lanes.
pub spec fn Nursery.fills(self, home: Region, rank: Size, lane: [Int]) -> Bool {
  rank < home.lane_count and @has_copied(rank, lane, home.lane(rank), SpecMap())
}

// Whether `lane` has one worker's copy of each block, apart from those in `rest`, and otherwise is
// as it `was`.
spec fn Nursery.has_copied(
  self,
  rank: Int,
  lane: [Int],
  was: [Int],
  rest: SpecMap<Size, Slot>,
) -> Bool {
  lane.size == was.size and every offset in 0..lane.size {
    every size in 0..=lane.size - offset {
      if @is_whole(offset, size) and not rest.has(offset) {
        every index in 0..size {
          lane[offset + index] == (@own_word(offset, rank, index) else was[offset + index])
        }
      }
    }
  }
}

// A word of one lane's copy of the block at `offset`, whether that's here or in `home`.
pub spec fn Nursery.word(self, home: Region, offset: Int, rank: Int, index: Int) -> Int {
  @own_word(offset, rank, index) else home.word(rank, offset + index)
}

// Whether each copy of the block at `offset` has the words that it had.
pub spec fn Nursery.keeps(self, home: Region, was: Nursery, was_home: Region, offset: Int) -> Bool {
  every size: Int {
    if was.is_whole(offset, size) and 0 <= offset and offset + size <= was_home.lane_size {
      every rank in 0..was_home.lane_count {
        every index in 0..size {
          @word(home, offset, rank, index) == was.word(was_home, offset, rank, index)
        }
      }
    }
  }
}
