// Finds the fullest chunk that fits a request, by reading every chunk's hints in turn. It's for
// units that are too large for a Shortlist, and so large that memory only holds a few. A Ranking's
// time and memory would grow with the unit.

import ./hint { Hint, is_fullest_that_fits }

// How much room a chunk has.
type Room { free_words: Size = 0, gap: Size = 0 }

pub type Roster { rooms: List<Room> = [] }

pub fn Roster.new() -> Roster {
  claim every chunk: Size { result.hint(chunk).gap == 0 }

  Roster {}
}

// Returns the chunk with the fewest free words, of those that have a gap of at least `size`. A tie
// goes to the lowest number.
pub fn Roster.fullest_that_fits(self, size: Size) -> Size? {
  require size >= 1
  claim is_fullest_that_fits(result, size, chunk => @hint(chunk))

  var best: Size? = none
  for chunk, room in @rooms {
    if room.gap < size { continue }
    if not (best is some(other) and @rooms[other].free_words <= room.free_words) { best = chunk }
  }

  best
}

// Records a chunk's hints, whether it's new or has changed.
pub fn Roster.update(edit self, chunk: Size, free_words: Size, gap: Size) {
  claim @hint(chunk) == Hint.new(free_words, gap)
  claim every other: Size { other == chunk or @hint(other) == (old self).hint(other) }

  @rooms.grow_to(chunk + 1, Room {})
  @rooms[chunk] = Room { free_words, gap }
}

// This is only for claims.
pub spec fn Roster.hint(self, chunk: Size) -> Hint {
  room = @rooms.get(chunk) else Room {}
  Hint.new(room.free_words, room.gap)
}
