// Finds the fullest chunk that fits a request, from the chunks' hints alone.
//
// Chunks are grouped by their largest gap, and each group is a binary heap with its fullest chunk
// on top. A search only reads the tops of groups that fit, so it takes no longer when there are
// thousands of chunks that are nearly full or too fragmented.

type Entry { free_words: Size, chunk: Size }

// Where a chunk's entry is. A full chunk has a gap of 0, and no entry.
type Place { gap: Size = 0, position: Size = 0 }

pub type Ranking {
  heaps_by_gap: List<List<Entry>>,
  // A bit for each heap, which is set unless that's empty.
  gaps_in_use: List<u64>,
  places_by_chunk: List<Place> = [],
}

pub fn Ranking.new(unit_words: Size) -> Ranking {
  Ranking {
    heaps_by_gap: List.filled(unit_words + 1, List<Entry>()),
    gaps_in_use: List.filled(unit_words / 64 + 1, u64(0)),
  }
}

// Returns the chunk with the fewest free words, of those that have a gap of at least `size`. A tie
// goes to the lowest number.
pub fn Ranking.fullest_that_fits(self, size: Size) -> Size? {
  var best: Entry? = none, mask = u64.max_value() <<% (size % 64)
  for index in size / 64..@gaps_in_use.size {
    var bits = @gaps_in_use[index] & mask
    mask = u64.max_value()
    while bits != 0 {
      gap = index * 64 + bits.trailing_zeros()
      bits &= bits - 1

      // A chunk has at least as many free words as its gap, so no later group has a fuller one.
      if best is some(entry) and entry.free_words < gap { return entry.chunk }
      top = @heaps_by_gap[gap][0]
      if not (best is some(entry) and entry.outranks(top)) { best = top }
    }
  }

  best?.chunk
}

// Records a chunk's hints, whether it's new or has changed.
pub fn Ranking.update(edit self, chunk: Size, free_words: Size, gap: Size) {
  require gap <= free_words

  if chunk >= @places_by_chunk.size { @places_by_chunk.grow_to(chunk + 1, Place {}) }
  place = @places_by_chunk[chunk]
  entry = Entry { free_words, chunk }
  if place.gap != gap {
    if place.gap > 0 { @remove(chunk) }
    if gap > 0 { @insert(gap, entry) }
  } else if gap > 0 {
    @sift(place, entry)
  }
}

fn Entry.outranks(self, other: Entry) -> Bool {
  (@free_words, @chunk) < (other.free_words, other.chunk)
}

fn Ranking.insert(edit self, gap: Size, entry: Entry) {
  position = @heaps_by_gap[gap].size
  @heaps_by_gap[gap].push(entry)
  @gaps_in_use[gap / 64] |= u64(1) << (gap % 64)
  @sift(Place { gap, position }, entry)
}

fn Ranking.remove(edit self, chunk: Size) {
  place = replace(edit @places_by_chunk[chunk], Place {})
  last = @heaps_by_gap[place.gap].pop() else panic("a chunk with a gap is in that gap's heap")
  remaining = @heaps_by_gap[place.gap].size
  if remaining == 0 {
    @gaps_in_use[place.gap / 64] &= ~(u64(1) << (place.gap % 64))
  }

  if place.position < remaining { @sift(place, last) }
}

// Overwrites the entry at `place`, and moves the new one up or down its heap to where it belongs.
fn Ranking.sift(edit self, place: Place, entry: Entry) {
  edit heap = @heaps_by_gap[place.gap]
  var position = place.position
  while next_position(heap, position, entry) is some(next) {
    heap[position] = heap[next]
    @places_by_chunk[heap[position].chunk].position = position
    position = next
  }

  heap[position] = entry
  @places_by_chunk[entry.chunk] = Place { ..place, position }
}

// Returns the parent or child that `entry` would be out of order with if it stood at `position`.
fn next_position(heap: [Entry], position: Size, entry: Entry) -> Size? {
  parent = (position - 1) / 2
  if position > 0 and entry.outranks(heap[parent]) { return parent }

  var child = 2 * position + 1
  if child + 1 < heap.size { child += Int(heap[child + 1].outranks(heap[child])) }
  if child < heap.size and heap[child].outranks(entry) { child } else { none }
}
