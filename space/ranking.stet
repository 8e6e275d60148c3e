// Finds the fullest chunk that fits a request, from the chunks' hints alone.
//
// Chunks are grouped by their largest gap, and each group is a binary heap with its fullest chunk
// on top. A search only reads the tops of groups that fit, so it takes no longer when there are
// thousands of chunks that are nearly full or too fragmented.

part proofs/ranking

import ./hint { Hint, is_fullest_that_fits }

// A chunk, as it stands in a heap.
type Node { free_words: Size, chunk: Size }

// Where a chunk's node is. A full chunk has a gap of 0, and no node.
type Place { gap: Size = 0, position: Size = 0 }

pub type Ranking {
  heaps_by_gap: List<List<Node>>,
  // A bit for each heap, which is set unless that's empty.
  gaps_in_use: List<u64>,
  places_by_chunk: List<Place> = [],
  insertions_since_trim: Size = 0,
}
  claim @is_valid()

pub fn Ranking.new(unit_words: Size) -> Ranking {
  claim every chunk: Size { result.hint(chunk).gap == 0 }

  Ranking {
    heaps_by_gap: List.filled(unit_words + 1, List<Node>()),
    gaps_in_use: List.filled(unit_words / 64 + 1, u64(0)),
  }
}

// Returns the chunk with the fewest free words, of those that have a gap of at least `size`. A tie
// goes to the lowest number.
pub fn Ranking.fullest_that_fits(self, size: Size) -> Size? {
  require size >= 1
  claim is_fullest_that_fits(result, size, chunk => @hint(chunk))

  var best: Node? = none, mask = u64.max_value() <<% (size % 64)
  for index in size / 64..@gaps_in_use.size {
    invariant @is_best_so_far(best, size, index * 64)

    var bits = @gaps_in_use[index] & mask
    mask = u64.max_value()
    spec var next = max(index * 64, size)
    while bits != 0 {
      invariant size <= next and index * 64 <= next <= index * 64 + 64
      invariant @is_best_so_far(best, size, next)
      invariant every k in 0..64 {
        has_bit(bits, k) == (index * 64 + k >= next and has_bit(@gaps_in_use[index], k))
      }

      gap = index * 64 + bits.trailing_zeros()
      bits &= bits - 1
      prove @is_best_so_far(best, size, gap)
      spec next = gap + 1

      // A chunk has at least as many free words as its gap, so no later group has a fuller one.
      if best is some(node) and node.free_words < gap { return node.chunk }
      top = @heaps_by_gap[gap][0]
      proof top_is_fullest(@heaps_by_gap[gap])
      if not (best is some(node) and node.outranks(top)) { best = top }
    }
  }

  best?.chunk
}

// Records a chunk's hints, whether it's new or has changed.
pub fn Ranking.update(edit self, chunk: Size, free_words: Size, gap: Size) {
  require gap <= free_words
  claim @hint(chunk) == Hint.new(free_words, gap)
  claim every other: Size { other == chunk or @hint(other) == (old self).hint(other) }

  if chunk >= @places_by_chunk.size { @places_by_chunk.grow_to(chunk + 1, Place {}) }
  place = @places_by_chunk[chunk]
  node = Node { free_words, chunk }
  if place.gap != gap {
    if place.gap > 0 { @remove(chunk) }
    if gap > 0 { @insert(gap, node) }
  } else if gap > 0 {
    @reorder(place, node)
  }
}

fn Node.outranks(self, other: Node) -> Bool {
  (@free_words, @chunk) < (other.free_words, other.chunk)
}

fn Ranking.reorder(edit self, place: Place, node: Node) {
  proved require @places_by_chunk.get(node.chunk) == place
  proved require 1 <= place.gap <= node.free_words
  claim @hint(node.chunk) == Hint.new(node.free_words, place.gap)
  claim every other: Size {
    other == node.chunk or @hint(other) == (old self).hint(other)
  }

  sift(edit @heaps_by_gap[place.gap], edit @places_by_chunk, place, node)
}

fn Ranking.insert(edit self, gap: Size, node: Node) {
  proved require @places_by_chunk.get(node.chunk)?.gap == 0
  proved require 1 <= gap <= node.free_words
  claim @hint(node.chunk) == Hint.new(node.free_words, gap)
  claim every other: Size {
    other == node.chunk or @hint(other) == (old self).hint(other)
  }

  @trim_if_due()
  position = @heaps_by_gap[gap].size
  @heaps_by_gap[gap].push(node)
  @gaps_in_use[gap / 64] |= u64(1) << (gap % 64)
  sift(edit @heaps_by_gap[gap], edit @places_by_chunk, Place { gap, position }, node)
}

// A heap keeps the room that it once needed, so as chunks move from gap to gap, every heap could
// end up with room for all of them, which would break the limit on memory in sizing.stet. The heaps
// are trimmed so seldom that it adds little to each insertion.
fn Ranking.trim_if_due(edit self) {
  claim identical(self, Ranking { ..old self, insertions_since_trim: @insertions_since_trim })

  @insertions_since_trim += 1
  if @insertions_since_trim < @heaps_by_gap.size + @places_by_chunk.size { return }
  @insertions_since_trim = 0
  for edit heap in @heaps_by_gap { heap.shrink_to_fit() }
}

fn Ranking.remove(edit self, chunk: Size) {
  proved require @places_by_chunk.get(chunk) is some(now) and now.gap > 0
  claim @places_by_chunk.get(chunk)?.gap == 0
  claim every other: Size { other == chunk or @hint(other) == (old self).hint(other) }

  place = replace(edit @places_by_chunk[chunk], Place {})
  last = @heaps_by_gap[place.gap].pop() else panic("a chunk with a gap is in that gap's heap")
  remaining = @heaps_by_gap[place.gap].size
  if remaining == 0 {
    @gaps_in_use[place.gap / 64] &= ~(u64(1) << (place.gap % 64))
  }

  if place.position < remaining {
    sift(edit @heaps_by_gap[place.gap], edit @places_by_chunk, place, last)
  }
}

// Overwrites the node at `place`, and moves the new one up or down its heap to where it belongs.
fn sift(edit heap: [Node], edit places: [Place], place: Place, node: Node) {
  proved require has_hole(heap, places, place, node.chunk)
  claim is_heap(heap, places, place.gap)
  claim places[node.chunk].gap == place.gap and heap.get(places[node.chunk].position) == node
  claim keeps_others(heap, places, old heap, old places, place.gap, node.chunk)

  var position = place.position
  while next_position(heap, position, node) is some(next) {
    invariant has_hole(heap, places, Place { ..place, position }, node.chunk)

    heap[position] = heap[next]
    places[heap[position].chunk].position = position
    position = next
  }

  heap[position] = node
  places[node.chunk] = Place { ..place, position }
}

// Returns the parent or child that `node` would be out of order with if it stood at `position`.
fn next_position(heap: [Node], position: Size, node: Node) -> Size? {
  parent = (position - 1) / 2
  if position > 0 and node.outranks(heap[parent]) { return parent }

  var child = 2 * position + 1
  if child + 1 < heap.size { child += Int(heap[child + 1].outranks(heap[child])) }
  if child < heap.size and heap[child].outranks(node) { child } else { none }
}

// The definitions below are only for claims.

pub spec fn Ranking.hint(self, chunk: Size) -> Hint {
  place = @places_by_chunk.get(chunk) else Place {}
  Hint.new(@heaps_by_gap.get(place.gap)?.get(place.position)?.free_words else 0, place.gap)
}

spec fn Ranking.is_valid(self) -> Bool {
  1 <= @heaps_by_gap.size <= 64 * @gaps_in_use.size
    and @heaps_by_gap[0].is_empty()
    and (every place in @places_by_chunk { place.gap < @heaps_by_gap.size })
    and (every gap in 1..@heaps_by_gap.size { is_heap(@heaps_by_gap[gap], @places_by_chunk, gap) })
    and (every chunk, place in @places_by_chunk {
      place.gap == 0 or @hint(chunk).free_words >= place.gap
    })
    and every gap, heap in @heaps_by_gap {
      has_bit(@gaps_in_use[gap / 64], gap % 64) == (heap.size > 0)
    }
}

spec fn is_in_order(first: Node, second: Node) -> Bool {
  first.free_words < second.free_words
    or (first.free_words == second.free_words and first.chunk <= second.chunk)
}

// Whether a heap is in order, and has just the chunks whose places say so.
spec fn is_heap(heap: [Node], places: [Place], gap: Size) -> Bool {
  (every position, node in heap {
    places.get(node.chunk) is some(place) and place.gap == gap and place.position == position
  })
    and (every chunk, place in places {
      place.gap != gap or heap.get(place.position)?.chunk == chunk
    })
    and every child in 1..heap.size { is_in_order(heap[(child - 1) / 2], heap[child]) }
}

// Whether it would be a heap, but that `moving` has no node, and the one at `hole` doesn't count.
spec fn has_hole(heap: [Node], places: [Place], hole: Place, moving: Size) -> Bool {
  hole.position < heap.size
    and moving < places.size
    and (every position, node in heap {
      position == hole.position
        or (node.chunk != moving
          and places.get(node.chunk) is some(place)
          and place.gap == hole.gap
          and place.position == position)
    })
    and (every chunk, place in places {
      chunk == moving
        or place.gap != hole.gap
        or (place.position != hole.position and heap.get(place.position)?.chunk == chunk)
    })
    and every child in 1..heap.size {
      parent = (child - 1) / 2
      if parent == hole.position {
        parent == 0 or is_in_order(heap[(parent - 1) / 2], heap[child])
      } else {
        child == hole.position or is_in_order(heap[parent], heap[child])
      }
    }
}

// Whether every chunk but `moving` is in the same heap as it was, with the same node.
spec fn keeps_others(
  heap: [Node],
  places: [Place],
  was_heap: [Node],
  was_places: [Place],
  gap: Size,
  moving: Size,
) -> Bool {
  places.size == was_places.size and every chunk, place in places {
    was = was_places[chunk]
    chunk == moving
      or if was.gap != gap {
        place == was
      } else {
        place.gap == gap and heap.get(place.position) == was_heap.get(was.position)
      }
  }
}

// Whether `best` is the fullest of the chunks whose gaps are in `size..end`.
spec fn Ranking.is_best_so_far(self, best: Node?, size: Size, end: Int) -> Bool {
  (best is none
      or (best is some(node)
        and @hint(node.chunk).gap >= size
        and @hint(node.chunk).free_words == node.free_words))
    and every chunk, place in @places_by_chunk {
      not (size <= place.gap < end)
        or (best is some(node)
          and (node.free_words < @hint(chunk).free_words
            or (node.free_words == @hint(chunk).free_words and node.chunk <= chunk)))
    }
}
