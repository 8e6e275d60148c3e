// Decides each block's offset. It never touches a copy, and knows nothing of workers. Chunk n has
// the offsets from n * unit_words up to the next chunk's.

part proofs/space

import ./chunk { Chunk }
import ./hint { Hint, is_fullest_that_fits }
import ./ranking { Ranking }
import ./roster { Roster }
import ./shortlist { Shortlist }

pub type UnitWords = Size where it >= 1

pub type Space {
  pub readonly unit_words: UnitWords,
  pub readonly chunks: List<Chunk> = [],
  finder: Finder,
}
  claim every chunk in @chunks {
    every word: Int {
      if chunk.map.is_free(word) { word < @unit_words }
    }
  }
  claim every number: Size { @finder.hint(number) == @hint(number) }

// All of these find the same chunk. A space changes to a Ranking when it outgrows a Shortlist.
type Finder = few(Shortlist) | many(Ranking) | large(Roster)

pub fn Space.new(unit_words: UnitWords) -> Space {
  claim result.unit_words == unit_words and result.chunks.is_empty()

  is_large = unit_words > shortlist.max_unit_words
  Space { unit_words, finder: if is_large { :large(Roster.new()) } else { :few(Shortlist.new()) } }
}

// The number of offsets, whether they're used or free.
pub fn Space.size(self) -> Size { @chunks.size * @unit_words }

pub fn Space.add_chunk(edit self) {
  claim @chunks.size == old @chunks.size + 1
  claim every number in 0..old @chunks.size { identical(@chunks[number], (old @chunks)[number]) }
  claim @chunks[old @chunks.size].map.gap_at(0) == @unit_words
  claim every offset: Int {
    @is_free(offset) == ((old self).is_free(offset) or (old self).end() <= offset < @end())
  }

  if @finder is :few(_) and @chunks.size == shortlist.max_chunks {
    var finder = Finder.many(Ranking.new(@unit_words))
    for number, chunk in @chunks {
      invariant every other: Size {
        finder.hint(other) == if other < number { @hint(other) } else { Hint.new(0, 0) }
      }

      finder.update(number, chunk)
    }

    @finder = finder
  }

  chunk = Chunk.new(@unit_words)
  @finder.update(@chunks.size, chunk)
  @chunks.push(chunk)
}

// Reserves `size` words in the fullest chunk that fits them, or returns none if no chunk does.
pub fn Space.reserve(edit self, size: Size) -> Size? {
  require size >= 1
  claim (result is none) == (old self).is_full_for(size)
  claim if result is some(offset) { (old self).is_place_for(size, offset) }
  claim result is not none or identical(@chunks, old @chunks)
  claim @chunks.size == old @chunks.size
  claim if result is some(start) {
    start + size <= @end() and every offset in start..start + size { (old self).is_free(offset) }
  }

  claim every offset: Int {
    is_taken = result is some(start) and start <= offset < start + size
    @is_free(offset) == ((old self).is_free(offset) and not is_taken)
  }

  number = try @finder.fullest_that_fits(size)
  start = @chunks[number].reserve(size)
  @finder.update(number, @chunks[number])

  // Without these steps it's a long search, which an importer's release would have to repeat.
  prove start + size <= @unit_words
  proof offsets_of_chunk(number, @unit_words)
  number * @unit_words + start
}

pub fn Space.release(edit self, offset: Size, size: Size) {
  require offset % @unit_words + size <= @unit_words
  claim @chunks.size == old @chunks.size
  claim every other: Int {
    @is_free(other) == ((old self).is_free(other) or offset <= other < offset + size)
  }

  number = offset / @unit_words

  // This shortens the search too.
  proof offsets_of_chunk(number, @unit_words)

  // allow(slow-guard): it tests 64 words at a time, and stops a bad handle from spoiling the map.
  @chunks[number].release(offset % @unit_words, size)
  @finder.update(number, @chunks[number])
}

inline fn Finder.fullest_that_fits(edit self, size: Size) -> Size? {
  require size >= 1
  claim is_fullest_that_fits(result, size, number => @hint(number))
  claim every number: Size { @hint(number) == (old self).hint(number) }

  match edit self {
    :few(list) => list.fullest_that_fits(size)
    :many(heaps) => heaps.fullest_that_fits(size)
    :large(list) => list.fullest_that_fits(size)
  }
}

inline fn Finder.update(edit self, number: Size, chunk: Chunk) {
  claim @hint(number) == Hint.new(chunk.free_words, chunk.largest_gap)
  claim every other: Size { other == number or @hint(other) == (old self).hint(other) }

  match edit self {
    :few(list) => list.update(number, chunk.free_words, chunk.largest_gap)
    :many(heaps) => heaps.update(number, chunk.free_words, chunk.largest_gap)
    :large(list) => list.update(number, chunk.free_words, chunk.largest_gap)
  }
}

// The definitions below are only for claims.

pub spec fn Space.end(self) -> Int { @chunks.size * @unit_words }

pub spec fn Space.is_free(self, offset: Int) -> Bool {
  offset >= 0
    and @chunks.get(offset / @unit_words) is some(chunk)
    and chunk.map.is_free(offset % @unit_words)
}

// Whether no chunk has a gap of `size` words.
pub spec fn Space.is_full_for(self, size: Size) -> Bool {
  every chunk in @chunks { chunk.largest_gap < size }
}

// Whether `offset` is the start of the first gap that holds `size` words, in the fullest chunk that
// has one.
pub spec fn Space.is_place_for(self, size: Size, offset: Size) -> Bool {
  (number, start) = (offset / @unit_words, offset % @unit_words)
  @chunks.get(number) is some(chunk)
    and is_fullest_that_fits(Size(number), size, other => @hint(other))
    and chunk.map.gap_at(start) >= size
    and every earlier in 0..start { chunk.map.gap_at(earlier) < size }
}

spec fn Space.hint(self, number: Size) -> Hint {
  chunk = @chunks.get(number) else return Hint.new(0, 0)
  Hint.new(chunk.free_words, chunk.largest_gap)
}

spec fn Finder.hint(self, number: Size) -> Hint {
  match self {
    :few(list) => list.hint(number)
    :many(heaps) => heaps.hint(number)
    :large(list) => list.hint(number)
  }
}
