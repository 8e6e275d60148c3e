// Decides each block's offset. It never touches a copy, and knows nothing of workers. Chunk n has
// the offsets from n * unit_words up to the next chunk's.

import ./chunk { Chunk }
import ./ranking { Ranking }
import ./shortlist { Shortlist }

pub type UnitWords = Size where it >= 1

pub type Space {
  pub readonly unit_words: UnitWords,
  pub readonly chunks: List<Chunk> = [],
  finder: Finder,
}
  claim every chunk in @chunks {
    every word: Int {
      if chunk.map.is_free(word) { word < @unit_words }
    }
  }

// Both find the same chunk. A space changes to a Ranking when it outgrows a Shortlist.
type Finder = few(Shortlist) | many(Ranking)

pub fn Space.new(unit_words: UnitWords) -> Space {
  claim result.unit_words == unit_words and result.chunks.is_empty()

  Space { unit_words, finder: :few(Shortlist.new()) }
}

// The number of offsets, whether they're used or free.
pub fn Space.size(self) -> Size { @chunks.size * @unit_words }

pub fn Space.add_chunk(edit self) {
  claim @chunks.size == old @chunks.size + 1
  claim every offset: Int {
    @is_free(offset) == ((old self).is_free(offset) or (old self).end() <= offset < @end())
  }

  is_outgrown = @chunks.size == shortlist.max_chunks or @unit_words > shortlist.max_unit_words
  if @finder is :few(_) and is_outgrown {
    @finder = :many(Ranking.new(@unit_words))
    for number in 0..@chunks.size { @rank(number) }
  }

  @chunks.push(Chunk.new(@unit_words))
  @rank(@chunks.size - 1)
}

// Reserves `size` words in the fullest chunk that fits them, or returns none if no chunk does.
pub fn Space.reserve(edit self, size: Size) -> Size? {
  require size >= 1
  claim @chunks.size == old @chunks.size
  claim if result is some(start) {
    start + size <= @end() and every offset in start..start + size { (old self).is_free(offset) }
  }

  claim every offset: Int {
    is_taken = result is some(start) and start <= offset < start + size
    @is_free(offset) == ((old self).is_free(offset) and not is_taken)
  }

  number = try match edit @finder {
    :few(list) => list.fullest_that_fits(size)
    :many(heaps) => heaps.fullest_that_fits(size)
  }

  start = @chunks[number].reserve(size)
  @rank(number)
  number * @unit_words + start
}

pub fn Space.release(edit self, offset: Size, size: Size) {
  require offset % @unit_words + size <= @unit_words
  claim @chunks.size == old @chunks.size
  claim every other: Int {
    @is_free(other) == ((old self).is_free(other) or offset <= other < offset + size)
  }

  number = offset / @unit_words

  // allow(slow-guard): it tests 64 words at a time, and stops a bad handle from spoiling the map.
  @chunks[number].release(offset % @unit_words, size)
  @rank(number)
}

inline fn Space.rank(edit self, number: Size) {
  (free_words, gap) = (@chunks[number].free_words, @chunks[number].largest_gap)
  match edit @finder {
    :few(list) => list.update(number, free_words, gap)
    :many(heaps) => heaps.update(number, free_words, gap)
  }
}

// The definitions below are only for claims.

pub spec fn Space.end(self) -> Int { @chunks.size * @unit_words }

pub spec fn Space.is_free(self, offset: Int) -> Bool {
  offset >= 0
    and @chunks.get(offset / @unit_words) is some(chunk)
    and chunk.map.is_free(offset % @unit_words)
}
