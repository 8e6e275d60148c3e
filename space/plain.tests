// The slow and obvious version of the allocator, which the tests compare it with.

pub data PlainChunk { is_used: List<Bool> }

pub fn PlainChunk.new(unit_words: Size) -> PlainChunk {
  PlainChunk { is_used: List.filled(unit_words, false) }
}

pub fn PlainChunk.free_words(self) -> Int { @is_used.count(is_used => not is_used) }

pub fn PlainChunk.largest_gap(self) -> Int {
  var largest = 0, run = 0
  for is_used in @is_used {
    run = if is_used { 0 } else { run + 1 }
    largest = max(largest, run)
  }

  largest
}

pub fn PlainChunk.reserve(edit self, size: Size) -> Int? {
  for start in 0..=@is_used.size - size {
    if not @is_used[start..start + size].has(true) {
      @is_used[start..start + size].fill(true)
      return start
    }
  }

  none
}

pub fn PlainChunk.release(edit self, start: Size, size: Size) {
  @is_used[start..start + size].fill(false)
}

pub data PlainSpace { unit_words: Size, chunks: List<PlainChunk> = [] }

pub fn PlainSpace.add_chunk(edit self) { @chunks.push(PlainChunk.new(@unit_words)) }

// Tries each chunk, from the fullest to the emptiest.
pub fn PlainSpace.reserve(edit self, size: Size) -> Int? {
  for (_, number) in List.filled_by(@chunks.size, n => (@chunks[n].free_words(), n)).sorted() {
    if @chunks[number].reserve(size) is some(start) { return number * @unit_words + start }
  }

  none
}

pub fn PlainSpace.release(edit self, offset: Size, size: Size) {
  @chunks[offset / @unit_words].release(offset % @unit_words, size)
}
