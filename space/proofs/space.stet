// How offsets are divided among the chunks. None of this is built.

part of space

// Says which offsets are a chunk's, and where in its unit they are, without dividing.
proof fn offsets_of_chunk(number: Size, unit_words: UnitWords) {
  spec first = number * unit_words

  claim every offset: Int {
    (offset >= 0 and offset / unit_words == number) == (first <= offset < first + unit_words)
  }

  claim every offset in first..first + unit_words { offset % unit_words == offset - first }
}
