import random
import ./plain { PlainSpace }

test "a request goes to the fullest chunk that fits it" {
  var space = Space.new(10)
  for _ in 0..3 { space.add_chunk() }
  expect [6, 8, 7].map(size => space.reserve(size)) == [0, 10, 20]
  expect [5, 3, 1, 2].map(size => space.reserve(size)) == [none, 27, 18, 6]
}

test "a block never spans two chunks" {
  var space = Space.new(64)
  for _ in 0..2 { space.add_chunk() }
  for _ in 0..4 { _ = space.reserve(32) }
  space.release(32, 32)
  space.release(64, 32)
  expect space.reserve(33) is none
}

test "the fullest chunk is still found once there are too many for a shortlist" {
  var space = Space.new(4)
  for number in 0..shortlist.max_chunks + 2 {
    space.add_chunk()
    expect space.reserve(if number == 700 { 3 } else { 4 }) == 4 * number
  }

  space.release(8, 4)
  expect space.finder is :many(_)
  expect [1, 1, 4].map(size => space.reserve(size)) == [2803, 8, none]
}

test "a unit may be too large for a shortlist" {
  unit_words = shortlist.max_unit_words + each(0, 1)
  var space = Space.new(unit_words)
  for _ in 0..2 { space.add_chunk() }
  expect [unit_words - 1, 2, 1].map(size => space.reserve(size)) == [0, unit_words, unit_words - 1]
}

// Small values of `most` put many chunks in one of a Ranking's groups, which makes its heap deep. A
// Shortlist remembers where a counter goes, so in the second pass half the requests are for one.
test "a shortlist and a ranking both agree with a search of every chunk" (seed: u32, most: u8) {
  for counter_share in [0.0, 0.5] {
    var list = Shortlist.new(), heaps = Ranking.new(256)
    var rng = random.new(seed), hints = List.filled(50, (0, 0))
    for _ in 0..300 {
      size = if rng.chance(counter_share) { 1 } else { rng.between(1, Int(most) + 1) }
      var expected: Int? = none, fewest = 257
      for chunk, (free_words, gap) in hints {
        if gap >= size and free_words < fewest { (expected, fewest) = (chunk, free_words) }
      }

      expect list.fullest_that_fits(size) == expected
      expect heaps.fullest_that_fits(size) == expected

      // Changing the winner would show if it were remembered for too long, and it brings the rest
      // of its heap to the top, where a mistake would show.
      changed = if expected is some(winner) and rng.chance(0.4) { winner } else { rng.below(50) }
      gap = rng.between(0, most)
      free_words = if gap == 0 { 0 } else { rng.between(gap, min(gap + 40, 256)) }
      hints[changed] = (free_words, gap)
      list.update(changed, free_words, gap)
      heaps.update(changed, free_words, gap)
    }
  }
}

test "it picks the same offsets as the plain allocator" (seed: u32, size: u8, most: u8) {
  unit_words = Int(size) % 140 + 1
  var rng = random.new(seed), blocks = List<(Int, Int)>()
  var space = Space.new(unit_words), model = PlainSpace { unit_words }
  space.finder = each(space.finder, :many(Ranking.new(unit_words)), :large(Roster.new()))
  for _ in 0..100 {
    if not blocks.is_empty() and rng.chance(0.4) {
      (offset, held) = blocks.swap_remove(rng.below(blocks.size))
      space.release(offset, held)
      model.release(offset, held)
      continue
    }

    wanted = rng.between(1, Int(most) % unit_words + 1)
    found = space.reserve(wanted)
    expect found == model.reserve(wanted)
    if found is some(offset) {
      blocks.push((offset, wanted))
    } else {
      space.add_chunk()
      model.add_chunk()
    }
  }
}
