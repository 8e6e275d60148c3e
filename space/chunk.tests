import random
import ./plain { PlainChunk }

test "one block can take a whole unit, and give it back" {
  unit_words = each(1, 63, 64, 65, 128, 1000)
  var chunk = Chunk.new(unit_words)
  expect chunk.reserve(unit_words) == 0
  expect chunk.free_words == 0 and chunk.largest_gap == 0
  chunk.release(0, unit_words)
  expect chunk == Chunk.new(unit_words)
}

test "a released block joins the gaps on both sides of it" {
  var chunk = Chunk.new(200)
  for size in [1, 70, 3, 70, 56] { _ = chunk.reserve(size) }
  chunk.release(1, 70)
  chunk.release(74, 70)
  expect chunk.largest_gap == 70
  chunk.release(71, 3)
  expect chunk.largest_gap == 143
  expect chunk.reserve(143) == 1
}

// The longest of these cross a group of hints, and a group of groups.
test "a released block joins gaps of any length, wherever they start" {
  (kept, gap) = (each(1, 63, 64), each(1, 63, 64, 65, 128, 5000, 270_000))
  var chunk = Chunk.new(kept + 2 * gap + 2)
  for size in [kept, gap, 1, gap, 1] { _ = chunk.reserve(size) }
  chunk.release(kept, gap)
  chunk.release(kept + gap + 1, gap)
  expect chunk.largest_gap == gap
  chunk.release(kept + gap, 1)
  expect chunk.largest_gap == 2 * gap + 1
  expect chunk.reserve(2 * gap + 1) == kept and chunk.largest_gap == 0
}

test "the map and its hints agree with a plain list of flags" (seed: u32, size: u8, most: u8) {
  unit_words = Int(size) + 1
  var rng = random.new(seed), blocks = List<(Int, Int)>()
  var chunk = Chunk.new(unit_words), model = PlainChunk.new(unit_words)
  for _ in 0..150 {
    if chunk.largest_gap > 0 and (blocks.is_empty() or rng.chance(0.6)) {
      wanted = rng.between(1, min(chunk.largest_gap, Int(most) + 1))
      start = chunk.reserve(wanted)
      expect model.reserve(wanted) == start
      blocks.push((start, wanted))
    } else {
      (start, held) = blocks.swap_remove(rng.below(blocks.size))
      chunk.release(start, held)
      model.release(start, held)
    }

    expect chunk.free_words == model.free_words()
    expect chunk.largest_gap == model.largest_gap()
  }
}
