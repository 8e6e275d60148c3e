import random

// The plain version writes each new block straight into every lane.
test "it leaves the same words as writing them at once" (seed: u32, lanes: u8) {
  lane_count = Int(lanes) % 5 + 1
  var rng = random.new(seed), nursery = Nursery.new(), sizes_by_offset = Map<Size, Size>()
  var home = Region.new(lane_count, 160), plain = Region.new(lane_count, 160)
  for _ in 0..100 {
    offset = 20 * rng.below(8)
    size = sizes_by_offset.get(offset) else {
      wanted = rng.between(1, 20)
      expect nursery.admit(edit home, offset, wanted)
      plain.write_to_all(offset, List.filled(wanted, 0))
      sizes_by_offset[offset] = wanted
      continue
    }

    if rng.chance(0.4) {
      nursery.forget(offset)
      sizes_by_offset.swap_remove(offset)
      continue
    }

    (rank, index, word) = (rng.below(lane_count), rng.below(size), rng.between(-9, 9))
    plain.lane(rank)[offset + index] = word
    if nursery.find(offset) is some(start) {
      (try nursery.copy_of(offset, rank))[index] = word
      for fold in Fold.all {
        expect nursery.total(start + index, fold, lane_count)
          == plain.total(offset + index, fold, lane_count)
      }
    } else {
      home.lane(rank)[offset + index] = word
    }
  }

  _ = nursery.move_out_and_run(edit home, (_, _) => {})
  for offset, size in sizes_by_offset {
    for rank in 0..lane_count {
      expect home.lane(rank)[offset..offset + size] == plain.lane(rank)[offset..offset + size]
    }
  }
}

test "blocks are moved out when there are too many of them" {
  var home = Region.new(4, 8 * max_blocks), nursery = Nursery.new()
  home.write_to_all(0, List.filled(max_blocks, 7))
  for offset in 0..max_blocks { expect nursery.admit(edit home, offset, 1) }
  (try nursery.copy_of(0, 3))[0] = 5
  expect nursery.admit(edit home, max_blocks, 1)
  expect nursery.find(0) is none
  expect home.total(0, :sum, 4) == 5 and home.total(max_blocks - 1, :sum, 4) == 0
  expect nursery.find(max_blocks) == 0 and nursery.total(0, :sum, 4) == 0
}
