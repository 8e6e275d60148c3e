test "no cache line has words of two lanes, however the region is aligned" {
  var region = Region.new(3, each(1, 7, 16, 33))
  for rank in 0..3 { region.lane(rank).fill(rank + 1) }

  line_bytes = each(64, 128)
  for base in 0..line_bytes by 8 {
    var owners = Map<Int, Int>()
    for index, owner in region.words {
      if owner != 0 {
        expect owners.get_or_insert((base + 8 * index) / line_bytes, owner) == owner
      }
    }
  }
}

test "words keep their offsets when the lanes are widened" {
  var region = Region.new(2, 3)
  region.write_to_all(1, [7, 8])
  region.lane(1)[0] = 9
  region.widen(5)
  expect region.lane(0) == [0, 7, 8, 0, 0] and region.lane(1) == [9, 7, 8, 0, 0]
}

test "a thread is lent the whole of its lane, and none of the padding" {
  var lent = Region.new(3, 5), expected = Region.new(3, 5)
  _ = lent.map_lanes((rank, edit lane) => lane.fill(rank + 1))
  for rank in 0..3 { expected.lane(rank).fill(rank + 1) }
  expect lent.words == expected.words
}

test "lanes that are widened many times over keep their words, and the rest are zeros" {
  var region = Region.new(3, 2)
  for rank in 0..3 { region.lane(rank).fill(rank + 1) }
  region.widen(200_000)
  for rank in 0..3 {
    expect region.lane(rank)[..2] == [rank + 1; 2]
    expect region.lane(rank)[2..].all(word => word == 0)
  }
}
