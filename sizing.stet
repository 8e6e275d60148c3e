// When a pool's memory grows and shrinks, and by how much.
//
// Together with `Ranking.trim_if_due`, these rules keep what a pool asks for within three times
// what it holds, as README.md promises. A memory limit counts spare room, and it counts both the
// old list and the new one while the words are moved. As multiples of the workers' copies, the
// worst cases are about:
//
//     1.13 = 9/8              for lanes that have just been widened
//     1.69 = 9/8 * 3/2        for the region, once workers have retired
//     2.39 = 9/8 * (1 + 9/8)  for the region, while it moves to a larger list
//     0.42 = 9/8 * 1/4 * 3/2  for the nursery, on top of any of those
//
// So there's little to spare. Larger fractions can break the promise, and smaller ones move the
// copies more often. None of this is proved. test/memory.stet measures hundreds of pools, but can
// miss a worst case, so work these out again after any change.

// Returns how many chunks the lanes should have room for, once all `chunks` of them are in use.
// `freed_words` is how many words have been freed since the lanes were last widened.
//
// Growing by a fraction keeps the cost of moving the lanes in proportion to the pool's other work.
// Where blocks come and go there's more of that, which pays for smaller steps.
pub inline fn widened_chunk_count(chunks: Size, lane_size: Size, freed_words: Size) -> Int {
  has_turnover = freed_words >= lane_size / 8
  step = if has_turnover { chunks / 32 } else { chunks / 8 }
  chunks + max(step, 1)
}

// Returns how much room to ask for when the region outgrows its list. Left to itself the list would
// double, and moving it would then take all that the pool is allowed.
pub inline fn grown_capacity(size: Size) -> Int { size + size / 8 }

// Whether a region of `size` words should give its spare room back. If it never did, it would keep
// every retired worker's lane. Room for one more lane is always allowed, or replacing a worker in a
// small pool would move every copy each time.
pub inline fn is_region_oversized(capacity: Size, size: Size, stride: Int) -> Bool {
  capacity > size + size / 2 + stride
}

// Returns the most words that each of the nursery's lanes may have, beside lanes of `lane_size`. A
// fixed size could be many times what a small pool holds.
pub inline fn nursery_share(lane_size: Size) -> Size { lane_size / 4 }

// Whether the nursery should be given back, as it would otherwise keep retired workers' lanes. A
// few spare ones save making it again whenever a worker is replaced.
pub inline fn is_nursery_oversized(lane_count: Size, worker_count: Size) -> Bool {
  lane_count > worker_count + worker_count / 2
}
