import random

// The counts are at the edges of one list, two and three.
test "it agrees with a search of every size" (seed: u32) {
  count = each(1, 64, 65, 4096, 4097, 5000)
  var rng = random.new(seed), peaks = Peaks.new(count), sizes = List.filled(count, 0)
  places = List.filled_by(4, _ => rng.below(count)) + [0, count - 1]
  for _ in 0..12 {
    (index, size) = (places[rng.below(places.size)], rng.below(4))
    peaks.set(index, size)
    sizes[index] = size
    (least, end) = (rng.between(1, 4), rng.below(count))
    expect peaks.largest() == sizes.max()
    expect peaks.first_at_least(least) == sizes.find_where(other => other >= least)
    expect peaks.last_positive(end) == sizes[..end].find_last_where(other => other > 0)
  }
}
