// A list of sizes that can be searched without reading all of it. Each group of 64 has its largest
// in a shorter list above, and so on up to a list of one group. A short list has nothing above it.

const group = 64

pub type Peaks { pub readonly sizes: List<Size>, above: Box<Peaks>? }
  claim (@above is none) == (@sizes.size <= group)
  claim if @above is some(above) { are_peaks(above.sizes, @sizes) }

// Returns a list of `count` zeros.
pub fn Peaks.new(count: Size) -> Peaks {
  decreases count
  claim result.sizes.size == count and every size in result.sizes { size == 0 }

  Peaks {
    sizes: List<Size>.filled(count, 0),
    above: if count > group { Box.of(Peaks.new(count.ceil_div(group))) } else { none },
  }
}

pub fn Peaks.set(edit self, index: Size, size: Size) {
  decreases @sizes.size
  claim @sizes == (old @sizes).with_item_at(index, size)

  @sizes[index] = size
  if edit @above is some(above) {
    first = index / group * group
    above.set(index / group, largest_of(@sizes[first..min(first + group, @sizes.size)]))
  }
}

pub fn Peaks.largest(self) -> Size {
  decreases @sizes.size
  claim every size in @sizes { size <= result }
  claim result == 0 or @sizes.has(result)

  if @above is some(above) { above.largest() } else { largest_of(@sizes) }
}

// Returns the index of the first size that's at least `least`, or none if there's no such size.
pub fn Peaks.first_at_least(self, least: Size) -> Size? {
  require least >= 1
  decreases @sizes.size
  claim if result is some(found) { found < @sizes.size and @sizes[found] >= least }
  claim every index in 0..(result else @sizes.size) { @sizes[index] < least }

  first = if @above is some(above) { (try above.first_at_least(least)) * group } else { 0 }
  bits = bits_at_least(@sizes[first..min(first + group, @sizes.size)], least)
  if bits == 0 { none } else { first + bits.trailing_zeros() }
}

// Returns the index of the last size before `end` that isn't 0, or none if there's no such size.
pub fn Peaks.last_positive(self, end: Size) -> Size? {
  require end < @sizes.size
  decreases @sizes.size
  claim if result is some(found) { found < end and @sizes[found] > 0 }
  claim every index in (result else -1) + 1..end { @sizes[index] == 0 }

  for index in reverse end / group * group..end {
    if @sizes[index] > 0 { return index }
  }

  above = try @above
  first = (try above.last_positive(end / group)) * group
  for index in reverse first..first + group {
    if @sizes[index] > 0 { return index }
  }

  none
}

// Returns a bit for each size that's at least `least`. A loop that stopped at the first would be
// slower, since the processor can't predict where.
simd fn bits_at_least(sizes: [Size], least: Size) -> u64 {
  require sizes.size <= group
  claim every k in 0..64 { has_bit(result, k) == (k < sizes.size and sizes[k] >= least) }

  var bits = u64(0)
  for index, size in sizes { bits |= u64(Int(size >= least)) << index }

  bits
}

simd fn largest_of(sizes: [Size]) -> Size {
  claim every size in sizes { size <= result }
  claim result == 0 or sizes.has(result)

  var most: Size = 0
  for size in sizes { most = max(most, size) }
  most
}

// Whether `peaks` has the largest of each group of `sizes`. This is only for claims.
spec fn are_peaks(peaks: [Size], sizes: [Size]) -> Bool {
  peaks.size == sizes.size.ceil_div(group)
    and (every index, size in sizes { size <= peaks[index / group] })
    and every number, peak in peaks {
      peak == 0 or any index in number * group..min(number * group + group, sizes.size) {
        sizes[index] == peak
      }
    }
}
