// No test could add enough samples to reach these limits.

import ./moments { Moments }
import ./settings { Settings }

pub fn skip_to(edit stream: Stream, size: Int) { stream.size = size }

test "a block of the most extreme samples can be averaged, however wide it is" {
  level = each(2..32)
  (width, scale) = (1 << level, scale_at(level))
  low = -0x8000_0000
  high = 0x7fff_ffff
  count = each(width, width - 2, 2)
  lowest = Block { count, sum: count * low, squares: i128(low) * low * count }
  expect lowest.reading(level) == Reading { count, value: low * scale }

  half = count / 2
  mixed = Block { count, sum: half * (low + high), squares: (i128(low) * low + high * high) * half }

  deviation = i128(high - low) * (scale / 2)
  expect mixed.reading(level) == Reading { count, value: -scale / 2, spread: deviation * deviation }
}

test "a stream that's full of the largest readings has sums that fit" {
  top_level = each(0..32)
  stream = Stream.new(List.filled(top_level + 1, 5))
  largest = i128(0x8000_0000) * scale_at(top_level)
  expect (largest * largest).checked_mul(stream.capacity >> top_level) is not none

  // So do the sums that are weighted. A low part is less than 2^62.
  var one = Moments {}
  width = 1 << top_level
  one.add(Reading { count: width, value: Int(-largest), spread: largest * largest - 1 }, width)
  for part in [one.weight_squares, one.sum, one.squares.high, one.spread.high, one.spread.low] {
    expect part.checked_mul(stream.capacity >> top_level) is not none
  }
}

test "only the longest max_delay lowers the capacity" {
  (max_delay, bits) = each((1, 36), (3 << 28, 36), ((3 << 28) + 1, 35), (1 << 32, 33))
  sizes = Settings { max_delay, delays_per_level: 4 }.line_sizes()
  expect Stream.new(sizes).capacity == 1 << bits
}
