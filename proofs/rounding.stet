// Why rounding a block's mean is harmless, however small its samples are.

import ../averages { average, root_of, rounded, scale_of, sum_of, sum_of_squares }
import ../direct { present_count, without_last }

// Rounding moves a block's mean by at most 1/10,000 of its samples' standard deviation.
pub proof fn rounding_is_slight(block: [i32?]) {
  spec count = present_count(block)
  spec scale = scale_of(block.size)
  spec sum = sum_of(block)

  require count >= 1

  // Both sides are squared, and multiplied by (count * scale)^2.
  spec error = average(block).value * count - sum * scale
  spec variance = sum_of_squares(block) * count - sum * sum
  claim 100_000_000 * (error * error) <= variance * (scale * scale)

  spec below = sum.floor_div(count)
  spec left = sum - below * count
  none_between(block, below)
  least_variance(count, sum, sum_of_squares(block), below, left)
  if left == 0 {
    prove error == 0
  } else {
    scale_is_large(block.size)
    within_half(sum * scale, count)
    compared(error, variance, count, scale * scale)
  }
}

// No whole number is between `low` and `low + 1`, so (sample - low) * (sample - low - 1) is never
// negative. This is the sum of those, multiplied out.
proof fn none_between(block: [i32?], low: Int) {
  decreases block.size
  claim sum_of_squares(block)
    >= (2 * low + 1) * sum_of(block) - low * (low + 1) * present_count(block)

  if block.size >= 1 {
    none_between(without_last(block), low)
    spec last = block[block.size - 1]
    spec value = Int(last else 0)
    prove (value - low) * (value - low - 1) >= 0
  }
}

// So samples whose mean isn't whole have to vary.
proof fn least_variance(count: Int, sum: Int, squares: Int, below: Int, left: Int) {
  require 0 <= left < count, sum == below * count + left
  require squares >= (2 * below + 1) * sum - below * (below + 1) * count
  claim 2 * (squares * count - sum * sum) >= if left == 0 { 0 } else { count }

  // They vary least when `left` of them are 1 more than the rest.
  prove squares * count - sum * sum >= left * (count - left)
}

proof fn scale_is_large(width: Int) {
  require width >= 2
  claim scale_of(width) * scale_of(width) >= 50_000_000 * width

  root_is_large(width)
}

proof fn root_is_large(width: Int) {
  decreases width
  claim root_of(width) >= 1 and 4 * root_of(width) * root_of(width) > width

  if width >= 4 { root_is_large(width / 4) }
}

proof fn within_half(numerator: Int, denominator: Int) {
  require denominator >= 1
  claim 2 * (rounded(numerator, denominator) * denominator - numerator).abs() <= denominator
}

proof fn compared(error: Int, variance: Int, count: Int, square: Int) {
  require 2 * error.abs() <= count <= 2 * variance, square >= 50_000_000 * count
  claim 100_000_000 * (error * error) <= variance * square
}
