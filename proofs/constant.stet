// Why a constant stream has no variance at any level, whatever its gaps and however blocks round.

import ../averages {
  Average, average, averages, block_at, exact_rounding, scale_of, sum_of, sum_of_squares,
}
import ../curve { Point }
import ../direct { is_constant, present_count, without_last }
import ../measured { is_measured, is_variance, sample_variance }
import ../totals { Totals, pair_totals }

pub proof fn constant_is_undefined(points: [Point], first: [i32?], second: [i32?]) {
  require every point in points { is_measured(point, first, second) }
  require is_constant(first) or is_constant(second)
  claim every point in points { point.correlation is none and point.strength is none } by {
    point_is_undefined(point, first, second)
  }
}

proof fn point_is_undefined(point: Point, first: [i32?], second: [i32?]) {
  require is_measured(point, first, second), is_constant(first) or is_constant(second)
  claim point.correlation is none and point.strength is none

  spec width = point.resolution
  spec lag = point.delay.abs() / width
  spec flat = if is_constant(first) { first } else { second }
  spec value = first_value(flat)

  flat_averages(flat, width, value)
  flat_totals(averages(first, width), averages(second, width), lag, value * scale_of(width))
  flat_totals(averages(second, width), averages(first, width), lag, value * scale_of(width))
}

pub proof fn constant_has_no_variance(variance: F64, samples: [i32?]) {
  require is_variance(variance, samples), is_constant(samples)
  claim variance == 0.0

  flat_sums(samples, first_value(samples))
}

spec fn first_value(samples: [i32?]) -> Int {
  if samples.find_where(sample => sample is not none) is some(at) {
    Int(samples[at] else 0)
  } else {
    0
  }
}

spec fn are_all(samples: [i32?], value: Int) -> Bool {
  every sample in samples {
    if sample is some(present) { present == value }
  }
}

spec fn is_flat_average(item: Average, value: Int) -> Bool {
  item.count == 0 or (item.value == value and item.spread == 0)
}

spec fn are_flat(items: [Average], value: Int) -> Bool {
  every item in items { is_flat_average(item, value) }
}

spec fn is_flat(of: Totals, value: Int) -> Bool {
  of.sum == of.weight * value and of.squares == of.weight * value * value and of.spread == 0
}

proof fn flat_sums(block: [i32?], value: Int) {
  require are_all(block, value)
  claim sum_of(block) == present_count(block) * value
  claim sum_of_squares(block) == present_count(block) * value * value
}

proof fn flat_average(block: [i32?], value: Int) {
  require are_all(block, value)
  claim is_flat_average(average(block), value * scale_of(block.size))

  flat_sums(block, value)
  spec count = present_count(block)
  if count >= 1 {
    exact_rounding(value * scale_of(block.size), count)
    exact_rounding(0, count * count)
  }
}

proof fn flat_averages(samples: [i32?], width: Int, value: Int) {
  require are_all(samples, value), width >= 1
  claim are_flat(averages(samples, width), value * scale_of(width))

  prove every at in 0..samples.size / width {
    is_flat_average(average(block_at(samples, width, at)), value * scale_of(width))
  } by {
    flat_average(block_at(samples, width, at), value)
  }
}

proof fn flat_totals(earlier: [Average], later: [Average], lag: Int, value: Int) {
  decreases later.size

  spec paired = pair_totals(earlier, later, lag)
  claim if are_flat(earlier, value) {
    is_flat(paired.earlier, value) and sample_variance(paired.earlier) == 0
  }

  claim if are_flat(later, value) {
    is_flat(paired.later, value) and sample_variance(paired.later) == 0
  }

  if later.size >= 1 {
    flat_totals(without_last(earlier), without_last(later), lag, value)
  }
}
