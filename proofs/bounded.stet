// Why a correlation can't pass -1 or 1. This is the Cauchy-Schwarz inequality, in whole numbers.

import ../averages { Average, average, averages, block_at, sum_of, sum_of_squares }
import ../direct { present_count, without_last }
import ../measured { average_variance, is_bounded, sample_variance, shared_variance }
import ../totals { PairTotals, from_end, pair_totals }

pub proof fn pairs_are_bounded(earlier: [i32?], later: [i32?], width: Int, lag: Int) {
  spec paired = pair_totals(averages(earlier, width), averages(later, width), lag)
  claim is_bounded(paired)

  // No block has a negative count, or hides a negative variance.
  real_averages(earlier, width)
  real_averages(later, width)
  weights_and_spreads(averages(earlier, width), averages(later, width), lag)
  cauchy_schwarz(averages(earlier, width), averages(later, width), lag)

  // The variance of single samples is that of their averages, and what averaging hid.
  spec x = paired.earlier
  spec y = paired.later
  larger_product(average_variance(x), average_variance(y), sample_variance(x), sample_variance(y))
}

proof fn larger_product(a: Int, b: Int, larger_a: Int, larger_b: Int) {
  require 0 <= a <= larger_a, 0 <= b <= larger_b
  claim a * b <= larger_a * larger_b
}

proof fn cauchy_schwarz(earlier: [Average], later: [Average], lag: Int) {
  require are_real(earlier), are_real(later)

  spec paired = pair_totals(earlier, later, lag)
  spec x = average_variance(paired.earlier)
  spec y = average_variance(paired.later)
  spec shared = shared_variance(paired)
  claim x >= 0 and y >= 0 and shared * shared <= x * y

  mixed_variance(earlier, later, lag, 1, 0)
  mixed_variance(earlier, later, lag, 0, 1)  // So neither variance is negative.
  mixed_variance(earlier, later, lag, y, -shared)
  mixed_variance(earlier, later, lag, -shared, x + 1)

  // The first of those two mixtures settles it unless y is 0, and then the second does.
  discriminant(x, y, shared)
}

spec fn form(x: Int, y: Int, shared: Int, a: Int, b: Int) -> Int {
  a * a * x + 2 * a * b * shared + b * b * y
}

proof fn discriminant(x: Int, y: Int, shared: Int) {
  require x >= 0, y >= 0
  require form(x, y, shared, y, -shared) >= 0, form(x, y, shared, -shared, x + 1) >= 0
  claim shared * shared <= x * y

  prove form(x, y, shared, y, -shared) == y * (x * y - shared * shared)
  prove if y == 0 {
    form(x, y, shared, -shared, x + 1) == -(shared * shared) * (x + 2)
  }
}

// The variance of a * x + b * y is never negative.
proof fn mixed_variance(earlier: [Average], later: [Average], lag: Int, a: Int, b: Int) {
  require are_real(earlier), are_real(later)

  spec paired = pair_totals(earlier, later, lag)
  spec mixed = form(
    average_variance(paired.earlier),
    average_variance(paired.later),
    shared_variance(paired),
    a,
    b,
  )
  claim mixed >= 0

  spec weight = paired.later.weight
  spec offset = -(a * paired.earlier.sum + b * paired.later.sum)
  squares_add_up(earlier, later, lag, a * weight, b * weight, offset)
  prove squares_of(paired, a * weight, b * weight, offset) == weight * mixed
}

// The weighted sum of (a * x + b * y + c)^2 over the pairs, multiplied out.
spec fn squares_of(paired: PairTotals, a: Int, b: Int, c: Int) -> Int {
  form(paired.earlier.squares, paired.later.squares, paired.products, a, b)
    + 2 * c * (a * paired.earlier.sum + b * paired.later.sum)
    + c * c * paired.later.weight
}

proof fn squares_add_up(earlier: [Average], later: [Average], lag: Int, a: Int, b: Int, c: Int) {
  require are_real(earlier), are_real(later)
  decreases later.size

  spec paired = pair_totals(earlier, later, lag)
  claim paired.earlier.weight == paired.later.weight >= 0
  claim if paired.later.weight == 0 { paired == PairTotals {} }
  claim squares_of(paired, a, b, c) >= 0

  if later.size >= 1 {
    squares_add_up(without_last(earlier), without_last(later), lag, a, b, c)
    spec x = from_end(earlier, lag)
    spec y = from_end(later, 0)
    spec term = a * x.value + b * y.value + c
    spec before = pair_totals(without_last(earlier), without_last(later), lag)
    weighted_square(term, min(x.count, y.count))
    prove squares_of(paired, a, b, c)
      == squares_of(before, a, b, c) + term * term * min(x.count, y.count)
  }
}

proof fn weighted_square(term: Int, weight: Int) {
  require weight >= 0
  claim term * term * weight >= 0
}

spec fn is_real(item: Average) -> Bool {
  item == Average {} or (item.count >= 1 and item.spread >= 0)
}

spec fn are_real(items: [Average]) -> Bool {
  every item in items { is_real(item) }
}

proof fn weights_and_spreads(earlier: [Average], later: [Average], lag: Int) {
  require are_real(earlier), are_real(later)
  decreases later.size

  spec paired = pair_totals(earlier, later, lag)
  claim paired.earlier.weight >= 0 and paired.later.weight >= 0
  claim paired.earlier.spread >= 0 and paired.later.spread >= 0

  if later.size >= 1 {
    weights_and_spreads(without_last(earlier), without_last(later), lag)
  }
}

proof fn real_averages(samples: [i32?], width: Int) {
  claim are_real(averages(samples, width))

  if width >= 1 {
    prove every at in 0..samples.size / width {
      is_real(average(block_at(samples, width, at)))
    } by {
      real_average(block_at(samples, width, at))
    }
  }
}

proof fn real_average(block: [i32?]) {
  claim is_real(average(block))

  spec count = present_count(block)
  spec sum = sum_of(block)
  deviations(block, count, sum)
}

// The sum of (a * sample - b)^2 over the samples that are present, multiplied out.
proof fn deviations(block: [i32?], a: Int, b: Int) {
  decreases block.size
  claim a * a * sum_of_squares(block) - 2 * a * b * sum_of(block) + b * b * present_count(block)
    >= 0

  if block.size >= 1 {
    deviations(without_last(block), a, b)
    spec last = block[block.size - 1]
    spec value = Int(last else 0)
    prove sum_of(block) == sum_of(without_last(block)) + value
    prove sum_of_squares(block) == sum_of_squares(without_last(block)) + value * value
    prove present_count(block) == present_count(without_last(block)) + Int(last is not none)
    prove (a * value - b) * (a * value - b) >= 0
  }
}
