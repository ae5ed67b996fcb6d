// Turns whole-number sums into the points of a correlation curve.
//
// The subtractions are done in big integers. In floats they would lose a small signal that rides on
// a large offset, and would give a constant stream a little variance.

import big { Integer }
import ./tally { PairSums }

pub data Point {
  delay: Int,
  // The number of pairs in which both sides were present.
  pairs: Int,
  // Pearson's correlation, from -1 to 1. It's none if either stream is constant over the pairs.
  correlation: F64?,
}

pub fn point_at(delay: Int, sums: PairSums) -> Point {
  PairSums { products, earlier, later } = sums
  pairs = later.count
  shared = covariance(pairs, products, earlier.sum, later.sum)
  earlier_variance = covariance(pairs, earlier.squares, earlier.sum, earlier.sum)
  later_variance = covariance(pairs, later.squares, later.sum, later.sum)
  Point { delay, pairs, correlation: normalized(shared, earlier_variance, later_variance) }
}

// The covariance, multiplied by the square of the count so that it's a whole number.
fn covariance(count: Int, products: i128, x_sum: i128, y_sum: i128) -> Integer {
  uncentered = Integer.from_i128(products).mul_int(count)
  uncentered.sub(Integer.from_i128(x_sum).mul(Integer.from_i128(y_sum)))
}

// Returns none if a variance is 0. The exact square is rounded once, so the result can't stray past
// 1, and equal correlations come out equal.
fn normalized(shared: Integer, x_variance: Integer, y_variance: Integer) -> F64? {
  square = try shared.mul(shared).divide_to_float(x_variance.mul(y_variance))
  if shared.negative { -square.sqrt() } else { square.sqrt() }
}
