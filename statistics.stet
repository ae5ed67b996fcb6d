// Covariances, variances and correlations, from whole-number sums.
//
// The subtractions are done in big integers. In floats they would lose a small signal that rides on
// a large offset, and would give a constant stream a little variance.

import big { Integer }
import ./curve { Correlation }
import ./measured { average_variance, effective_pairs, is_ratio, sample_variance, shared_variance }
import ./moments { Moments }
import ./pair_sums { PairSums }

// A few heavy pairs outweigh many light ones, and mustn't pass for that many.
pub fn pairs_worth(moments: Moments) -> Int {
  claim result == effective_pairs(moments.exact())

  if moments.weight_squares <= 0 { return 0 }
  pairs = i128(moments.weight).mul_div(moments.weight, moments.weight_squares, :half_even)
    else panic("it's at most the number of pairs")
  Int(pairs)
}

pub fn covariance_of_pairs(sums: PairSums) -> Integer {
  claim result.value() == shared_variance(sums.exact())

  covariance(sums.later.weight, sums.products.integer(), sums.earlier.sum, sums.later.sum)
}

pub fn variance_of_averages(moments: Moments) -> Integer {
  claim result.value() == average_variance(moments.exact())

  covariance(moments.weight, moments.squares.integer(), moments.sum, moments.sum)
}

pub fn variance_of_samples(moments: Moments) -> Integer {
  claim result.value() == sample_variance(moments.exact())

  squares = moments.squares.integer().add(moments.spread.integer())
  covariance(moments.weight, squares, moments.sum, moments.sum)
}

// The covariance, multiplied by the square of the weight so that it's a whole number.
fn covariance(weight: Int, products: Integer, x_sum: i128, y_sum: i128) -> Integer {
  uncentered = products.mul_int(weight)
  uncentered.sub(Integer.from_i128(x_sum).mul(Integer.from_i128(y_sum)))
}

// Returns none if a variance is 0. The exact square is rounded once, so the result can't stray past
// 1, and equal correlations come out equal.
pub fn normalized(shared: Integer, x_variance: Integer, y_variance: Integer) -> Correlation? {
  spec variances = x_variance.value() * y_variance.value()
  proved require shared.value() * shared.value() <= variances
  claim (result is none) == (variances == 0)
  claim if result is some(ratio) { is_ratio(ratio, shared.value(), variances) }

  if x_variance.is_zero() or y_variance.is_zero() { return none }
  square = shared.mul(shared).divide_to_float(x_variance.mul(y_variance))
    else panic("the quotient is at most 1")
  if shared.negative { -square.sqrt() } else { square.sqrt() }
}
