// The whole-number sums that a mean and a variance are worked out from.

import ./averages { Average }
import ./totals { Totals, lost, weighted }
import ./wide { Wide }

// One place in a delay line, which stands for a sample or for a block of them. A missing reading is
// all zeros, so that it adds nothing to any sum.
pub data Reading {
  // How many of the block's samples were present.
  count: Int = 0,
  // The mean of the block's samples, times its level's scale.
  value: Int = 0,
  // The variance that averaging hid, times the square of that scale.
  spread: i128 = 0,
}

pub fn Reading.of_sample(sample: i32?) -> Reading {
  if sample is some(value) { Reading { count: 1, value } } else { Reading {} }
}

// Sums over the readings that were present, each multiplied by its weight.
pub data Moments {
  weight: Int = 0,
  weight_squares: i128 = 0,
  sum: i128 = 0,
  squares: Wide = Wide {},
  spread: Wide = Wide {},
}

pub fn Moments.add(edit self, reading: Reading, weight: Int) {
  claim @exact() == (old self).exact().plus(weighted(reading.exact(), weight))

  @accumulate(reading, weight, weight * weight)
}

// Adds what a reading loses by having this weight, and not that of a full block.
pub fn Moments.add_lost(edit self, reading: Reading, width: Int, weight: Int) {
  require width >= 1
  claim @exact() == (old self).exact().plus(lost(reading.exact(), width, weight))

  @accumulate(reading, width - weight, width * width - weight * weight)
}

// The square is passed separately, since what a square loses isn't the square of the lost weight.
fn Moments.accumulate(edit self, reading: Reading, weight: Int, weight_square: Int) {
  if reading.count == 0 { return }
  @weight += weight
  @weight_squares += weight_square
  @sum += i128(reading.value) * weight
  @squares.add(i128(reading.value) * reading.value, weight)
  @spread.add(reading.spread, weight)
}

pub fn Moments.without(self, part: Moments) -> Moments {
  Moments {
    weight: @weight - part.weight,
    weight_squares: @weight_squares - part.weight_squares,
    sum: @sum - part.sum,
    squares: @squares.without(part.squares),
    spread: @spread.without(part.spread),
  }
}

pub spec fn Reading.exact(self) -> Average {
  Average { count: @count, value: @value, spread: @spread }
}

pub spec fn Moments.exact(self) -> Totals {
  Totals {
    weight: @weight,
    weight_squares: @weight_squares,
    sum: @sum,
    squares: @squares.exact(),
    spread: @spread.exact(),
  }
}
