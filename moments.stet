// The whole-number sums that a mean and a variance are worked out from.

import ./averages { Average }
import ./totals { Totals }

// One place in a delay line, which stands for a sample or for a block of them. A missing reading is
// all zeros, so that it adds nothing to any sum.
pub data Reading {
  is_present: Bool = false,
  // The mean of the block's samples, times its width.
  value: Int = 0,
  // The variance that averaging hid, times the square of the block's width.
  spread: i128 = 0,
}

pub fn Reading.of_sample(sample: i32?) -> Reading {
  if sample is some(value) { Reading { is_present: true, value } } else { Reading {} }
}

// Sums over the readings that were present.
pub data Moments { count: Int = 0, sum: i128 = 0, squares: i128 = 0, spread: i128 = 0 }

pub fn Moments.add(edit self, reading: Reading) {
  @count += Int(reading.is_present)
  @sum += reading.value
  @squares += i128(reading.value) * reading.value
  @spread += reading.spread
}

pub fn Moments.without(self, part: Moments) -> Moments {
  Moments {
    count: @count - part.count,
    sum: @sum - part.sum,
    squares: @squares - part.squares,
    spread: @spread - part.spread,
  }
}

pub spec fn Reading.stands_for(self, expected: Average?) -> Bool {
  average = expected else return self == Reading {}
  @is_present and @value == average.value and @spread == average.spread
}

pub spec fn Moments.exact(self) -> Totals {
  Totals { count: @count, sum: @sum, squares: @squares, spread: @spread }
}

pub spec fn Reading.added_to(self, before: Totals) -> Totals {
  Totals {
    count: before.count + Int(@is_present),
    sum: before.sum + @value,
    squares: before.squares + @value * @value,
    spread: before.spread + @spread,
  }
}
