// The last division is the one step of a correlation that isn't proved.

test "rounding keeps a correlation within -1 and 1 for the largest sums" (small: u16, shift: u8) {
  variance = Integer.from_int(1).shl(shift).add_int(Int(small) + 1)
  expect normalized(variance, variance, variance) == 1.0
  expect normalized(variance.neg(), variance, variance) == -1.0
  expect normalized(variance, variance.mul_int(2), variance.mul_int(8)) == 0.25
  expect normalized(variance.sub_int(1), variance, variance) is some(nearly) and 0.5 <= nearly
}

test "the faintest correlation isn't rounded away" {
  variance = Integer.from_int(1).shl(190)
  expect normalized(Integer.from_int(1), variance, variance) == 0.5.powi(190)
}
