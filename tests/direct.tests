// Slow, plain calculations over whole streams, which share no code with the package.

pub data Samples { first: i32?, second: i32? }

// Each sample of the first stream beside the second's from `delay` later, if both are present.
pub fn pairs_at(samples: [Samples], delay: Int) -> List<(Int, Int)> {
  var pairs = List<(Int, Int)>()
  for at, here in samples {
    there = samples.get(at + delay) else continue
    if here.first is some(x) and there.second is some(y) { pairs.push((x, y)) }
  }

  pairs
}

pub fn product_sum(pairs: [(Int, Int)]) -> i128 {
  var sum: i128 = 0
  for (x, y) in pairs { sum += i128(x) * y }
  sum
}
