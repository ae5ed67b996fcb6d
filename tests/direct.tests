// Slow, plain calculations over whole streams, which share no code with the package.

pub data Samples { first: i32?, second: i32? }

// Each sample of the first stream beside the second's from `delay` later, if both are present.
pub fn pairs_at(samples: [Samples], delay: Int) -> List<(Int, Int)> {
  var pairs = List<(Int, Int)>()
  for at, here in samples {
    there = samples.get(at + delay) else continue
    if here.first is some(x) and there.second is some(y) { pairs.push((x, y)) }
  }

  pairs
}

pub fn product_sum(pairs: [(Int, Int)]) -> i128 {
  var sum: i128 = 0
  for (x, y) in pairs { sum += i128(x) * y }
  sum
}

// Pearson's correlation by the textbook's two passes, or none if either side never changes.
pub fn pearson(pairs: [(Int, Int)]) -> F64? {
  (x_start, y_start) = try pairs.first()
  if pairs.all(pair => pair.0 == x_start) or pairs.all(pair => pair.1 == y_start) { return none }

  xs = centered(pairs.map(pair => F64(pair.0 - x_start)))
  ys = centered(pairs.map(pair => F64(pair.1 - y_start)))
  mean_product(xs, ys) / (mean_product(xs, xs) * mean_product(ys, ys)).sqrt()
}

fn mean(xs: [F64]) -> F64 {
  var sum = 0.0
  for x in xs { sum += x }
  sum / F64(xs.size)
}

fn centered(xs: [F64]) -> List<F64> {
  center = mean(xs)
  xs.map(x => x - center)
}

fn mean_product(xs: [F64], ys: [F64]) -> F64 { mean(List.filled_by(xs.size, i => xs[i] * ys[i])) }

// Whether both are none, or differ by no more than the rounding in `pearson`.
pub fn agree(a: F64?, b: F64?) -> Bool {
  if a is some(x) and b is some(y) { (x - y).abs() < 1e-9 } else { a is none and b is none }
}
