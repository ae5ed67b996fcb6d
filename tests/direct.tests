// Slow, plain calculations over whole streams, which share no code with the package.

pub data Samples { first: i32?, second: i32? }

// Each sample of the first stream beside the second's from `delay` later, if both are present.
pub fn pairs_at(samples: [Samples], delay: Int) -> List<(Int, Int)> {
  var pairs = List<(Int, Int)>()
  for at, here in samples {
    there = samples.get(at + delay) else continue
    if here.first is some(x) and there.second is some(y) { pairs.push((x, y)) }
  }

  pairs
}

pub fn product_sum(pairs: [(Int, Int)]) -> i128 {
  var sum: i128 = 0
  for (x, y) in pairs { sum += i128(x) * y }
  sum
}

// The samples that are present in each whole block of `width` samples.
fn blocks(stream: [i32?], width: Int) -> List<List<Int>> {
  List.filled_by(stream.size / width, at => {
    stream[at * width..(at + 1) * width].filter_map(sample => sample.map(value => Int(value)))
  })
}

pub data Expected {
  pairs: Int,
  correlation: F64? = none,
  strength: F64? = none,
  // The share of a stream's variance that its averages have, for the one where that's less.
  averaged_share: F64 = 0.0,
}

// What the curve should show at a delay. At a resolution of 1, both numbers are Pearson's. A block
// is left out if it has fewer than `least` samples.
pub fn expected(samples: [Samples], delay: Int, resolution: Int, least: Int = 1) -> Expected {
  seconds = blocks(samples.map(both => both.second), resolution)
  var xs = List<List<Int>>(), ys = List<List<Int>>(), weight_squares = 0
  for at, x in blocks(samples.map(both => both.first), resolution) {
    if seconds.get(at + delay / resolution) is some(y) and x.size >= least and y.size >= least {
      // A pair of blocks is listed once for each sample on its thinner side.
      weight = min(x.size, y.size)
      weight_squares += weight * weight
      for _ in 0..weight {
        xs.push(x)
        ys.push(y)
      }
    }
  }

  pairs = xs.size.mul_div(xs.size, weight_squares, :half_even) else return Expected { pairs: 0 }
  if is_constant(xs) or is_constant(ys) { return Expected { pairs } }
  (x_means, x_hidden) = averaged(xs, resolution)
  (y_means, y_hidden) = averaged(ys, resolution)
  shared = mean_product(x_means, y_means)
  x_variance = mean_product(x_means, x_means)
  y_variance = mean_product(y_means, y_means)
  Expected {
    pairs,
    correlation: shared / ((x_variance + x_hidden) * (y_variance + y_hidden)).sqrt(),
    strength: if shared == 0.0 { 0.0 } else { shared / (x_variance * y_variance).sqrt() },
    averaged_share: min(x_variance / (x_variance + x_hidden), y_variance / (y_variance + y_hidden)),
  }
}

// Whether a point is put down to gaps, or none if it's too near a tie for floats to tell.
pub fn is_from_gaps(samples: [Samples], delay: Int, resolution: Int) -> Bool? {
  all = expected(samples, delay, resolution)
  strength = all.strength else return false
  against_white = all.averaged_share * F64(resolution)
  if agree(against_white, 0.5) or agree(strength, 0.0) { return none }
  if against_white > 0.5 { return false }
  kept = (expected(samples, delay, resolution, least: resolution).strength else 0.0) / strength
  if agree(kept, 0.5) { none } else { kept < 0.5 }
}

// The mean squared distance of the samples that are present from their mean.
pub fn variance(stream: [i32?]) -> F64 {
  present = stream.filter_map(sample => sample.map(value => F64(value)))
  if present.is_empty() { 0.0 } else { mean_product(centered(present), centered(present)) }
}

// A correlation after delay 0, without the noise, for a stream that isn't all noise.
pub fn without_noise(correlation: F64, stream: [i32?], noise: F64) -> F64 {
  whole = variance(stream)
  max(-1.0, min(1.0, correlation * whole / (whole - noise * noise)))
}

fn is_constant(groups: [List<Int>]) -> Bool {
  groups.all(group => group.all(sample => sample == groups[0][0]))
}

// Returns the blocks' means, centered, and the mean variance within a block. As NOTES.md says, a
// block's mean is rounded to a multiple of 1 / scale, and its variance to one of 1 / scale^2.
fn averaged(groups: [List<Int>], width: Int) -> (List<F64>, F64) {
  scale = if width == 1 { 1 } else { max(width, 16_384 << (width.isqrt().bit_width() - 1)) }
  var means = List<F64>(), variances = List<F64>()
  for group in groups {
    scaled = group.map(sample => F64((sample - groups[0][0]) * scale))
    means.push(mean(scaled).round())
    variances.push(mean_product(centered(scaled), centered(scaled)).round())
  }

  (centered(means), mean(variances))
}

fn mean(xs: [F64]) -> F64 {
  var sum = 0.0
  for x in xs { sum += x }
  sum / F64(xs.size)
}

fn centered(xs: [F64]) -> List<F64> {
  center = mean(xs)
  xs.map(x => x - center)
}

fn mean_product(xs: [F64], ys: [F64]) -> F64 { mean(List.filled_by(xs.size, i => xs[i] * ys[i])) }

// Whether both are none, or differ by no more than the rounding in `expected`.
pub fn agree(a: F64?, b: F64?) -> Bool {
  if a is some(x) and b is some(y) { (x - y).abs() < 1e-9 } else { a is none and b is none }
}
