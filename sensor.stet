// Allows for a sensor's noise. Noise that's unrelated from one sample to the next adds to a
// stream's variance, but not to what it shares with its past. So it shrinks every correlation after
// delay 0 by the same factor, at every level.

import big { Integer }
import ./curve { Correlation, Point }
import ./measured { is_variance }
import ./statistics { variance_of_samples }
import ./stream { Stream }
import ./totals { whole_totals }

// A standard deviation, in the samples' own units.
pub type Noise = F64 where it >= 0.0 and it.is_finite()

pub type Corrected<Answer> =
  | corrected(Answer)
  // The stream varies, but no more than the noise alone would make it.
  | all_noise

pub type Variance = F64 where it >= 0.0 and it.is_finite()
pub type Share = F64 where 0.0 < it <= 1.0

// Returns the mean squared distance of a stream's samples from their mean, or 0 if it has none.
pub fn variance_of(samples: Stream) -> Variance {
  claim is_variance(result, samples.history)

  proof whole_totals(samples.history)
  all = samples.lines[0].total
  scaled = variance_of_samples(all)
  if scaled.is_zero() { return 0.0 }
  scaled.divide_to_float(Integer.from_int(all.weight).mul_int(all.weight))
    else panic("a stream that varies has samples, and a variance below 2^62")
}

// Returns how much of the variance isn't noise, or none if all of it is.
pub fn signal_share(variance: Variance, noise: Noise) -> Share? {
  claim (result is none) == is_all_noise(variance, noise)
  claim if result is some(share) { identical(share, share_of(variance, noise)) }
  claim if noise == 0.0 or variance == 0.0 { result == 1.0 }

  if variance == 0.0 { return 1.0 }
  if variance <= noise * noise { return none }
  1.0 - noise * noise / variance
}

pub fn corrected(points: [Point], share: Share) -> List<Point> {
  claim are_corrected(result, points, share)
  claim if share == 1.0 { identical(result, points) }

  points.map(point => {
    if point.delay == 0 { return point }
    Point { ..point, correlation: point.correlation.map(measured => restored(measured, share)) }
  })
}

// Chance, or too high a figure for the noise, can put the quotient past -1 or 1, where no
// correlation may be.
fn restored(measured: Correlation, share: Share) -> Correlation {
  claim identical(result, divided(measured, share))
  claim if share == 1.0 { identical(result, measured) } by {
    prove identical(measured / 1.0, measured)
  }

  (measured / share).clamp(-1.0, 1.0)
}

// The rules, which share nothing with the code above.
pub spec fn is_all_noise(variance: F64, noise: F64) -> Bool { 0.0 < variance <= noise * noise }

pub spec fn share_of(variance: F64, noise: F64) -> F64 {
  if variance > 0.0 { 1.0 - noise * noise / variance } else { 1.0 }
}

pub spec fn are_corrected(points: [Point], plain: [Point], share: F64) -> Bool {
  points.size == plain.size and every at, point in points { is_corrected(point, plain[at], share) }
}

spec fn is_corrected(point: Point, plain: Point, share: F64) -> Bool {
  if plain.delay != 0 and plain.correlation is some(measured) {
    point.correlation is some(correlation)
      and identical(correlation, divided(measured, share))
      and identical(Point { ..point, correlation: measured }, plain)
  } else {
    identical(point, plain)
  }
}

pub spec fn divided(correlation: F64, share: F64) -> F64 {
  quotient = correlation / share
  if quotient > 1.0 { 1.0 } else if quotient < -1.0 { -1.0 } else { quotient }
}
