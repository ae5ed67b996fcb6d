// Allows for a sensor's noise. Noise that's unrelated from one sample to the next adds to a
// stream's variance, but not to what it shares with its past. So it shrinks every correlation after
// delay 0 by the same factor, at every level.

import ./curve { Correlation, Point }

// A standard deviation, in the samples' own units.
pub type Noise = F64 where it >= 0.0 and it.is_finite()

pub type Corrected<Answer> =
  | corrected(Answer)
  // The stream varies, but no more than the noise alone would make it.
  | all_noise

pub type Share = F64 where 0.0 < it <= 1.0

// Returns how much of the variance isn't noise, or none if all of it is.
pub fn signal_share(variance: F64, noise: Noise) -> Share? {
  if variance == 0.0 { return 1.0 }
  if variance <= noise * noise { return none }
  1.0 - noise * noise / variance
}

pub fn corrected(points: [Point], share: Share) -> List<Point> {
  points.map(point => {
    if point.delay == 0 { return point }
    Point { ..point, correlation: point.correlation.map(measured => restored(measured, share)) }
  })
}

// Chance, or too high a figure for the noise, can put the quotient past -1 or 1, where no
// correlation may be.
fn restored(measured: Correlation, share: Share) -> Correlation {
  (measured / share).clamp(-1.0, 1.0)
}
