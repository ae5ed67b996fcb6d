// A multiple-tau correlator. It measures how a stream echoes itself or another, across short and
// very long delays, in logarithmic memory.
//
// Every delay is counted in samples. A positive one means that the second stream follows the first.

pub module

import ./best
import ./curve { measure, mirrored, sharpest }
import ./forgetting
import ./settings
import ./stream { Stream }
import ./tally { Tally }

pub type Settings = settings.Settings
pub type MaxDelay = settings.MaxDelay
pub type DelaysPerLevel = settings.DelaysPerLevel
pub type MinPairs = settings.MinPairs
pub type MinStrength = settings.MinStrength
pub type Point = curve.Point
pub type ExactSums = tally.ExactSums
pub type BestDelay = best.BestDelay
pub type ForgettingTime = forgetting.ForgettingTime
pub type Crossing = forgetting.Crossing

// Another sample could overflow the exact sums. The longer max_delay is, the sooner that happens.
pub data Full { capacity: Int }

Full is Shown {
  fn text(self) -> Text {
    "with this max_delay, a correlator holds at most {@capacity} samples"
  }
}

// Compares two streams that are sampled together, at a steady rate.
pub type Correlator {
  pub readonly settings: Settings,
  first: Stream,
  second: Stream,
  // A tally for each level, of the delays at which the second stream follows the first.
  forward: List<Tally>,
  // The same for those at which the first follows the second.
  backward: List<Tally>,
}

pub fn Correlator.new(wanted: Settings) -> Correlator {
  sizes = wanted.line_sizes()
  empty = Stream.new(sizes)
  tallies = sizes.map(size => Tally.new(size))
  Correlator { settings: wanted, first: empty, second: empty, forward: tallies, backward: tallies }
}

// Adds the next sample of each stream. Pass none for one that's missing.
pub fn Correlator.add(edit self, first: i32?, second: i32?) fails Full {
  require_room(@first)
  levels = @first.push(first)
  _ = @second.push(second)
  for level in 0..levels {
    @forward[level].add(@first.lines[level], @second.lines[level])
    @backward[level].add(@second.lines[level], @first.lines[level])
  }
}

// Returns the sums at a delay, or none if the finest level doesn't reach it.
pub fn Correlator.exact_sums(self, delay: Int) -> ExactSums? {
  if not @first.has_exact(delay) { return none }
  if delay >= 0 {
    @forward[0].exact_sums(@second.lines[0], delay)
  } else {
    @backward[0].exact_sums(@first.lines[0], -delay)
  }
}

// Returns the correlation at each delay, from the most negative to the most positive.
pub fn Correlator.curve(self) -> List<Point> {
  behind = mirrored(sharpest(measure(@backward, @second, @first)))
  behind.reversed() + sharpest(measure(@forward, @first, @second))
}

// Returns the delay at which the streams agree best, or the reason that none can be named.
//
// A short delay that noise hides at the finest level can still be found at a coarser one, so the
// point that's found may be a coarser one than the curve has for its delay.
pub fn Correlator.best_delay(self) -> BestDelay {
  points = mirrored(measure(@backward, @second, @first)) + measure(@forward, @first, @second)
  best.best_delay(points, @settings)
}

// Compares a stream that's sampled at a steady rate with its own past.
pub type Autocorrelator { pub readonly settings: Settings, samples: Stream, tallies: List<Tally> }

pub fn Autocorrelator.new(wanted: Settings) -> Autocorrelator {
  sizes = wanted.line_sizes()
  tallies = sizes.map(size => Tally.new(size))
  Autocorrelator { settings: wanted, samples: Stream.new(sizes), tallies }
}

// Adds the next sample. Pass none if it's missing.
pub fn Autocorrelator.add(edit self, sample: i32?) fails Full {
  require_room(@samples)
  for level in 0..@samples.push(sample) {
    @tallies[level].add(@samples.lines[level], @samples.lines[level])
  }
}

// Returns the sums at a delay, or none if the finest level doesn't reach it. A negative delay has
// the same sums as the positive one.
pub fn Autocorrelator.exact_sums(self, delay: Int) -> ExactSums? {
  if not @samples.has_exact(delay) { return none }
  @tallies[0].exact_sums(@samples.lines[0], delay.abs())
}

// Returns the correlation at each delay, from 0 up.
pub fn Autocorrelator.curve(self) -> List<Point> { sharpest(measure(@tallies, @samples, @samples)) }

// Returns the delay at which the correlation first falls to 1/e, or the reason that there's none.
pub fn Autocorrelator.forgetting_time(self) -> ForgettingTime {
  forgetting.forgetting_time(@curve(), @settings)
}

fn require_room(samples: Stream) fails Full {
  if samples.size >= samples.capacity { fail Full { capacity: samples.capacity } }
}
