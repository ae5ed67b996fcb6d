// A multiple-tau correlator. It measures how a stream echoes itself or another, across short and
// very long delays, in logarithmic memory.
//
// Every delay is counted in samples. A positive one means that the second stream follows the first.

pub module

import ./curve { measure, mirrored, sharpest }
import ./settings
import ./stream { Stream }
import ./tally { Tally }

pub type Settings = settings.Settings
pub type MaxDelay = settings.MaxDelay
pub type DelaysPerLevel = settings.DelaysPerLevel
pub type Point = curve.Point
pub type ExactSums = tally.ExactSums

// Another sample could overflow the exact sums. The longer max_delay is, the sooner that happens.
pub data Full { capacity: Int }

Full is Shown {
  fn text(self) -> Text {
    "with this max_delay, a correlator holds at most {@capacity} samples"
  }
}

// Compares two streams that are sampled together, at a steady rate.
pub type Correlator {
  first: Stream,
  second: Stream,
  // A tally for each level, of the delays at which the second stream follows the first.
  forward: List<Tally>,
  // The same for those at which the first follows the second.
  backward: List<Tally>,
}

pub fn Correlator.new(wanted: Settings) -> Correlator {
  sizes = wanted.line_sizes()
  empty = Stream.new(sizes)
  tallies = sizes.map(size => Tally.new(size))
  Correlator { first: empty, second: empty, forward: tallies, backward: tallies }
}

// Adds the next sample of each stream. Pass none for one that's missing.
pub fn Correlator.add(edit self, first: i32?, second: i32?) fails Full {
  require_room(@first)
  levels = @first.push(first)
  _ = @second.push(second)
  for level in 0..levels {
    @forward[level].add(@first.lines[level], @second.lines[level])
    @backward[level].add(@second.lines[level], @first.lines[level])
  }
}

// Returns the sums at a delay, or none if the finest level doesn't reach it.
pub fn Correlator.exact_sums(self, delay: Int) -> ExactSums? {
  reach = @first.lines[0].size - 1
  if delay < -reach or delay > reach { return none }
  if delay >= 0 {
    @forward[0].exact_sums(@second.lines[0], delay)
  } else {
    @backward[0].exact_sums(@first.lines[0], -delay)
  }
}

// Returns the correlation at each delay, from the most negative to the most positive.
pub fn Correlator.curve(self) -> List<Point> {
  behind = mirrored(sharpest(measure(@backward, @second, @first)))
  behind.reversed() + sharpest(measure(@forward, @first, @second))
}

fn require_room(samples: Stream) fails Full {
  if samples.size >= samples.capacity { fail Full { capacity: samples.capacity } }
}
