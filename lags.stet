// A multiple-tau correlator. It measures how a stream echoes itself or another, across short and
// very long delays, in logarithmic memory.
//
// Every delay is counted in samples. A positive one means that the second stream follows the first.

pub module

import ./curve { point_at }
import ./line { Line }
import ./moments { Reading }
import ./tally { Tally }

pub type Point = curve.Point

// The number of pairs at one delay in which both samples were present, and the sum of their
// products.
pub data ExactSums { pairs: Int, products: i128 }

// Compares two streams that are sampled together, at a steady rate.
pub type Correlator { first: Line, second: Line, forward: Tally, backward: Tally }

pub fn Correlator.new(max_delay: Size) -> Correlator {
  line = Line.new(max_delay + 1)
  tally = Tally.new(max_delay + 1)
  Correlator { first: line, second: line, forward: tally, backward: tally }
}

// Adds the next sample of each stream. Pass none for one that's missing.
pub fn Correlator.add(edit self, first: i32?, second: i32?) {
  @first.push(Reading.of_sample(first))
  @second.push(Reading.of_sample(second))
  @forward.add(@first, @second)
  @backward.add(@second, @first)
}

// Returns the sums at a delay, or none if the finest level doesn't reach it.
pub fn Correlator.exact_sums(self, delay: Int) -> ExactSums? {
  if delay <= -@first.size or delay >= @first.size { return none }
  sums = if delay >= 0 {
    @forward.sums(@first, @second)[delay]
  } else {
    @backward.sums(@second, @first)[-delay]
  }

  ExactSums { pairs: sums.later.count, products: sums.products }
}

// Returns the correlation at each delay, from the most negative to the most positive.
pub fn Correlator.curve(self) -> List<Point> {
  var points = List<Point>()
  for lag, sums in reverse @backward.sums(@second, @first) {
    if lag > 0 { points.push(point_at(-lag, sums)) }
  }

  for lag, sums in @forward.sums(@first, @second) { points.push(point_at(lag, sums)) }
  points
}
