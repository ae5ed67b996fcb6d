// Why nothing is put down to gaps in streams that have none.

import ../averages { Average, averages }
import ../curve { Point }
import ../direct { without_last }
import ../measured { is_due_to_gaps, is_measured }
import ../totals { gapless_totals, pair_totals }
import ./bounded { pairs_are_bounded }

pub proof fn none_is_from_gaps(point: Point, first: [i32?], second: [i32?]) {
  require is_measured(point, first, second), has_no_gap(first), has_no_gap(second)
  claim not point.is_from_gaps

  spec lag = point.delay.abs() / point.resolution
  keeps_its_strength(first, second, point.resolution, lag)
  keeps_its_strength(second, first, point.resolution, lag)
}

spec fn has_no_gap(samples: [i32?]) -> Bool {
  every sample in samples { sample is not none }
}

spec fn are_full(items: [Average], width: Int) -> Bool {
  every item in items { item.count == width }
}

proof fn keeps_its_strength(earlier: [i32?], later: [i32?], width: Int, lag: Int) {
  require has_no_gap(earlier), has_no_gap(later), width >= 1

  spec xs = averages(earlier, width)
  spec ys = averages(later, width)
  claim not is_due_to_gaps(pair_totals(xs, ys, lag), gapless_totals(xs, ys, width, lag), width)

  full_averages(earlier, width)
  every_pair_is_gapless(xs, ys, width, lag)
  pairs_are_bounded(earlier, later, width, lag)
}

proof fn full_averages(samples: [i32?], width: Int) {
  require has_no_gap(samples), width >= 1
  claim are_full(averages(samples, width), width)
}

proof fn every_pair_is_gapless(earlier: [Average], later: [Average], width: Int, lag: Int) {
  require are_full(earlier, width), are_full(later, width), width >= 1
  decreases later.size
  claim gapless_totals(earlier, later, width, lag) == pair_totals(earlier, later, lag)

  if later.size >= 1 {
    every_pair_is_gapless(without_last(earlier), without_last(later), width, lag)
  }
}
