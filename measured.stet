// What a point has to say about the samples, by the direct calculation. It's only there for claims.

import big { Integer }
import ./averages { Average, averages, rounded, sum_of, sum_of_squares }
import ./curve { Point }
import ./direct { pairs_at, present_count }
import ./totals { PairTotals, Totals, finest_totals, gapless_totals, pair_totals }

// Whether a point is the one that these two streams have at its delay and resolution.
pub spec fn is_measured(point: Point, first: [i32?], second: [i32?]) -> Bool {
  opaque

  lag = point.delay.abs() / point.resolution
  firsts = averages(first, point.resolution)
  seconds = averages(second, point.resolution)
  point.delay % point.resolution == 0
    and if point.delay >= 0 {
      is_at_lag(point, firsts, seconds, lag)
    } else {
      is_at_lag(point, seconds, firsts, lag)
    }
}

pub spec fn is_at_lag(point: Point, earlier: [Average], later: [Average], lag: Int) -> Bool {
  paired = pair_totals(earlier, later, lag)
  gapless = gapless_totals(earlier, later, point.resolution, lag)
  describes(point, paired)
    and point.is_from_gaps == is_due_to_gaps(paired, gapless, point.resolution)
}

pub spec fn describes(point: Point, paired: PairTotals) -> Bool {
  opaque

  x = paired.earlier
  y = paired.later
  if point.pairs != effective_pairs(y) { return false }
  if sample_variance(x) == 0 or sample_variance(y) == 0 {
    return point.correlation is none and point.strength is none
  }

  correlation = point.correlation else return false
  strength = point.strength else return false
  shared = shared_variance(paired)
  variances = average_variance(x) * average_variance(y)
  is_ratio(correlation, shared, sample_variance(x) * sample_variance(y))
    and if variances == 0 { strength == 0.0 } else { is_ratio(strength, shared, variances) }
}

// Whether a stream cancels within its blocks, and the strength needs the pairs that have gaps.
pub spec fn is_due_to_gaps(all: PairTotals, gapless: PairTotals, width: Int) -> Bool {
  opaque

  (is_canceled(all.earlier, width) or is_canceled(all.later, width))
    and shared_variance(all) != 0
    and not has_half_strength(gapless, all)
}

pub spec fn is_canceled(of: Totals, width: Int) -> Bool {
  2 * width * average_variance(of) < sample_variance(of)
}

// A strength's square is shared^2 / variances, so half of a strength has a quarter of that.
pub spec fn has_half_strength(part: PairTotals, all: PairTotals) -> Bool {
  (kept, shared) = (shared_variance(part), shared_variance(all))
  kept * shared > 0
    and 4 * (kept * kept * (average_variance(all.earlier) * average_variance(all.later)))
      >= shared * shared * (average_variance(part.earlier) * average_variance(part.later))
}

// Kish's formula, for how many pairs of equal weight these are worth.
pub spec fn effective_pairs(of: Totals) -> Int { rounded(of.weight * of.weight, of.weight_squares) }

// These three are multiplied by the square of the weight, which cancels in a correlation.
pub spec fn shared_variance(paired: PairTotals) -> Int {
  paired.later.weight * paired.products - paired.earlier.sum * paired.later.sum
}

pub spec fn average_variance(of: Totals) -> Int { of.weight * of.squares - of.sum * of.sum }

pub spec fn sample_variance(of: Totals) -> Int { average_variance(of) + of.weight * of.spread }

// Whether the exact correlation and strength are between -1 and 1.
pub spec fn is_bounded(paired: PairTotals) -> Bool {
  square = shared_variance(paired) * shared_variance(paired)
  square <= sample_variance(paired.earlier) * sample_variance(paired.later)
    and square <= average_variance(paired.earlier) * average_variance(paired.later)
}

// Whether a float is shared / sqrt(variances), if `divide_to_float` does as its comment says.
pub spec fn is_ratio(ratio: F64, shared: Int, variances: Int) -> Bool {
  opaque

  any top: Integer {
    any bottom: Integer {
      top.value() == shared * shared
        and bottom.value() == variances
        and top.divide_to_float(bottom) is some(square)
        and ratio == if shared < 0 { -square.sqrt() } else { square.sqrt() }
    }
  }
}

// Whether a float is the variance of the samples that are present, on the same condition.
pub spec fn is_variance(variance: F64, samples: [i32?]) -> Bool {
  count = present_count(samples)
  scaled = count * sum_of_squares(samples) - sum_of(samples) * sum_of(samples)
  if scaled == 0 { return variance == 0.0 }
  any top: Integer {
    any bottom: Integer {
      top.value() == scaled
        and bottom.value() == count * count
        and identical(top.divide_to_float(bottom), some(variance))
    }
  }
}

// Swapping the streams turns a point into its mirror image.
pub proof fn mirror_is_measured(point: Point, given: Point, first: [i32?], second: [i32?]) {
  about is_mirror(point, given), is_measured(given, second, first)
  claim if is_mirror(point, given) and is_measured(given, second, first) {
    is_measured(point, first, second)
  }
}

pub spec fn is_mirror(point: Point, given: Point) -> Bool {
  opaque

  given.delay > 0 and identical(point, Point { ..given, delay: -given.delay })
}

// At the finest level, a point counts the same pairs that `exact_sums` does.
pub proof fn finest_pairs(point: Point, first: [i32?], second: [i32?]) {
  about is_measured(point, first, second)
  claim if is_measured(point, first, second)
      and first.size == second.size
      and point.resolution == 1 {
    point.pairs == pairs_at(first, second, point.delay)
  }

  if first.size == second.size {
    finest_totals(first, second, point.delay.abs())
    finest_totals(second, first, point.delay.abs())
  }
}
