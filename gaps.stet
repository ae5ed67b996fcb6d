// Decides whether a point's strength comes from missing samples, and not from the streams.

import big { Integer }
import ./curve { Resolution }
import ./measured {
  average_variance, has_half_strength, is_canceled, is_due_to_gaps, shared_variance,
}
import ./moments { Moments }
import ./pair_sums { PairSums }
import ./statistics { covariance_of_pairs, variance_of_averages, variance_of_samples }

// `shared` is the covariance of all the pairs, and `gapless` has just the pairs of full blocks.
//
// Where a stream cancels, a gap can move a block's average more than the stream itself does.
// Elsewhere it's left alone, or a lone pulse would lose its echo to a gap beside it.
pub fn is_put_down_to_gaps(
  all: PairSums,
  gapless: PairSums,
  shared: Integer,
  resolution: Resolution,
) -> Bool {
  proved require shared.value() == shared_variance(all.exact())
  claim result == is_due_to_gaps(all.exact(), gapless.exact(), resolution)

  not shared.is_zero()
    and (cancels(all.earlier, resolution) or cancels(all.later, resolution))
    and not keeps_half_strength(gapless, all)
}

// Whether the averages have less than half the variance that white noise would give them.
fn cancels(moments: Moments, resolution: Resolution) -> Bool {
  claim result == is_canceled(moments.exact(), resolution)

  variance_of_averages(moments).mul_int(2 * resolution).compare(variance_of_samples(moments)) < 0
}

// Whether some of the pairs have at least half the strength of them all, with the same sign.
fn keeps_half_strength(part: PairSums, all: PairSums) -> Bool {
  claim result == has_half_strength(part.exact(), all.exact())

  (kept, shared) = (covariance_of_pairs(part), covariance_of_pairs(all))
  kept.mul(shared).compare(Integer.from_int(0)) > 0
    and cross_multiplied(kept, all).mul_int(4).compare(cross_multiplied(shared, part)) >= 0
}

// The numerator of one strength's square, times the denominator of another's.
fn cross_multiplied(shared: Integer, other: PairSums) -> Integer {
  spec variances = average_variance(other.earlier.exact()) * average_variance(other.later.exact())
  claim result.value() == shared.value() * shared.value() * variances

  shared.mul(shared).mul(variance_of_averages(other.earlier).mul(variance_of_averages(other.later)))
}
