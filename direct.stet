// The direct calculation over whole streams, which the finest level is proved to match.
// averages.stet, totals.stet and measured.stet extend it to every level and to the correlations.

// The sample at a position, or none if it's missing or the stream doesn't reach there.
pub spec fn sample_at(samples: [i32?], at: Int) -> i32? {
  if 0 <= at < samples.size { samples[at] } else { none }
}

pub spec fn product(a: i32?, b: i32?) -> Int {
  if a is some(x) and b is some(y) { Int(x) * Int(y) } else { 0 }
}

// The number of later samples that are present, and whose partner from `lag` before is too.
pub spec fn pair_count(earlier: [i32?], later: [i32?], lag: Int) -> Int {
  range_list(0, later.size).count(at => {
    sample_at(earlier, at - lag) is not none and sample_at(later, at) is not none
  })
}

// The same for a delay of either sign, which is positive if the second stream follows the first.
pub spec fn pairs_at(first: [i32?], second: [i32?], delay: Int) -> Int {
  if delay >= 0 { pair_count(first, second, delay) } else { pair_count(second, first, -delay) }
}

pub spec fn product_sum(earlier: [i32?], later: [i32?], lag: Int) -> Int {
  range_list(0, later.size).sum(at => product(sample_at(earlier, at - lag), sample_at(later, at)))
}

pub spec fn present_count(samples: [i32?]) -> Int { samples.count(sample => sample is not none) }

// Whether the samples that are present are all equal.
pub spec fn is_constant(samples: [i32?]) -> Bool {
  every a in samples {
    every b in samples { a is none or b is none or a == b }
  }
}

pub spec fn without_last<T: Exact>(items: [T]) -> [T] { items[..max(items.size - 1, 0)] }

// The last samples add at most one pair at each lag.
pub proof fn one_more(earlier: [i32?], later: [i32?], lag: Int) {
  require earlier.size == later.size >= 1, lag >= 0

  spec last = later[later.size - 1]
  spec partner = sample_at(earlier, later.size - 1 - lag)
  claim pair_count(earlier, later, lag)
    == pair_count(without_last(earlier), without_last(later), lag)
      + Int(partner is not none and last is not none)
  claim product_sum(earlier, later, lag)
    == product_sum(without_last(earlier), without_last(later), lag) + product(partner, last)
}
