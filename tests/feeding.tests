// Correlators that have been given whole streams.

import lags { Autocorrelator, Correlator, Settings }

pub const usual = Settings { max_delay: 1000 }

pub fn fed_one(samples: [i32], settings: Settings = usual) -> Autocorrelator {
  fed_one_with_gaps(all_present(samples), settings)
}

pub fn fed_one_with_gaps(samples: [i32?], settings: Settings = usual) -> Autocorrelator {
  var correlator = Autocorrelator.new(settings)
  for sample in samples { correlator.add(sample) }
  correlator
}

// The pairs end where the shorter stream does.
pub fn fed_two(first: [i32], second: [i32], settings: Settings = usual) -> Correlator {
  fed_two_with_gaps(all_present(first), all_present(second), settings)
}

pub fn fed_two_with_gaps(first: [i32?], second: [i32?], settings: Settings = usual) -> Correlator {
  var correlator = Correlator.new(settings)
  for at in 0..min(first.size, second.size) { correlator.add(first[at], second[at]) }
  correlator
}

pub fn all_present(samples: [i32]) -> List<i32?> { samples.map(sample => some(sample)) }
