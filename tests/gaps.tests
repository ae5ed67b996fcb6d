// Gaps may cost an answer, but they mustn't make one up.

import lags { BestDelay, Correlator, Settings }
import ./signals { noise }

fn best_with_gaps(
  first: [i32],
  second: [i32],
  settings: Settings,
  is_present: fn(Int) -> Bool,
) -> BestDelay {
  var correlator = Correlator.new(settings)
  for at in 0..min(first.size, second.size) {
    if is_present(at) { correlator.add(first[at], second[at]) } else { correlator.add(none, none) }
  }

  correlator.best_delay()
}

// For a tenth of the time, the link is so bad that only one sample in 500 gets through.
fn survives_outage(at: Int) -> Bool { not (8000 <= at < 10_000) or at % 500 == 0 }

test "the few samples that survive an outage don't make unrelated streams agree" {
  settings = Settings { max_delay: 2000 }
  seed = each(0..4)
  expect best_with_gaps(noise(seed, 22_000), noise(seed + 4, 22_000), settings, survives_outage)
    == :too_weak
}

test "the few samples that survive an outage don't hide or move a perfect echo" {
  source = noise(each(0..4), 23_280)
  expect best_with_gaps(source[1280..], source, Settings { max_delay: 2000 }, survives_outage)
      is :found(point)
    and point.delay == 1280
}
