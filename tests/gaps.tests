// Gaps may cost an answer, but they mustn't make one up.

import lags { BestDelay, Correlator, Settings }
import random
import ./feeding { fed_two_with_gaps }
import ./signals { drifting, noise, with_gaps }

// Both streams come over one link, so they have the same gaps.
fn fed_over_link(
  first: [i32],
  second: [i32],
  settings: Settings,
  is_missing: fn(Int) -> Bool,
) -> Correlator {
  fed_two_with_gaps(with_gaps(first, is_missing), with_gaps(second, is_missing), settings)
}

// For a while, the link is so bad that only one sample in 500 gets through.
fn is_lost_in_outage(at: Int) -> Bool { 8000 <= at < 10_000 and at % 500 != 0 }

test "the few samples that survive an outage don't make unrelated streams agree" {
  settings = Settings { max_delay: 2000 }
  seed = each(0..4)
  (size, reason) = each((22_000, BestDelay.too_few_pairs), (26_000, BestDelay.too_weak))
  correlator = fed_over_link(noise(seed, size), noise(seed + 4, size), settings, is_lost_in_outage)
  expect correlator.best_delay() == reason
}

test "the few samples that survive an outage don't hide or move a perfect echo" {
  source = noise(each(0..4), 27_280)
  settings = Settings { max_delay: 2000 }
  correlator = fed_over_link(source[1280..], source, settings, is_lost_in_outage)
  expect correlator.best_delay() is :found(point) and point.delay == 1280
}

test "a short burst in a sparse record doesn't pass for enough pairs" {
  // The first 8 blocks of 32 are full, and the other 192 have a sample each.
  samples = with_gaps(noise(1, 200 * 32), at => at >= 8 * 32 and at % 32 != 0)
  correlator = fed_two_with_gaps(samples, samples, Settings { max_delay: 100, delays_per_level: 4 })

  // So 4 pairs weigh 32, and 192 weigh 1: (4 * 32 + 192)^2 / (4 * 32^2 + 192) is 23.9.
  expect correlator.curve().first_where(point => point.delay == 4 * 32)?.pairs == 24
}

test "a burst doesn't cost a sparse record an echo that's longer than it" {
  source = drifting(3, 51_000, 200.0)
  burst = each(0, 300, 800)
  settings = Settings { max_delay: 2000 }
  correlator = fed_over_link(source[1000..], source, settings, at => at % 100 != 0 and at >= burst)
  expect correlator.best_delay() is :found(point) and (point.delay - 1000).abs() < point.resolution
}

// Which samples get through a link that's perfect, patchy, nearly dead or down, for spells of any
// length.
fn uneven_link(edit rng: random.Rng, size: Int) -> List<Bool> {
  usual = [1.0, 1.0, 0.3, 0.02][rng.below(4)]
  var is_present = List.filled_by(size, _ => rng.chance(usual))
  for _ in 0..rng.between(1, 8) {
    start = rng.below(size)
    share = [1.0, 0.3, 0.01, 0.01, 0.0][rng.below(5)]
    for at in start..min(start + rng.below(1 << rng.between(4, 11)), size) {
      is_present[at] = rng.chance(share)
    }
  }

  is_present
}

test "no pattern of gaps gives white noise a delay that it doesn't have" (seed: u32) {
  set_time_limit(120s)

  // By chance, 60 pairs reach this strength less than once in 10^10 tries.
  settings = Settings { max_delay: 400, delays_per_level: 4, min_pairs: 60, min_strength: 0.75 }
  var rng = random.new(seed)
  is_present = uneven_link(edit rng, 8500)
  delay = rng.below(400)
  source = noise(rng.below(1 << 32), is_present.size + delay)
  unrelated = noise(rng.below(1 << 32), is_present.size)

  early = source[..is_present.size]
  strangers = fed_over_link(early, unrelated, settings, at => not is_present[at])
  expect strangers.best_delay() is :too_weak | :too_few_pairs
  copies = fed_over_link(source[delay..], early, settings, at => not is_present[at])
  if copies.best_delay() is :found(point) { expect (point.delay - delay).abs() < point.resolution }
}
