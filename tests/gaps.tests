// Gaps may cost an answer, but they mustn't make one up.

import lags { BestDelay, Correlator, Point, Settings }
import random
import ./feeding { all_present, fed_one_with_gaps, fed_two, fed_two_with_gaps, usual }
import ./signals { draws, drifting, even_noise, noise, plus, slow, tone, with_gaps }

const size = 20_000

// Both streams come over one link, so they have the same gaps.
fn fed_over_link(
  first: [i32],
  second: [i32],
  settings: Settings,
  is_missing: fn(Int) -> Bool,
) -> Correlator {
  fed_two_with_gaps(with_gaps(first, is_missing), with_gaps(second, is_missing), settings)
}

// For a while, the link is so bad that only one sample in 500 gets through.
fn is_lost_in_outage(at: Int) -> Bool { 8000 <= at < 10_000 and at % 500 != 0 }

test "the few samples that survive an outage don't make unrelated streams agree" {
  settings = Settings { max_delay: 2000 }
  seed = each(0..4)
  (length, reason) = each((22_000, BestDelay.too_few_pairs), (26_000, BestDelay.too_weak))
  (first, second) = (noise(seed, length), noise(seed + 4, length))
  expect fed_over_link(first, second, settings, is_lost_in_outage).best_delay() == reason
}

test "the few samples that survive an outage don't hide or move a perfect echo" {
  source = noise(each(0..4), 27_280)
  settings = Settings { max_delay: 2000 }
  correlator = fed_over_link(source[1280..], source, settings, is_lost_in_outage)
  expect correlator.best_delay() is :found(point) and point.delay == 1280
}

test "a short burst in a sparse record doesn't pass for enough pairs" {
  // The first 8 blocks of 32 are full, and the other 192 have a sample each.
  samples = with_gaps(noise(1, 200 * 32), at => at >= 8 * 32 and at % 32 != 0)
  correlator = fed_two_with_gaps(samples, samples, Settings { max_delay: 100, delays_per_level: 4 })

  // So 4 pairs weigh 32, and 192 weigh 1: (4 * 32 + 192)^2 / (4 * 32^2 + 192) is 23.9.
  expect correlator.curve().first_where(point => point.delay == 4 * 32)?.pairs == 24
}

test "a burst doesn't cost a sparse record an echo that's longer than it" {
  source = drifting(3, 51_000, 200.0)
  burst = each(0, 300, 800)
  settings = Settings { max_delay: 2000 }
  correlator = fed_over_link(source[1000..], source, settings, at => at % 100 != 0 and at >= burst)
  expect correlator.best_delay() is :found(point) and (point.delay - 1000).abs() < point.resolution
}

// A point's delay, resolution, pairs and strength.
fn summary(point: Point) -> Text {
  strength = point.strength else panic("it has a strength")
  "{point.delay}, {point.resolution}, {point.pairs}, {strength.to_fixed(2)}"
}

test "gaps lower a long echo's strength, and a lower min_strength finds it" {
  source = even_noise(1, size + 300)
  (first_luck, second_luck) = (draws(777, size), draws(4242, size))
  first = with_gaps(source[300..], at => first_luck[at] % 2 == 0)
  second = with_gaps(source[..size], at => second_luck[at] % 2 == 0)
  expect fed_two_with_gaps(first, second).best_delay() == :too_weak

  lenient = fed_two_with_gaps(first, second, Settings { ..usual, min_strength: 0.2 })
  expect lenient.best_delay() is :found(point) and summary(point) == "288, 32, 600, 0.33"
}

test "with no pairs as far apart as max_delay, it takes a shorter one to be too weak" {
  (first, second) = (even_noise(1, 100_000), even_noise(777, 100_000))
  correlator = fed_over_link(first, second, usual, at => at % 2000 >= 500)
  expect correlator.best_delay() == :too_few_pairs
  expect correlator.echoes() == :found([])

  shorter = fed_over_link(first, second, Settings { max_delay: 300 }, at => at % 2000 >= 500)
  expect shorter.best_delay() == :too_weak
}

// 200,000 pairs of a slow signal and its copy, each under noise of its own.
fn noisy_copies(delay: Int) -> (List<i32>, List<i32>) {
  length = 200_000
  source = slow(1, length + delay, window: 600)
  first = plus(source[delay..], even_noise(777, length).map(sample => 17 * sample))
  (first, plus(source, even_noise(4242, length).map(sample => 17 * sample)))
}

test "regular bursts can misplace a best delay that an unbroken record finds" {
  (first, second) = noisy_copies(150)
  expect fed_over_link(first, second, usual, at => at % 100 >= 10).best_delay() is :found(wrong)
    and (wrong.delay, wrong.resolution) == (64, 32)
  expect fed_two(first, second).best_delay() is :found(right) and right.delay == 144
}

test "regular bursts can split an echo that an unbroken record lists once" {
  (first, second) = noisy_copies(250)
  expect fed_over_link(first, second, usual, at => at % 100 >= 10).echoes() is :found(echoes)
    and echoes.map(echo => echo.point.delay) == [104, 192]
  expect fed_two(first, second).echoes() is :found([only]) and only.point.delay == 256
}

// Which samples get through a link that's perfect, patchy, nearly dead or down, for spells of any
// length.
fn uneven_link(edit rng: random.Rng, length: Int) -> List<Bool> {
  usual_share = [1.0, 1.0, 0.3, 0.02][rng.below(4)]
  var is_present = List.filled_by(length, _ => rng.chance(usual_share))
  for _ in 0..rng.between(1, 8) {
    start = rng.below(length)
    share = [1.0, 0.3, 0.01, 0.01, 0.0][rng.below(5)]
    for at in start..min(start + rng.below(1 << rng.between(4, 11)), length) {
      is_present[at] = rng.chance(share)
    }
  }

  is_present
}

test "no pattern of gaps gives white noise a delay that it doesn't have" (seed: u32) {
  set_time_limit(120s)

  // By chance, 60 pairs reach this strength less than once in 10^10 tries.
  settings = Settings { max_delay: 400, delays_per_level: 4, min_pairs: 60, min_strength: 0.75 }
  var rng = random.new(seed)
  is_present = uneven_link(edit rng, 8500)
  delay = rng.below(400)
  source = noise(rng.below(1 << 32), is_present.size + delay)
  unrelated = noise(rng.below(1 << 32), is_present.size)

  early = source[..is_present.size]
  strangers = fed_over_link(early, unrelated, settings, at => not is_present[at])
  expect strangers.best_delay() is :too_weak | :too_few_pairs
  copies = fed_over_link(source[delay..], early, settings, at => not is_present[at])
  if copies.best_delay() is :found(point) { expect (point.delay - delay).abs() < point.resolution }
}

fn fed_with_dropouts(first: [i32], second: [i32]) -> Correlator {
  fed_two_with_gaps(
    with_gaps(first, at => at % 400 < 10),
    with_gaps(second, at => 300 <= at % 400 < 310),
  )
}

// A stream that repeats can cancel in every block but those with gaps. That mustn't make an echo.
fn square_wave(period: Int) -> List<i32> {
  List.filled_by(size, at => i32(2 * at / period % 2 * 2000))
}

fn expect_no_echo(correlator: Correlator) {
  expect correlator.best_delay() == :too_weak
  expect correlator.echoes() == :found([])
}

fn expect_only_echo(correlator: Correlator, delay: Int, resolution: Int) {
  expect correlator.echoes() is :found([echo])
    and (echo.point.delay, echo.point.resolution) == (delay, resolution)
    and correlator.best_delay() == :found(echo.point)
}

test "a gap in each of two unrelated streams doesn't make a delay" {
  gap = each(5320, 4360)
  first = with_gaps(square_wave(2), at => at == 5000)
  expect_no_echo(fed_two_with_gaps(first, with_gaps(square_wave(4), at => at == gap)))
}

test "a point that's put down to gaps keeps its numbers" {
  first = with_gaps(square_wave(2), at => at == 5000)
  curve = fed_two_with_gaps(first, with_gaps(square_wave(4), at => at == 5320)).curve()
  expect curve.first_where(point => point.delay == 320) is some(found)
    and summary(found) == "320, 32, 615, 1.00"
    and found.is_from_gaps
}

test "two gaps in one stream don't make an echo" {
  correlator = fed_one_with_gaps(with_gaps(square_wave(2), at => at is 5000 | 5320))
  expect correlator.echoes() is :found(echoes)
    and echoes.map(echo => echo.point.delay) == List.filled_by(15, at => at + 1)
}

test "regular dropouts don't make a delay between noisy tones" {
  periods = each((16, 8), (20, 25))
  first = plus(tone(10_000.0, periods.0, size), even_noise(1, size))
  second = plus(tone(10_000.0, periods.1, size), even_noise(777, size))
  expect_no_echo(fed_with_dropouts(first, second))
}

test "a real echo is found through regular dropouts" {
  source = even_noise(1, size + 320)
  expect_only_echo(fed_with_dropouts(source[320..], source), 320, resolution: 32)
}

test "a real echo is found under a loud tone, with a gap in each stream" {
  source = even_noise(1, size + 640)
  first = with_gaps(plus(source[640..], tone(10_000.0, 16, size)), at => at == 5000)
  second = with_gaps(source, at => at == 5320)
  expect_only_echo(fed_two_with_gaps(first, second), 640, resolution: 64)
}

test "a real echo under a loud tone is lost until its blocks fit between the gaps" {
  source = even_noise(1, size + 640)
  first = with_gaps(plus(source[640..], tone(10_000.0, 16, size)), at => at % 64 == 0)
  coarse = fed_two_with_gaps(first, all_present(source))
  expect_no_echo(coarse)
  expect coarse.curve().first_where(point => point.delay == 640) is some(lost)
    and lost.strength?.to_fixed(2) == "0.99"
    and lost.is_from_gaps

  fine = fed_two_with_gaps(first, all_present(source), Settings { ..usual, delays_per_level: 64 })
  expect fine.best_delay() is :found(best)
    and (best.delay, best.resolution, best.pairs) == (640, 16, 1209)
}

test "a lone pulse keeps its echo, though a sample in its block is missing" {
  pulse = List.filled_by(size + 640, at => i32(if 5000 <= at < 5020 { 6000 } else { 0 }))
  first = with_gaps(plus(pulse[640..], even_noise(1, size)), at => at == 4355)
  second = with_gaps(plus(pulse, even_noise(777, size)), at => at == 5010)
  expect_only_echo(fed_two_with_gaps(first, second), 640, resolution: 64)
}

// A few lone gaps that are close together, or short dropouts at regular times.
fn drawn_gaps(edit rng: random.Rng, length: Int) -> List<Bool> {
  if rng.chance(0.5) {
    lone = List.filled_by(rng.between(1, 3), _ => 500 + rng.below(100))
    return List.filled_by(length, at => lone.has(at))
  }

  (spacing, start, dropped) = (16 * rng.between(5, 10), rng.below(160), rng.between(1, 3))
  List.filled_by(length, at => (start + at) % spacing < dropped)
}

test "gaps give tones no echo that they don't have, and leave one that they do" (seed: u32) {
  set_time_limit(120s)
  settings = Settings { max_delay: 100, delays_per_level: 8, min_pairs: 80, min_strength: 0.5 }
  var rng = random.new(seed)
  length = 1600
  (first_gaps, second_gaps) = (drawn_gaps(edit rng, length), drawn_gaps(edit rng, length))
  var periods = [4, 8, 16]
  rng.shuffle(edit periods)
  hum = tone(10_000.0, periods[0], length)
  first = with_gaps(hum, at => first_gaps[at])
  second = with_gaps(tone(10_000.0, periods[1], length), at => second_gaps[at])
  expect_no_echo(fed_two_with_gaps(first, second, settings))

  // A tone echoes itself, but not in blocks that hold whole periods of it.
  alone = fed_one_with_gaps(first, settings)
  expect alone.echoes() is :found(own) and own.all(echo => echo.point.resolution < periods[0])

  delay = 16 * rng.between(1, 6)
  source = even_noise(rng.between(1, 1 << 30), length + delay).map(sample => 8 * sample)
  humming = with_gaps(plus(source[delay..], hum), at => first_gaps[at])
  echo = with_gaps(source[..length], at => second_gaps[at])
  expect fed_two_with_gaps(humming, echo, settings).best_delay() is :found(point)
    and point.delay == delay
}
