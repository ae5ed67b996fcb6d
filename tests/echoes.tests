import lags { Correlator, Echoes, Settings }
import ./feeding { all_present, fed_one, fed_one_with_gaps, fed_two, fed_two_with_gaps, usual }
import ./signals { SlowEcho, even_noise, mix, noise, plus, slow, with_gaps }

// Each echo's delay, resolution, pairs, strength and estimate.
fn entries(answer: Echoes) -> List<Text> {
  :found(echoes) = answer else panic("there's a list")
  echoes.map(echo => {
    point = echo.point
    strength = (point.strength else panic("an echo has a strength")).to_fixed(2)
    "{point.delay}, {point.resolution}, {point.pairs}, {strength}, {echo.estimate.to_fixed(2)}"
  })
}

test "both of two paths are listed, and the best delay is still the shorter" {
  (first, second) = mix(4, [(1, 40), (1, 900)])
  correlator = fed_two(first, second)
  expect entries(correlator.echoes()) == ["40, 4, 4990, 0.70, 39.94", "896, 64, 298, 0.71, 897.84"]
  expect correlator.best_delay() is :found(point) and point.delay == 40
}

test "an inverted echo is listed, and the best delay is still too weak" {
  (first, second) = mix(16, [(-1, 300)])
  correlator = fed_two(first, second)
  expect entries(correlator.echoes()) == ["288, 32, 616, -0.78, 297.06"]
  expect correlator.best_delay() == :too_weak
}

test "a lower min_strength finds the echo behind crosstalk" {
  (first, second) = mix(1, [(3, 0), (2, 730)])
  crosstalk = "0, 1, 20000, 0.83, 0.00"
  expect entries(fed_two(first, second).echoes()) == [crosstalk]
  expect entries(fed_two(first, second, Settings { ..usual, min_strength: 0.3 }).echoes())
    == [crosstalk, "704, 64, 301, 0.34, 729.11"]
}

test "echoes that are close together are told apart, both ways and with gaps" {
  (first, second) = mix(1, [(1, -10), (-1, 10), (1, 12)])
  correlator = fed_two_with_gaps(all_present(first), with_gaps(second, at => at % 7 == 0))
  expect entries(correlator.echoes())
    == ["-10, 1, 17134, 0.58, -10.00", "10, 1, 17134, -0.57, 10.00", "12, 1, 17132, 0.58, 11.99"]
}

test "a flat, noisy top is listed once, as the best delay" {
  (first, second) = SlowEcho { seed: 10, window: 1000, delay: 40, loudness: 30 }.streams(5000)
  correlator = fed_two(first, second)
  expect entries(correlator.echoes()) == ["48, 16, 309, 0.93, 42.40"]
  expect correlator.echoes() is :found([echo]) and correlator.best_delay() == :found(echo.point)
}

test "a constant stream and a short one have no list, and two ramps have an empty one" {
  expect fed_two(even_noise(1, 1000), List.filled(1000, i32(7))).echoes() == :constant

  (first, second) = mix(1, [(1, 5)])
  expect fed_two(first[..each(0, 100)], second).echoes() == :too_few_pairs

  ramp = List.filled_by(1000, at => i32(at))
  expect fed_two(ramp, ramp).echoes() == :found([])
  expect fed_two(ramp, ramp).best_delay() == :out_of_reach
}

test "an early list of echoes isn't held back with the best delay" {
  source = even_noise(1, 2005)
  correlator = fed_two(source[5..], source.map(sample => -sample))
  expect correlator.echoes() is :found([echo])
    and echo.point.delay == 5
    and echo.point.strength == -1.0
  expect correlator.best_delay() == :too_few_pairs
}

test "asking for the echoes along the way changes no later answer" {
  (first, second) = mix(4, [(1, 40), (-1, 90)])
  var asked = Correlator.new(usual)
  for at in 0..3000 {
    asked.add(first[at], second[at])
    if at % 500 == 0 { _ = asked.echoes() }
  }

  expect asked.echoes() is :found([_, _])
  expect asked.echoes() == fed_two(first[..3000], second).echoes()
}

test "one stream lists where it echoes itself, and never delay 0" {
  expect entries(fed_one(mix(4, [(1, 0), (1, 900)]).1).echoes()) == ["896, 64, 298, 0.51, 901.70"]
  expect fed_one(slow(1, 20_000, window: 16)).echoes() == :found([])
}

test "one stream's echo between two steps takes a lower min_strength" {
  source = even_noise(1, 20_021)
  on_a_step = plus(source[..20_000], source[20..])
  expect entries(fed_one(on_a_step).echoes()) == ["20, 2, 9990, 0.50, 20.00"]

  between = plus(source, source[21..])
  expect fed_one(between).echoes() == :found([])
  expect entries(fed_one(between, Settings { ..usual, min_strength: 0.2 }).echoes())
    == ["20, 2, 9990, 0.24, 21.00"]
}

test "a stream that repeats has an echo at every half period" {
  wave = List.filled_by(2000, at => i32(at / 3 % 2))
  expect fed_one(wave, Settings { max_delay: 12 }).echoes() is :found(echoes)
    and echoes.map(echo => (echo.point.delay, echo.point.strength else 0.0))
      == [(3, -1.0), (6, 1.0), (9, -1.0), (12, 1.0)]
}

test "one stream has no list if it's constant, or if only delay 0 has enough pairs" {
  expect fed_one(List.filled(1000, i32(7))).echoes() == :constant
  expect fed_one(even_noise(1, each(0, 150))).echoes() == :too_few_pairs
  expect fed_one(even_noise(1, 151)).echoes() == :found([])
  expect fed_one(List.filled_by(1000, at => i32(at))).echoes() == :found([])
}

test "a stream has a list of echoes even if its time passes over every delay" {
  // Blocks of 16 pair these samples at delay 16, but no two of them are less than 20 apart.
  samples = with_gaps(noise(1, 200_000), at => at % 1024 != 0 and at % 1024 != 20 + at / 1024 % 12)
  correlator = fed_one_with_gaps(samples, Settings { max_delay: 200 })
  expect correlator.echoes() == :found([])
  expect correlator.forgetting_time() == :too_few_pairs
}
