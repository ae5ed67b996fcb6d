// Averages can't show the delay of a signal that rings or hums. README.md gives the way out.

import lags { Correlator, DelaysPerLevel, Settings }
import ./signals { even_noise, plus, slow, tone }

const size = 20_000

// A slow stream whose sign is turned for the second half of each period.
fn ringing(window: Int, period: Int) -> List<i32> {
  source = slow(1, size + 1000, window)
  List.filled_by(source.size, at => if at % period < period / 2 { source[at] } else { -source[at] })
}

fn humming() -> List<i32> {
  plus(even_noise(1, size + 1000), tone(500.0, 20, size + 1000))
}

fn fed_copy(signal: [i32], delay: Int, delays_per_level: DelaysPerLevel = 16) -> Correlator {
  var correlator = Correlator.new(Settings { max_delay: 1000, delays_per_level })
  for at in 0..size { correlator.add(signal[at + delay], signal[at]) }
  correlator
}

test "more delays a level find the copy that the defaults misplace" {
  set_time_limit(120s)
  (signal, delay, misplaced) = each((ringing(100, 20), 100, 60), (humming(), 730, 10))
  expect fed_copy(signal, delay).best_delay() is :found(wrong) and wrong.delay == misplaced
  expect fed_copy(signal, delay, delays_per_level: 1024).best_delay() is :found(right)
    and (right.delay, right.resolution) == (delay, 1)
}

test "more delays a level find the copy that the defaults call too weak and inverted" {
  set_time_limit(120s)
  signal = ringing(200, 50)
  coarse = fed_copy(signal, 730)
  expect coarse.best_delay() == :too_weak
  expect coarse.echoes() is :found([echo])
    and echo.point.strength is some(strength)
    and strength < 0.0
  expect fed_copy(signal, 730, delays_per_level: 1024).best_delay() is :found(right)
    and (right.delay, right.resolution) == (730, 1)
}
