// Averages can't show the delay of a signal that rings or hums. README.md gives the way out.

import lags { Settings }
import ./feeding { fed_two, usual }
import ./signals { even_noise, plus, slow, tone }

const size = 20_000
const finer = Settings { ..usual, delays_per_level: 1024 }

// A slow stream whose sign is turned for the second half of each period.
fn ringing(window: Int, period: Int) -> List<i32> {
  source = slow(1, size + 1000, window)
  List.filled_by(source.size, at => if at % period < period / 2 { source[at] } else { -source[at] })
}

fn humming() -> List<i32> {
  plus(even_noise(1, size + 1000), tone(500.0, 20, size + 1000))
}

test "more delays a level find the copy that the defaults misplace" {
  set_time_limit(120s)
  (signal, delay, misplaced) = each((ringing(100, 20), 100, 60), (humming(), 730, 10))
  expect fed_two(signal[delay..], signal[..size]).best_delay() is :found(wrong)
    and wrong.delay == misplaced
  expect fed_two(signal[delay..], signal[..size], finer).best_delay() is :found(right)
    and (right.delay, right.resolution) == (delay, 1)
}

test "more delays a level find the copy that the defaults call too weak and inverted" {
  set_time_limit(120s)
  signal = ringing(200, 50)
  coarse = fed_two(signal[730..], signal[..size])
  expect coarse.best_delay() == :too_weak
  expect coarse.echoes() is :found([echo])
    and echo.point.strength is some(strength)
    and strength < 0.0
  expect fed_two(signal[730..], signal[..size], finer).best_delay() is :found(right)
    and (right.delay, right.resolution) == (730, 1)
}
