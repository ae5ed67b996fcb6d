// Lists each echo once, though most make a peak on several levels, or says why there's no list.

part proofs/echoes

import ./best { beats, beats_spec }
import ./curve { Point, is_trusted, is_trusted_spec, shows_constant, shows_constant_spec }
import ./levels { is_spaced }
import ./peak_rules {
  is_inverted, is_peak, is_upright, is_upright_peak, seen_from, seen_from_spec, sets_off,
}
import ./peaks { Peak, find_peaks, is_estimate, is_found }
import ./settings { Settings }

pub type Echoes =
  // In order of delay, and the finer first at equal delays. There may be none.
  | found(List<Echo>)
  // A stream never changes where it has partners, so no correlation is defined.
  | constant
  // No delay that has a correlation has min_pairs pairs. For one stream, delay 0 doesn't count.
  | too_few_pairs

pub data Echo {
  // An inverted echo has a negative correlation and strength.
  point: Point,
  // The delay between the steps, at most half a step from the point's. It's no error bar.
  estimate: F64,
}

// What the points compare. One stream always agrees with itself at delay 0, which shows nothing.
pub type Streams = one | two

// `first` is the best delay, if there is one. Unlike it, the list doesn't wait for max_delay to
// have enough pairs.
pub fn find_echoes(points: [Point], streams: Streams, first: Point?, settings: Settings) -> Echoes {
  proved require is_spaced(points)
  claim are_echoes(result, points, streams, first, settings)

  if shows_constant(points) { return :constant }
  can_tell =
    points.any(point => (streams is :two or point.delay > 0) and is_trusted(point, settings))
  if can_tell { :found(list_echoes(points, first, settings)) } else { :too_few_pairs }
}

fn list_echoes(points: [Point], first: Point?, settings: Settings) -> List<Echo> {
  proved require is_spaced(points)
  claim is_echo_list(result, points, first, settings)
  claim every echo in result { is_strong(echo.point, settings) } by {
    peak_is_strong(echo.point, points, settings)
  }

  claim if first is some(best) and is_upright_peak(best, points, settings) {
    any echo in result { identical(echo.point, best) }
  } by {
    first_is_listed(result, points, first, settings)
  }

  in_turn = peaks_in_turn(points, first, settings)
  kept = without_repeats(in_turn)
  proof none_left_out(kept, in_turn, points, first, settings)
  ordered = kept.sorted_by(peak => (peak.point.delay, peak.point.resolution))
  list = ordered.map(peak => Echo { point: peak.point, estimate: peak.estimate })

  // Sorting by delay changes none of what makes these the right peaks.
  prove are_distinct(ordered) and covers(ordered, points, first, settings)
  proof as_echoes(list, ordered, points, first, settings)
  list
}

fn peaks_in_turn(points: [Point], first: Point?, settings: Settings) -> List<Peak> {
  proved require is_spaced(points)
  claim are_in_turn(result, points, first, settings)

  var peaks = find_peaks(points, settings)
  prove every peak in peaks { peak.point.correlation is not none }
  peaks.sort_with((a, b) => goes_before(a.point, b.point, first))
  peaks
}

// Keeps each peak, unless it's the same echo as one that's already kept.
fn without_repeats(peaks: [Peak]) -> List<Peak> {
  claim are_distinct(result) and stands_for(result, peaks)

  var kept = List<Peak>()
  for peak in peaks {
    if not kept.any(other => is_same_echo(peak, other)) { kept.push(peak) }
  }

  kept
}

fn goes_before(a: Point, b: Point, first: Point?) -> Bool {
  claim if a.correlation is not none and b.correlation is not none {
    result == goes_before_spec(a, b, first)
  }

  b != first and (a == first or beats(seen_from(a, a), seen_from(b, b)))
}

spec fn goes_before_spec(a: Point, b: Point, first: Point?) -> Bool {
  if b == first { return false }
  a == first or beats_spec(seen_from_spec(a, a), seen_from_spec(b, b))
}

fn is_same_echo(a: Peak, b: Peak) -> Bool {
  is_inverted(a.point) == is_inverted(b.point)
    and (a.span_start < b.point.delay < a.span_end or b.span_start < a.point.delay < b.span_end)
}

// The whole rule. It shares nothing with the code above.
pub spec fn are_echoes(
  answer: Echoes,
  points: [Point],
  streams: Streams,
  first: Point?,
  settings: Settings,
) -> Bool {
  has_list = match streams {
    :one => any point in points { point.delay > 0 and is_trusted_spec(point, settings) }
    :two => any point in points { is_trusted_spec(point, settings) }
  }

  if has_list {
    return answer is :found(list) and is_echo_list(list, points, first, settings)
  }

  if shows_constant_spec(points) { answer is :constant } else { answer is :too_few_pairs }
}

spec fn is_echo_list(list: [Echo], points: [Point], first: Point?, settings: Settings) -> Bool {
  are_all_peaks(list, points, settings)
    and has_no_repeat(list, points, settings)
    and leaves_none_out(list, points, first, settings)
    and is_by_delay(list)
}

pub spec fn are_all_peaks(list: [Echo], points: [Point], settings: Settings) -> Bool {
  every echo in list {
    (any point in points { identical(point, echo.point) })
      and is_peak(echo.point, points, settings)
      and is_estimate(echo.estimate, echo.point, points)
  }
}

pub spec fn has_no_repeat(list: [Echo], points: [Point], settings: Settings) -> Bool {
  every later in 0..list.size {
    every earlier in 0..later {
      not are_one_echo(list[later].point, list[earlier].point, points, settings)
    }
  }
}

// Whether every peak is listed, or is the same echo as a listed one whose turn came first.
pub spec fn leaves_none_out(
  list: [Echo],
  points: [Point],
  first: Point?,
  settings: Settings,
) -> Bool {
  every peak in points {
    if is_peak(peak, points, settings) {
      any echo in list {
        are_one_echo(peak, echo.point, points, settings)
          and not goes_before_spec(peak, echo.point, first)
      }
    }
  }
}

pub spec fn is_by_delay(list: [Echo]) -> Bool {
  every later in 0..list.size {
    every earlier in 0..later {
      a = list[earlier].point
      b = list[later].point
      a.delay < b.delay or (a.delay == b.delay and a.resolution <= b.resolution)
    }
  }
}

spec fn are_one_echo(a: Point, b: Point, points: [Point], settings: Settings) -> Bool {
  opaque

  is_upright(a) == is_upright(b)
    and (spans(a, b.delay, points, settings) or spans(b, a.delay, points, settings))
}

// Whether the way from a peak to a delay meets no point that lets the peak stand out.
spec fn spans(peak: Point, delay: Int, points: [Point], settings: Settings) -> Bool {
  every point in points {
    if peak.delay < point.delay <= delay or delay <= point.delay < peak.delay {
      not sets_off(point, peak, settings)
    }
  }
}

// Whether a point has enough pairs and clears the threshold, whichever its sign, and not by gaps.
pub spec fn is_strong(point: Point, settings: Settings) -> Bool {
  point.pairs >= settings.min_pairs
    and not point.is_from_gaps
    and point.strength is some(strength)
    and strength.abs() >= settings.min_strength
}
