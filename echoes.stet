// Lists each echo once, though most make a peak on several levels.

import ./best { beats }
import ./curve { Point, is_spaced }
import ./peaks { Peak, find_peaks, is_inverted, seen_from }
import ./settings { Settings }

pub type Echoes =
  // In order of delay, and the finer first at equal delays. There may be none.
  | found(List<Echo>)
  // A stream never changes where it has partners, so no correlation is defined.
  | constant
  // No delay that has a correlation has min_pairs pairs. For one stream, delay 0 doesn't count.
  | too_few_pairs

pub data Echo {
  // An inverted echo has a negative correlation and strength.
  point: Point,
  // The delay between the steps, at most half a step from the point's. It's no error bar.
  estimate: F64,
}

// `first` is the best delay, if there is one.
pub fn list_echoes(points: [Point], first: Point?, settings: Settings) -> List<Echo> {
  proved require is_spaced(points)

  var in_turn = find_peaks(points, settings)
  in_turn.sort_with((a, b) => goes_before(a.point, b.point, first))

  var listed = List<Peak>()
  for peak in in_turn {
    if not listed.any(other => is_same_echo(peak, other)) { listed.push(peak) }
  }

  listed.sort_by(peak => (peak.point.delay, peak.point.resolution))
  listed.map(peak => Echo { point: peak.point, estimate: peak.estimate })
}

fn goes_before(a: Point, b: Point, first: Point?) -> Bool {
  b != first and (a == first or beats(seen_from(a, a), seen_from(b, b)))
}

fn is_same_echo(a: Peak, b: Peak) -> Bool {
  is_inverted(a.point) == is_inverted(b.point)
    and (a.after < b.point.delay < a.before or b.after < a.point.delay < b.before)
}
