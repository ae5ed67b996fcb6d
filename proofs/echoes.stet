// Why taking the peaks in turn, and comparing their spans, gives the list that the rule asks for.

part of echoes

proof fn same_by_spans(a: Peak, b: Peak, points: [Point], settings: Settings) {
  about are_one_echo(a.point, b.point, points, settings),
    is_found(a, points, settings),
    is_found(b, points, settings)
  claim if is_found(a, points, settings) and is_found(b, points, settings) {
    is_same_echo(a, b) == are_one_echo(a.point, b.point, points, settings)
  }
}

spec fn are_in_turn(peaks: [Peak], points: [Point], first: Point?, settings: Settings) -> Bool {
  (every peak in peaks { is_found(peak, points, settings) })
    and (every point in points {
      if is_peak(point, points, settings) {
        any peak in peaks { identical(peak.point, point) }
      }
    })
    and every later in 0..peaks.size {
      every earlier in 0..=later {
        not goes_before_spec(peaks[later].point, peaks[earlier].point, first)
      }
    }
}

spec fn are_distinct(peaks: [Peak]) -> Bool {
  every later in 0..peaks.size {
    every earlier in 0..later { not is_same_echo(peaks[later], peaks[earlier]) }
  }
}

// Whether some of the peaks are kept, and each of the others repeats an earlier one of those.
spec fn stands_for(kept: [Peak], peaks: [Peak]) -> Bool {
  (every one in kept {
    any peak in peaks { identical(peak, one) }
  })
    and every at, peak in peaks {
      any one in kept {
        (identical(peak, one) or is_same_echo(peak, one))
          and any source in 0..=at { identical(peaks[source], one) }
      }
    }
}

spec fn covers(kept: [Peak], points: [Point], first: Point?, settings: Settings) -> Bool {
  every point in points {
    if is_peak(point, points, settings) {
      any one in kept {
        are_one_echo(point, one.point, points, settings)
          and not goes_before_spec(point, one.point, first)
      }
    }
  }
}

proof fn none_left_out(
  kept: [Peak],
  peaks: [Peak],
  points: [Point],
  first: Point?,
  settings: Settings,
) {
  require are_in_turn(peaks, points, first, settings), stands_for(kept, peaks)
  claim covers(kept, points, first, settings)
}

proof fn as_echoes(list: [Echo], kept: [Peak], points: [Point], first: Point?, settings: Settings) {
  require identical(list, kept.map(peak => Echo { point: peak.point, estimate: peak.estimate }))
  require every peak in kept { is_found(peak, points, settings) }
  require are_distinct(kept), covers(kept, points, first, settings)
  claim are_all_peaks(list, points, settings)
  claim has_no_repeat(list, points, settings)
  claim leaves_none_out(list, points, first, settings)
}

proof fn first_is_listed(list: [Echo], points: [Point], first: Point?, settings: Settings) {
  require is_spaced(points), is_echo_list(list, points, first, settings)
  claim if first is some(best) and is_upright_peak(best, points, settings) {
    any echo in list { identical(echo.point, best) }
  }

  if first is some(best) and is_upright_peak(best, points, settings) {
    prove is_peak(best, points, settings)
    prove any echo in list { echo.point == best }
  }
}

proof fn peak_is_strong(point: Point, points: [Point], settings: Settings) {
  claim if is_peak(point, points, settings) { is_strong(point, settings) }
}
