// A multiple-tau correlator. It measures how a stream echoes itself or another, across short and
// very long delays, in logarithmic memory.
//
// Every delay is counted in samples. A positive one means that the second stream follows the first.

pub module

import ./best { is_best_delay, reaches_max_delay_spec }
import ./curve
import ./direct { is_constant, pair_count, pairs_at, product_sum }
import ./direction { Direction }
import ./echoes { are_echoes, find_echoes, is_strong }
import ./forgetting { is_forgetting_time, names_only_paired, never_earlier, passes_over_none }
import ./levels { has_both_ways, has_lags, is_spaced, measure, mirrored }
import ./measured { is_measured }
import ./peak_rules { stands_out_spec }
import ./proofs/constant { constant_has_no_variance, constant_is_undefined }
import ./selection { is_in_order, sharpest }
import ./sensor { are_corrected, corrected, is_all_noise, share_of, signal_share, variance_of }
import ./settings
import ./stream { Stream }
import ./tally
import ./totals { finest_totals }

pub type Settings = settings.Settings
pub type MaxDelay = settings.MaxDelay
pub type DelaysPerLevel = settings.DelaysPerLevel
pub type MinPairs = settings.MinPairs
pub type MinStrength = settings.MinStrength
pub type Point = curve.Point
pub type Resolution = curve.Resolution
pub type Correlation = curve.Correlation
pub type ExactSums = tally.ExactSums
pub type BestDelay = best.BestDelay
pub type Echoes = echoes.Echoes
pub type Echo = echoes.Echo
pub type ForgettingTime = forgetting.ForgettingTime
pub type Crossing = forgetting.Crossing
pub type Noise = sensor.Noise
pub type Corrected<Answer> = sensor.Corrected<Answer>

// Another sample could overflow the exact sums. That takes 2^36 samples, or as few as 2^33 if
// max_delay is above 800 million.
pub data Full { capacity: Int }

Full is Shown {
  fn text(self) -> Text {
    "with this max_delay, a correlator holds at most {@capacity} samples"
  }
}

// Compares two streams that are sampled together, at a steady rate.
pub type Correlator {
  pub readonly settings: Settings,
  first: Stream,
  second: Stream,
  // The delays at which the second stream follows the first.
  forward: Direction,
  backward: Direction,
}
  claim @first.history.size == @second.history.size
  claim @first.lines[0].size == @settings.exact_reach() + 1
  claim @settings.allows(@first.line_sizes()) and @second.line_sizes() == @first.line_sizes()
  claim @forward.line_sizes() == @first.line_sizes() == @backward.line_sizes()
  claim @forward.has_seen(@first.history, @second.history)
  claim @backward.has_seen(@second.history, @first.history)

pub fn Correlator.new(wanted: Settings) -> Correlator {
  claim identical(result.settings, wanted)
  claim result.first.history.size == 0 and result.second.history.size == 0

  sizes = wanted.line_sizes()
  empty = Stream.new(sizes)
  direction = Direction.new(sizes)
  Correlator {
    settings: wanted,
    first: empty,
    second: empty,
    forward: direction,
    backward: direction,
  }
}

// Adds the next sample of each stream. Pass none for one that's missing.
pub fn Correlator.add(edit self, first: i32?, second: i32?) fails Full {
  claim fails == (old @first.size >= old @first.capacity)
  claim if fails { @first.history.size >= 1 << 33 }
  claim if fails { identical(self, old self) }
  claim identical(@settings, old @settings)
  claim never allocates
  claim if succeeds {
    @first.history == old @first.history + [first]
      and @second.history == old @second.history + [second]
  }

  require_room(@first)
  levels = @first.push(first)
  _ = @second.push(second)
  @forward.add(@first, @second, levels)
  @backward.add(@second, @first, levels)
}

// Returns the sums at a delay, or none if the finest level doesn't reach it.
pub fn Correlator.exact_sums(self, delay: Int) -> ExactSums? {
  claim (result is not none) == (-@settings.exact_reach() <= delay <= @settings.exact_reach())
  claim if result is some(sums) and delay >= 0 {
    sums.pairs == pair_count(@first.history, @second.history, delay)
      and sums.products == product_sum(@first.history, @second.history, delay)
  }

  claim if result is some(sums) and delay < 0 {
    sums.pairs == pair_count(@second.history, @first.history, -delay)
      and sums.products == product_sum(@second.history, @first.history, -delay)
  }

  if not @first.has_exact(delay) { return none }
  if delay >= 0 {
    proof finest_totals(@first.history, @second.history, delay)
    @forward.exact_sums(@second, delay)
  } else {
    proof finest_totals(@second.history, @first.history, -delay)
    @backward.exact_sums(@first, -delay)
  }
}

// Returns the correlation at each delay, from the most negative to the most positive.
pub fn Correlator.curve(self) -> List<Point> {
  claim every point in result { is_measured(point, @first.history, @second.history) }
  claim is_in_order(result)
  claim every point in result {
    if point.resolution == 1 {
      point.pairs == pairs_at(@first.history, @second.history, point.delay)
    }
  }

  claim if is_constant(@first.history) or is_constant(@second.history) {
    every point in result { point.correlation is none and point.strength is none }
  } by {
    constant_is_undefined(result, @first.history, @second.history)
  }

  behind = mirrored(sharpest(measure(@backward, @second, @first)))
  behind.reversed() + sharpest(measure(@forward, @first, @second))
}

// Returns the delay at which the streams agree best, or the reason that none can be named.
//
// A short delay that noise hides at the finest level can still be found at a coarser one, so the
// point that's found may be a coarser one than the curve has for its delay.
pub fn Correlator.best_delay(self) -> BestDelay {
  claim is_best_delay(result, @all_points(), @settings)
  claim if result is :too_weak { reaches_max_delay_spec(@all_points(), @settings) }
  claim if result is :found(point) { stands_out_spec(point, @all_points(), @settings) }
  claim if result is :found(point) {
    is_measured(point, @first.history, @second.history)
      and point.pairs >= @settings.min_pairs
      and not point.is_from_gaps
      and point.strength is some(strength)
      and strength >= @settings.min_strength
  }

  claim if result is :found(point) and point.resolution == 1 {
    pairs_at(@first.history, @second.history, point.delay) >= @settings.min_pairs
  }

  claim if is_constant(@first.history) or is_constant(@second.history) {
    result is :constant | :too_few_pairs
  } by {
    constant_is_undefined(@all_points(), @first.history, @second.history)
  }

  best.best_delay(@all_points(), @settings)
}

// Returns each delay at which one stream echoes the other, upright or inverted, or the reason that
// there's no list. If there's a best delay, it's one of them.
pub fn Correlator.echoes(self) -> Echoes {
  spec named = if @best_delay() is :found(point) { some(point) } else { none }
  claim are_echoes(result, @all_points(), :two, named, @settings)
  claim if @best_delay() is :found(point) {
    result is :found(list) and any echo in list { identical(echo.point, point) }
  }

  claim if result is :found(list) {
    every echo in list {
      is_measured(echo.point, @first.history, @second.history) and is_strong(echo.point, @settings)
    }
  }

  claim if is_constant(@first.history) or is_constant(@second.history) {
    result is :constant | :too_few_pairs
  } by {
    constant_is_undefined(@all_points(), @first.history, @second.history)
  }

  points = @all_points()
  first: Point? = if best.best_delay(points, @settings) is :found(point) { point } else { none }
  find_echoes(points, :two, first, @settings)
}

// Every delay of every level, in both directions.
fn Correlator.all_points(self) -> List<Point> {
  claim every point in result { is_measured(point, @first.history, @second.history) }
  claim every level, size in @first.line_sizes() { has_lags(result, level, 1 - size, size) }
  claim is_spaced(result)

  behind = measure(@backward, @second, @first)
  ahead = measure(@forward, @first, @second)
  spec following = ahead
  points = mirrored(behind) + ahead
  prove every level, size in @first.line_sizes() { has_lags(points, level, 1 - size, size) } by {
    has_both_ways(behind, following, points, level, size)
  }

  points
}

// Compares a stream that's sampled at a steady rate with its own past.
pub type Autocorrelator { pub readonly settings: Settings, samples: Stream, direction: Direction }
  claim @samples.lines[0].size == @settings.exact_reach() + 1
  claim @settings.allows(@samples.line_sizes()) and @direction.line_sizes() == @samples.line_sizes()
  claim @direction.has_seen(@samples.history, @samples.history)

pub fn Autocorrelator.new(wanted: Settings) -> Autocorrelator {
  claim identical(result.settings, wanted) and result.samples.history.size == 0

  sizes = wanted.line_sizes()
  Autocorrelator { settings: wanted, samples: Stream.new(sizes), direction: Direction.new(sizes) }
}

// Adds the next sample. Pass none if it's missing.
pub fn Autocorrelator.add(edit self, sample: i32?) fails Full {
  claim fails == (old @samples.size >= old @samples.capacity)
  claim if fails { @samples.history.size >= 1 << 33 }
  claim if fails { identical(self, old self) }
  claim if succeeds { @samples.history == old @samples.history + [sample] }
  claim identical(@settings, old @settings)
  claim never allocates

  require_room(@samples)
  levels = @samples.push(sample)
  @direction.add(@samples, @samples, levels)
}

// Returns the sums at a delay, or none if the finest level doesn't reach it. A negative delay has
// the same sums as the positive one.
pub fn Autocorrelator.exact_sums(self, delay: Int) -> ExactSums? {
  claim (result is not none) == (-@settings.exact_reach() <= delay <= @settings.exact_reach())
  claim if result is some(sums) {
    sums.pairs == pair_count(@samples.history, @samples.history, delay.abs())
      and sums.products == product_sum(@samples.history, @samples.history, delay.abs())
  }

  if not @samples.has_exact(delay) { return none }
  proof finest_totals(@samples.history, @samples.history, delay.abs())
  @direction.exact_sums(@samples, delay.abs())
}

// Returns the correlation at each delay, from 0 up.
pub fn Autocorrelator.curve(self) -> List<Point> {
  claim every point in result {
    point.delay >= 0 and is_measured(point, @samples.history, @samples.history)
  }

  claim is_in_order(result)
  claim every point in result {
    if point.resolution == 1 {
      point.pairs == pair_count(@samples.history, @samples.history, point.delay)
    }
  }

  claim if is_constant(@samples.history) {
    every point in result { point.correlation is none and point.strength is none }
  } by {
    constant_is_undefined(result, @samples.history, @samples.history)
  }

  sharpest(@all_points())
}

// Returns the delay at which the correlation first falls to 1/e, or the reason that there's none.
//
// A delay that has too few pairs on the curve can still be judged by a coarser level, unless it
// has none at all.
pub fn Autocorrelator.forgetting_time(self) -> ForgettingTime {
  claim is_forgetting_time(result, @all_points(), @curve(), @settings)
  claim passes_over_none(result, @all_points(), @curve(), @settings)
  claim names_only_paired(result, @curve())
  claim if is_constant(@samples.history) { result is :constant | :too_few_pairs } by {
    constant_is_undefined(@all_points(), @samples.history, @samples.history)
  }

  points = @all_points()
  forgetting.forgetting_time(points, sharpest(points), @settings)
}

// Returns the curve that the stream would have without a sensor's noise, which has to be unrelated
// from one sample to the next. Only the correlations after delay 0 differ from `curve`'s.
pub fn Autocorrelator.corrected_curve(self, noise: Noise) -> Corrected<List<Point>> {
  spec variance = variance_of(@samples)
  claim (result is :all_noise) == is_all_noise(variance, noise)
  claim if result is :corrected(points) {
    are_corrected(points, @curve(), share_of(variance, noise))
  }

  claim if noise == 0.0 or is_constant(@samples.history) {
    result is :corrected(points) and identical(points, @curve())
  } by {
    if is_constant(@samples.history) { constant_has_no_variance(variance, @samples.history) }
  }

  share = signal_share(variance_of(@samples), noise) else return :all_noise
  :corrected(corrected(@curve(), share))
}

// Returns the forgetting time, with every level's correlations corrected as in `corrected_curve`.
pub fn Autocorrelator.corrected_forgetting_time(self, noise: Noise) -> Corrected<ForgettingTime> {
  spec variance = variance_of(@samples)
  claim (result is :all_noise) == is_all_noise(variance, noise)
  claim if result is :corrected(time) {
    any points: List<Point> {
      are_corrected(points, @all_points(), share_of(variance, noise))
        and is_forgetting_time(time, points, @curve(), @settings)
    }
  }

  claim if result is :corrected(time) { passes_over_none(time, @all_points(), @curve(), @settings) }
  claim if result is :corrected(time) { names_only_paired(time, @curve()) }
  claim if noise == 0.0 or is_constant(@samples.history) {
    result is :corrected(time) and identical(time, @forgetting_time())
  } by {
    if is_constant(@samples.history) { constant_has_no_variance(variance, @samples.history) }
  }

  // The crossing never ends earlier. Its `time` can fall, if the correlation at `by` is negative.
  claim if result is :corrected(:found(crossing)) {
    @forgetting_time() is :found(plain) and plain.by <= crossing.by
  }

  share = signal_share(variance_of(@samples), noise) else return :all_noise
  plain = @all_points()
  (points, shown) = (corrected(plain, share), sharpest(plain))
  time = forgetting.forgetting_time(points, shown, @settings)
  proof never_earlier(time, @forgetting_time(), points, plain, shown, share, @settings)
  :corrected(time)
}

// Returns each delay after 0 at which the stream echoes itself, upright or inverted, or the reason
// that there's no list.
pub fn Autocorrelator.echoes(self) -> Echoes {
  claim are_echoes(result, @all_points(), :one, none, @settings)
  claim if result is :found(list) {
    every echo in list {
      echo.point.delay > 0
        and is_measured(echo.point, @samples.history, @samples.history)
        and is_strong(echo.point, @settings)
    }
  }

  claim if is_constant(@samples.history) { result is :constant | :too_few_pairs } by {
    constant_is_undefined(@all_points(), @samples.history, @samples.history)
  }

  find_echoes(@all_points(), :one, none, @settings)
}

// Every delay of every level.
fn Autocorrelator.all_points(self) -> List<Point> {
  claim every point in result {
    point.delay >= 0 and is_measured(point, @samples.history, @samples.history)
  }

  claim every level, size in @samples.line_sizes() { has_lags(result, level, 0, size) }
  claim is_spaced(result)

  measure(@direction, @samples, @samples)
}

fn require_room(samples: Stream) fails Full {
  if samples.size >= samples.capacity { fail Full { capacity: samples.capacity } }
}
