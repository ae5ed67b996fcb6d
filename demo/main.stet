// Two thermometers on one pipe are read every 10 ms. How long does the water take to get from the
// first to the second? The readings are made up, with a true delay of 7.3 seconds.

import lags { Autocorrelator, Correlator, Point, Settings }
import random

const interval = 10ms
const true_delay = 730

// The temperature at the inlet, in thousandths of a degree. It wanders, with a memory of 2 seconds.
fn inlet_temperatures(edit rng: random.Rng, count: Size) -> List<i32> {
  var temperatures = List<i32>(), swing = 0
  for _ in 0..count {
    swing += rng.between(-400, 400) - swing / 200
    temperatures.push(i32(60_000 + swing))
  }

  temperatures
}

// A thermometer is noisy, and drops one reading in twenty.
fn measured(edit rng: random.Rng, temperature: i32) -> i32? {
  if rng.chance(0.05) { none } else { i32(temperature + rng.between(-1000, 1000)) }
}

fn draw(point: Point) {
  correlation = point.correlation else return
  bar = "#".repeat((correlation * 40.0).to_int_clamped(0, 40))
  delay = "{interval * point.delay}".pad_start(8)
  Console.print("{delay} {correlation.to_fixed(2).pad_start(5)} {bar}".trim_end())
}

fn main() {
  settings = Settings { max_delay: 20s / interval }
  var pipe = Correlator.new(settings), inlet = Autocorrelator.new(settings), rng = random.new(1)

  water = inlet_temperatures(edit rng, 30m / interval)
  for now in true_delay..water.size {
    upstream = measured(edit rng, water[now])
    downstream = measured(edit rng, water[now - true_delay])
    pipe.add(upstream, downstream)
    inlet.add(upstream)
  }

  for point in pipe.curve() {
    if interval * point.delay >= 1s { draw(point) }
  }

  Console.print(match pipe.best_delay() {
    :found(best) => {
      "The outlet follows by {interval * best.delay}, give or take {interval * best.resolution}."
    }
    :constant => "A thermometer is stuck."
    :too_few_pairs => "There aren't enough readings yet."
    :too_weak => "The thermometers don't agree at any delay."
    :out_of_reach => "The delay is too long, or the curve too flat, to tell."
  })

  Console.print(match inlet.forgetting_time() {
    :found(crossing) => {
      "The inlet forgets its past in {(crossing.time * interval.float_seconds()).to_fixed(1)}s."
    }
    :longer_than(delay) => "The inlet remembers for more than {interval * delay}."
    :constant => "The inlet's thermometer is stuck."
    :too_few_pairs => "There aren't enough readings yet."
  })
}
