// Accumulates the pairs that a later line's newest reading makes with an earlier line's readings.
//
// A correlation needs each stream's moments over just the pairs at each lag. Adding those up for
// every lag would be most of the work. So a line keeps one total, and a tally keeps what has to be
// taken out of it, which only changes near a gap.

import ./line { Line }
import ./moments { Moments }

// Each list is indexed by the lag.
pub type Tally {
  products: List<i128>,
  // The moments of the readings whose partner was missing.
  unpaired_earlier: List<Moments>,
  unpaired_later: List<Moments>,
} where unpaired_earlier.size == products.size and unpaired_later.size == products.size

// The sums over the pairs at one lag in which both readings were present.
pub data PairSums { products: i128, earlier: Moments, later: Moments }

// The number of pairs at one delay in which both samples were present, and the sum of their
// products.
pub data ExactSums { pairs: Int, products: i128 }

pub fn Tally.new(size: Size) -> Tally {
  Tally {
    products: List.filled(size, i128(0)),
    unpaired_earlier: List.filled(size, Moments {}),
    unpaired_later: List.filled(size, Moments {}),
  }
}

// Call this once each time that both lines have been given a reading.
pub fn Tally.add(edit self, earlier: Line, later: Line) {
  require earlier.size == @products.size

  past = earlier.recent()
  now = later.recent()[0]
  if not now.is_present {
    for lag, reading in past { @unpaired_earlier[lag].add(reading) }
    return
  }

  for lag, reading in past { @products[lag] += i128(reading.value) * now.value }
  if earlier.has_gap() {
    for lag, reading in past {
      if not reading.is_present { @unpaired_later[lag].add(now) }
    }
  }
}

pub fn Tally.exact_sums(self, later: Line, lag: Int) -> ExactSums {
  ExactSums { pairs: later.total.count - @unpaired_later[lag].count, products: @products[lag] }
}

// Returns the sums at each lag.
pub fn Tally.sums(self, earlier: Line, later: Line) -> List<PairSums> {
  require earlier.size == @products.size

  // The readings that are newer than the lag are still waiting for their partners.
  var sums = List<PairSums>(), waiting = Moments {}
  for lag, reading in earlier.recent() {
    sums.push(PairSums {
      products: @products[lag],
      earlier: earlier.total.without(waiting).without(@unpaired_earlier[lag]),
      later: later.total.without(@unpaired_later[lag]),
    })

    waiting.add(reading)
  }

  sums
}
