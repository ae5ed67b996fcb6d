// Accumulates the pairs that a later line's newest reading makes with an earlier line's readings.
//
// A correlation needs each stream's moments over just the pairs at each lag. Adding those up for
// every lag would be most of the work. So a line keeps one total, and a tally keeps what has to be
// taken out of it, which only changes near a gap.

import ./averages { Average }
import ./direct { without_last }
import ./line { Line, newest_are_waiting }
import ./moments { Moments, Reading }
import ./totals { PairTotals, pair_totals, totals }

// Each list is indexed by the lag.
pub type Tally {
  products: List<i128>,
  // The moments of the readings whose partner was missing.
  unpaired_earlier: List<Moments>,
  unpaired_later: List<Moments>,
} where unpaired_earlier.size == products.size and unpaired_later.size == products.size

// The sums over the pairs at one lag in which both readings were present.
pub data PairSums { products: i128, earlier: Moments, later: Moments }

// The number of pairs at one delay in which both samples were present, and the sum of their
// products.
pub data ExactSums { pairs: Int, products: i128 }

pub fn Tally.new(size: Size) -> Tally {
  claim result.size() == size and result.has_seen([], [])

  Tally {
    products: List.filled(size, i128(0)),
    unpaired_earlier: List.filled(size, Moments {}),
    unpaired_later: List.filled(size, Moments {}),
  }
}

// Call this once each time that both lines have been given a reading.
pub fn Tally.add(edit self, earlier: Line, later: Line) {
  require earlier.size == @products.size
  claim @follows(old self, earlier, later)

  past = earlier.recent()
  now = later.recent()[0]
  if not now.is_present {
    for lag, reading in past { @unpaired_earlier[lag].add(reading) }
    return
  }

  for lag, reading in past { @products[lag] += i128(reading.value) * now.value }
  if earlier.has_gap() {
    for lag, reading in past {
      if not reading.is_present { @unpaired_later[lag].add(now) }
    }
  }
}

pub fn Tally.exact_sums(self, later: Line, lag: Int) -> ExactSums {
  ExactSums { pairs: later.total.count - @unpaired_later[lag].count, products: @products[lag] }
}

// Returns the sums at each lag.
pub fn Tally.sums(self, earlier: Line, later: Line) -> List<PairSums> {
  require earlier.size == @products.size
  claim result.size == earlier.size
  claim every lag, found in result { found.exact() == @totals_at(lag, earlier, later) }

  // The readings that are newer than the lag are still waiting for their partners.
  var sums = List<PairSums>(), waiting = Moments {}
  for lag, reading in earlier.recent() {
    invariant waiting.exact() == earlier.newest_totals(lag)

    sums.push(PairSums {
      products: @products[lag],
      earlier: earlier.total.without(waiting).without(@unpaired_earlier[lag]),
      later: later.total.without(@unpaired_later[lag]),
    })

    waiting.add(reading)
  }

  sums
}

pub spec fn Tally.size(self) -> Size { @products.size }

pub spec fn PairSums.exact(self) -> PairTotals {
  PairTotals { products: @products, earlier: @earlier.exact(), later: @later.exact() }
}

pub spec fn Tally.totals_at(self, lag: Int, earlier: Line, later: Line) -> PairTotals {
  if not (0 <= lag < @products.size) { return PairTotals {} }
  had_partners = earlier.total.exact().minus(earlier.newest_totals(lag))
  PairTotals {
    products: @products[lag],
    earlier: had_partners.minus(@unpaired_earlier[lag].exact()),
    later: later.total.exact().minus(@unpaired_later[lag].exact()),
  }
}

// Whether this tally is `before` with the pairs that the later line's newest reading makes.
pub spec fn Tally.follows(self, before: Tally, earlier: Line, later: Line) -> Bool {
  @products.size == earlier.size
    and before.products.size == earlier.size
    and every lag, partner in earlier.recent() {
      @follows_at(lag, before, partner, later.recent()[0])
    }
}

spec fn Tally.follows_at(self, lag: Int, before: Tally, partner: Reading, now: Reading) -> Bool {
  if not (0 <= lag < @products.size and lag < before.products.size) { return false }
  product = if now.is_present { partner.value * now.value } else { 0 }
  lone_earlier = if now.is_present { Reading {} } else { partner }
  lone_later = if now.is_present and not partner.is_present { now } else { Reading {} }
  @products[lag] == before.products[lag] + product
    and @unpaired_earlier[lag].exact()
      == lone_earlier.added_to(before.unpaired_earlier[lag].exact())
    and @unpaired_later[lag].exact() == lone_later.added_to(before.unpaired_later[lag].exact())
}

// Whether this is the tally of lines that have had these averages.
pub spec fn Tally.has_seen(self, earlier: [Average?], later: [Average?]) -> Bool {
  every lag in 0..@products.size { @matches_at(lag, earlier, later) }
}

spec fn Tally.matches_at(self, lag: Int, earlier: [Average?], later: [Average?]) -> Bool {
  paired = pair_totals(earlier, later, lag)
  0 <= lag < @products.size
    and @products[lag] == paired.products
    and totals(earlier, lag).minus(@unpaired_earlier[lag].exact()) == paired.earlier
    and totals(later, 0).minus(@unpaired_later[lag].exact()) == paired.later
}

// A tally that had seen all but the last averages has seen them all, once it has followed the
// lines.
pub proof fn keeps_up(
  before: Tally,
  after: Tally,
  earlier: [Average?],
  later: [Average?],
  earlier_line: Line,
  later_line: Line,
) {
  require earlier.size == later.size >= 1
  require earlier_line.has_seen(earlier), later_line.has_seen(later)
  require before.has_seen(without_last(earlier), without_last(later))
  require after.follows(before, earlier_line, later_line)
  claim after.has_seen(earlier, later)
}

// What's left after the subtractions is the totals over the pairs.
pub proof fn totals_match(
  tally: Tally,
  earlier: [Average?],
  later: [Average?],
  earlier_line: Line,
  later_line: Line,
  lag: Int,
) {
  require earlier_line.has_seen(earlier), later_line.has_seen(later), tally.has_seen(earlier, later)
  require 0 <= lag < earlier_line.size == tally.products.size
  claim tally.totals_at(lag, earlier_line, later_line) == pair_totals(earlier, later, lag)

  newest_are_waiting(earlier_line, earlier, lag)
}
