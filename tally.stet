// Accumulates the pairs that a later line's newest reading makes with an earlier line's readings.
//
// A pair of blocks weighs as much as the number of samples on its thinner side, which is the most
// pairs of samples that it can have at one delay. A thin block's average is noisier than a full
// one's, so at equal weights a few of them would decide the correlation.
//
// A correlation needs each stream's moments over just the pairs at each lag. Adding those up for
// every lag would be most of the work. So a line keeps one total, and a tally keeps what has to be
// taken out of it, which only changes near a gap.
//
// The rule in gaps.stet also needs the sums over just the pairs of full blocks. A pair with a gap
// only loses part of its weight, so a tally keeps the part that's left too, to take that out as
// well.

import ./averages { Average }
import ./direct { without_last }
import ./line { Line, newest_are_waiting }
import ./moments { Moments }
import ./pair_sums { PairSums }
import ./totals { PairTotals, gapless_totals, pair_totals, plain_products, totals }
import ./wide { Wide }

// Each list is indexed by the lag.
pub type Tally {
  // These have no weights, so that a pair of full blocks costs just one multiplication.
  products: List<i128>,
  // What gaps have taken from the sums, by lowering the weights of pairs.
  lost: List<PairSums>,
  // What's left of the pairs in which a block has a gap.
  gapped: List<PairSums>,
} where lost.size == products.size and gapped.size == products.size

// The number of pairs at one delay in which both samples were present, and the sum of their
// products.
pub data ExactSums { pairs: Int, products: i128 }

pub fn Tally.new(size: Size) -> Tally {
  claim result.size() == size and every width: Int { result.has_seen([], [], width) }

  Tally {
    products: List.filled(size, i128(0)),
    lost: List.filled(size, PairSums {}),
    gapped: List.filled(size, PairSums {}),
  }
}

// Call this once each time that both lines have been given a reading.
pub fn Tally.add(edit self, earlier: Line, later: Line) {
  require earlier.size == @products.size
  proved require earlier.width == later.width
  claim @follows(old self, earlier, later)

  past = earlier.recent()
  now = later.recent()[0]
  for lag, reading in past { @products[lag] += i128(reading.value) * now.value }

  width = later.width
  if now.count == width and not earlier.has_gap() { return }
  for lag, reading in past {
    invariant every done in 0..lag {
      @follows_at(done, old self, past[done].exact(), now.exact(), width)
    }

    invariant @lost[lag..] == (old @lost)[lag..]
    invariant @gapped[lag..] == (old @gapped)[lag..]

    weight = min(reading.count, now.count)
    if weight == width { continue }
    @lost[lag].add_lost(reading, now, width, weight)
    if weight != 0 { @gapped[lag].add(reading, now, weight) }
  }
}

// This is only for the finest level, where each pair weighs 1.
pub fn Tally.exact_sums(self, later: Line, lag: Int) -> ExactSums {
  ExactSums { pairs: later.total.weight - @lost[lag].later.weight, products: @products[lag] }
}

// Returns the sums at each lag, over the pairs in which both readings were present.
pub fn Tally.sums(self, earlier: Line, later: Line) -> List<PairSums> {
  require earlier.size == @products.size
  claim result.size == earlier.size
  claim every lag, found in result { found.exact() == @totals_at(lag, earlier, later) }

  // The readings that are newer than the lag are still waiting for their partners.
  var sums = List<PairSums>(), waiting = Moments {}
  for lag, reading in earlier.recent() {
    invariant waiting.exact() == earlier.newest_totals(lag)

    at_full_weight = PairSums {
      products: Wide.of(@products[lag], later.width),
      earlier: earlier.total.without(waiting),
      later: later.total,
    }

    sums.push(at_full_weight.without(@lost[lag]))
    waiting.add(reading, earlier.width)
  }

  sums
}

// Takes the pairs in which a block has a gap out of a lag's sums.
pub fn Tally.without_gapped(self, lag: Int, all: PairSums) -> PairSums {
  require 0 <= lag < @products.size
  claim result.exact() == all.exact().minus(@gapped_at(lag))

  all.without(@gapped[lag])
}

pub spec fn Tally.size(self) -> Size { @products.size }

pub spec fn Tally.gapped_at(self, lag: Int) -> PairTotals {
  if 0 <= lag < @gapped.size { @gapped[lag].exact() } else { PairTotals {} }
}

pub spec fn Tally.totals_at(self, lag: Int, earlier: Line, later: Line) -> PairTotals {
  if not (0 <= lag < @products.size) { return PairTotals {} }
  at_full_weight = PairTotals {
    products: @products[lag] * later.width,
    earlier: earlier.total.exact().minus(earlier.newest_totals(lag)),
    later: later.total.exact(),
  }

  at_full_weight.minus(@lost[lag].exact())
}

// Whether this tally is `before` with the pairs that the later line's newest reading makes.
pub spec fn Tally.follows(self, before: Tally, earlier: Line, later: Line) -> Bool {
  @products.size == earlier.size
    and before.products.size == earlier.size
    and every lag, partner in earlier.recent() {
      @follows_at(lag, before, partner.exact(), later.recent()[0].exact(), later.width)
    }
}

spec fn Tally.follows_at(
  self,
  lag: Int,
  before: Tally,
  partner: Average,
  now: Average,
  width: Int,
) -> Bool {
  if not (0 <= lag < @products.size and lag < before.products.size) { return false }
  weight = min(partner.count, now.count)
  @products[lag] == before.products[lag] + partner.value * now.value
    and @lost[lag].exact() == before.lost[lag].exact().with_lost(partner, now, width, weight)
    and @gapped_at(lag)
      == before.gapped_at(lag).with_pair(partner, now, if weight == width { 0 } else { weight })
}

// Whether this is the tally of lines that have had these averages.
pub spec fn Tally.has_seen(self, earlier: [Average], later: [Average], width: Int) -> Bool {
  every lag in 0..@products.size { @matches_at(lag, earlier, later, width) }
}

spec fn Tally.matches_at(self, lag: Int, earlier: [Average], later: [Average], width: Int) -> Bool {
  paired = pair_totals(earlier, later, lag)
  0 <= lag < @products.size
    and @products[lag] == plain_products(earlier, later, lag)
    and @products[lag] * width - @lost[lag].products.exact() == paired.products
    and totals(earlier, width, lag).minus(@lost[lag].earlier.exact()) == paired.earlier
    and totals(later, width, 0).minus(@lost[lag].later.exact()) == paired.later
    and paired.minus(@gapped_at(lag)) == gapless_totals(earlier, later, width, lag)
}

// A tally that had seen all but the last averages has seen them all, once it has followed the
// lines.
pub proof fn keeps_up(
  before: Tally,
  after: Tally,
  earlier: [Average],
  later: [Average],
  earlier_line: Line,
  later_line: Line,
) {
  require earlier.size == later.size >= 1, earlier_line.width == later_line.width
  require earlier_line.has_seen(earlier), later_line.has_seen(later)
  require before.has_seen(without_last(earlier), without_last(later), later_line.width)
  require after.follows(before, earlier_line, later_line)
  claim after.has_seen(earlier, later, later_line.width)
}

// What's left after the subtractions is the totals over the pairs.
pub proof fn totals_match(
  tally: Tally,
  earlier: [Average],
  later: [Average],
  earlier_line: Line,
  later_line: Line,
  lag: Int,
) {
  require earlier_line.has_seen(earlier), later_line.has_seen(later)
  require earlier_line.width == later_line.width, tally.has_seen(earlier, later, later_line.width)
  require 0 <= lag < earlier_line.size == tally.products.size
  claim tally.totals_at(lag, earlier_line, later_line) == pair_totals(earlier, later, lag)
  claim pair_totals(earlier, later, lag).minus(tally.gapped_at(lag))
    == gapless_totals(earlier, later, later_line.width, lag)

  newest_are_waiting(earlier_line, earlier, lag)
}
