// Accumulates the pairs that a later line's newest reading makes with an earlier line's readings.
//
// A correlation needs each stream's moments over just the pairs at each lag. Adding those up for
// every lag would be most of the work. So a line keeps one total, and a tally keeps what has to be
// taken out of it, which only changes near a gap.

import ./direct { one_more, pair_count, present_count, product_sum, without_last }
import ./line { Line }
import ./moments { Moments }

// Each list is indexed by the lag.
pub type Tally {
  products: List<i128>,
  // The moments of the readings whose partner was missing.
  unpaired_earlier: List<Moments>,
  unpaired_later: List<Moments>,
} where unpaired_earlier.size == products.size and unpaired_later.size == products.size

// The sums over the pairs at one lag in which both readings were present.
pub data PairSums { products: i128, earlier: Moments, later: Moments }

// The number of pairs at one delay in which both samples were present, and the sum of their
// products.
pub data ExactSums { pairs: Int, products: i128 }

pub fn Tally.new(size: Size) -> Tally {
  claim result.has_seen([], [])

  Tally {
    products: List.filled(size, i128(0)),
    unpaired_earlier: List.filled(size, Moments {}),
    unpaired_later: List.filled(size, Moments {}),
  }
}

// Call this once each time that both lines have been given a reading.
pub fn Tally.add(edit self, earlier: Line, later: Line) {
  require earlier.size == @products.size
  claim @follows(old self, earlier, later)

  past = earlier.recent()
  now = later.recent()[0]
  if not now.is_present {
    for lag, reading in past { @unpaired_earlier[lag].add(reading) }
    return
  }

  for lag, reading in past { @products[lag] += i128(reading.value) * now.value }
  if earlier.has_gap() {
    for lag, reading in past {
      if not reading.is_present { @unpaired_later[lag].add(now) }
    }
  }
}

pub fn Tally.exact_sums(self, later: Line, lag: Int) -> ExactSums {
  ExactSums { pairs: later.total.count - @unpaired_later[lag].count, products: @products[lag] }
}

// Returns the sums at each lag.
pub fn Tally.sums(self, earlier: Line, later: Line) -> List<PairSums> {
  require earlier.size == @products.size

  // The readings that are newer than the lag are still waiting for their partners.
  var sums = List<PairSums>(), waiting = Moments {}
  for lag, reading in earlier.recent() {
    sums.push(PairSums {
      products: @products[lag],
      earlier: earlier.total.without(waiting).without(@unpaired_earlier[lag]),
      later: later.total.without(@unpaired_later[lag]),
    })

    waiting.add(reading)
  }

  sums
}

// Whether this tally is `before` with the pairs that the later line's newest reading makes.
pub spec fn Tally.follows(self, before: Tally, earlier: Line, later: Line) -> Bool {
  now = later.recent()[0]
  @products.size == earlier.size
    and before.products.size == earlier.size
    and every lag, partner in earlier.recent() {
      @products[lag]
          == before.products[lag] + (if now.is_present { partner.value * now.value } else { 0 })
        and @unpaired_later[lag].count
          == before.unpaired_later[lag].count + Int(now.is_present and not partner.is_present)
    }
}

// Whether this is the finest tally of streams that have had these samples.
pub spec fn Tally.has_seen(self, earlier: [i32?], later: [i32?]) -> Bool {
  every lag in 0..@products.size { @matches_at(lag, earlier, later) }
}

spec fn Tally.matches_at(self, lag: Int, earlier: [i32?], later: [i32?]) -> Bool {
  0 <= lag < @products.size
    and @products[lag] == product_sum(earlier, later, lag)
    and present_count(later) - @unpaired_later[lag].count == pair_count(earlier, later, lag)
}

// A tally that had seen all but the last samples has seen them all, once it has followed the lines.
pub proof fn keeps_up(
  before: Tally,
  after: Tally,
  earlier: [i32?],
  later: [i32?],
  earlier_line: Line,
  later_line: Line,
) {
  require earlier.size == later.size >= 1
  require earlier_line.has_seen(earlier), later_line.has_seen(later)
  require before.has_seen(without_last(earlier), without_last(later))
  require after.follows(before, earlier_line, later_line)
  claim after.has_seen(earlier, later)

  prove every lag in 0..after.products.size { after.matches_at(lag, earlier, later) } by {
    one_more(earlier, later, lag)
  }
}
