// The direct calculation of a level's sums from its averages. It's only there for claims.

import ./averages { Average, averages, finest, sum_of, sum_of_squares }
import ./direct { one_more, pair_count, present_count, product_sum, without_last }

pub spec data Totals {
  weight: Int = 0,
  weight_squares: Int = 0,
  sum: Int = 0,
  squares: Int = 0,
  spread: Int = 0,
}

// What one item adds to the totals.
pub spec fn weighted(item: Average, weight: Int) -> Totals {
  if item.count == 0 { return Totals {} }
  Totals {
    weight,
    weight_squares: weight * weight,
    sum: item.value * weight,
    squares: item.value * item.value * weight,
    spread: item.spread * weight,
  }
}

// How much less that is than at the weight of a full block.
pub spec fn lost(item: Average, width: Int, weight: Int) -> Totals {
  weighted(item, width).minus(weighted(item, weight))
}

pub spec fn Totals.plus(self, part: Totals) -> Totals {
  Totals {
    weight: @weight + part.weight,
    weight_squares: @weight_squares + part.weight_squares,
    sum: @sum + part.sum,
    squares: @squares + part.squares,
    spread: @spread + part.spread,
  }
}

pub spec fn Totals.minus(self, part: Totals) -> Totals {
  Totals {
    weight: @weight - part.weight,
    weight_squares: @weight_squares - part.weight_squares,
    sum: @sum - part.sum,
    squares: @squares - part.squares,
    spread: @spread - part.spread,
  }
}

// The totals, at full weight, of all but the last `lag` items, which have no partners yet.
pub spec fn totals(items: [Average], width: Int, lag: Int) -> Totals {
  decreases items.size

  if items.size == 0 { return Totals {} }
  totals(without_last(items), width, lag).plus(weighted(from_end(items, lag), width))
}

pub spec data PairTotals {
  products: Int = 0,
  earlier: Totals = Totals {},
  later: Totals = Totals {},
}

pub spec fn PairTotals.with_pair(self, x: Average, y: Average, weight: Int) -> PairTotals {
  PairTotals {
    products: @products + x.value * y.value * weight,
    earlier: @earlier.plus(weighted(x, weight)),
    later: @later.plus(weighted(y, weight)),
  }
}

pub spec fn PairTotals.with_lost(
  self,
  x: Average,
  y: Average,
  width: Int,
  weight: Int,
) -> PairTotals {
  PairTotals {
    products: @products + x.value * y.value * (width - weight),
    earlier: @earlier.plus(lost(x, width, weight)),
    later: @later.plus(lost(y, width, weight)),
  }
}

pub spec fn PairTotals.minus(self, part: PairTotals) -> PairTotals {
  PairTotals {
    products: @products - part.products,
    earlier: @earlier.minus(part.earlier),
    later: @later.minus(part.later),
  }
}

// The totals over each later item and its partner from `lag` before. A pair weighs as much as the
// number of samples on its thinner side.
pub spec fn pair_totals(earlier: [Average], later: [Average], lag: Int) -> PairTotals {
  decreases later.size

  if later.size == 0 { return PairTotals {} }
  before = pair_totals(without_last(earlier), without_last(later), lag)
  x = from_end(earlier, lag)
  y = from_end(later, 0)
  before.with_pair(x, y, min(x.count, y.count))
}

// The same, over just the pairs in which both blocks are full.
pub spec fn gapless_totals(
  earlier: [Average],
  later: [Average],
  width: Int,
  lag: Int,
) -> PairTotals {
  decreases later.size

  if later.size == 0 { return PairTotals {} }
  before = gapless_totals(without_last(earlier), without_last(later), width, lag)
  x = from_end(earlier, lag)
  y = from_end(later, 0)
  if min(x.count, y.count) == width { before.with_pair(x, y, width) } else { before }
}

// The sum of the same pairs' products, without their weights.
pub spec fn plain_products(earlier: [Average], later: [Average], lag: Int) -> Int {
  decreases later.size

  if later.size == 0 { return 0 }
  plain_products(without_last(earlier), without_last(later), lag)
    + from_end(earlier, lag).value * from_end(later, 0).value
}

// The item `lag` before the last, or an empty one if the list doesn't go back that far.
pub spec fn from_end(items: [Average], lag: Int) -> Average {
  if 0 <= lag < items.size { items[items.size - 1 - lag] } else { Average {} }
}

pub proof fn one_lag_more(items: [Average], width: Int, lag: Int) {
  require lag >= 0
  claim totals(items, width, lag)
    == totals(items, width, lag + 1).plus(weighted(from_end(items, lag), width))
}

// At the finest level, these totals are those of the samples themselves.
pub proof fn finest_totals(earlier: [i32?], later: [i32?], lag: Int) {
  require earlier.size == later.size, lag >= 0
  decreases later.size

  spec found = pair_totals(averages(earlier, 1), averages(later, 1), lag)
  claim found.later.weight == found.later.weight_squares == pair_count(earlier, later, lag)
  claim plain_products(averages(earlier, 1), averages(later, 1), lag)
    == product_sum(earlier, later, lag)

  finest(earlier)
  finest(later)
  if later.size >= 1 {
    prove without_last(averages(later, 1)) == averages(without_last(later), 1)
    one_more(earlier, later, lag)
    finest_totals(without_last(earlier), without_last(later), lag)
  }
}

// The finest line's totals are over every sample that's present.
pub proof fn whole_totals(samples: [i32?]) {
  decreases samples.size

  spec found = totals(averages(samples, 1), 1, 0)
  claim found.weight == present_count(samples) and found.spread == 0
  claim found.sum == sum_of(samples) and found.squares == sum_of_squares(samples)

  finest(samples)
  if samples.size >= 1 {
    prove without_last(averages(samples, 1)) == averages(without_last(samples), 1)
    whole_totals(without_last(samples))
  }
}
