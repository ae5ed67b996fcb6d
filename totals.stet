// The direct calculation of a level's sums from its averages. It's only there for claims.

import ./averages { Average, averages, finest }
import ./direct { one_more, pair_count, product_sum, without_last }

pub spec data Totals { count: Int = 0, sum: Int = 0, squares: Int = 0, spread: Int = 0 }

pub spec fn Totals.plus(self, next: Average?) -> Totals {
  added = next else return self
  Totals {
    count: @count + 1,
    sum: @sum + added.value,
    squares: @squares + added.value * added.value,
    spread: @spread + added.spread,
  }
}

pub spec fn Totals.minus(self, part: Totals) -> Totals {
  Totals {
    count: @count - part.count,
    sum: @sum - part.sum,
    squares: @squares - part.squares,
    spread: @spread - part.spread,
  }
}

// The totals of all but the last `lag` items, which have no partners yet.
pub spec fn totals(items: [Average?], lag: Int) -> Totals {
  decreases items.size

  if items.size == 0 { return Totals {} }
  totals(without_last(items), lag).plus(from_end(items, lag))
}

pub spec data PairTotals {
  products: Int = 0,
  earlier: Totals = Totals {},
  later: Totals = Totals {},
}

// The totals over each later item and its partner from `lag` before, if both are present.
pub spec fn pair_totals(earlier: [Average?], later: [Average?], lag: Int) -> PairTotals {
  decreases later.size

  if later.size == 0 { return PairTotals {} }
  before = pair_totals(without_last(earlier), without_last(later), lag)
  x = from_end(earlier, lag) else return before
  y = from_end(later, 0) else return before
  PairTotals {
    products: before.products + x.value * y.value,
    earlier: before.earlier.plus(x),
    later: before.later.plus(y),
  }
}

// The item `lag` before the last, or none if it's missing or the list doesn't go back that far.
pub spec fn from_end(items: [Average?], lag: Int) -> Average? {
  if 0 <= lag < items.size { items[items.size - 1 - lag] } else { none }
}

pub proof fn one_lag_more(items: [Average?], lag: Int) {
  require lag >= 0
  claim totals(items, lag) == totals(items, lag + 1).plus(from_end(items, lag))
}

// At the finest level, these totals are those of the samples themselves.
pub proof fn finest_totals(earlier: [i32?], later: [i32?], lag: Int) {
  require earlier.size == later.size, lag >= 0
  decreases later.size

  spec found = pair_totals(averages(earlier, 1), averages(later, 1), lag)
  claim found.later.count == pair_count(earlier, later, lag)
  claim found.products == product_sum(earlier, later, lag)

  finest(earlier)
  finest(later)
  if later.size >= 1 {
    prove without_last(averages(later, 1)) == averages(without_last(later), 1)
    one_more(earlier, later, lag)
    finest_totals(without_last(earlier), without_last(later), lag)
  }
}
