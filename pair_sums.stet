// The whole-number sums over pairs of readings that a correlation is worked out from.

import ./moments { Moments, Reading }
import ./totals { PairTotals }
import ./wide { Wide }

// Each pair is multiplied by its weight.
pub data PairSums {
  products: Wide = Wide {},
  earlier: Moments = Moments {},
  later: Moments = Moments {},
}

pub fn PairSums.add(edit self, earlier: Reading, later: Reading, weight: Int) {
  claim @exact() == (old self).exact().with_pair(earlier.exact(), later.exact(), weight)

  @products.add(i128(earlier.value) * later.value, weight)
  @earlier.add(earlier, weight)
  @later.add(later, weight)
}

// Adds what a pair loses by having this weight, and not that of two full blocks.
pub fn PairSums.add_lost(edit self, earlier: Reading, later: Reading, width: Int, weight: Int) {
  claim @exact() == (old self).exact().with_lost(earlier.exact(), later.exact(), width, weight)

  @products.add(i128(earlier.value) * later.value, width - weight)
  @earlier.add_lost(earlier, width, weight)
  @later.add_lost(later, width, weight)
}

pub fn PairSums.without(self, part: PairSums) -> PairSums {
  claim result.exact() == @exact().minus(part.exact())

  PairSums {
    products: @products.without(part.products),
    earlier: @earlier.without(part.earlier),
    later: @later.without(part.later),
  }
}

pub spec fn PairSums.exact(self) -> PairTotals {
  PairTotals { products: @products.exact(), earlier: @earlier.exact(), later: @later.exact() }
}
