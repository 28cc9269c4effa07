// The iteration itself, which reprices each lane's shares until they stop changing.
part of solver

// When no more lanes than this are still falling, they can finish in one hardware vector.
const few_lanes = 8

// Moving them there pays once the passes so far have priced this many agreements.
const patience = 100

// Lowers each count to what's owed, until no lane changes.
simd fn Solver.settle(self, offers: OfferRows, edit counts: CountRows) {
  most_shares = highest(@prices(offers, counts, :post_money).pre_money)
  var work = 0
  loop {
    falling = @reprice(offers, edit counts, most_shares, width)
    if falling == 0 { return }

    work += @earlies.size + 1
    if work > patience and falling.count_ones() <= few_lanes {
      return @settle_few(offers, edit counts, most_shares, falling)
    }
  }
}

simd fn Solver.settle_few(
  self,
  offers: OfferRows,
  edit counts: CountRows,
  most_shares: F64,
  lanes: Lanes,
) {
  var few_offers = copy offers, few = copy counts
  each_lane(lanes, (slot, lane) => {
    few_offers.copy_lane(slot, offers, lane)
    few.copy_lane(slot, counts, lane)
  })

  while @reprice(few_offers, edit few, most_shares, few_lanes) != 0 {}
  each_lane(lanes, (slot, lane) => counts.copy_lane(lane, few, slot))
}

// Makes one pass over the first `lanes` lanes, and returns those that fell.
inline fn Solver.reprice(
  self,
  offers: OfferRows,
  edit counts: CountRows,
  most_shares: F64,
  lanes: Size,
) -> Lanes {
  post = @prices(offers, counts, :post_money)
  pre = @prices(offers, counts, :pre_money)
  var owed = [0.0; width]
  add_shares(@post_money.earlies, post, most_shares, edit owed, lanes)
  add_shares(@pre_money.earlies, pre, most_shares, edit owed, lanes)

  var before = [0.0; width], total = [0.0; width]
  for k in 0..lanes {
    before[k] = counts.converted[k] + counts.top_up[k]
    counts.converted[k] = smaller(counts.converted[k], owed[k])
  }

  for k in 0..lanes {
    pre_money = @today + counts.converted[k] + counts.top_up[k]
    counts.sold[k] = smaller(counts.sold[k], offers.shares_sold(pre_money, k))
    total[k] = pre_money + counts.sold[k]
  }

  for k in 0..lanes {
    counts.top_up[k] = smaller(counts.top_up[k], larger(@pool_target(total[k]) - @pool, 0.0))
  }

  lanes_where(k => counts.converted[k] + counts.top_up[k] < before[k])
}

inline fn Solver.prices(self, offers: OfferRows, counts: CountRows, basis: Basis) -> PriceRows {
  var pre_money = [0.0; width], per_dollar = [0.0; width], spread_over = [0.0; width]
  for k in 0..width {
    pre_money[k] = @today + counts.converted[k] + counts.top_up[k]
    per_dollar[k] = pre_money[k] * offers.reciprocal[k]
    spread_over[k] =
      @today + (if basis is :post_money { counts.converted[k] } else { counts.top_up[k] })
  }

  PriceRows { valuation: offers.valuation, pre_money, per_dollar, basis: spread_over }
}

inline fn Solver.pool_target(self, total: F64) -> F64 {
  floor_quotient(@pool_points, total, F64(whole), @pool_part * total)
}
