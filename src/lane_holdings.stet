// Each holding of a batch of rounds. This is to the CSV what `Ownership` is to a single table.
part of solver

pub data Rounds { offers: OfferRows, counts: CountRows, impossible: Lanes, settled: Lanes }

// If any lane settles, those that don't become copies of it, so that all have sound numbers.
pub simd fn Solver.solve_rows(self, offers: OfferRows) -> Rounds {
  limits = @limits(offers)
  var counts = @head_start(offers, limits)
  @settle(offers, edit counts)

  totals = @totals(counts)
  var rounds = Rounds {
    offers,
    counts,
    impossible: lanes_where(k => limits[k] == 0.0),
    settled: lanes_where(k => totals[k] <= limits[k]),
  }

  if 0 < rounds.settled < all_lanes { rounds.fill_unsettled() }
  rounds
}

fn Rounds.fill_unsettled(edit self) {
  original = copy self
  source = Int(@settled.trailing_zeros())
  each_lane(~original.settled, (_, lane) => {
    @offers.copy_lane(lane, original.offers, source)
    @counts.copy_lane(lane, original.counts, source)
  })
}

pub inline fn Solver.totals(self, counts: CountRows) -> Row {
  var totals = [0.0; width]
  for k in 0..width {
    totals[k] = @existing + counts.converted[k] + counts.top_up[k] + counts.sold[k]
  }

  totals
}

// Finds the shares of each early investor, the pool and the new investors, and the lanes in which
// each agreement uses its ceiling. Every quotient is corrected here, whatever its size, and this
// panics unless the holdings come to the counts that the lanes settled on.
pub simd fn Solver.find_holdings(
  self,
  rounds: Rounds,
  edit holdings: [Row],
  edit by_ceiling: [Lanes],
) {
  require by_ceiling.size == @company.agreements.size, holdings.size == by_ceiling.size + 2

  Rounds { offers, counts, .. } = rounds
  prices = [@prices(offers, counts, :post_money), @prices(offers, counts, :pre_money)]
  var converted = [0.0; width]
  for at, early in @earlies {
    by_ceiling[at] = early.capped_lanes(prices[Int(early.basis)])
    shares = early.shares(prices[Int(early.basis)], by_ceiling[at])
    for k in 0..width { converted[k] += shares[k] }
    holdings[at] = shares
  }

  totals = @totals(counts)
  var pool = [0.0; width], sold = [0.0; width]
  for k in 0..width {
    pool[k] = larger(@pool_target(totals[k]), @pool)
    sold[k] = offers.shares_sold(prices[0].pre_money[k], k)
  }

  wrong = lanes_where(k => {
    (converted[k] != counts.converted[k])
      | (pool[k] != @pool + counts.top_up[k])
      | (sold[k] != counts.sold[k])
  })

  if wrong != 0 { panic("the share counts don't agree with their own prices") }

  holdings[by_ceiling.size] = pool
  holdings[by_ceiling.size + 1] = sold
}
