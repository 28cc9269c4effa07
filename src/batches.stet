// Solves a batch for the CSV, and leaves its answers in lanes.
part of solver

pub data Batch { rounds: Rounds, impossible: Lanes, settled: Lanes }

// If any lane settles, those that don't become copies of it, so that all have sound numbers.
pub inline fn Batch.settled_rounds(self) -> Rounds {
  claim every k in 0..width { not has_lane(@settled, k) or result.is_like(@rounds, k) }

  var rounds = copy @rounds
  if 0 < @settled < all_lanes {
    for lane in 0..width {
      if not has_lane(@settled, lane) { rounds.copy_lane(lane, @settled.trailing_zeros()) }
    }
  }

  rounds
}

pub simd fn Solver.solve_rows(self, offers: OfferRows) -> Batch {
  limits = @limits(offers)
  var counts = @head_start(offers, limits)
  @settle(offers, edit counts)

  settled = lanes_where(k => {
    @today + counts.converted[k] + counts.top_up[k] + counts.sold[k] <= limits[k]
  })

  rounds = Rounds {
    valuation: dollars_in(offers.valuation),
    raise: dollars_in(offers.raise),
    converted: shares_in(counts.converted),
    top_up: shares_in(counts.top_up),
    sold: shares_in(counts.sold),
  }

  Batch { rounds, impossible: lanes_where(k => limits[k] == 0.0), settled }
}

// A guard would keep these two loops out of vectors. Clamping hides nothing, since the rounds are
// checked afterward.
inline fn dollars_in(row: Row) -> [Dollars; width] {
  var dollars: [Dollars; width] = [1; width]
  for k in 0..width { dollars[k] = whole_part(row[k]).clamp(1, max_dollars) }
  dollars
}

inline fn shares_in(row: Row) -> [Shares; width] {
  var shares: [Shares; width] = [0; width]
  for k in 0..width { shares[k] = min(whole_part(row[k]), max_shares) }
  shares
}
