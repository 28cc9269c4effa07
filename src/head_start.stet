// Finds where each lane should start: just above its answer, so that it settles in a few passes.
//
// In fractions of a share, a round is two linear equations, once it's known which clause each
// agreement uses and whether the pool needs a top-up. So a lane guesses those, solves the equations
// and guesses again from the result. The guesses needn't be trusted. Counts that cover all that
// they leave owed can't be below the answer, and a lane that finds none starts from the limit
// instead.
part of solver

const most_guesses = 8

// The early investors are owed this many shares for each existing, converted and top-up share.
data RateRows { existing: Row, converted: Row, top_up: Row }

// No lane starts above its item of `limits`.
simd fn head_start(common: Common, offers: OfferRows, limits: Row) -> CountRows {
  // A guess aims higher than the test demands, so that rounding doesn't make a right one fail.
  demanded = 1.0 + common.rounding_error()
  aimed = 1.0 + 2.0 * common.rounding_error()

  var sold_rate = [0.0; width], pool_rate = [0.0; width]  // These are for each pre-money share.
  for k in 0..width {
    sold_rate[k] = offers.raise[k] * offers.reciprocal[k]
    pool_rate[k] = common.pool_part * (1.0 + sold_rate[k])
  }

  var start = CountRows { converted: limits, top_up: limits, sold: limits }
  var converted = [0.0; width], top_up = [0.0; width]
  for _ in 0..most_guesses {
    rates = rates_at(common, offers, converted, top_up)
    var unfinished = 0
    for k in 0..width {
      pre_money = common.existing + converted[k] + top_up[k]
      owed = rates.existing[k] * common.existing
        + rates.converted[k] * converted[k]
        + rates.top_up[k] * top_up[k]
      pool_owed = pool_rate[k] * pre_money * demanded
      covers = (owed * demanded <= converted[k]) & (pool_owed <= common.pool + top_up[k])
      unfinished |= Int((not covers) & (limits[k] > 0.0))

      start.converted[k] = lowered(start.converted[k], converted[k], covers)
      start.top_up[k] = lowered(start.top_up[k], top_up[k], covers)
      start.sold[k] = lowered(start.sold[k], sold_rate[k] * pre_money * demanded, covers)

      // The top-up is `base + slope * converted`, which leaves one equation in `converted`.
      rate = pool_rate[k] * aimed
      gain = if pool_owed > common.pool { 1.0 / (1.0 - rate) } else { 0.0 }
      base = (rate * common.existing - common.pool) * gain
      slope = rate * gain
      fixed = aimed * (rates.existing[k] * common.existing + rates.top_up[k] * base)
      feedback = aimed * (rates.converted[k] + rates.top_up[k] * slope)
      converted[k] = larger(fixed / (1.0 - feedback), 0.0)
      top_up[k] = larger(base + slope * converted[k], 0.0)
    }

    if unfinished == 0 { break }
  }

  start
}

inline fn lowered(start: F64, guess: F64, is_safe: Bool) -> F64 {
  if is_safe { smaller(guess.floor(), start) } else { start }
}

// Adds up the rates of the clauses that are best at these counts.
inline fn rates_at(common: Common, offers: OfferRows, converted: Row, top_up: Row) -> RateRows {
  var rates = RateRows { existing: [0.0; width], converted: [0.0; width], top_up: [0.0; width] }
  for early in common.earlies {
    added = if early.is_pre_money { top_up } else { converted }
    on_top_up = if early.is_pre_money { early.ceiling_part } else { 0.0 }
    on_converted = early.ceiling_part - on_top_up
    for k in 0..width {
      discount_rate = early.buying_power * offers.reciprocal[k]
      by_discount = discount_rate * (common.existing + converted[k] + top_up[k])
      is_capped = early.ceiling_part * (common.existing + added[k]) > by_discount
      rates.existing[k] += if is_capped { early.ceiling_part } else { discount_rate }
      rates.converted[k] += if is_capped { on_converted } else { discount_rate }
      rates.top_up[k] += if is_capped { on_top_up } else { discount_rate }
    }
  }

  rates
}
