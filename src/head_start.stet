// Finds where each lane should start: just above its answer, so that it settles in a few passes.
//
// In fractions of a share, a round is two linear equations, once it's known which clause each
// agreement uses and whether the pool needs a top-up. So a lane guesses those, solves the equations
// and guesses again from the result. The guesses needn't be trusted. Counts that cover all that
// they leave owed can't be below the answer, and a lane that finds none starts from the limit
// instead.
part of solver

const most_guesses = 8

// The early investors are owed this many shares for each of today's, converted and top-up shares.
data RateRows { today: Row, converted: Row, top_up: Row }

// No lane starts above its item of `limits`.
simd fn Solver.head_start(self, offers: OfferRows, limits: Row) -> CountRows {
  // A guess aims higher than the test demands, so that rounding doesn't make a right one fail.
  demanded = 1.0 + @rounding_error()
  aimed = 1.0 + 2.0 * @rounding_error()

  var sold_rate = [0.0; width], pool_rate = [0.0; width]  // These are for each pre-money share.
  var pool_gain = [0.0; width]
  for k in 0..width {
    sold_rate[k] = offers.raise[k] * offers.reciprocal[k]
    pool_rate[k] = @pool_part * (1.0 + sold_rate[k])
    pool_gain[k] = 1.0 / (1.0 - pool_rate[k] * aimed)
  }

  var start = CountRows.all(limits)
  var converted = [0.0; width], top_up = [0.0; width]
  for _ in 0..most_guesses {
    rates = @rates_at(offers, converted, top_up)
    var pool_owed = [0.0; width], unfinished = [0.0; width]
    for k in 0..width {
      pre_money = @today + converted[k] + top_up[k]
      owed =
        rates.today[k] * @today + rates.converted[k] * converted[k] + rates.top_up[k] * top_up[k]
      pool_owed[k] = pool_rate[k] * pre_money * demanded
      covers = (owed * demanded <= converted[k]) & (pool_owed[k] <= @pool + top_up[k])
      unfinished[k] = if covers { 0.0 } else { limits[k] }

      start.converted[k] = lowered(start.converted[k], converted[k], covers)
      start.top_up[k] = lowered(start.top_up[k], top_up[k], covers)
      start.sold[k] = lowered(start.sold[k], sold_rate[k] * pre_money * demanded, covers)
    }

    if lanes_where(k => unfinished[k] > 0.0) == 0 { break }

    // The top-up is `base + slope * converted`, which leaves one equation in `converted`.
    for k in 0..width {
      rate = pool_rate[k] * aimed
      gain = if pool_owed[k] > @pool { pool_gain[k] } else { 0.0 }
      base = (rate * @today - @pool) * gain
      slope = rate * gain
      fixed = aimed * (rates.today[k] * @today + rates.top_up[k] * base)
      feedback = aimed * (rates.converted[k] + rates.top_up[k] * slope)
      converted[k] = larger(fixed / (1.0 - feedback), 0.0)
      top_up[k] = larger(base + slope * converted[k], 0.0)
    }
  }

  start
}

inline fn lowered(start: F64, guess: F64, is_safe: Bool) -> F64 {
  if is_safe { smaller(guess.floor(), start) } else { start }
}

// Adds up the rates of the clauses that are best at these counts.
inline fn Solver.rates_at(self, offers: OfferRows, converted: Row, top_up: Row) -> RateRows {
  // A guess may be infinite. `larger` keeps its NaN out of the search that the lanes share.
  var post_worth = [0.0; width], pre_worth = [0.0; width]
  for k in 0..width {
    price = offers.valuation[k] / (@today + converted[k] + top_up[k])
    post_worth[k] = larger(price * (@today + converted[k]), 0.0)
    pre_worth[k] = larger(price * (@today + top_up[k]), 0.0)
  }

  post = @post_money.ladder.total_at(post_worth)
  pre = @pre_money.ladder.total_at(pre_worth)
  var rates = RateRows { today: [0.0; width], converted: [0.0; width], top_up: [0.0; width] }
  for k in 0..width {
    by_discount = (post.buying_power[k] + pre.buying_power[k]) * offers.reciprocal[k]
    rates.converted[k] = by_discount + post.ceiling_part[k]
    rates.top_up[k] = by_discount + pre.ceiling_part[k]
    rates.today[k] = rates.converted[k] + pre.ceiling_part[k]
  }

  rates
}
