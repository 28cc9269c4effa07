// Works out where a ceiling takes over, given how the round's price rises with the valuation.
//
// A ceiling beats its discount once the shares that it's spread over are worth more than its
// threshold. With everything valued at the round's price,
//
//     top-up           = max(pool target × (valuation + raise) − pool × price, 0)
//     post-money basis = valuation − top-up
//     pre-money basis  = today's shares × price + top-up
//
// Neither basis falls as the valuation or the price rises. Rounding acts as a slightly larger pool.
part of solver

// The price is `base + slope * valuation`.
pub data PriceLine { base: F64, slope: F64 }

pub data Turn { basis: Basis, threshold: F64, raise: F64 }

// The valuation at which the basis is worth the threshold, if rounding costs the pool `pool_loss`.
pub inline fn Solver.crossing(self, turn: Turn, price: PriceLine, pool_loss: F64) -> F64 {
  pool = @pool + pool_loss
  pool_for_raise = @pool_part * turn.raise
  match turn.basis {
    :post_money => larger(
      (turn.threshold + pool_for_raise - pool * price.base) / (@other_part + pool * price.slope),
      turn.threshold,
    )
    :pre_money => {
      held = @today - pool
      without_top_up = (turn.threshold - @today * price.base) / (@today * price.slope)
      with_top_up =
        (turn.threshold - pool_for_raise - held * price.base) / (@pool_part + held * price.slope)
      if held > 0.0 { smaller(with_top_up, without_top_up) } else { without_top_up }
    }
  }
}

pub data TurnRows { basis: Basis, threshold: Row, raise: Row }

// For each lane, a valuation and how fast the price is rising there.
pub data GuessRows { valuation: Row, slope: Row }

// Guesses a valuation just below each turn. Like the head start, it solves for the clauses that
// were best at its last guess. With extreme terms, a guess may be anything, even NaN.
pub simd fn Solver.guess_turns(self, turns: TurnRows) -> GuessRows {
  // Rounding takes half a share from each early investor on average, and seldom more than this.
  count = F64(@company.agreements.size)
  effective = @today - (count / 2.0 + count.sqrt())

  var valuation = [0.0; width], slope = [0.0; width], base = [0.0; width]
  var post_worth = turns.threshold, pre_worth = turns.threshold, top_up = [@pool_part; width]
  for _ in 0..most_guesses {
    post = @post_money.ladder.total_at(post_worth)
    pre = @pre_money.ladder.total_at(pre_worth)
    for k in 0..width {
      kept = 1.0 - post.ceiling_part[k]
      top_up_cost = if top_up[k] > 0.0 { kept + pre.ceiling_part[k] } else { 0.0 }
      per_share = 1.0 / (effective + @today * pre.ceiling_part[k] - @pool * top_up_cost)
      pool_cost = @pool_part * top_up_cost
      slope[k] = (kept - pool_cost) * per_share
      base[k] =
        -(post.buying_power[k] + pre.buying_power[k] + pool_cost * turns.raise[k]) * per_share
    }

    var moved = [0.0; width]
    for k in 0..width {
      turn = Turn { basis: turns.basis, threshold: turns.threshold[k], raise: turns.raise[k] }
      next = @crossing(turn, PriceLine { base: base[k], slope: slope[k] }, 1.0)
      moved[k] = (next - valuation[k]).abs()
      valuation[k] = next
    }

    if lanes_where(k => moved[k] > 1.0) == 0 { break }

    for k in 0..width {
      price = base[k] + slope[k] * valuation[k]
      top_up[k] = larger(@pool_part * (valuation[k] + turns.raise[k]) - @pool * price, 0.0)
      post_worth[k] = larger(valuation[k] - top_up[k], 0.0)
      pre_worth[k] = larger(@today * price + top_up[k], 0.0)
    }
  }

  GuessRows { valuation, slope }
}
