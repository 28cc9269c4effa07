// The shares that the early investors' money buys, in every lane.
import ./ladder { FloatStake }
import ./rows { Row, floor_quotient, larger, most_quick_dividend, raised_ratio, width }
import ./terms { Agreement, Basis, whole }

// An agreement, in the form that the lanes use.
pub type Early {
  pub readonly stake: FloatStake,
  pub readonly basis: Basis,
  amount: F64,
  scaled_amount: F64,  // The amount times `whole`.
  paid_points: F64,    // The basis points of the round's price that are left after the discount.
  ceiling: F64,        // This and its part are 0 if there's no ceiling, and then it buys nothing.
  raised_ceiling_part: F64,
  most_quick_shares: F64,  // Up to this many pre-money shares, its quotients need no correction.
}

pub fn Early.new(agreement: Agreement) -> Early {
  amount = F64(agreement.amount)
  scaled_amount = agreement.amount * whole
  paid_points = whole - agreement.discount
  ceiling = if agreement.ceiling is some(given) { F64(given.valuation) } else { 0.0 }

  // In lowest terms, neither clause multiplies the shares by more than this before it divides.
  multiplier = max(scaled_amount / scaled_amount.gcd(paid_points), agreement.amount)
  Early {
    stake: FloatStake(agreement),
    basis: agreement.basis(),
    amount,
    scaled_amount: F64(scaled_amount),
    paid_points: F64(paid_points),
    ceiling,
    raised_ceiling_part: if ceiling > 0.0 { raised_ratio(amount, ceiling) } else { 0.0 },
    most_quick_shares: F64(most_quick_dividend / multiplier),
  }
}

// What sets an agreement's two prices. `basis` is the shares that its ceiling is spread over, and
// `per_dollar` is `pre_money * raised_ratio(1.0, valuation)`.
pub data PriceRows { valuation: Row, pre_money: Row, per_dollar: Row, basis: Row }

// Adds the shares that `earlies` get to the first `lanes` lanes of `total`. No lane may have more
// than `most_shares` pre-money shares.
pub inline fn add_shares(
  earlies: [Early],
  prices: PriceRows,
  most_shares: F64,
  edit total: Row,
  lanes: Size = width,
) {
  for early in earlies {
    if most_shares <= early.most_quick_shares {
      (power, part) = (early.stake.buying_power, early.raised_ceiling_part)
      for k in 0..lanes {
        total[k] += larger(power * prices.per_dollar[k], part * prices.basis[k]).floor()
      }
    } else {
      for k in 0..lanes {
        total[k] += larger(early.by_discount(prices, k), early.by_ceiling(prices, k))
      }
    }
  }
}

inline fn Early.by_discount(self, prices: PriceRows, lane: Int) -> F64 {
  cost = prices.valuation[lane] * @paid_points
  estimate = @stake.buying_power * prices.per_dollar[lane]
  floor_quotient(@scaled_amount, prices.pre_money[lane], cost, estimate)
}

inline fn Early.by_ceiling(self, prices: PriceRows, lane: Int) -> F64 {
  basis = prices.basis[lane]
  floor_quotient(@amount, basis, @ceiling, @raised_ceiling_part * basis)
}
