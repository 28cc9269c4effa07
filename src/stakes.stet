// Adds up what the early investors' shares are worth, without visiting each agreement.
//
// Valued at the round's price, an agreement's shares are worth its buying power, or its ceiling's
// part of the shares that the ceiling is spread over, if that's more. Those shares are its basis.
// So each ceiling takes over when its basis passes a certain worth, and in the order of those
// thresholds the agreements have running totals.
//
// The program keeps such totals in three kinds of number, from the quickest to the most exact.
// - The solver uses floats, for all of its lanes at once (`FloatStake` in ladder.stet). They only
//   guess, and they share no arithmetic with the other two, which check them.
// - The auditor first uses rounded integers (stake_bounds.stet). They give a least and a most,
//   which bound a round's answer and decide nearly all terms.
// - When the bounds can't tell whether terms are impossible, exact fractions decide
//   (promises.stet). They also give the percentage that `round` prints for such terms.
//
// Code that needs each investor's own whole shares can't use totals. That's `Early` in the solver,
// and `Rates` in the CSV's check.
part promises, stake_bounds, proofs/promises, proofs/stake_bounds

import ./fractions { Fraction, Ratio, RunningTotals, Scale, is_sum, sum_at, total_at }
import ./later_model { leaves_room }
import ./model { Prices, early_shares, early_total }
import ./splits { bare_prices, is_possible, pool_worth, room }
import ./terms { Agreement, Basis, BasisPoints, Company, LaterRound, Offer, max_dollars, whole }

pub const micros_per_dollar = 1_000_000

// The exact sums, like `Offer.room`, are in ten-thousandths of a dollar.
pub const micros_per_point = micros_per_dollar / whole

data Stake {
  threshold: Int,       // The ceiling is used if its basis is worth more millionths of a dollar.
  buying_power: Ratio,  // Times `whole`, these dollars would buy as much without the discount.
  ceiling_part: Ratio,  // The amount over the ceiling, or 0 if there's no ceiling.
}

fn Stake.new(agreement: Agreement) -> Stake {
  claim never panics

  paid = whole - agreement.discount
  buying_power = Ratio { over: agreement.amount, under: paid }
  ceiling = agreement.ceiling else return Stake {
    threshold: Int.max_value(),
    buying_power,
    ceiling_part: Ratio { over: 0, under: 1 },
  }

  threshold = i128(ceiling.valuation) * (whole * micros_per_dollar) / paid
  Stake {
    threshold: Int(min(threshold, Int.max_value())),
    buying_power,
    ceiling_part: Ratio { over: agreement.amount, under: ceiling.valuation },
  }
}

pub type Stakes { post_money: Side, pre_money: Side }

pub fn Stakes.new(agreements: [Agreement]) -> Stakes {
  claim result.are_of(agreements)

  Stakes { post_money: Side(agreements, :post_money), pre_money: Side(agreements, :pre_money) }
}

pub spec fn Stakes.are_of(self, agreements: [Agreement]) -> Bool {
  opaque

  is_permutation(@post_money.stakes, stakes_of(agreements, :post_money))
    and is_permutation(@pre_money.stakes, stakes_of(agreements, :pre_money))
}

spec fn stakes_of(agreements: [Agreement], basis: Basis) -> [Stake] {
  agreements.filter(agreement => agreement.basis() == basis).map(agreement => Stake(agreement))
}

// The stakes of one basis in order, and their running totals.
type Side { stakes: List<Stake>, rounded: RoundedTotals, exact: ExactTotals }
  claim is_in_order(@stakes) and @rounded.are_of(@stakes) and @exact.are_of(@stakes)

fn Side.new(agreements: [Agreement], basis: Basis) -> Side {
  claim is_permutation(result.stakes, stakes_of(agreements, basis))

  var stakes =
    agreements.filter(agreement => agreement.basis() == basis).map(agreement => Stake(agreement))

  // Keeping like discounts together keeps the exact totals' denominators small.
  stakes.sort_by_int(stake => stake.buying_power.under)
  stakes.sort_by_int(stake => stake.threshold)
  Side { rounded: RoundedTotals(stakes), exact: ExactTotals(stakes), stakes }
}

spec fn is_in_order(stakes: [Stake]) -> Bool {
  every later in 0..stakes.size {
    every at in 0..later { stakes[at].threshold <= stakes[later].threshold }
  }
}

// This many stakes use their ceilings, if the basis is worth these millionths of a dollar.
inline fn Side.count_capped(self, basis: Int) -> Size {
  claim result <= @stakes.size
  claim every at, stake in @stakes { (stake.threshold < basis) == (at < result) }

  @stakes.partition_point(stake => stake.threshold < basis)
}
