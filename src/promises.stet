// How much of the company a round promises away, in exact fractions.
//
// Iterating can't tell whether terms are impossible. At exactly 100% the share counts creep up
// forever, and in a company of very few shares, rounding down can settle them at more than 100%.
//
// Round figures can put thousands of scenarios at exactly 100%, so the agreements have running
// totals here too, as in ladder.stet.
part proofs/promises

import ./fractions { Fraction, Ratio, RunningTotals, Scale, is_sum, sum_at, total_at }
import ./later_model { leaves_room }
import ./model { early_shares, early_total }
import ./splits { bare_prices, is_possible, pool_worth, room }
import ./terms { Agreement, Basis, BasisPoints, Company, LaterRound, Offer, max_dollars, whole }

// Stakes are valued at the round's price, in ten-thousandths of a dollar.
pub type Stakes { post_money: Side, pre_money: Side }

pub fn Stakes.new(agreements: [Agreement]) -> Stakes {
  claim result.are_of(agreements)

  Stakes { post_money: Side(agreements, :post_money), pre_money: Side(agreements, :pre_money) }
}

// The part of the company that goes to the new investors, the pool and the early investors, however
// many shares are issued. Today's holders have to fit in what's left.
pub fn Stakes.promised(self, company: Company, offer: Offer) -> Fraction {
  proved require @are_of(company.agreements)

  // It's the whole company or more exactly when no split of the company keeps every promise.
  claim result.under() > 0 and (result.over() < result.under()) == is_possible(company, offer)

  // Each basis is the least that the shares which its ceilings are spread over can be worth.
  post = @post_money.worth(offer.room(company.pool_target))
  pre = @pre_money.worth(offer.pool_worth(company.pool_target))
  proof stakes_decide(self, company, offer, (post.over(), post.under()), (pre.over(), pre.under()))
  early = post.add(pre)
  prove is_possible(company, offer) == (early.over() < room(company, offer) * early.under())
  part_promised(offer, company.pool_target, early)
}

pub fn Stakes.is_impossible(self, company: Company, offer: Offer) -> Bool {
  proved require @are_of(company.agreements)
  claim result == not is_possible(company, offer)

  not @promised(company, offer).is_below(Fraction(1))
}

pub fn promised(company: Company, offer: Offer) -> Fraction {
  claim result.under() > 0 and (result.over() < result.under()) == is_possible(company, offer)

  Stakes(company.agreements).promised(company, offer)
}

// A later round has no early investors.
pub fn promised_later(round: LaterRound) -> Fraction {
  claim result.under() > 0 and (result.over() < result.under()) == leaves_room(round)

  part_promised(round.offer, round.pool_target, Fraction(0))
}

// Adds the new money and the pool to what the early investors' shares are worth.
fn part_promised(offer: Offer, pool_target: BasisPoints, early: Fraction) -> Fraction {
  claim if early.under() > 0 {
    result.under() > 0
      and (result.over() < result.under())
        == (early.over() < offer.room(pool_target) * early.under())
  }

  others = Fraction(offer.raise * whole + offer.pool_worth(pool_target))
  early.add(others).divided_by((offer.valuation + offer.raise) * whole)
}

// An agreement is worth its buying power, times `whole * whole`, until its basis passes the
// threshold. Then it's worth its part of the basis.
data Stake { threshold: Int, buying_power: Ratio, ceiling_part: Ratio }

fn Stake.new(agreement: Agreement) -> Stake {
  claim never panics

  paid = whole - agreement.discount
  buying_power = Ratio { over: agreement.amount, under: paid }
  ceiling = agreement.ceiling else return Stake {
    threshold: Int.max_value(),
    buying_power,
    ceiling_part: Ratio { over: 0, under: 1 },
  }

  Stake {
    threshold: Int(min(i128(ceiling.valuation) * (whole * whole) / paid, Int.max_value())),
    buying_power,
    ceiling_part: Ratio { over: agreement.amount, under: ceiling.valuation },
  }
}

// The stakes of one basis in order. Their parts are added from the first, and their powers from the
// last, so that a clause that isn't used never enters a total.
type Side { stakes: List<Stake>, parts: RunningTotals, powers: RunningTotals }
  claim is_in_order(@stakes)
  claim @parts.terms == parts_of(@stakes) and @powers.terms == powers_of(@stakes)

fn Side.new(agreements: [Agreement], basis: Basis) -> Side {
  claim is_permutation(result.stakes, stakes_of(agreements, basis))

  var stakes =
    agreements.filter(agreement => agreement.basis() == basis).map(agreement => Stake(agreement))

  // Keeping like discounts together keeps the totals' denominators small.
  stakes.sort_by_int(stake => stake.buying_power.under)
  stakes.sort_by_int(stake => stake.threshold)
  Side {
    parts: RunningTotals(stakes.map(stake => stake.ceiling_part)),
    powers: RunningTotals(stakes.reversed().map(stake => stake.buying_power)),
    stakes,
  }
}

fn Side.worth(self, basis: Int) -> Fraction {
  claim is_worth(@stakes, basis, result.over(), result.under())

  capped = @stakes.partition_point(stake => stake.threshold < basis)
  (power, part) = (@powers.of_first(@stakes.size - capped), @parts.of_first(capped))
  proof totals_give_the_worth(
    @stakes,
    capped,
    basis,
    (power.over(), power.under()),
    (part.over(), part.under()),
  )
  power.times(whole * whole).add(part.times(basis))
}
