// How much of the company a round promises away, in exact fractions.
//
// Iterating can't tell whether terms are impossible. At exactly 100% the share counts creep up
// forever, and in a company of very few shares, rounding down can settle them at more than 100%.
//
// Round figures can put thousands of scenarios at exactly 100%, so the agreements have running
// totals here too, as in ladder.stet.
import ./fractions { Fraction, Ratio, RunningTotals }
import ./later_model { leaves_room }
import ./splits { is_possible }
import ./terms { Agreement, Basis, Company, LaterRound, Offer, whole }

// Stakes are valued at the round's price, in ten-thousandths of a dollar.
pub type Stakes { post_money: Side, pre_money: Side }

pub fn Stakes.new(agreements: [Agreement]) -> Stakes {
  Stakes { post_money: Side(agreements, :post_money), pre_money: Side(agreements, :pre_money) }
}

// The part of the company that goes to the new investors, the pool and the early investors, however
// many shares are issued. Today's holders have to fit in what's left.
pub fn Stakes.promised(self, company: Company, offer: Offer) -> Fraction {
  // It's the whole company or more exactly when no split of the company keeps every promise.
  claim result.under() > 0 and (result.over() < result.under()) == is_possible(company, offer)

  // Each basis is the least that the shares which its ceilings are spread over can be worth.
  post_money = offer.valuation + offer.raise
  pool = post_money * company.pool_target
  early = @post_money.worth(offer.valuation * whole - pool).add(@pre_money.worth(pool))
  early.add(Fraction(offer.raise * whole + pool)).divided_by(post_money * whole)
}

pub fn Stakes.is_impossible(self, company: Company, offer: Offer) -> Bool {
  claim result == not is_possible(company, offer)

  not @promised(company, offer).is_below(Fraction(1))
}

pub fn promised(company: Company, offer: Offer) -> Fraction {
  claim result.under() > 0 and (result.over() < result.under()) == is_possible(company, offer)

  Stakes(company.agreements).promised(company, offer)
}

// A later round has no early investors.
pub fn promised_later(round: LaterRound) -> Fraction {
  claim result.under() > 0 and (result.over() < result.under()) == leaves_room(round)

  post_money = round.offer.valuation + round.offer.raise
  Fraction(round.offer.raise * whole + post_money * round.pool_target, post_money * whole)
}

// An agreement is worth its buying power, times `whole * whole`, until its basis passes the
// threshold. Then it's worth its part of the basis.
data Stake { threshold: Int, buying_power: Ratio, ceiling_part: Ratio }

fn Stake.new(agreement: Agreement) -> Stake {
  paid = whole - agreement.discount
  buying_power = Ratio { over: agreement.amount, under: paid }
  ceiling = agreement.ceiling else return Stake {
    threshold: Int.max_value(),
    buying_power,
    ceiling_part: Ratio { over: 0, under: 1 },
  }

  Stake {
    threshold: Int(min(i128(ceiling.valuation) * (whole * whole) / paid, Int.max_value())),
    buying_power,
    ceiling_part: Ratio { over: agreement.amount, under: ceiling.valuation },
  }
}

// The stakes of one basis in order. Their parts are added from the first, and their powers from the
// last, so that a clause that isn't used never enters a total.
type Side { stakes: List<Stake>, parts: RunningTotals, powers: RunningTotals }

fn Side.new(agreements: [Agreement], basis: Basis) -> Side {
  var stakes = agreements
    .filter(agreement => (agreement.ceiling?.basis else :post_money) == basis)
    .map(agreement => Stake(agreement))

  // Keeping like discounts together keeps the totals' denominators small.
  stakes.sort_by_int(stake => stake.buying_power.under)
  stakes.sort_by_int(stake => stake.threshold)
  Side {
    parts: RunningTotals(stakes.map(stake => stake.ceiling_part)),
    powers: RunningTotals(stakes.reversed().map(stake => stake.buying_power)),
    stakes,
  }
}

fn Side.worth(self, basis: Int) -> Fraction {
  capped = @stakes.partition_point(stake => stake.threshold < basis)
  by_discount = @powers.of_first(@stakes.size - capped).times(whole * whole)
  by_discount.add(@parts.of_first(capped).times(basis))
}
