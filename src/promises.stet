// How much of the company a round promises away, in exact fractions.
//
// Iterating can't tell whether terms are impossible. At exactly 100% the share counts creep up
// forever, and in a company of very few shares, rounding down can settle them at more than 100%.
//
// Round figures can put thousands of scenarios at exactly 100%, so even these sums use running
// totals. Stakes are valued at the round's price, in ten-thousandths of a dollar.
part of stakes

// The part of the company that goes to the new investors, the pool and the early investors, however
// many shares are issued. Today's holders have to fit in what's left.
pub fn Stakes.promised(self, company: Company, offer: Offer) -> Fraction {
  proved require @are_of(company.agreements)

  // It's the whole company or more exactly when no split of the company keeps every promise.
  claim result.under() > 0 and (result.over() < result.under()) == is_possible(company, offer)

  // Each basis is the least that the shares which its ceilings are spread over can be worth.
  post = @post_money.worth(offer.room(company.pool_target))
  pre = @pre_money.worth(offer.pool_worth(company.pool_target))
  proof stakes_decide(self, company, offer, (post.over(), post.under()), (pre.over(), pre.under()))
  early = post.add(pre)
  prove is_possible(company, offer) == (early.over() < room(company, offer) * early.under())
  part_promised(offer, company.pool_target, early)
}

pub fn Stakes.is_impossible(self, company: Company, offer: Offer) -> Bool {
  proved require @are_of(company.agreements)
  claim result == not is_possible(company, offer)

  not @promised(company, offer).is_below(Fraction(1))
}

pub fn promised(company: Company, offer: Offer) -> Fraction {
  claim result.under() > 0 and (result.over() < result.under()) == is_possible(company, offer)

  Stakes(company.agreements).promised(company, offer)
}

// A later round has no early investors.
pub fn promised_later(round: LaterRound) -> Fraction {
  claim result.under() > 0 and (result.over() < result.under()) == leaves_room(round)

  part_promised(round.offer, round.pool_target, Fraction(0))
}

// Adds the new money and the pool to what the early investors' shares are worth.
fn part_promised(offer: Offer, pool_target: BasisPoints, early: Fraction) -> Fraction {
  claim if early.under() > 0 {
    result.under() > 0
      and (result.over() < result.under())
        == (early.over() < offer.room(pool_target) * early.under())
  }

  others = Fraction(offer.raise * whole + offer.pool_worth(pool_target))
  early.add(others).divided_by((offer.valuation + offer.raise) * whole)
}

// The parts are added from the first stake, and the powers from the last, so that a clause that
// isn't used never enters a total.
data ExactTotals { parts: RunningTotals, powers: RunningTotals }

fn ExactTotals.new(stakes: [Stake]) -> ExactTotals {
  claim result.are_of(stakes)

  ExactTotals {
    parts: RunningTotals(stakes.map(stake => stake.ceiling_part)),
    powers: RunningTotals(stakes.reversed().map(stake => stake.buying_power)),
  }
}

fn Side.worth(self, basis: Int) -> Fraction {
  claim is_worth(@stakes, basis, result.over(), result.under())

  capped = @count_capped(basis * micros_per_point)
  (power, part) = (@exact.powers.of_first(@stakes.size - capped), @exact.parts.of_first(capped))
  proof totals_give_the_worth(
    @stakes,
    capped,
    basis,
    (power.over(), power.under()),
    (part.over(), part.under()),
  )
  power.times(whole * whole).add(part.times(basis))
}
