// How much of the company a round promises away, in exact fractions.
//
// Iterating can't tell whether terms are impossible. At exactly 100% the share counts creep up
// forever, and in a company of very few shares, rounding down can settle them at more than 100%.
part proofs/promises

import big { Integer }
import ./later_model { leaves_room }
import ./model { Prices, early_shares, early_total }
import ./splits { bare_prices, is_possible, pool_worth, room }
import ./terms { Agreement, Company, LaterRound, Offer, max_dollars, whole }

pub type Fraction { numerator: Integer, denominator: Integer }

pub spec fn Fraction.over(self) -> Int { @numerator.value() }

pub spec fn Fraction.under(self) -> Int { @denominator.value() }

fn Fraction.new(numerator: i128, denominator: Int = 1) -> Fraction {
  Fraction { numerator: Integer.from_i128(numerator), denominator: Integer.from_int(denominator) }
}

fn Fraction.add(self, other: Fraction) -> Fraction {
  Fraction {
    numerator: @numerator.mul(other.denominator).add(other.numerator.mul(@denominator)),
    denominator: @denominator.mul(other.denominator),
  }
}

fn Fraction.is_below(self, other: Fraction) -> Bool {
  @numerator.mul(other.denominator).compare(other.numerator.mul(@denominator)) < 0
}

pub fn Fraction.to_float(self) -> F64 {
  @numerator.divide_to_float(@denominator) else panic("a promise is a finite part of the company")
}

// The part of the company that goes to the new investors, the pool and the early investors, however
// many shares are issued. Today's holders have to fit in what's left.
pub fn promised(company: Company, offer: Offer) -> Fraction {
  // It's the whole company or more exactly when no split of the company keeps every promise.
  claim result.under() > 0 and (result.over() < result.under()) == is_possible(company, offer)

  // Each stake is first valued at the round's price, in ten-thousandths of a dollar.
  var early = Fraction(0)
  for at, agreement in company.agreements {
    invariant is_worth(company.agreements[..at], company, offer, early.over(), early.under())

    next = stake(agreement, company, offer)
    proof stakes_add(company, offer, at, (early.over(), early.under()), (next.over(), next.under()))
    early = early.add(next)
  }

  proof stakes_decide(company, offer, early.over(), early.under())
  post_money = offer.valuation + offer.raise
  total = early.add(Fraction(offer.raise * whole + post_money * company.pool_target))
  Fraction { ..total, denominator: total.denominator.mul_int(post_money * whole) }
}

// A later round has no early investors.
pub fn promised_later(round: LaterRound) -> Fraction {
  claim result.under() > 0 and (result.over() < result.under()) == leaves_room(round)

  post_money = round.offer.valuation + round.offer.raise
  Fraction(round.offer.raise * whole + post_money * round.pool_target, post_money * whole)
}

fn stake(agreement: Agreement, company: Company, offer: Offer) -> Fraction {
  claim is_worth([agreement], company, offer, result.over(), result.under()) by {
    stake_is_the_better(agreement, company, offer, result.over(), result.under())
  }

  pool = (offer.valuation + offer.raise) * company.pool_target
  amount = i128(agreement.amount)
  by_discount = Fraction(amount * whole * whole, whole - agreement.discount)
  ceiling = agreement.ceiling else return by_discount

  // This is the least that the shares which the ceiling is spread over can be worth.
  basis = match ceiling.basis {
    :post_money => offer.valuation * whole - pool
    :pre_money => pool
  }

  by_ceiling = Fraction(amount * basis, ceiling.valuation)
  if by_discount.is_below(by_ceiling) { by_ceiling } else { by_discount }
}

pub fn is_impossible(company: Company, offer: Offer) -> Bool {
  claim result == not is_possible(company, offer)

  not promised(company, offer).is_below(Fraction(1))
}
