// How much of the company a round promises away, in exact fractions.
//
// Iterating can't tell whether terms are impossible. At exactly 100% the share counts creep up
// forever, and in a company of very few shares, rounding down can settle them at more than 100%.
import big { Integer }
import ./terms { Agreement, Company, Offer, whole }

pub type Fraction { numerator: Integer, denominator: Integer }

fn Fraction.new(numerator: i128, denominator: Int = 1) -> Fraction {
  Fraction { numerator: Integer.from_i128(numerator), denominator: Integer.from_int(denominator) }
}

fn Fraction.add(self, other: Fraction) -> Fraction {
  Fraction {
    numerator: @numerator.mul(other.denominator).add(other.numerator.mul(@denominator)),
    denominator: @denominator.mul(other.denominator),
  }
}

fn Fraction.is_below(self, other: Fraction) -> Bool {
  @numerator.mul(other.denominator).compare(other.numerator.mul(@denominator)) < 0
}

pub fn Fraction.to_float(self) -> F64 {
  @numerator.divide_to_float(@denominator) else panic("a promise is a finite part of the company")
}

// The part of the company that goes to the new investors, the pool and the early investors, however
// many shares are issued. Today's holders have to fit in what's left.
pub fn promised(company: Company, offer: Offer) -> Fraction {
  // Each stake is first valued at the round's price, in ten-thousandths of a dollar.
  post_money = offer.valuation + offer.raise
  pool = post_money * company.pool_target
  var total = Fraction(offer.raise * whole + pool)
  for agreement in company.agreements { total = total.add(stake(agreement, offer, pool)) }

  Fraction { ..total, denominator: total.denominator.mul_int(post_money * whole) }
}

fn stake(agreement: Agreement, offer: Offer, pool: Int) -> Fraction {
  amount = i128(agreement.amount)
  by_discount = Fraction(amount * whole * whole, whole - agreement.discount)
  ceiling = agreement.ceiling else return by_discount

  // This is the least that the shares which the ceiling is spread over can be worth.
  basis = match ceiling.basis {
    :post_money => offer.valuation * whole - pool
    :pre_money => pool
  }

  by_ceiling = Fraction(amount * basis, ceiling.valuation)
  if by_discount.is_below(by_ceiling) { by_ceiling } else { by_discount }
}

pub fn is_impossible(company: Company, offer: Offer) -> Bool {
  not promised(company, offer).is_below(Fraction(1))
}
