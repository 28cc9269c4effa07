// The plain version: one scenario at a time, in big integers, counting down from too many shares.
// It calls none of the program's functions.
import big { Integer }
import ./terms { Company, Offer }

pub data Settled { early: List<Int>, top_up: Int, sold: Int, total: Int, by_ceiling: List<Bool> }
pub type Answer = settled(Settled) | impossible | wiped_out

data Ratio { over: Integer, under: Integer }

fn ratio(over: Int, under: Int = 1) -> Ratio {
  Ratio { over: Integer.from_int(over), under: Integer.from_int(under) }
}

fn Ratio.times(self, other: Ratio) -> Ratio {
  Ratio { over: @over.mul(other.over), under: @under.mul(other.under) }
}

fn Ratio.plus(self, other: Ratio) -> Ratio {
  Ratio { over: @over.mul(other.under).add(other.over.mul(@under)), under: @under.mul(other.under) }
}

fn Ratio.is_below(self, other: Ratio) -> Bool {
  @over.mul(other.under).compare(other.over.mul(@under)) < 0
}

fn buy(amount: Int, price: Ratio) -> i128 {
  shares = price.under.mul_int(amount).div_rounded(price.over, :floor) else panic("a price of 0")
  shares.to_i128() else panic("too many shares")
}

// Adds up everyone's part of the company as if today's holders had none of it.
fn leaves_room(company: Company, offer: Offer) -> Bool {
  post_money = offer.valuation + offer.raise
  pool = ratio(company.pool_target, 10_000)
  var taken = pool.plus(ratio(offer.raise, post_money))
  rest = ratio(1).plus(taken.times(ratio(-1)))
  for agreement in company.agreements {
    var part = ratio(agreement.amount, post_money).times(ratio(10_000, 10_000 - agreement.discount))
    if agreement.ceiling is some(ceiling) {
      spread_over = if ceiling.basis is :post_money { rest } else { pool }
      capped = ratio(agreement.amount, ceiling.valuation).times(spread_over)
      if part.is_below(capped) { part = capped }
    }

    taken = taken.plus(part)
  }

  taken.is_below(ratio(1))
}

pub fn solve(company: Company, offer: Offer) -> Answer {
  if not leaves_room(company, offer) { return :impossible }

  existing = company.holders.sum(holder => holder.shares) + company.pool
  limit = existing * 10_000
  var converted = limit, top_up = limit, sold = limit
  loop {
    total = existing + converted + top_up + sold
    price = ratio(offer.valuation, total - sold)

    var owed = List<i128>(), by_ceiling = List<Bool>()
    for agreement in company.agreements {
      discounted = price.times(ratio(10_000 - agreement.discount, 10_000))
      var capped = discounted
      if agreement.ceiling is some(ceiling) {
        added = if ceiling.basis is :post_money { converted } else { top_up }
        capped = ratio(ceiling.valuation, existing + added)
      }

      owed.push(max(buy(agreement.amount, discounted), buy(agreement.amount, capped)))
      by_ceiling.push(capped.is_below(discounted))
    }

    shortfall = max(i128(total) * company.pool_target / 10_000 - company.pool, 0)
    next = [owed.sum(), shortfall, buy(offer.raise, price)].map(shares => Int(min(shares, limit)))
    if next == [converted, top_up, sold] {
      if total > limit { return :wiped_out }
      early = owed.map(shares => Int(shares))
      return :settled(Settled { early, top_up, sold, total, by_ceiling })
    }

    (converted, top_up, sold) = (next[0], next[1], next[2])
  }
}

pub fn keeps_control(company: Company, answer: Settled) -> Bool {
  var team = 0, votes = answer.early.sum() + answer.sold
  for holder in company.holders {
    if holder.role is :team { team += holder.shares }
    if holder.role is not :nonvoting { votes += holder.shares }
  }

  votes > 0 and ratio(company.control_above, 10_000).is_below(ratio(team, votes))
}
