// The prices that follow from a round's share counts, and the shares that those prices buy.
import ./model { Issue }
import ./terms { Agreement, BasisPoints, Ceiling, Dollars, TodaysShares, Shares }
import ./terms { max_dollars, max_shares, whole }

// The shares that a company has after a round, by where they came from.
pub data Counts {
  today: TodaysShares,
  converted: Shares,  // These go to the early investors,
  top_up: Shares,     // these to the employee pool,
  sold: Shares,       // and these to the new investors.
} where today + converted + top_up + sold <= max_shares

pub fn Counts.total(self) -> Shares { @today + @converted + @top_up + @sold }

pub inline fn Counts.issue(self) -> Issue {
  Issue { converted: @converted, top_up: @top_up, sold: @sold }
}

// An exact price: `shares` shares cost `cost`, which is in ten-thousandths of a dollar.
pub data Price {
  cost: Int where 1 <= it <= max_dollars * whole,
  shares: Int where 1 <= it <= max_shares,
}

fn Price.is_below(self, other: Price) -> Bool {
  i128(@cost) * other.shares < i128(other.cost) * @shares
}

spec fn affords(amount: Int, shares: Int, price: Price) -> Bool {
  shares * price.cost <= amount * whole * price.shares
}

pub fn Price.shares_for(self, amount: Dollars) -> i128 {
  // The money pays for every share, and wouldn't pay for another.
  claim result >= 0 and affords(amount, result, self) and not affords(amount, result + 1, self)
  claim never panics

  i128(amount * whole) * @shares / @cost
}

// The whole shares that `amount` buys, if `shares` of them cost `cost`.
pub inline fn buys(amount: Int, shares: Int, cost: Int) -> i128 {
  require amount >= 0, shares >= 0, cost > 0
  claim result == model.buys(amount, shares, cost)

  // A quotient that fits in 64 bits takes one instruction.
  product = i128(amount) * shares
  high = u64(product >> 64)
  if high < u64(cost) { high.div_wide(u64.wrap(product), u64(cost)).0 } else { product / cost }
}

// The price is `cost` in a unit of which a dollar has `units`.
pub proof fn buys_plainly(price: Price, amount: Dollars, cost: Int, units: Int) {
  require units == 1 or units == 10_000, price.cost * units == cost * 10_000
  claim price.shares_for(amount) == model.buys(amount * units, price.shares, cost)
}

proof fn cheaper_buys_more(cheap: Price, dear: Price, amount: Dollars) {
  claim if not dear.is_below(cheap) { cheap.shares_for(amount) >= dear.shares_for(amount) }
}

pub fn Counts.round_price(self, valuation: Dollars, discount: BasisPoints = 0) -> Price {
  // At this price, all but the new investors' shares are worth the valuation, less the discount.
  claim result.cost * (@total() - @sold) == valuation * (10_000 - discount) * result.shares

  Price { cost: valuation * (whole - discount), shares: @today + @converted + @top_up }
}

fn Counts.ceiling_price(self, ceiling: Ceiling) -> Price {
  // At this price, the ceiling buys all the pre-money shares, apart from those that it leaves out.
  spec left_out = if ceiling.basis is :post_money { @top_up } else { @converted }
  claim result.cost * (@total() - @sold - left_out) == ceiling.valuation * 10_000 * result.shares

  added = match ceiling.basis {
    :post_money => @converted
    :pre_money => @top_up
  }

  Price { cost: ceiling.valuation * whole, shares: @today + added }
}

// The part of an agreement that set its price.
pub table Clause | label: Str {
  round_price    | "round price"
  discount       | "discount"
  ceiling        | "ceiling"
}

pub data Deal { clause: Clause, price: Price }

pub fn best_deal(agreement: Agreement, valuation: Dollars, counts: Counts) -> Deal {
  spec amount = agreement.amount
  spec by_discount = counts.round_price(valuation, agreement.discount)

  // The price is the one that the named clause gives.
  claim if result.clause is :ceiling {
    agreement.ceiling is some(ceiling) and result.price == counts.ceiling_price(ceiling)
  } else {
    result.price == by_discount
  }

  // The clause and the shares are the plain version's.
  spec plain = model.prices(valuation, counts.today, counts.converted, counts.top_up)
  claim (result.clause is :ceiling) == model.uses_ceiling(agreement, plain)
  claim result.price.shares_for(amount) == model.early_shares(agreement, plain)

  // A discount is only named if there is one, and the round's price only if there isn't.
  claim if result.clause is :discount { agreement.discount > 0 }
  claim if result.clause is :round_price { agreement.discount == 0 }

  // Neither clause would have bought more shares.
  claim result.price.shares_for(amount) >= by_discount.shares_for(amount)
  claim if agreement.ceiling is some(ceiling) {
    result.price.shares_for(amount) >= counts.ceiling_price(ceiling).shares_for(amount)
  }

  // Coming early never buys fewer shares than the same money would in the round.
  claim result.price.shares_for(amount) >= counts.round_price(valuation).shares_for(amount)
  claim never panics

  discounted = counts.round_price(valuation, agreement.discount)
  proof buys_plainly(discounted, amount, discounted.cost, 10_000)
  if agreement.ceiling is some(ceiling) {
    capped = counts.ceiling_price(ceiling)
    proof buys_plainly(capped, amount, ceiling.valuation, 1)
    proof cheaper_buys_more(capped, discounted, amount)
    proof cheaper_buys_more(discounted, capped, amount)
    if capped.is_below(discounted) { return Deal { clause: :ceiling, price: capped } }
  }

  Deal { clause: uncapped_clause(agreement), price: discounted }
}

pub fn uncapped_clause(agreement: Agreement) -> Clause {
  if agreement.discount > 0 { :discount } else { :round_price }
}
