// Why repricing keeps counts in order.
part of model

// Multiplies both sides of a comparison.
pub proof fn times(less: Int, more: Int, factor: Int) {
  require factor > 0
  claim (less <= more) == (less * factor <= more * factor)
}

pub proof fn buys_at_least(amount: Int, shares: Int, cost: Int, least: Int) {
  require amount >= 0, shares >= 0, cost > 0
  claim (least <= buys(amount, shares, cost)) == (least * cost <= amount * shares)
}

pub proof fn the_cheaper_clause_buys_more(agreement: Agreement, at: Prices) {
  require at.is_sound()
  claim early_shares(agreement, at)
    == if uses_ceiling(agreement, at) {
      by_ceiling(agreement, at)
    } else {
      by_discount(agreement, at)
    }

  if agreement.ceiling is some(ceiling) {
    discounted = (at.pre_money, at.valuation * (10_000 - agreement.discount))
    capped = (at.basis(ceiling.basis), Int(ceiling.valuation))
    a_better_rate_buys_more(agreement.amount * 10_000, discounted, agreement.amount, capped)
    a_better_rate_buys_more(agreement.amount, capped, agreement.amount * 10_000, discounted)
  }
}

// Each pair is some shares and their cost.
proof fn a_better_rate_buys_more(amount: Int, this: (Int, Int), other: Int, that: (Int, Int)) {
  require amount >= 0, this.0 >= 0, this.1 > 0, other >= 0, that.0 >= 0, that.1 > 0
  claim if amount * this.0 * that.1 <= other * that.0 * this.1 {
    buys(amount, this.0, this.1) <= buys(other, that.0, that.1)
  }
}

pub proof fn buys_more(
  amount: Int,
  shares: Int,
  cost: Int,
  more: Int,
  more_shares: Int,
  less: Int,
) {
  require 0 <= amount <= more, 0 <= shares <= more_shares, 0 < less <= cost
  claim buys(amount, shares, cost) <= buys(more, more_shares, less)
}

// A pool is within its part of the total just when it's within that part's ratio to the rest.
pub proof fn a_pool_fits(target: Int, others: Int, pool: Int) {
  require 0 <= target < 10_000, others >= 0, pool >= 0
  claim (pool <= buys(target, others + pool, 10_000))
    == (pool <= buys(target, others, 10_000 - target))
}

pub spec fn is_no_cheaper(dear: Prices, cheap: Prices) -> Bool {
  dear.is_sound()
    and 0 < cheap.valuation <= dear.valuation
    and dear.pre_money <= cheap.pre_money
    and dear.post_basis <= cheap.post_basis
    and dear.pre_basis <= cheap.pre_basis
}

proof fn early_shares_grow(agreement: Agreement, dear: Prices, cheap: Prices) {
  require is_no_cheaper(dear, cheap)
  claim early_shares(agreement, dear) <= early_shares(agreement, cheap)

  (amount, paid) = (agreement.amount, 10_000 - agreement.discount)
  (high, low) = (dear.valuation * paid, cheap.valuation * paid)
  buys_more(amount * 10_000, dear.pre_money, high, amount * 10_000, cheap.pre_money, low)
}

pub proof fn early_total_grows(agreements: [Agreement], dear: Prices, cheap: Prices) {
  require is_no_cheaper(dear, cheap)
  claim early_total(agreements, dear) <= early_total(agreements, cheap)

  prove every each in agreements { early_shares(each, dear) <= early_shares(each, cheap) } by {
    early_shares_grow(each, dear, cheap)
  }
}

// More shares or a worse offer mean lower prices, at which nobody is owed less.
pub proof fn more_shares_owe_more(
  company: Company,
  better: Offer,
  worse: Offer,
  few: Issue,
  many: Issue,
) {
  require is_no_worse(better, worse), few.is_within(many)
  claim repriced(company, better, few).is_within(repriced(company, worse, many))

  (today, target) = (company.today(), company.pool_target)
  (high, low) = (better.valuation, worse.valuation)
  early_total_grows(company.agreements, few.prices(company, better), many.prices(company, worse))
  buys_more(better.raise, few.pre_money(today), high, worse.raise, many.pre_money(today), low)
}

proof fn counting_down_stays_above(company: Company, offer: Offer, owed: Issue, issue: Issue) {
  require is_owed(company, offer, owed), owed.is_within(issue)
  decreases issue.total(0)
  claim owed.is_within(count_down(company, offer, issue))

  next = repriced(company, offer, issue)
  more_shares_owe_more(company, offer, offer, owed, issue)
  if next.total(0) < issue.total(0) { counting_down_stays_above(company, offer, owed, next) }
}
