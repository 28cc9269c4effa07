// The plain version that claims refer to: a round's share counts, in exact arithmetic. It calls
// none of the program's functions, and none of it is built.
part proofs/model

import ./terms { Agreement, Basis, Company, Offer, Shares }

// The new shares of a round: the early investors', the pool's and the new investors'.
pub data Issue { converted: Shares, top_up: Shares, sold: Shares }

pub spec fn Issue.is_within(self, most: Issue) -> Bool {
  @converted <= most.converted and @top_up <= most.top_up and @sold <= most.sold
}

pub spec fn Issue.pre_money(self, today: Int) -> Int { today + @converted + @top_up }

pub spec fn Issue.total(self, today: Int) -> Int { today + @converted + @top_up + @sold }

// What sets the early investors' prices. The valuation is spread over the pre-money shares, and a
// ceiling over those of its basis.
pub spec data Prices { valuation: Int, pre_money: Int, post_basis: Int, pre_basis: Int }

pub spec fn Prices.basis(self, basis: Basis) -> Int {
  if basis is :post_money { @post_basis } else { @pre_basis }
}

pub spec fn Prices.is_sound(self) -> Bool {
  @valuation > 0 and @pre_money >= 0 and @post_basis >= 0 and @pre_basis >= 0
}

pub spec fn prices(valuation: Int, today: Int, converted: Int, top_up: Int) -> Prices {
  Prices {
    valuation,
    pre_money: today + converted + top_up,
    post_basis: today + converted,
    pre_basis: today + top_up,
  }
}

// The whole shares that `amount` buys, if `shares` of them cost `cost`.
pub spec fn buys(amount: Int, shares: Int, cost: Int) -> Int {
  opaque

  claim result >= 0
  claim if amount >= 0 and shares >= 0 and cost > 0 {
    result * cost <= amount * shares < (result + 1) * cost
  }

  if amount >= 0 and shares >= 0 and cost > 0 { amount * shares / cost } else { 0 }
}

pub spec fn by_discount(agreement: Agreement, at: Prices) -> Int {
  buys(agreement.amount * 10_000, at.pre_money, at.valuation * (10_000 - agreement.discount))
}

pub spec fn by_ceiling(agreement: Agreement, at: Prices) -> Int {
  ceiling = agreement.ceiling else return 0
  buys(agreement.amount, at.basis(ceiling.basis), ceiling.valuation)
}

// An early investor gets the better of the discount and the ceiling.
pub spec fn early_shares(agreement: Agreement, at: Prices) -> Int {
  claim result >= 0

  max(by_discount(agreement, at), by_ceiling(agreement, at))
}

pub spec fn early_total(agreements: [Agreement], at: Prices) -> Int {
  claim result >= 0

  agreements.sum(agreement => early_shares(agreement, at))
}

// Whether the ceiling's price is below the discount's.
pub spec fn uses_ceiling(agreement: Agreement, at: Prices) -> Bool {
  agreement.ceiling is some(ceiling)
    and ceiling.valuation * 10_000 * at.pre_money
      < at.valuation * (10_000 - agreement.discount) * at.basis(ceiling.basis)
}

pub spec fn Issue.prices(self, company: Company, offer: Offer) -> Prices {
  prices(offer.valuation, company.today(), @converted, @top_up)
}

pub spec fn converted_owed(company: Company, offer: Offer, issue: Issue) -> Int {
  early_total(company.agreements, issue.prices(company, offer))
}

pub spec fn top_up_owed(company: Company, issue: Issue) -> Int {
  max(buys(company.pool_target, issue.total(company.today()), 10_000) - company.pool, 0)
}

pub spec fn sold_owed(company: Company, offer: Offer, issue: Issue) -> Int {
  buys(offer.raise, issue.pre_money(company.today()), offer.valuation)
}

// A larger total leaves today's shares with less than 0.01%.
pub spec fn limit(company: Company) -> Shares { company.today() * 10_000 }

// What everyone is owed at the prices that `issue` gives, up to the limit.
pub spec fn repriced(company: Company, offer: Offer, issue: Issue) -> Issue {
  opaque

  Issue {
    converted: min(converted_owed(company, offer, issue), limit(company)),
    top_up: min(top_up_owed(company, issue), limit(company)),
    sold: min(sold_owed(company, offer, issue), limit(company)),
  }
}

// Nobody has more shares than they're owed.
pub spec fn is_owed(company: Company, offer: Offer, issue: Issue) -> Bool {
  issue.is_within(repriced(company, offer, issue))
}

// Starts with too many shares, and reprices them until they stop changing.
pub spec fn answer(company: Company, offer: Offer) -> Issue {
  opaque

  claim repriced(company, offer, result) == result

  count_down(company, offer, too_many(company))
}

pub spec fn too_many(company: Company) -> Issue {
  Issue { converted: limit(company), top_up: limit(company), sold: limit(company) }
}

spec fn count_down(company: Company, offer: Offer, issue: Issue) -> Issue {
  decreases issue.total(0)
  claim if repriced(company, offer, issue).is_within(issue) {
    repriced(company, offer, result) == result
  } by {
    more_shares_owe_more(company, offer, offer, repriced(company, offer, issue), issue)
  }

  next = repriced(company, offer, issue)
  if next.total(0) < issue.total(0) { count_down(company, offer, next) } else { issue }
}

// Several sets of counts may agree with their own prices. The answer is the largest.
pub proof fn answer_is_largest(company: Company, offer: Offer, issue: Issue) {
  require is_owed(company, offer, issue)
  claim issue.is_within(answer(company, offer))

  counting_down_stays_above(company, offer, issue, too_many(company))
}

pub spec fn is_no_worse(offer: Offer, other: Offer) -> Bool {
  offer.valuation >= other.valuation and offer.raise <= other.raise
}

// A higher valuation or a smaller raise never settles at more shares.
pub proof fn better_offer_issues_no_more(company: Company, better: Offer, worse: Offer) {
  require is_no_worse(better, worse)
  claim answer(company, better).is_within(answer(company, worse))

  more_shares_owe_more(company, better, worse, answer(company, better), answer(company, better))
  answer_is_largest(company, worse, answer(company, better))
}
