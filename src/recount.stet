// Solves one round again, by counting down from a bound on its answer.
part of auditor

// This is quickest if `near` is close to the answer's total.
fn Auditor.solve(self, offer: Offer, near: Shares) -> Issue {
  spec right = answer(@company, offer)
  claim result == right
  claim terminates

  var issue = @start_above(offer, near)
  loop {
    // Repricing never takes the counts below the answer.
    invariant right.is_within(issue)
    decreases issue.total(0)

    before = issue
    proof model.more_shares_owe_more(@company, offer, offer, right, issue)
    issue.converted = @lowered(issue.converted, @converted_owed(offer, issue))

    proof model.more_shares_owe_more(@company, offer, offer, right, issue)
    pre_money = @today + issue.converted + issue.top_up
    issue.sold = @lowered(issue.sold, buys(offer.raise, pre_money, offer.valuation))

    proof model.more_shares_owe_more(@company, offer, offer, right, issue)
    pool = buys(@company.pool_target, pre_money + issue.sold, whole)
    issue.top_up = @lowered(issue.top_up, max(pool - @company.pool, 0))

    if issue == before {
      proof model.answer_is_largest(@company, offer, issue)
      return issue
    }
  }
}

fn Auditor.start_above(self, offer: Offer, near: Shares) -> Issue {
  claim answer(@company, offer).is_within(result)

  // A bound is above the answer by all that rounding takes, and the shares that follow from it.
  close = @company.agreements.size + 4
  var start = Issue { converted: @limit, top_up: @limit, sold: @limit }
  var low: Shares = near, high: Shares = max_shares

  // Steps double until there's a bound, and then halve, since a loose one is slow to count down.
  while high - low > close {
    invariant answer(@company, offer).is_within(start) and near <= low
    decreases max(high - low, 0)

    total = low + min(low - near + close, (high - low) / 2)
    if @above_answer(offer, total) is some(most) {
      (start, high) = (most, total)
    } else {
      low = total
    }
  }

  start
}

inline fn Auditor.lowered(self, count: Shares, owed: i128) -> Shares {
  require owed >= 0

  Int(min(owed, min(count, @limit)))
}

fn Auditor.converted_owed(self, offer: Offer, issue: Issue) -> i128 {
  claim result == model.converted_owed(@company, offer, issue)

  var owed = i128(0)
  for agreement in @company.agreements {
    owed += early_shares(agreement, offer.valuation, @today, issue)
  }

  owed
}

inline fn early_shares(
  agreement: Agreement,
  valuation: Dollars,
  today: TodaysShares,
  issue: Issue,
) -> i128 {
  spec prices = model.prices(valuation, today, issue.converted, issue.top_up)
  claim result == model.early_shares(agreement, prices)

  proof model.the_cheaper_clause_buys_more(agreement, prices)
  pre_money = today + issue.converted + issue.top_up
  cost = valuation * (whole - agreement.discount)
  if agreement.ceiling is some(ceiling) {
    basis = today + if ceiling.basis is :post_money { issue.converted } else { issue.top_up }
    if i128(ceiling.valuation * whole) * pre_money < i128(cost) * basis {
      return buys(agreement.amount, basis, ceiling.valuation)
    }
  }

  buys(agreement.amount * whole, pre_money, cost)
}
