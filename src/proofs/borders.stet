// Why the investors' shares in the first round decide a scenario's verdict.
part of borders

spec fn pool_for(company: Company, new_votes: Int) -> Int {
  held = company.today() - company.pool + new_votes
  model.buys(company.pool_target, held, 10_000 - company.pool_target)
}

spec fn round_with(company: Company, new_votes: Shares) -> Issue {
  top_up = min(max(pool_for(company, new_votes) - company.pool, 0), max_shares)
  Issue { converted: 0, top_up, sold: new_votes }
}

spec fn ends_worse(company: Company, verdict: Verdict, new_votes: Shares) -> Bool {
  plain_verdict_of_issue(company, round_with(company, new_votes)).is_worse_than(verdict)
}

spec fn is_bracket(company: Company, verdict: Verdict, low: Int, high: Int) -> Bool {
  -1 <= low < high <= model.limit(company)
    and (low == -1 or not ends_worse(company, verdict, low))
    and (high == model.limit(company) or ends_worse(company, verdict, high))
}

// If the pool had room for another share, the answer wouldn't be the largest.
proof fn votes_decide_the_pool(company: Company, offer: Offer) {
  spec issue = answer(company, offer)
  spec votes = issue.converted + issue.sold

  require issue.total(company.today()) <= model.limit(company)

  claim issue.top_up == max(pool_for(company, votes) - company.pool, 0)

  (held, pool) = (company.today() - company.pool + votes, company.pool + issue.top_up)
  model.a_pool_fits(company.pool_target, held, pool)
  if pool < pool_for(company, votes) {
    larger = Issue { ..issue, top_up: issue.top_up + 1 }
    model.a_pool_fits(company.pool_target, held, pool + 1)
    model.more_shares_owe_more(company, offer, offer, issue, larger)
    model.answer_is_largest(company, offer, larger)
  }
}

proof fn a_closed_bracket_is_a_border(company: Company, verdict: Verdict, low: Int) {
  require verdict.settles(), is_bracket(company, verdict, low, low + 1)
  claim is_border(company, verdict, low)

  prove every offer: Offer {
    plain_verdict(company, offer).is_worse_than(verdict) == is_past(company, offer, low)
  } by {
    a_closed_bracket_decides(company, verdict, low, offer)
  }
}

proof fn a_closed_bracket_decides(company: Company, verdict: Verdict, low: Int, offer: Offer) {
  spec issue = answer(company, offer)

  require verdict.settles(), is_bracket(company, verdict, low, low + 1)

  claim plain_verdict_of_issue(company, issue).is_worse_than(verdict)
    == is_too_many(company, issue, low)

  if issue.total(company.today()) > model.limit(company) {
    endings.no_round_ends_better(company, issue, 0, company.later.size)
  } else {
    votes_decide_the_pool(company, offer)
    if issue.converted + issue.sold <= low {
      endings.a_smaller_first_round_ends_no_worse(company, issue, round_with(company, low))
    } else {
      endings.a_smaller_first_round_ends_no_worse(company, round_with(company, low + 1), issue)
    }
  }
}
