// Why repricing a later round keeps counts in order.
part of later_model

proof fn more_shares_owe_more(
  company: Company,
  round: LaterRound,
  before: Issue,
  few: Issue,
  many: Issue,
) {
  require few.is_within(many)
  claim repriced(company, round, before, few).is_within(repriced(company, round, before, many))

  (today, raise, valuation) = (company.today(), round.offer.raise, round.offer.valuation)
  model.buys_more(raise, few.pre_money(today), valuation, raise, many.pre_money(today), valuation)
  model.buys_more(
    round.pool_target,
    few.total(today),
    10_000,
    round.pool_target,
    many.total(today),
    10_000,
  )
}

proof fn counting_down_stays_above(
  company: Company,
  round: LaterRound,
  before: Issue,
  owed: Issue,
  issue: Issue,
) {
  require owed.is_within(repriced(company, round, before, owed)), owed.is_within(issue)
  decreases issue.total(0)
  claim owed.is_within(count_down(company, round, before, issue))

  next = repriced(company, round, before, issue)
  more_shares_owe_more(company, round, before, owed, issue)
  if next.total(0) < issue.total(0) {
    counting_down_stays_above(company, round, before, owed, next)
  }
}

proof fn answers_keep_order(company: Company, round: LaterRound, few: Issue, many: Issue) {
  require is_no_more(few, many)
  claim answer(company, round, few).is_within(answer(company, round, many))

  answer_is_largest(company, round, many, answer(company, round, few))
}
