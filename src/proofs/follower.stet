// Why counting the pool down finds a later round's answer.
part of follower

spec fn carried(company: Company, before: Issue) -> Int {
  min(before.converted + before.sold, model.limit(company))
}

spec fn held_before(company: Company, before: Issue) -> Int {
  company.today() - company.pool + carried(company, before)
}

spec fn top_up_for(company: Company, before: Issue, pool: Int) -> Int {
  min(max(pool - company.pool, before.top_up), model.limit(company))
}

proof fn fractions_bound_the_pool(company: Company, round: LaterRound, before: Issue) {
  spec right = later_model.answer(company, round, before)
  spec held = held_before(company, before)

  require room(round) > 0

  claim right.top_up <= top_up_for(
    company,
    before,
    model.buys(round.offer.pool_worth(round.pool_target), held, room(round)),
  )

  if right.top_up > before.top_up {
    an_owed_pool_is_bounded(round, held, company.pool + right.top_up, right.sold)
  }
}

proof fn an_owed_pool_is_bounded(round: LaterRound, held: Int, pool: Int, sold: Int) {
  require room(round) > 0, held >= 0, pool >= 0, sold >= 0
  require sold <= model.buys(round.offer.raise, held + pool, round.offer.valuation)
  require pool <= model.buys(round.pool_target, held + pool + sold, 10_000)
  claim pool <= model.buys(round.offer.pool_worth(round.pool_target), held, room(round))

  (Offer { valuation, raise }, target) = (round.offer, round.pool_target)
  model.times(pool * 10_000, target * (held + pool + sold), valuation)
  mul_monotonic(sold * valuation, raise * (held + pool), target)
  model.buys_at_least(round.offer.pool_worth(round.pool_target), held, room(round), pool)
}

proof fn a_pass_stays_above(
  company: Company,
  round: LaterRound,
  before: Issue,
  issue: Issue,
  owed: Int,
) {
  spec right = later_model.answer(company, round, before)
  spec held = held_before(company, before)
  spec target = round.pool_target

  require issue.converted == carried(company, before), right.top_up <= issue.top_up
  require issue.sold == min(model.sold_owed(company, round.offer, issue), model.limit(company))
  require owed
    == top_up_for(company, before, model.buys(target, held + issue.sold, 10_000 - target))

  claim right.top_up <= owed
  claim if owed >= issue.top_up { issue == right }

  (Offer { valuation, raise }, today) = (round.offer, company.today())
  model.buys_more(
    raise,
    right.pre_money(today),
    valuation,
    raise,
    issue.pre_money(today),
    valuation,
  )
  model.a_pool_fits(target, held + right.sold, company.pool + right.top_up)
  if owed >= issue.top_up {
    model.a_pool_fits(target, held + issue.sold, company.pool + issue.top_up)
    later_model.answer_is_largest(company, round, before, issue)
  }
}

pub proof fn a_wipeout_lasts(company: Company, first: Outcome, course: Course) {
  claim if is_course(company, first, course) and course is :wiped_out(_) {
    plain_verdict_of_outcome(company, first) is :wiped_out
  }

  if is_course(company, first, course)
      and first is :settled(start)
      and course is :wiped_out(round) {
    endings.no_round_ends_better(company, start.issue(), round, company.later.size)
  }
}

proof fn a_loss_decides(company: Company, first: Issue, rounds: [Counts], loss: Size?) {
  require all_leave_room(company.later), rounds.size == company.later.size + 1
  require are_settled(company, first, rounds), is_loss(company, first, company.later.size, loss)
  claim endings.plain_verdict_of_issue(company, first) == control_verdict(loss)

  prove rounds[0].issue() == first and rounds[company.later.size].today == company.today()
}
