// The plain version of the later rounds. Like model.stet, it's only for claims to refer to.
//
// A later round's `Issue` counts from today's shares, as the first round's does. To it, every
// investor who came before is an early one, so `converted` has all of their shares. `top_up` is all
// that the pool has gained so far, and only `sold` is the round's own.
part proofs/later_model

import ./model { Issue, buys, limit, sold_owed, too_many }
import ./terms { BasisPoints, Company, LaterRound, Offer }

// Its investors' part and its pool target come to less than 100%.
pub spec fn leaves_room(round: LaterRound) -> Bool {
  post_money = round.offer.valuation + round.offer.raise
  round.offer.raise * 10_000 + round.pool_target * post_money < 10_000 * post_money
}

pub spec fn all_leave_room(rounds: [LaterRound]) -> Bool {
  every round in rounds { leaves_room(round) }
}

// What everyone is owed at the price that `issue` gives, up to the limit.
pub spec fn repriced(company: Company, round: LaterRound, before: Issue, issue: Issue) -> Issue {
  opaque

  pool = buys(round.pool_target, issue.total(company.today()), 10_000)
  Issue {
    converted: min(before.converted + before.sold, limit(company)),
    top_up: min(max(pool - company.pool, before.top_up), limit(company)),
    sold: min(sold_owed(company, round.offer, issue), limit(company)),
  }
}

// Starts with too many shares, and reprices them until they stop changing.
pub spec fn answer(company: Company, round: LaterRound, before: Issue) -> Issue {
  opaque

  claim repriced(company, round, before, result) == result

  count_down(company, round, before, too_many(company))
}

spec fn count_down(company: Company, round: LaterRound, before: Issue, issue: Issue) -> Issue {
  decreases issue.total(0)
  claim if repriced(company, round, before, issue).is_within(issue) {
    repriced(company, round, before, result) == result
  } by {
    more_shares_owe_more(company, round, before, repriced(company, round, before, issue), issue)
  }

  next = repriced(company, round, before, issue)
  if next.total(0) < issue.total(0) { count_down(company, round, before, next) } else { issue }
}

// Several sets of counts may agree with their own price. The answer is the largest.
pub proof fn answer_is_largest(company: Company, round: LaterRound, before: Issue, issue: Issue) {
  require issue.is_within(repriced(company, round, before, issue))
  claim issue.is_within(answer(company, round, before))

  counting_down_stays_above(company, round, before, issue, too_many(company))
}

pub proof fn a_settled_round_is_fair(company: Company, round: LaterRound, before: Issue) {
  spec issue = answer(company, round, before)
  spec total = issue.total(company.today())
  spec pool = company.pool + issue.top_up
  spec paid = round.offer.raise * (total - issue.sold)

  require total <= limit(company)

  // The investors before it keep exactly their shares, and the pool doesn't shrink.
  claim issue.converted == before.converted + before.sold and issue.top_up >= before.top_up

  // Its investors get every whole share that they pay for, and no more.
  claim issue.sold * round.offer.valuation <= paid < (issue.sold + 1) * round.offer.valuation

  // The pool isn't a whole share short of its target, and isn't topped up beyond it.
  claim (pool + 1) * 10_000 > round.pool_target * total
  claim issue.top_up == before.top_up or pool * 10_000 <= round.pool_target * total
}

// The counts after this many of the later rounds, if the first round left `first`.
pub spec fn after(company: Company, first: Issue, rounds: Int) -> Issue {
  decreases max(rounds, 0)

  round = company.later.get(rounds - 1) else return first
  answer(company, round, after(company, first, rounds - 1))
}

// A round's threshold for control is its own, or else the one that the round before had.
pub spec fn threshold(company: Company, rounds: Int) -> BasisPoints {
  decreases max(rounds, 0)

  round = company.later.get(rounds - 1) else return company.control_above
  round.control_above else threshold(company, rounds - 1)
}

// It makes no difference to a later round how the investors before it divide their shares.
pub spec fn is_no_more(few: Issue, many: Issue) -> Bool {
  few.converted + few.sold <= many.converted + many.sold and few.top_up <= many.top_up
}

// A first round that issues no more shares leaves no more after any later one.
pub proof fn fewer_shares_stay_fewer(company: Company, few: Issue, many: Issue, rounds: Int) {
  require is_no_more(few, many)
  decreases max(rounds, 0)
  claim is_no_more(after(company, few, rounds), after(company, many, rounds))

  if company.later.get(rounds - 1) is some(round) {
    fewer_shares_stay_fewer(company, few, many, rounds - 1)
    answers_keep_order(
      company,
      round,
      after(company, few, rounds - 1),
      after(company, many, rounds - 1),
    )
  }
}

// The two have the same terms, apart from any of their thresholds for control.
pub spec fn differ_only_in_control(one: Company, other: Company) -> Bool {
  one.holders == other.holders
    and one.pool == other.pool
    and one.agreements == other.agreements
    and one.pool_target == other.pool_target
    and one.later.size == other.later.size
    and every at, round in one.later {
      round.offer == other.later[at].offer and round.pool_target == other.later[at].pool_target
    }
}

// A threshold changes no round's counts, and those decide its prices and its votes.
pub proof fn thresholds_change_no_shares(one: Company, other: Company, offer: Offer, rounds: Int) {
  require differ_only_in_control(one, other)
  decreases max(rounds, 0)
  claim after(one, model.answer(one, offer), rounds)
    == after(other, model.answer(other, offer), rounds)

  if 1 <= rounds <= one.later.size { thresholds_change_no_shares(one, other, offer, rounds - 1) }
}
