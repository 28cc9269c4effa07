// The plain version of the later rounds. Like model.stet, it's only for claims to refer to.
//
// A later round's `Issue` counts from today's shares, as the first round's does. To it, every
// investor who came before is an early one, so `converted` has all of their shares. `top_up` is all
// that the pool has gained so far, and only `sold` is the round's own.
import ./model { Issue, buys, limit, sold_owed, too_many }
import ./terms { Company, LaterRound }

// Its investors' part and its pool target come to less than 100%.
pub spec fn leaves_room(round: LaterRound) -> Bool {
  post_money = round.offer.valuation + round.offer.raise
  round.offer.raise * 10_000 + round.pool_target * post_money < 10_000 * post_money
}

pub spec fn all_leave_room(rounds: [LaterRound]) -> Bool {
  every round in rounds { leaves_room(round) }
}

// What everyone is owed at the price that `issue` gives, up to the limit.
pub spec fn repriced(company: Company, round: LaterRound, before: Issue, issue: Issue) -> Issue {
  opaque

  pool = buys(round.pool_target, issue.total(company.today()), 10_000)
  Issue {
    converted: min(before.converted + before.sold, limit(company)),
    top_up: min(max(pool - company.pool, before.top_up), limit(company)),
    sold: min(sold_owed(company, round.offer, issue), limit(company)),
  }
}

// Starts with too many shares, and reprices them until they stop changing.
pub spec fn answer(company: Company, round: LaterRound, before: Issue) -> Issue {
  opaque

  count_down(company, round, before, too_many(company))
}

spec fn count_down(company: Company, round: LaterRound, before: Issue, issue: Issue) -> Issue {
  decreases issue.total(0)

  next = repriced(company, round, before, issue)
  if next.total(0) < issue.total(0) { count_down(company, round, before, next) } else { issue }
}

// The counts after this many of the later rounds, if the first round left `first`.
pub spec fn after(company: Company, first: Issue, rounds: Int) -> Issue {
  decreases max(rounds, 0)

  round = company.later.get(rounds - 1) else return first
  answer(company, round, after(company, first, rounds - 1))
}
