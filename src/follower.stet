// Follows a scenario through its later rounds.
//
// They have no agreements, so they usually settle in a pass or two. That's done in integers, which
// need no check afterward. later_model.stet says what a later round's counts stand for.
part proofs/follower

import ./endings { Outcome, Verdict, is_above, lasts_through, plain_verdict_of_outcome }
import ./later_model { after, all_leave_room, leaves_room, threshold }
import ./model { Issue }
import ./ownership { is_vote_limit, most_new_votes }
import ./pricing { Counts, buys }
import ./terms { Company, TodaysShares, LaterRound, Offer, Shares, max_growth, whole }

// How a scenario's rounds go. They're numbered from 0, which is the first.
pub type Course = settled(List<Counts>) | impossible(round: Size) | wiped_out(round: Size)

// Whether this is the course that the plain version takes, from that outcome of the first round.
pub spec fn is_course(company: Company, first: Outcome, course: Course) -> Bool {
  if first is :impossible { return course == :impossible(0) }
  if course is :impossible(round) {
    return 1 <= round <= company.later.size
      and all_leave_room(company.later[..round - 1])
      and not leaves_room(company.later[round - 1])
  }

  if not all_leave_room(company.later) { return false }
  :settled(start) = first else return course == :wiped_out(0)
  match course {
    :settled(rounds) =>
      rounds.size == company.later.size + 1 and are_settled(company, start.issue(), rounds)
    :wiped_out(round) => round <= company.later.size
      and wipes_out(company, start.issue(), round)
      and every earlier in 0..round { not wipes_out(company, start.issue(), earlier) }
    :impossible(_) => false
  }
}

spec fn wipes_out(company: Company, first: Issue, round: Int) -> Bool {
  after(company, first, round).total(company.today()) > model.limit(company)
}

spec fn are_settled(company: Company, first: Issue, rounds: [Counts]) -> Bool {
  every round, counts in rounds {
    counts.today == company.today()
      and counts.issue() == after(company, first, round)
      and not wipes_out(company, first, round)
  }
}

// Up to round `last`, the plain version has control until round `loss`, and not from then on.
pub spec fn is_loss(company: Company, first: Issue, last: Int, loss: Size?) -> Bool {
  round = loss else return lasts_through(company, first, last)
  round <= last
    and lasts_through(company, first, round - 1)
    and not is_above(company, after(company, first, round), threshold(company, round))
}

pub type Follower {
  pub readonly company: read Company,
  pub readonly today: TodaysShares,
  pub readonly limit: Shares,  // A larger total wipes out today's holders.
  most_new_votes: List<Int>,   // Each round has its own.
}
  claim @today == @company.today() and @limit == model.limit(@company)
  claim @most_new_votes.size == @company.later.size + 1
  claim every round, most in @most_new_votes {
    is_vote_limit(@company, threshold(@company, round), most)
  }

pub fn Follower.new(company: Company) -> Follower {
  claim result.company == company

  today = company.count_today()
  Follower {
    company,
    today,
    limit: today * max_growth,
    most_new_votes: List.filled_by(company.later.size + 1, round => {
      most_new_votes(company, company.threshold(round))
    }),
  }
}

pub fn Follower.follow(self, first: Outcome) -> Course {
  claim is_course(@company, first, result)

  if first is :impossible { return :impossible(0) }
  if find_impossible(@company.later) is some(at) { return :impossible(at + 1) }
  :settled(start) = first else return :wiped_out(0)

  var rounds = List<Counts>(), issue = start.issue()
  rounds.reserve(@company.later.size + 1)
  loop {
    invariant rounds.size <= @company.later.size and are_settled(@company, start.issue(), rounds)
    invariant issue == after(@company, start.issue(), rounds.size)

    (round, Issue { converted, top_up, sold }) = (rounds.size, issue)
    if @is_wipeout(issue) { return :wiped_out(round) }

    rounds.push(Counts { today: @today, converted, top_up, sold })
    next = @company.later.get(round) else return :settled(rounds)
    issue = @settle(next, issue)
  }
}

pub fn Follower.judge(self, course: Course) -> Verdict {
  claim every first: Outcome {
    if is_course(@company, first, course) { result == plain_verdict_of_outcome(@company, first) }
  } by {
    a_wipeout_lasts(@company, first, course)
    if is_course(@company, first, course)
        and first is :settled(start)
        and course is :settled(rounds) {
      a_loss_decides(@company, start.issue(), rounds, @find_loss(rounds))
    }
  }

  match course {
    :settled(rounds) => control_verdict(@find_loss(rounds))
    :wiped_out(_) => :wiped_out
    :impossible(_) => :impossible
  }
}

// The round in which control is lost. No later one wins it back, whatever its threshold.
pub inline fn Follower.find_loss(self, rounds: [Counts]) -> Size? {
  require rounds.size == @company.later.size + 1
  claim every first: Issue {
    if are_settled(@company, first, rounds) { is_loss(@company, first, rounds.size - 1, result) }
  }

  for round, counts in rounds {
    invariant every earlier in 0..round {
      is_above(@company, rounds[earlier].issue(), threshold(@company, earlier))
    }

    if not @has_enough_votes(round, counts.issue()) { return round }
  }

  none
}

// The verdict on a scenario whose first round settles at these counts.
pub fn Follower.judge_issue(self, first: Issue) -> Verdict {
  claim result == endings.plain_verdict_of_issue(@company, first)

  if find_impossible(@company.later) is not none { return :impossible }

  var last = first
  var loss: Size? = if @has_enough_votes(0, first) { none } else { 0 }
  for at, round in @company.later {
    invariant last == after(@company, first, at) and is_loss(@company, first, at, loss)

    last = @settle(round, last)
    if loss is none and not @has_enough_votes(at + 1, last) { loss = at + 1 }
  }

  proof endings.no_round_ends_better(@company, first, 0, @company.later.size)
  if @is_wipeout(last) { :wiped_out } else { control_verdict(loss) }
}

inline fn Follower.is_wipeout(self, issue: Issue) -> Bool {
  @today + issue.converted + issue.top_up + issue.sold > @limit
}

inline fn Follower.has_enough_votes(self, round: Size, issue: Issue) -> Bool {
  require round <= @company.later.size
  claim result == is_above(@company, issue, threshold(@company, round))

  issue.converted + issue.sold <= @most_new_votes[round]
}

inline fn control_verdict(loss: Size?) -> Verdict {
  round = loss else return :in_control
  if round == 0 { :control_lost } else { :lost_later }
}

pub fn find_impossible(rounds: [LaterRound]) -> Size? {
  claim (result is none) == all_leave_room(rounds)
  claim if result is some(at) {
    at < rounds.size and all_leave_room(rounds[..at]) and not leaves_room(rounds[at])
  }

  rounds.find_where(round => room(round) <= 0)
}

inline fn room(round: LaterRound) -> Int {
  claim (result > 0) == leaves_room(round)

  round.offer.room(round.pool_target)
}

// Counts down from the pool that the round would have in fractions of a share.
fn Follower.settle(self, round: LaterRound, before: Issue) -> Issue {
  require room(round) > 0
  spec right = later_model.answer(@company, round, before)
  claim result == right

  (Offer { valuation, raise }, target) = (round.offer, round.pool_target)
  converted = min(before.converted + before.sold, @limit)
  held = @today - @company.pool + converted
  proof fractions_bound_the_pool(@company, round, before)
  var top_up = @top_up_to(buys(round.offer.pool_worth(target), held, room(round)), before.top_up)
  loop {
    // Repricing never takes the pool below the answer's.
    invariant right.top_up <= top_up

    sold = Int(min(buys(raise, @today + converted + top_up, valuation), @limit))
    owed = @top_up_to(buys(target, held + sold, whole - target), before.top_up)
    issue = Issue { converted, top_up, sold }
    proof a_pass_stays_above(@company, round, before, issue, owed)
    if owed >= top_up { return issue }
    top_up = owed
  }
}

// As in the plain version, a count stops at the limit, by when the round is a wipeout.
inline fn Follower.top_up_to(self, pool: i128, at_least: Shares) -> Shares {
  Int(min(max(pool - @company.pool, at_least), @limit))
}
