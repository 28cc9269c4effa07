// Draws the line between two verdicts as a number of shares, so that a bound can be compared with
// it.
//
// The shares that the first round gives to investors decide its pool, and so every later round too.
// More of them never end better. So the later rounds are only solved to find each border, and a
// scenario's verdict then takes no longer with them than without.
part proofs/borders

import ./endings { Verdict, plain_verdict, plain_verdict_of_issue }
import ./follower { Follower }
import ./model { Issue, answer }
import ./pricing { buys }
import ./splits { is_possible }
import ./terms { Company, Offer, Shares, max_growth, max_shares, whole }

pub data Border {
  most_votes: Int,       // The first round's investors may get this many shares.
  inside_total: Shares,  // They have no more up to about this total,
  outside_total: Size,   // and have too many from about this one.
}

pub fn Border.new(company: Company, most_votes: Int) -> Border {
  claim result.most_votes == most_votes

  limit = company.count_today() * max_growth
  Border {
    most_votes,
    inside_total: Int(total_with_votes(company, most_votes).clamp(0, limit)),
    outside_total: Int(total_with_votes(company, most_votes + 1).clamp(0, limit + 1)),
  }
}

// The total after a first round that gives investors this many shares.
fn total_with_votes(company: Company, new_votes: Int) -> i128 {
  before_top_up = i128(company.count_today() + new_votes)
  max(before_top_up, (before_top_up - company.pool) * whole / (whole - company.pool_target))
}

// The border between the scenarios that end with this verdict or better, and those that end worse.
pub fn Border.below(follower: Follower, verdict: Verdict) -> Border {
  require verdict.settles()
  spec company = follower.company
  claim is_border(company, verdict, result.most_votes)

  var low = -1, high: Int = follower.limit
  while high - low > 1 {
    invariant is_bracket(company, verdict, low, high)

    middle = (low + high) / 2
    if follower.judge_issue(first_round(follower, middle)).is_worse_than(verdict) {
      high = middle
    } else {
      low = middle
    }
  }

  proof a_closed_bracket_is_a_border(company, verdict, low)
  Border(follower.company, low)
}

// The counts of a first round that gives investors this many shares.
fn first_round(follower: Follower, new_votes: Shares) -> Issue {
  claim result == round_with(follower.company, new_votes)

  company = follower.company
  held = follower.today - company.pool + new_votes
  pool = buys(company.pool_target, held, whole - company.pool_target)

  // With this large a top-up it's a wipeout, as it is with any larger one.
  Issue { converted: 0, top_up: Int((pool - company.pool).clamp(0, max_shares)), sold: new_votes }
}

pub spec fn is_border(company: Company, verdict: Verdict, most_votes: Int) -> Bool {
  every offer: Offer {
    plain_verdict(company, offer).is_worse_than(verdict) == is_past(company, offer, most_votes)
  }
}

// A first round that's impossible, or a wipeout, is past every border.
pub spec fn is_past(company: Company, offer: Offer, most_votes: Int) -> Bool {
  not is_possible(company, offer) or is_too_many(company, answer(company, offer), most_votes)
}

pub spec fn is_too_many(company: Company, issue: Issue, most_votes: Int) -> Bool {
  issue.total(company.today()) > model.limit(company) or issue.converted + issue.sold > most_votes
}
