// Checks what the solver's floats find. It works in integers, and is proved to agree with the plain
// version.
part answer_bounds, recount, proofs/answer_bounds

import ./borders { Border, is_border, is_past }
import ./endings { Outcome, Verdict, first_verdict, is_plain, plain_verdict }
import ./follower { Follower, find_impossible }
import ./later_model { all_leave_room }
import ./model { Issue, Prices, answer, early_total, is_owed, repriced, times }
import ./pricing { buys }
import ./splits { Split, is_possible, keeps_promises }
import ./stakes { Micros, Stakes, micro_prices, micros_per_dollar, micros_per_point }
import ./terms { Agreement, Company, Dollars, TodaysShares, Offer, Shares }
import ./terms { max_dollars, max_shares, whole }

pub type Auditor {
  pub readonly company: Company,
  today: TodaysShares,
  limit: Shares,         // A larger total wipes out today's holders.
  borders: [Border; 3],  // One lies below each verdict that settles, in their order.
  first_wipeout: Border,
  is_impossible_later: Bool,
  stakes: Stakes,
  hopeless: Offer?,  // This offer is impossible, and so is any that's no better.
}
  claim @today == @company.today() and @limit == model.limit(@company)
  claim @first_wipeout.most_votes == @limit
  claim every at, border in @borders { is_border(@company, Verdict.all[at], border.most_votes) }
  claim @is_impossible_later == not all_leave_room(@company.later)
  claim @stakes.are_of(@company.agreements)
  claim if @hopeless is some(offer) { not is_possible(@company, offer) }

pub fn Auditor.new(company: Company) -> Auditor {
  claim result.company == company

  follower = Follower(company)
  var auditor = Auditor {
    company,
    today: follower.today,
    limit: follower.limit,
    borders: [
      Border.below(follower, :in_control),
      Border.below(follower, :lost_later),
      Border.below(follower, :control_lost),
    ],
    first_wipeout: Border(company, follower.limit),
    is_impossible_later: find_impossible(company.later) is not none,
    stakes: Stakes(company.agreements),
    hopeless: none,
  }

  auditor.hopeless = auditor.find_hopeless()
  auditor
}

// Finds the highest valuation at which even $1 can't be raised. Round figures can promise exactly
// 100% there whatever is raised, or at every valuation, and this decides all of those at once.
fn Auditor.find_hopeless(self) -> Offer? {
  claim if result is some(offer) { not is_possible(@company, offer) }

  var found: Offer? = none, low = 1, high = max_dollars
  while low <= high {
    probe = Offer { valuation: (low + high) / 2, raise: 1 }
    if @is_impossible(probe) {
      (found, low) = (probe, probe.valuation + 1)
    } else {
      high = probe.valuation - 1
    }
  }

  found
}

// The verdict on a scenario whose first round has this outcome. More shares never make it better.
pub fn Auditor.judge(self, outcome: Outcome) -> Verdict {
  claim every offer: Offer {
    if is_plain(@company, offer, outcome) { result == plain_verdict(@company, offer) }
  }

  if outcome is :impossible or @is_impossible_later { return :impossible }
  :settled(counts) = outcome else return :wiped_out

  votes = counts.converted + counts.sold
  for at, border in @borders {
    if votes <= border.most_votes { return Verdict.all[at] }
  }

  :wiped_out
}

pub fn Auditor.confirms(self, offer: Offer, outcome: Outcome) -> Bool {
  claim result == is_plain(@company, offer, outcome)

  if @is_impossible(offer) { return outcome is :impossible }
  match outcome {
    :impossible => false
    :wiped_out => @is_unsettled(offer)
    :settled(counts) => counts.today == @today
      and counts.total() <= @limit
      and counts.issue() == @solve(offer, near: counts.total())
  }
}

// This is quickest if the offers run from best to worst. Only the ends of a run that has one
// verdict then need a check.
pub fn Auditor.confirms_verdicts(self, offers: [Offer], verdicts: [Verdict]) -> Bool {
  require verdicts.size == offers.size
  claim result == every at, offer in offers { verdicts[at] == plain_verdict(@company, offer) }

  var first = 0
  while first < offers.size {
    last = end_of_run(offers, verdicts, first)
    verdict = verdicts[first]
    if verdict.next_better() is some(better) and not @ends_worse_than(offers[first], better) {
      return false
    }

    if not @ends_no_worse_than(offers[last], verdict) { return false }

    // Each verdict in the run lies between those of its ends.
    prove every at in first..last + 1 { plain_verdict(@company, offers[at]) == verdict } by {
      endings.better_offer_ends_no_worse(@company, offers[first], offers[at])
      endings.better_offer_ends_no_worse(@company, offers[at], offers[last])
    }

    first = last + 1
  }

  true
}

inline fn end_of_run(offers: [Offer], verdicts: [Verdict], first: Size) -> Size {
  require first < offers.size, verdicts.size == offers.size
  claim first <= result < offers.size and is_run(offers, verdicts, first, result)

  var last = first
  while last + 1 < offers.size
      and verdicts[last + 1] == verdicts[first]
      and offers[last + 1].valuation <= offers[last].valuation
      and offers[last + 1].raise >= offers[last].raise {
    last += 1
  }

  last
}

spec fn is_run(offers: [Offer], verdicts: [Verdict], first: Int, last: Int) -> Bool {
  require 0 <= first <= last < offers.size, verdicts.size == offers.size

  every at in first..last + 1 {
    verdicts[at] == verdicts[first]
      and model.is_no_worse(offers[first], offers[at])
      and model.is_no_worse(offers[at], offers[last])
  }
}

// This and `ends_no_worse_than` are opposites. Each is quickest when it's true.
pub fn Auditor.ends_worse_than(self, offer: Offer, verdict: Verdict) -> Bool {
  claim result == plain_verdict(@company, offer).is_worse_than(verdict)

  if verdict.settles() { return @is_outside(offer, @borders[Int(verdict)]) }
  verdict is :wiped_out and (@is_impossible_later or @is_impossible(offer))
}

pub fn Auditor.ends_no_worse_than(self, offer: Offer, verdict: Verdict) -> Bool {
  claim result == not plain_verdict(@company, offer).is_worse_than(verdict)

  if verdict.settles() { return @is_inside(offer, @borders[Int(verdict)]) }
  not @ends_worse_than(offer, verdict)
}

// Whether the first round is impossible or a wipeout, whatever follows it.
pub fn Auditor.is_unsettled(self, offer: Offer) -> Bool {
  claim result == not first_verdict(@company, offer).settles()

  @is_outside(offer, @first_wipeout)
}

// This and `is_inside` are opposites too.
fn Auditor.is_outside(self, offer: Offer, border: Border) -> Bool {
  claim result == is_past(@company, offer, border.most_votes)

  if @below_answer(offer, border.outside_total) is some(least) and @is_too_many(least, border) {
    return true
  }

  not @is_inside(offer, border)
}

fn Auditor.is_inside(self, offer: Offer, border: Border) -> Bool {
  claim result == not is_past(@company, offer, border.most_votes)

  total = border.inside_total
  if @above_answer(offer, total) is some(most) and not @is_too_many(most, border) { return true }

  not @is_impossible(offer) and not @is_too_many(@solve(offer, near: total), border)
}

inline fn Auditor.is_too_many(self, issue: Issue, border: Border) -> Bool {
  claim result == borders.is_too_many(@company, issue, border.most_votes)

  votes = issue.converted + issue.sold
  @today + votes + issue.top_up > @limit or votes > border.most_votes
}

// This is about the first round alone. Exact fractions decide only the terms that are too close for
// the bounds to call.
pub fn Auditor.is_impossible(self, offer: Offer) -> Bool {
  claim result == not is_possible(@company, offer)

  if @hopeless is some(known)
      and offer.valuation <= known.valuation
      and offer.raise >= known.raise {
    proof splits.better_offer_stays_possible(@company, known, offer)
    return true
  }

  scale = micros_per_point
  proof splits.no_room_is_impossible(@company, offer, scale)
  pool = offer.pool_worth(@company.pool_target) * scale
  room = offer.room(@company.pool_target) * scale
  if room <= 0 or @least_worth(room, pool) is some(least) and least >= room { return true }

  if @most_worth(room, pool + 1) is some(most) and most < room - @company.agreements.size {
    proof splits.room_is_possible(@company, offer, scale)
    return false
  }

  @stakes.is_impossible(@company, offer)
}
