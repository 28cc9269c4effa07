// Checks what the solver's floats find. It works in integers, and is proved to agree with the plain
// version.
part answer_bounds, recount, proofs/answer_bounds

import ./borders { Border, is_past }
import ./endings { Outcome, Verdict, is_plain, plain_verdict }
import ./exact_ladder { ExactLadder, Micros, micro_prices, micros_per_dollar }
import ./model { Issue, Prices, answer, early_total, is_owed, repriced, times }
import ./ownership { is_vote_limit, most_new_votes }
import ./pricing { buys }
import ./promises
import ./splits { Split, is_possible, keeps_promises }
import ./terms { Agreement, Company, Dollars, ExistingShares, Offer, Shares }
import ./terms { max_growth, max_shares, whole }

pub type Auditor {
  pub readonly company: Company,
  today: ExistingShares,
  limit: Shares,  // A larger total wipes out today's holders.
  control: Border,
  first_wipeout: Border,
  ladder: ExactLadder,
}
  claim @today == @company.today() and @limit == model.limit(@company)
  claim @first_wipeout.most_votes == @limit and @ladder.is_of(@company.agreements)
  claim is_vote_limit(@company, @control.most_votes)

pub fn Auditor.new(company: Company) -> Auditor {
  claim result.company == company

  today = company.existing_shares()
  limit = today * max_growth
  Auditor {
    company,
    today,
    limit,
    control: Border(company, most_new_votes(company)),
    first_wipeout: Border(company, limit),
    ladder: ExactLadder(company.agreements),
  }
}

pub fn Auditor.confirms(self, offer: Offer, outcome: Outcome) -> Bool {
  claim result == is_plain(@company, offer, outcome)

  if @is_impossible(offer) { return outcome is :impossible }
  match outcome {
    :impossible => false
    :wiped_out => @ends_worse_than(offer, :control_lost)
    :settled(counts) => counts.existing == @today
      and counts.total() <= @limit
      and counts.issue() == @solve(offer, near: counts.total())
  }
}

// This is quickest if the offers run from best to worst. Only the ends of a run that has one
// verdict then need a check.
pub fn Auditor.confirms_verdicts(self, offers: [Offer], verdicts: [Verdict]) -> Bool {
  require verdicts.size == offers.size
  claim result == every at, offer in offers { verdicts[at] == plain_verdict(@company, offer) }

  var first = 0
  while first < offers.size {
    last = end_of_run(offers, verdicts, first)
    verdict = verdicts[first]
    if verdict.next_better() is some(better) and not @ends_worse_than(offers[first], better) {
      return false
    }

    if not @ends_no_worse_than(offers[last], verdict) { return false }

    // Each verdict in the run lies between those of its ends.
    prove every at in first..last + 1 { plain_verdict(@company, offers[at]) == verdict } by {
      endings.better_offer_ends_no_worse(@company, offers[first], offers[at])
      endings.better_offer_ends_no_worse(@company, offers[at], offers[last])
    }

    first = last + 1
  }

  true
}

inline fn end_of_run(offers: [Offer], verdicts: [Verdict], first: Size) -> Size {
  require first < offers.size, verdicts.size == offers.size
  claim first <= result < offers.size and is_run(offers, verdicts, first, result)

  var last = first
  while last + 1 < offers.size
      and verdicts[last + 1] == verdicts[first]
      and offers[last + 1].valuation <= offers[last].valuation
      and offers[last + 1].raise >= offers[last].raise {
    last += 1
  }

  last
}

spec fn is_run(offers: [Offer], verdicts: [Verdict], first: Int, last: Int) -> Bool {
  require 0 <= first <= last < offers.size, verdicts.size == offers.size

  every at in first..last + 1 {
    verdicts[at] == verdicts[first]
      and model.is_no_worse(offers[first], offers[at])
      and model.is_no_worse(offers[at], offers[last])
  }
}

// This and `ends_no_worse_than` are opposites. Each is quickest when it's true.
pub fn Auditor.ends_worse_than(self, offer: Offer, verdict: Verdict) -> Bool {
  claim result == plain_verdict(@company, offer).is_worse_than(verdict)

  match verdict {
    :in_control => @is_outside(offer, @control)
    :control_lost => @is_outside(offer, @first_wipeout)
    :wiped_out => @is_impossible(offer)
    :impossible => false
  }
}

pub fn Auditor.ends_no_worse_than(self, offer: Offer, verdict: Verdict) -> Bool {
  claim result == not plain_verdict(@company, offer).is_worse_than(verdict)

  match verdict {
    :in_control => @is_inside(offer, @control)
    :control_lost => @is_inside(offer, @first_wipeout)
    :wiped_out | :impossible => not @ends_worse_than(offer, verdict)
  }
}

// These two are opposites in the same way.
fn Auditor.is_outside(self, offer: Offer, border: Border) -> Bool {
  claim result == is_past(@company, offer, border.most_votes)

  if @below_answer(offer, border.outside_total) is some(least) and @is_too_many(least, border) {
    return true
  }

  not @is_inside(offer, border)
}

fn Auditor.is_inside(self, offer: Offer, border: Border) -> Bool {
  claim result == not is_past(@company, offer, border.most_votes)

  total = border.inside_total
  if @above_answer(offer, total) is some(most) and not @is_too_many(most, border) { return true }

  not @is_impossible(offer) and not @is_too_many(@solve(offer, near: total), border)
}

inline fn Auditor.is_too_many(self, issue: Issue, border: Border) -> Bool {
  claim result == borders.is_too_many(@company, issue, border.most_votes)

  votes = issue.converted + issue.sold
  @today + votes + issue.top_up > @limit or votes > border.most_votes
}

// Exact fractions decide only the terms that are too close for the ladder to call.
pub fn Auditor.is_impossible(self, offer: Offer) -> Bool {
  claim result == not is_possible(@company, offer)

  scale = micros_per_dollar / whole
  proof splits.no_room_is_impossible(@company, offer, scale)
  pool = (offer.valuation + offer.raise) * @company.pool_target * scale
  room = offer.valuation * micros_per_dollar - pool
  if room <= 0 or @least_worth(room, pool) is some(least) and least >= room { return true }

  if @most_worth(room, pool + 1) is some(most) and most < room - @company.agreements.size {
    proof splits.room_is_possible(@company, offer, scale)
    return false
  }

  promises.is_impossible(@company, offer)
}
