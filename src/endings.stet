// How a scenario ends, and what that means for the team.
import ./later_model { after, all_leave_room, is_no_more, threshold }
import ./model { Issue, answer, is_no_worse }
import ./pricing { Counts }
import ./splits { is_possible }
import ./terms { BasisPoints, Company, Offer }

// How the first round ends.
pub type Outcome = settled(Counts) | impossible | wiped_out

// These run from best to worst.
pub table Verdict | symbol: Str | cell: Str    | meaning: Str {
  in_control      | "#"         | "kept"       | "the team keeps control"
  lost_later      | "+"         | "lost later" | "the team loses control in a later round"
  control_lost    | "."         | "lost"       | "the team loses control"
  wiped_out       | "0"         | "wiped out"  | "wiped out: today's shares would be less than 0.01%"
  impossible      | "x"         | "impossible" | "impossible: the terms promise the whole company or more"
}

pub inline fn Verdict.is_worse_than(self, other: Verdict) -> Bool { Int(self) > Int(other) }

// Whether the rounds end with share counts, whoever is then in control.
pub inline fn Verdict.settles(self) -> Bool {
  claim result == (self is :in_control | :lost_later | :control_lost)

  not @is_worse_than(:control_lost)
}

pub inline fn Verdict.next_better(self) -> Verdict? {
  match self {
    :in_control => none
    :lost_later => :in_control
    :control_lost => :lost_later
    :wiped_out => :control_lost
    :impossible => :wiped_out
  }
}

// Whether this is the plain version's outcome, to the share.
pub spec fn is_plain(company: Company, offer: Offer, outcome: Outcome) -> Bool {
  match outcome {
    :impossible => first_verdict(company, offer) is :impossible
    :wiped_out => first_verdict(company, offer) is :wiped_out
    :settled(counts) => {
      issue = Issue { converted: counts.converted, top_up: counts.top_up, sold: counts.sold }
      first_verdict(company, offer).settles()
        and counts.today == company.today()
        and issue == answer(company, offer)
    }
  }
}

// The plain version's verdicts. A `first_verdict` is on the first round alone, and a
// `plain_verdict` is on the whole scenario. Each starts from the offer, unless its name says that
// it starts from the first round's outcome or its issue of shares.

pub spec fn first_verdict(company: Company, offer: Offer) -> Verdict {
  opaque

  if not is_possible(company, offer) { return :impossible }
  first_verdict_of_issue(company, answer(company, offer))
}

pub spec fn plain_verdict(company: Company, offer: Offer) -> Verdict {
  opaque

  claim if company.later.is_empty() { result == first_verdict(company, offer) }

  if not is_possible(company, offer) { return :impossible }
  plain_verdict_of_issue(company, answer(company, offer))
}

pub spec fn plain_verdict_of_outcome(company: Company, first: Outcome) -> Verdict {
  claim every offer: Offer {
    if is_plain(company, offer, first) { result == plain_verdict(company, offer) }
  } by {
    no_round_ends_better(company, answer(company, offer), 0, company.later.size)
  }

  match first {
    :settled(counts) => plain_verdict_of_issue(company, counts.issue())
    :wiped_out => if all_leave_room(company.later) { :wiped_out } else { :impossible }
    :impossible => :impossible
  }
}

pub spec fn plain_verdict_of_issue(company: Company, first: Issue) -> Verdict {
  if not all_leave_room(company.later) { return :impossible }

  last = round_verdict(company, first, company.later.size)
  if last is :control_lost and first_verdict_of_issue(company, first) is :in_control {
    :lost_later
  } else {
    last
  }
}

pub spec fn first_verdict_of_issue(company: Company, first: Issue) -> Verdict {
  if first.total(company.today()) > model.limit(company) { return :wiped_out }
  if is_above(company, first, company.control_above) { :in_control } else { :control_lost }
}

// How the team stands after any one round. Control that's lost stays lost, even if the threshold
// then falls.
pub spec fn round_verdict(company: Company, first: Issue, round: Int) -> Verdict {
  if after(company, first, round).total(company.today()) > model.limit(company) {
    return :wiped_out
  }

  if lasts_through(company, first, round) { :in_control } else { :control_lost }
}

pub spec fn lasts_through(company: Company, first: Issue, last: Int) -> Bool {
  every round in 0..last + 1 {
    is_above(company, after(company, first, round), threshold(company, round))
  }
}

// Whether the team has more than this part of the votes.
pub spec fn is_above(company: Company, issue: Issue, part: BasisPoints) -> Bool {
  team = company.held_by(:team)
  votes = team + company.held_by(:investor) + issue.converted + issue.sold
  team * 10_000 > part * votes
}

pub proof fn fewer_shares_end_no_worse(company: Company, few: Issue, many: Issue, last: Int) {
  require is_no_more(few, many)
  claim not round_verdict(company, few, last).is_worse_than(round_verdict(company, many, last))

  later_model.fewer_shares_stay_fewer(company, few, many, last)
  if lasts_through(company, many, last) {
    prove every round in 0..last + 1 {
      is_above(company, after(company, few, round), threshold(company, round))
    } by {
      later_model.fewer_shares_stay_fewer(company, few, many, round)
    }
  }
}

pub proof fn a_smaller_first_round_ends_no_worse(company: Company, few: Issue, many: Issue) {
  require is_no_more(few, many)
  claim not plain_verdict_of_issue(company, few)
    .is_worse_than(plain_verdict_of_issue(company, many))

  // The team stands no worse after the first round or the last, and those two decide the verdict.
  fewer_shares_end_no_worse(company, few, many, 0)
  fewer_shares_end_no_worse(company, few, many, company.later.size)
}

// No later round wins back control, or undoes a wipeout.
pub proof fn no_round_ends_better(company: Company, first: Issue, earlier: Int, round: Int) {
  require 0 <= earlier <= round <= company.later.size
  decreases round
  claim not round_verdict(company, first, earlier)
    .is_worse_than(round_verdict(company, first, round))

  if earlier < round {
    no_round_ends_better(company, first, earlier, round - 1)

    // A round that settles takes no shares away, so it can't follow a wipeout.
    (before, issue) = (after(company, first, round - 1), after(company, first, round))
    if issue.total(company.today()) <= model.limit(company) {
      later_model.a_settled_round_is_fair(company, company.later[round - 1], before)
    }
  }
}

// Control is kept throughout just when it's kept after every round, and any round can wipe out.
pub proof fn every_round_counts(company: Company, first: Issue) {
  spec rounds = company.later.size + 1

  require all_leave_room(company.later)

  claim (plain_verdict_of_issue(company, first) is :in_control)
    == every round in 0..rounds { round_verdict(company, first, round) is :in_control }
  claim (plain_verdict_of_issue(company, first) is not :wiped_out)
    == every round in 0..rounds { round_verdict(company, first, round) is not :wiped_out }

  // It's never kept throughout if some round leaves the team short of that round's threshold.
  claim if plain_verdict_of_issue(company, first) is :in_control {
    every round in 0..rounds {
      is_above(company, after(company, first, round), threshold(company, round))
    }
  }

  prove every round in 0..rounds {
    not round_verdict(company, first, round)
      .is_worse_than(round_verdict(company, first, rounds - 1))
  } by {
    no_round_ends_better(company, first, round, rounds - 1)
  }
}

// A higher valuation or a smaller raise never has a worse verdict.
pub proof fn better_offer_ends_no_worse(company: Company, better: Offer, worse: Offer) {
  require is_no_worse(better, worse)
  claim not plain_verdict(company, better).is_worse_than(plain_verdict(company, worse))

  splits.better_offer_stays_possible(company, better, worse)
  model.better_offer_issues_no_more(company, better, worse)

  // So it's possible too, with no more shares.
  a_smaller_first_round_ends_no_worse(company, answer(company, better), answer(company, worse))
}
