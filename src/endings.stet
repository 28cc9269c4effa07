// How a round ends, and what that means for the team.
import ./model { Issue, answer, is_no_worse }
import ./ownership { keeps_control }
import ./pricing { Counts }
import ./splits { is_possible }
import ./terms { Company, Offer }

pub type Outcome = settled(Counts) | impossible | wiped_out

// These run from best to worst.
pub table Verdict | symbol: Str | meaning: Str {
  in_control      | "#"         | "the team keeps control"
  control_lost    | "."         | "the team loses control"
  wiped_out       | "0"         | "wiped out: today's shares would be less than 0.01%"
  impossible      | "x"         | "impossible: the terms promise the whole company or more"
}

pub inline fn Verdict.is_worse_than(self, other: Verdict) -> Bool { Int(self) > Int(other) }

pub inline fn Verdict.next_better(self) -> Verdict? {
  match self {
    :in_control => none
    :control_lost => :in_control
    :wiped_out => :control_lost
    :impossible => :wiped_out
  }
}

pub fn judge(company: Company, outcome: Outcome) -> Verdict {
  claim every offer: Offer {
    if is_plain(company, offer, outcome) { result == plain_verdict(company, offer) }
  }

  match outcome {
    :settled(counts) => if keeps_control(company, counts) { :in_control } else { :control_lost }
    :wiped_out => :wiped_out
    :impossible => :impossible
  }
}

// Whether this is the plain version's outcome, to the share.
pub spec fn is_plain(company: Company, offer: Offer, outcome: Outcome) -> Bool {
  match outcome {
    :impossible => plain_verdict(company, offer) is :impossible
    :wiped_out => plain_verdict(company, offer) is :wiped_out
    :settled(counts) => {
      issue = Issue { converted: counts.converted, top_up: counts.top_up, sold: counts.sold }
      plain_verdict(company, offer) is :in_control | :control_lost
        and counts.existing == company.today()
        and issue == answer(company, offer)
    }
  }
}

pub spec fn plain_verdict(company: Company, offer: Offer) -> Verdict {
  opaque

  if is_possible(company, offer) {
    verdict_on(company, answer(company, offer))
  } else {
    :impossible
  }
}

pub spec fn verdict_on(company: Company, issue: Issue) -> Verdict {
  if issue.total(company.today()) > model.limit(company) { return :wiped_out }

  team = company.held_by(:team)
  votes = team + company.held_by(:investor) + issue.converted + issue.sold
  if team * 10_000 > company.control_above * votes { :in_control } else { :control_lost }
}

pub proof fn fewer_shares_end_no_worse(company: Company, few: Issue, many: Issue) {
  require few.is_within(many)
  claim not verdict_on(company, few).is_worse_than(verdict_on(company, many))

  mul_nonnegative(company.control_above, many.converted + many.sold - few.converted - few.sold)
}

// A higher valuation or a smaller raise never has a worse verdict.
pub proof fn better_offer_ends_no_worse(company: Company, better: Offer, worse: Offer) {
  require is_no_worse(better, worse)
  claim not plain_verdict(company, better).is_worse_than(plain_verdict(company, worse))

  splits.better_offer_stays_possible(company, better, worse)
  model.better_offer_issues_no_more(company, better, worse)

  // So it's possible too, with no more shares.
  fewer_shares_end_no_worse(company, answer(company, better), answer(company, worse))
}
