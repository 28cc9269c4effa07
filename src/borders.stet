// Draws the line between two verdicts as a number of shares, so that a bound can be compared with
// it.
import ./model { Issue, answer }
import ./splits { is_possible }
import ./terms { Company, Offer, Shares, max_growth, whole }

pub data Border {
  most_votes: Int,       // The first round's investors may get this many shares.
  inside_total: Shares,  // They have no more up to about this total,
  outside_total: Size,   // and have too many from about this one.
}

pub fn Border.new(company: Company, most_votes: Int) -> Border {
  claim result.most_votes == most_votes

  limit = company.existing_shares() * max_growth
  Border {
    most_votes,
    inside_total: Int(total_with_votes(company, most_votes).clamp(0, limit)),
    outside_total: Int(total_with_votes(company, most_votes + 1).clamp(0, limit + 1)),
  }
}

// The total after a first round that gives investors this many shares.
fn total_with_votes(company: Company, new_votes: Int) -> i128 {
  before_top_up = i128(company.existing_shares() + new_votes)
  max(before_top_up, (before_top_up - company.pool) * whole / (whole - company.pool_target))
}

// A first round that's impossible, or a wipeout, is past every border.
pub spec fn is_past(company: Company, offer: Offer, most_votes: Int) -> Bool {
  not is_possible(company, offer) or is_too_many(company, answer(company, offer), most_votes)
}

pub spec fn is_too_many(company: Company, issue: Issue, most_votes: Int) -> Bool {
  issue.total(company.today()) > model.limit(company) or issue.converted + issue.sold > most_votes
}
