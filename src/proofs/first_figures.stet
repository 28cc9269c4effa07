// Why a lane's checked holdings make a right row.
part of first_figures

proof fn new_votes_decide(company: Company, most: Int, new_votes: Int, verdict: Int) {
  spec votes = company.held_by(:team) + company.held_by(:investor) + new_votes

  require is_vote_limit(company, company.control_above, most),
    0 <= new_votes <= 2 * terms.max_shares
  require verdict
    == if new_votes <= most { Int(Verdict.in_control) } else { Int(Verdict.control_lost) }

  claim is_right_verdict(company, votes, verdict)
}

proof fn a_settled_row_is_right(
  company: Company,
  rounds: Rounds,
  early: [WholeRow],
  by_ceiling: [Lanes],
  block: [WholeRow],
  lane: Int,
) {
  spec agreements = company.agreements

  require 0 <= lane < width, by_ceiling.size == agreements.size
  require early.size == agreements.size, has_totals(company, rounds.issue(lane), block, lane)
  require block[Int(Figure.valuation)][lane] == rounds.valuation[lane]
  require block[Int(Figure.raise)][lane] == rounds.raise[lane]
  require is_possible(company, rounds.offer(lane)), are_others_right(company, rounds, lane)
  require rounds.converted[lane] == early_total(agreements, rounds.prices(company.today(), lane))
  require every at, agreement in agreements {
    is_holding(agreement, rounds, company.today(), early[at], by_ceiling[at])
  }

  require is_right_verdict(
    company,
    block[Int(Figure.votes)][lane],
    block[Int(Figure.verdict)][lane],
  )

  claim is_right_row(company, early, by_ceiling, block, lane)

  holdings_fill_a_row(company, rounds, early, by_ceiling, lane)
}

proof fn holdings_fill_a_row(
  company: Company,
  rounds: Rounds,
  early: [WholeRow],
  by_ceiling: [Lanes],
  lane: Int,
) {
  require 0 <= lane < width, early.size == company.agreements.size, by_ceiling.size == early.size
  require every at, agreement in company.agreements {
    is_holding(agreement, rounds, company.today(), early[at], by_ceiling[at])
  }

  spec prices = rounds.prices(company.today(), lane)
  claim early.map(shares => shares[lane])
    == company.agreements.map(agreement => early_shares(agreement, prices))
  claim early.map(shares => shares[lane]).sum() == early_total(company.agreements, prices)
  claim by_ceiling.map(lanes => has_lane(lanes, lane))
    == company.agreements.map(agreement => uses_ceiling(agreement, prices))
}
