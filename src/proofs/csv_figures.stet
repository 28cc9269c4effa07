// Why a lane's checked holdings make a right row.
part of csv_figures

spec fn has_totals(company: Company, rounds: Rounds, figures: [WholeRow], lane: Int) -> Bool {
  require 0 <= lane < width, figures.size >= first_early

  (converted, top_up, sold) = (rounds.converted[lane], rounds.top_up[lane], rounds.sold[lane])
  figures[Int(Figure.votes)][lane]
      == company.held_by(:team) + company.held_by(:investor) + converted + sold
    and figures[Int(Figure.total)][lane] == company.today() + converted + top_up + sold
    and figures[Int(Figure.pool)][lane] == company.pool + top_up
    and figures[Int(Figure.sold)][lane] == sold
}

proof fn new_votes_decide(company: Company, most: Int, new_votes: Int, verdict: Int) {
  spec votes = company.held_by(:team) + company.held_by(:investor) + new_votes

  require is_vote_limit(company, company.control_above, most),
    0 <= new_votes <= 2 * terms.max_shares
  require verdict
    == if new_votes <= most { Int(Verdict.in_control) } else { Int(Verdict.control_lost) }

  claim is_right_verdict(company, votes, verdict)
}

proof fn a_settled_row_is_right(
  company: Company,
  rounds: Rounds,
  figures: [WholeRow],
  by_ceiling: [Lanes],
  lane: Int,
) {
  spec agreements = company.agreements

  require 0 <= lane < width, by_ceiling.size == agreements.size
  require figures.size == first_early + agreements.size, has_totals(company, rounds, figures, lane)
  require figures[Int(Figure.valuation)][lane] == rounds.valuation[lane]
  require figures[Int(Figure.raise)][lane] == rounds.raise[lane]
  require is_possible(company, rounds.offer(lane)), are_others_right(company, rounds, lane)
  require rounds.converted[lane] == early_total(agreements, rounds.prices(company.today(), lane))
  require every at, agreement in agreements {
    is_holding(agreement, rounds, company.today(), figures[first_early + at], by_ceiling[at])
  }

  require is_right_verdict(
    company,
    figures[Int(Figure.votes)][lane],
    figures[Int(Figure.verdict)][lane],
  )

  claim is_right_row(company, figures, by_ceiling, lane)

  holdings_fill_a_row(company, rounds, figures[first_early..], by_ceiling, lane)
}

proof fn holdings_fill_a_row(
  company: Company,
  rounds: Rounds,
  early: [WholeRow],
  by_ceiling: [Lanes],
  lane: Int,
) {
  require 0 <= lane < width, early.size == company.agreements.size, by_ceiling.size == early.size
  require every at, agreement in company.agreements {
    is_holding(agreement, rounds, company.today(), early[at], by_ceiling[at])
  }

  spec prices = rounds.prices(company.today(), lane)
  claim early.map(shares => shares[lane])
    == company.agreements.map(agreement => early_shares(agreement, prices))
  claim early.map(shares => shares[lane]).sum() == early_total(company.agreements, prices)
  claim by_ceiling.map(lanes => has_lane(lanes, lane))
    == company.agreements.map(agreement => uses_ceiling(agreement, prices))
}
