// Turns a batch of scenarios into rows of the CSV.
import ./lane_text { LaneText, Padded }
import ./ownership { most_new_votes }
import ./pricing { Clause, uncapped_clause }
import ./rows { Lanes, has_lane, lanes_where, width }
import ./solver { OfferRows, Rounds, Solver }
import ./sweep { Verdict }

pub const leading_columns: List<Text> = [
  "valuation", "raise", "outcome", "price", "team votes", "all votes", "all shares",
]

// A round that doesn't settle has only these.
const unsettled_columns = 3

// The longest is a price with 17 places, and its comma.
const longest_cell = 20

// What all of a company's rows have in common.
pub type Layout {
  solver: Solver,
  longest_line: Size,
  most_new_votes: F64,
  todays_votes: F64,
  verdicts: List<Padded>,
  team_votes: Padded,
  holders: Padded,
  empty_cells: Text,
}

pub fn Layout.new(take solver: Solver, columns: Size) -> Layout {
  company = solver.company
  Layout {
    longest_line: (columns - company.agreements.size) * longest_cell,
    most_new_votes: F64(most_new_votes(company)),
    todays_votes: F64(company.shares_of(:team) + company.shares_of(:investor)),
    verdicts: Verdict.all.map(verdict => Padded("{verdict.name},")),
    team_votes: Padded("{company.shares_of(:team)},"),
    holders: Padded(company.holders.map(holder => "{holder.shares},").join("")),
    empty_cells: ",".repeat(columns - unsettled_columns - 1) + "\n",
    solver,
  }
}

// Its buffers are kept from one batch to the next.
pub type RowWriter {
  lines: LaneText,
  by_ceiling: List<Lanes>,     // For each agreement, the lanes in which it uses its ceiling.
  clauses: Text = "",          // The end of the last settled row, which the next usually shares.
  shown_ceilings: List<Bool>,  // Which of those clauses are ceilings.
}

pub fn RowWriter.new(layout: Layout) -> RowWriter {
  agreements = layout.solver.company.agreements.size
  var writer = RowWriter {
    lines: LaneText(layout.longest_line),
    by_ceiling: List.filled(agreements, Lanes(0)),
    shown_ceilings: List.filled(agreements, false),
  }

  writer.show_clauses(layout, 0)
  writer
}

// Adds a row to `out` for each of the first `count` lanes.
pub simd fn RowWriter.add_rows(
  edit self,
  layout: Layout,
  offers: OfferRows,
  count: Size,
  edit out: List<u8>,
) {
  require count <= width

  rounds = layout.solver.solve_rows(offers)
  @lines.clear()
  @lines.add_numbers(offers.valuation, ',')
  @lines.add_numbers(offers.raise, ',')
  @add_verdicts(layout, rounds)
  unsettled_sizes = @lines.sizes()
  if rounds.settled != 0 { @add_shares(layout, rounds) }

  var changed = @other_clauses()
  for k in 0..count {
    if has_lane(rounds.settled, k) {
      if has_lane(changed, k) {
        @show_clauses(layout, k)
        changed = @other_clauses()
      }

      line = @lines.line(k)
      out.extend(line[..line.size - 1])  // Each clause brings its own comma.
      out.extend(@clauses)
    } else {
      out.extend(@lines.line(k)[..unsettled_sizes[k]])
      out.extend(layout.empty_cells)
    }
  }
}

inline fn RowWriter.add_verdicts(edit self, layout: Layout, rounds: Rounds) {
  counts = rounds.counts
  kept = lanes_where(k => counts.converted[k] + counts.sold[k] <= layout.most_new_votes)
  for verdict in Verdict.all {
    lanes = match verdict {
      :in_control => rounds.settled & kept
      :control_lost => rounds.settled & ~kept
      :wiped_out => ~(rounds.settled | rounds.impossible)
      :impossible => rounds.impossible
    }

    @lines.add_to(lanes, layout.verdicts[Int(verdict)])
  }
}

simd fn RowWriter.add_shares(edit self, layout: Layout, rounds: Rounds) {
  counts = rounds.counts
  totals = layout.solver.totals(counts)
  var prices = [0.0; width], votes = [0.0; width]
  for k in 0..width {
    prices[k] = rounds.offers.valuation[k] / (totals[k] - counts.sold[k])
    votes[k] = layout.todays_votes + counts.converted[k] + counts.sold[k]
  }

  edit lines = @lines
  lines.add_prices(prices, ',')
  lines.add_to_all(layout.team_votes)
  lines.add_numbers(votes, ',')
  lines.add_numbers(totals, ',')
  lines.add_to_all(layout.holders)
  layout.solver.each_holding(rounds, edit @by_ceiling, shares => lines.add_numbers(shares, ','))
}

// The lanes whose clauses aren't the ones that were shown last.
fn RowWriter.other_clauses(self) -> Lanes {
  var others: Lanes = 0
  for at, lanes in @by_ceiling {
    others |= if @shown_ceilings[at] { ~lanes } else { lanes }
  }

  others
}

fn RowWriter.show_clauses(edit self, layout: Layout, lane: Int) {
  @clauses.clear()
  for at, agreement in layout.solver.company.agreements {
    @shown_ceilings[at] = has_lane(@by_ceiling[at], lane)
    clause: Clause = if @shown_ceilings[at] { :ceiling } else { uncapped_clause(agreement) }
    @clauses.add(",{clause.label}")
  }

  @clauses.push('\n')
}
