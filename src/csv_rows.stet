// Turns a batch of scenarios into rows of the CSV.
import ./amounts { shown_prices }
import ./endings { Verdict }
import ./lane_holdings { Registrar, Rounds }
import ./ownership { most_new_votes }
import ./pricing { Clause, uncapped_clause }
import ./rows { Lanes, WholeRow, each_lane, has_lane, whole_parts, width }
import ./solver { Batch, OfferRows, Solver }
import ./stencil { Stencil }
import ./terms { Shares }

pub const leading_columns: List<Text> = [
  "valuation", "raise", "outcome", "price", "team votes", "all votes", "all shares",
]

// A round that doesn't settle has only these.
const unsettled_columns = 3

// What all of a company's rows have in common.
pub type Layout {
  solver: Solver,
  registrar: Registrar,
  most_new_votes: Int,
  todays_votes: Shares,
  todays_shares: Shares,
  team_cell: Text,
  holder_cells: Text,
  empty_cells: Text,
}

pub fn Layout.new(take solver: Solver, columns: Size) -> Layout {
  company = solver.company
  Layout {
    registrar: Registrar(company),
    most_new_votes: most_new_votes(company),
    todays_votes: company.shares_of(:team) + company.shares_of(:investor),
    todays_shares: company.existing_shares(),
    team_cell: ",{company.shares_of(:team)}",
    holder_cells: company.holders.map(holder => ",{holder.shares}").join(""),
    empty_cells: ",".repeat(columns - unsettled_columns),
    solver,
  }
}

// The numbers that vary from row to row. The other holdings follow the first.
type Figure =
  | valuation
  | raise
  | verdict
  | price_dollars
  | price_zeros
  | price_fraction
  | votes
  | total
  | first_holding

// Its buffers are kept from one batch to the next.
pub type RowWriter {
  figures: List<WholeRow>,
  by_ceiling: List<Lanes>,  // For each agreement, the lanes in which it uses its ceiling.
  stencil: Stencil,
  shown_ceilings: List<Bool>,  // Which of the stencil's clauses are ceilings.
}

pub fn RowWriter.new(layout: Layout) -> RowWriter {
  agreements = layout.solver.company.agreements.size
  RowWriter {
    figures: List.filled(Int(Figure.first_holding) + agreements + 2, [0; width]),
    by_ceiling: List.filled(agreements, Lanes(0)),
    stencil: Stencil(),
    shown_ceilings: List.filled(agreements, false),
  }
}

// Adds a row to `out` for each of the first `count` lanes.
pub simd fn RowWriter.add_rows(
  edit self,
  layout: Layout,
  offers: OfferRows,
  count: Size,
  edit out: List<u8>,
) {
  require count <= width

  batch = layout.solver.solve_rows(offers)
  @figures[Int(Figure.valuation)] = whole_parts(offers.valuation)
  @figures[Int(Figure.raise)] = whole_parts(offers.raise)
  @set_verdicts(layout, batch)
  if batch.settled != 0 { @set_shares(layout, batch.rounds) }

  var lane = 0
  while lane < count {
    var fitting = @fitting_lanes()
    if not has_lane(fitting, lane) {
      @cut_stencil(layout, lane, has_lane(batch.settled, lane))
      fitting = @fitting_lanes()
    }

    run = min(Int((~(fitting >> lane)).trailing_zeros()), count - lane)
    @stencil.print(@figures, lane, run, edit out)
    lane += run
  }
}

inline fn RowWriter.set_verdicts(edit self, layout: Layout, batch: Batch) {
  var verdicts = [0; width]
  for k in 0..width {
    is_kept = batch.rounds.converted[k] + batch.rounds.sold[k] <= layout.most_new_votes
    verdicts[k] = if is_kept { code(:in_control) } else { code(:control_lost) }
  }

  edit stored = @figures[Int(Figure.verdict)]
  stored = verdicts
  each_lane(~batch.settled, (_, lane) => {
    stored[lane] = code(if has_lane(batch.impossible, lane) { :impossible } else { :wiped_out })
  })
}

inline fn code(verdict: Verdict) -> Int { Int(verdict) }

simd fn RowWriter.set_shares(edit self, layout: Layout, rounds: Rounds) {
  var prices = [0.0; width], votes = [0; width], totals = [0; width]
  var pool = [0; width], sold = [0; width]
  for k in 0..width {
    pre_money = layout.todays_shares + rounds.converted[k] + rounds.top_up[k]
    prices[k] = F64(rounds.valuation[k]) / F64(pre_money)
    votes[k] = layout.todays_votes + rounds.converted[k] + rounds.sold[k]
    totals[k] = pre_money + rounds.sold[k]
    pool[k] = layout.solver.company.pool + rounds.top_up[k]
    sold[k] = rounds.sold[k]
  }

  shown = shown_prices(prices)
  @figures[Int(Figure.price_dollars)] = whole_parts(shown.dollars)
  @figures[Int(Figure.price_zeros)] = whole_parts(shown.zeros)
  @figures[Int(Figure.price_fraction)] = whole_parts(shown.fraction)
  @figures[Int(Figure.votes)] = votes
  @figures[Int(Figure.total)] = totals

  end = @figures.size - 2
  layout.registrar.find_holdings(
    rounds,
    edit @figures[Int(Figure.first_holding)..end],
    edit @by_ceiling,
  )
  (@figures[end], @figures[end + 1]) = (pool, sold)
}

inline fn RowWriter.fitting_lanes(self) -> Lanes {
  var fitting = @stencil.fitting_lanes(@figures)
  for at, lanes in @by_ceiling {
    fitting &= if @shown_ceilings[at] { lanes } else { ~lanes }
  }

  fitting
}

fn RowWriter.cut_stencil(edit self, layout: Layout, lane: Int, is_settled: Bool) {
  for at, lanes in @by_ceiling { @shown_ceilings[at] = has_lane(lanes, lane) }
  @stencil.clear()
  @add_figure("", Int(Figure.valuation), lane)
  @add_figure(",", Int(Figure.raise), lane)
  @stencil.add_text(",")
  @stencil.add_text(Verdict.all[@demand(:verdict, lane)].name)
  if is_settled { @add_settled_cells(layout, lane) } else { @stencil.add_text(layout.empty_cells) }
  @stencil.add_text("\n")
}

fn RowWriter.add_settled_cells(edit self, layout: Layout, lane: Int) {
  @add_figure(",", Int(Figure.price_dollars), lane)
  @stencil.add_text(".")
  for _ in 0..@demand(:price_zeros, lane) { @stencil.add_text("0") }
  @add_figure("", Int(Figure.price_fraction), lane, least_digits: 4)

  @stencil.add_text(layout.team_cell)
  @add_figure(",", Int(Figure.votes), lane)
  @add_figure(",", Int(Figure.total), lane)
  @stencil.add_text(layout.holder_cells)
  for figure in Int(Figure.first_holding)..@figures.size { @add_figure(",", figure, lane) }

  for at, agreement in layout.solver.company.agreements {
    clause: Clause = if @shown_ceilings[at] { :ceiling } else { uncapped_clause(agreement) }
    @stencil.add_text(",")
    @stencil.add_text(clause.label)
  }
}

inline fn RowWriter.add_figure(
  edit self,
  before: Str,
  figure: Size,
  lane: Int,
  least_digits: Size = 1,
) {
  @stencil.add_text(before)
  @stencil.add_number(figure, @figures[figure][lane], least_digits)
}

// Returns a figure that decides the row's words, and so has to match in any lane that shares them.
fn RowWriter.demand(edit self, figure: Figure, lane: Int) -> Int {
  value = @figures[Int(figure)][lane]
  @stencil.demand(Int(figure), value)
  value
}
