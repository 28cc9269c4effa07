// Turns a batch of scenarios into rows of the CSV.
import ./csv_figures { Figure, Tabulator, first_early, is_right_row }
import ./endings { Verdict }
import ./follower { Follower }
import ./later_figures { LastFigure, RoundFigure, is_followed }
import ./pricing { Clause, uncapped_clause }
import ./rows { Lanes, WholeRow, has_lane, width }
import ./solver { OfferRows }
import ./stencil { Stencil }
import ./terms { Company }

pub const leading_columns: List<Text> = [
  "valuation", "raise", "outcome", "price", "team votes", "all votes", "all shares",
]

// A round that doesn't settle has only these.
const unsettled_columns = 3

// What all of a company's rows have in common.
pub type Layout {
  tabulator: Tabulator,
  follower: Follower,
  team_cell: Text,
  holder_cells: Text,
  empty_cells: Text,
}
  claim @tabulator.solver.company == @follower.company.through(0)

pub fn Layout.new(company: Company, columns: Size) -> Layout {
  Layout {
    tabulator: Tabulator(company.through(0)),
    follower: Follower(company),
    team_cell: ",{company.shares_of(:team)}",
    holder_cells: company.holders.map(holder => ",{holder.shares}").join(""),
    empty_cells: ",".repeat(columns - unsettled_columns),
  }
}

// The later rounds' figures start here, after all of the first round's.
inline fn Layout.first_later(self) -> Size { first_early + @follower.company.agreements.size }

// Chooses the figure that's from the scenario's last round.
fn Layout.latest(self, first: Figure, last: LastFigure) -> Size {
  if @follower.company.later.is_empty() { Int(first) } else { @first_later() + Int(last) }
}

// Its buffers are kept from one batch to the next.
pub type RowWriter {
  figures: List<WholeRow>,
  by_ceiling: List<Lanes>,  // For each agreement, the lanes in which it uses its ceiling.
  stencil: Stencil,
  shown_ceilings: List<Bool>,  // Which of the stencil's clauses are ceilings.
}

pub fn RowWriter.new(layout: Layout) -> RowWriter {
  agreements = layout.tabulator.solver.company.agreements.size
  RowWriter {
    figures: List.filled(
      layout.first_later() + later_figures.count(layout.follower.company),
      [0; width],
    ),
    by_ceiling: List.filled(agreements, Lanes(0)),
    stencil: Stencil(),
    shown_ceilings: List.filled(agreements, false),
  }
}

// Adds a row to `out` for each of the first `count` lanes.
pub simd fn RowWriter.add_rows(
  edit self,
  layout: Layout,
  offers: OfferRows,
  count: Size,
  edit out: List<u8>,
) {
  require count <= width

  batch = layout.tabulator.solver.solve_rows(offers)
  later = layout.first_later()
  layout.tabulator.fill(batch, edit @figures[..later], edit @by_ceiling)
  if not layout.follower.company.later.is_empty() {
    later_figures.fill(layout.follower, @figures[..later], edit @figures[later..])
  }

  @print_rows(layout, count, edit out)
}

inline fn RowWriter.print_rows(edit self, layout: Layout, count: Size, edit out: List<u8>) {
  require count <= width

  // Only figures that keep the rules are printed.
  spec company = layout.follower.company
  spec later = layout.first_later()
  proved require later <= @figures.size
  proved require every lane in 0..count {
    is_right_row(layout.tabulator.solver.company, @figures[..later], @by_ceiling, lane)
  }

  proved require every lane in 0..count {
    company.later.is_empty() or is_followed(company, @figures[..later], @figures[later..], lane)
  }

  var lane = 0
  while lane < count {
    var fitting = @fitting_lanes()
    if not has_lane(fitting, lane) {
      @cut_stencil(layout, lane)
      fitting = @fitting_lanes()
    }

    run = min(Int((~(fitting >> lane)).trailing_zeros()), count - lane)
    @stencil.print(@figures, lane, run, edit out)
    lane += run
  }
}

inline fn RowWriter.fitting_lanes(self) -> Lanes {
  var fitting = @stencil.fitting_lanes(@figures)
  for at, lanes in @by_ceiling {
    fitting &= if @shown_ceilings[at] { lanes } else { ~lanes }
  }

  fitting
}

fn RowWriter.cut_stencil(edit self, layout: Layout, lane: Int) {
  for at, lanes in @by_ceiling { @shown_ceilings[at] = has_lane(lanes, lane) }
  @stencil.clear()
  @add_figure("", Int(Figure.valuation), lane)
  @add_figure(",", Int(Figure.raise), lane)
  @stencil.add_text(",")
  verdict = Verdict.all[@demand(layout.latest(:verdict, :verdict), lane)]
  @stencil.add_text(verdict.name)
  if verdict.settles() {
    @add_settled_cells(layout, lane)
  } else {
    @stencil.add_text(layout.empty_cells)
  }

  @stencil.add_text("\n")
}

fn RowWriter.add_settled_cells(edit self, layout: Layout, lane: Int) {
  (later, rounds) = (layout.first_later(), layout.follower.company.later.size)
  @add_price(Int(Figure.price_dollars), lane)
  @stencil.add_text(layout.team_cell)
  @add_figure(",", layout.latest(:votes, :votes), lane)
  @add_figure(",", layout.latest(:total, :total), lane)
  @stencil.add_text(layout.holder_cells)
  for figure in first_early..later { @add_figure(",", figure, lane) }
  @add_figure(",", layout.latest(:pool, :pool), lane)
  @add_figure(",", Int(Figure.sold), lane)
  for round in 0..rounds {
    @add_figure(",", later + RoundFigure.sold.index(round), lane)
  }

  for at, agreement in layout.tabulator.solver.company.agreements {
    clause: Clause = if @shown_ceilings[at] { :ceiling } else { uncapped_clause(agreement) }
    @stencil.add_text(",")
    @stencil.add_text(clause.label)
  }

  for round in 0..rounds {
    @add_price(later + RoundFigure.price_dollars.index(round), lane)
  }
}

// The figures for a price's zeros and its fraction follow the one for its dollars.
fn RowWriter.add_price(edit self, dollars: Size, lane: Int) {
  @add_figure(",", dollars, lane)
  @stencil.add_text(".")
  for _ in 0..@demand(dollars + 1, lane) { @stencil.add_text("0") }
  @add_figure("", dollars + 2, lane, least_digits: 4)
}

inline fn RowWriter.add_figure(
  edit self,
  before: Str,
  figure: Size,
  lane: Int,
  least_digits: Size = 1,
) {
  @stencil.add_text(before)
  @stencil.add_number(figure, @figures[figure][lane], least_digits)
}

// Returns a figure that decides the row's words, and so has to match in any lane that shares them.
fn RowWriter.demand(edit self, figure: Size, lane: Int) -> Int {
  value = @figures[figure][lane]
  @stencil.demand(figure, value)
  value
}
