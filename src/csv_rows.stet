// Turns a batch of scenarios into rows of the CSV.
import ./csv_figures { Figure, block_size, block_start }
import ./endings { Verdict }
import ./first_figures { FirstTabulator, is_right_row }
import ./later_figures { LaterTabulator, is_followed }
import ./pricing { Clause, uncapped_clause }
import ./rows { Lanes, WholeRow, has_lane, width }
import ./solver { OfferRows }
import ./stencil { Stencil }
import ./terms { Company }

pub const leading_columns: List<Text> = [
  "valuation", "raise", "outcome", "price", "team votes", "all votes", "all shares",
]

// A round that doesn't settle has only these.
const unsettled_columns = 3

// What all of a company's rows have in common.
pub type Layout {
  first: FirstTabulator,
  later: LaterTabulator,
  team_cell: Text,
  holder_cells: Text,
  empty_cells: Text,
}
  claim @first.solver.company == @later.follower.company.through(0)

pub fn Layout.new(company: Company, columns: Size) -> Layout {
  Layout {
    first: FirstTabulator(company.through(0)),
    later: LaterTabulator(company),
    team_cell: ",{company.shares_of(:team)}",
    holder_cells: company.holders.map(holder => ",{holder.shares}").join(""),
    empty_cells: ",".repeat(columns - unsettled_columns),
  }
}

inline fn Layout.company(self) -> read Company { @later.follower.company }

// Where one of a round's figures is in the list.
inline fn Layout.position(self, figure: Figure, round: Size) -> Size {
  block_start(@company(), round) + Int(figure)
}

// Its buffers are kept from one batch to the next.
pub type RowWriter {
  figures: List<WholeRow>,
  by_ceiling: List<Lanes>,  // For each agreement, the lanes in which it uses its ceiling.
  stencil: Stencil,
  shown_ceilings: List<Bool>,  // Which of the stencil's clauses are ceilings.
}

pub fn RowWriter.new(layout: Layout) -> RowWriter {
  agreements = layout.company().agreements.size
  RowWriter {
    figures: List.filled(csv_figures.count(layout.company()), [0; width]),
    by_ceiling: List.filled(agreements, Lanes(0)),
    stencil: Stencil(),
    shown_ceilings: List.filled(agreements, false),
  }
}

// Adds a row to `out` for each of the first `count` lanes.
pub simd fn RowWriter.add_rows(
  edit self,
  layout: Layout,
  offers: OfferRows,
  count: Size,
  edit out: List<u8>,
) {
  require count <= width

  batch = layout.first.solver.solve_rows(offers)
  start = block_start(layout.company(), 0)
  layout.first.fill(
    batch,
    edit @figures[..start],
    edit @by_ceiling,
    edit @figures[start..start + block_size],
  )
  layout.later.fill(@figures[start..start + block_size], edit @figures[start + block_size..])
  @print_rows(layout, count, edit out)
}

inline fn RowWriter.print_rows(edit self, layout: Layout, count: Size, edit out: List<u8>) {
  require count <= width

  // Only figures that keep the rules are printed.
  spec start = block_start(layout.company(), 0)
  spec later = start + block_size
  proved require later <= @figures.size
  proved require every lane in 0..count {
    is_right_row(
      layout.first.solver.company,
      @figures[..start],
      @by_ceiling,
      @figures[start..later],
      lane,
    )
  }

  proved require every lane in 0..count {
    is_followed(layout.company(), @figures[start..later], @figures[later..], lane)
  }

  var lane = 0
  while lane < count {
    var fitting = @fitting_lanes()
    if not has_lane(fitting, lane) {
      @cut_stencil(layout, lane)
      fitting = @fitting_lanes()
    }

    run = min(Int((~(fitting >> lane)).trailing_zeros()), count - lane)
    @stencil.print(@figures, lane, run, edit out)
    lane += run
  }
}

inline fn RowWriter.fitting_lanes(self) -> Lanes {
  var fitting = @stencil.fitting_lanes(@figures)
  for at, lanes in @by_ceiling {
    fitting &= if @shown_ceilings[at] { lanes } else { ~lanes }
  }

  fitting
}

fn RowWriter.cut_stencil(edit self, layout: Layout, lane: Int) {
  for at, lanes in @by_ceiling { @shown_ceilings[at] = has_lane(lanes, lane) }
  @stencil.clear()
  @add_figure("", layout.position(:valuation, 0), lane)
  @add_figure(",", layout.position(:raise, 0), lane)
  @stencil.add_text(",")
  verdict = Verdict.all[@demand(layout.position(:verdict, layout.company().later.size), lane)]
  @stencil.add_text(verdict.name)
  if verdict.settles() {
    @add_settled_cells(layout, lane)
  } else {
    @stencil.add_text(layout.empty_cells)
  }

  @stencil.add_text("\n")
}

fn RowWriter.add_settled_cells(edit self, layout: Layout, lane: Int) {
  last = layout.company().later.size
  @add_price(layout, 0, lane)
  @stencil.add_text(layout.team_cell)
  @add_figure(",", layout.position(:votes, last), lane)
  @add_figure(",", layout.position(:total, last), lane)
  @stencil.add_text(layout.holder_cells)
  for figure in 0..@by_ceiling.size { @add_figure(",", figure, lane) }
  @add_figure(",", layout.position(:pool, last), lane)
  for round in 0..=last { @add_figure(",", layout.position(:sold, round), lane) }

  for at, agreement in layout.company().agreements {
    clause: Clause = if @shown_ceilings[at] { :ceiling } else { uncapped_clause(agreement) }
    @stencil.add_text(",")
    @stencil.add_text(clause.label)
  }

  for round in 1..=last { @add_price(layout, round, lane) }
}

fn RowWriter.add_price(edit self, layout: Layout, round: Size, lane: Int) {
  @add_figure(",", layout.position(:price_dollars, round), lane)
  @stencil.add_text(".")
  for _ in 0..@demand(layout.position(:price_zeros, round), lane) { @stencil.add_text("0") }
  @add_figure("", layout.position(:price_fraction, round), lane, least_digits: 4)
}

inline fn RowWriter.add_figure(
  edit self,
  before: Str,
  figure: Size,
  lane: Int,
  least_digits: Size = 1,
) {
  @stencil.add_text(before)
  @stencil.add_number(figure, @figures[figure][lane], least_digits)
}

// Returns a figure that decides the row's words, and so has to match in any lane that shares them.
fn RowWriter.demand(edit self, figure: Size, lane: Int) -> Int {
  value = @figures[figure][lane]
  @stencil.demand(figure, value)
  value
}
