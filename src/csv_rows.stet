// Turns a batch of scenarios into rows of the CSV. csv_columns.stet says what each cell holds.
import ./csv_columns { Cells, Columns }
import ./csv_figures { Figure, block_size, block_start }
import ./endings { Verdict }
import ./first_figures { FirstTabulator, is_right_row }
import ./later_figures { LaterTabulator, is_followed }
import ./pricing { Clause, uncapped_clause }
import ./rows { Lanes, WholeRow, has_lane, width }
import ./solver { OfferRows }
import ./stencil { Stencil }
import ./terms { Company }

// What all of a company's rows have in common.
pub type Layout {
  first: FirstTabulator,
  later: LaterTabulator,
  cells: List<Cells>,
  empty_cells: Text,  // These follow an outcome that doesn't settle.
}
  claim @first.solver.company == @later.follower.company.through(0)

pub fn Layout.new(company: Company, groups: [Columns]) -> Layout {
  outcome =
    groups.find_where(group => group.cells is :outcome(_)) else panic("a row has an outcome")
  Layout {
    first: FirstTabulator(company.through(0)),
    later: LaterTabulator(company),
    cells: groups.map(group => group.cells),
    empty_cells: ",".repeat(groups[outcome + 1..].sum(group => group.titles.size)),
  }
}

inline fn Layout.company(self) -> read Company { @later.follower.company }

// Where one of a round's figures is in the list.
inline fn Layout.position(self, figure: Figure, round: Size) -> Size {
  block_start(@company(), round) + Int(figure)
}

// Its buffers are kept from one batch to the next.
pub type RowWriter {
  figures: List<WholeRow>,
  by_ceiling: List<Lanes>,  // For each agreement, the lanes in which it uses its ceiling.
  stencil: Stencil,
  shown_ceilings: List<Bool>,  // Which of the stencil's clauses are ceilings.
}

pub fn RowWriter.new(layout: Layout) -> RowWriter {
  agreements = layout.company().agreements.size
  RowWriter {
    figures: List.filled(csv_figures.count(layout.company()), [0; width]),
    by_ceiling: List.filled(agreements, Lanes(0)),
    stencil: Stencil(),
    shown_ceilings: List.filled(agreements, false),
  }
}

// Adds a row to `out` for each of the first `count` lanes.
pub simd fn RowWriter.add_rows(
  edit self,
  layout: Layout,
  offers: OfferRows,
  count: Size,
  edit out: List<u8>,
) {
  require count <= width

  batch = layout.first.solver.solve_rows(offers)
  start = block_start(layout.company(), 0)
  layout.first.fill(
    batch,
    edit @figures[..start],
    edit @by_ceiling,
    edit @figures[start..start + block_size],
  )
  layout.later.fill(@figures[start..start + block_size], edit @figures[start + block_size..])
  @print_rows(layout, count, edit out)
}

inline fn RowWriter.print_rows(edit self, layout: Layout, count: Size, edit out: List<u8>) {
  require count <= width

  // Only figures that keep the rules are printed.
  spec start = block_start(layout.company(), 0)
  spec later = start + block_size
  proved require later <= @figures.size
  proved require every lane in 0..count {
    is_right_row(
      layout.first.solver.company,
      @figures[..start],
      @by_ceiling,
      @figures[start..later],
      lane,
    )
  }

  proved require every lane in 0..count {
    is_followed(layout.company(), @figures[start..later], @figures[later..], lane)
  }

  var lane = 0
  while lane < count {
    var fitting = @fitting_lanes()
    if not has_lane(fitting, lane) {
      @cut_stencil(layout, lane)
      fitting = @fitting_lanes()
    }

    run = min(Int((~(fitting >> lane)).trailing_zeros()), count - lane)
    @stencil.print(@figures, lane, run, edit out)
    lane += run
  }
}

inline fn RowWriter.fitting_lanes(self) -> Lanes {
  var fitting = @stencil.fitting_lanes(@figures)
  for at, lanes in @by_ceiling {
    fitting &= if @shown_ceilings[at] { lanes } else { ~lanes }
  }

  fitting
}

fn RowWriter.cut_stencil(edit self, layout: Layout, lane: Int) {
  for at, lanes in @by_ceiling { @shown_ceilings[at] = has_lane(lanes, lane) }
  @stencil.clear()
  for cells in layout.cells {
    match cells {
      :fixed(text) => @add_text_cell(text)
      :figure(figure, round) => @add_number_cell(layout.position(figure, round), lane)
      :price(round) => @add_price_cell(layout, round, lane)
      :early_shares => for position in 0..block_start(layout.company(), 0) {
        @add_number_cell(position, lane)
      }
      :clauses => for at, agreement in layout.company().agreements {
        clause: Clause = if @shown_ceilings[at] { :ceiling } else { uncapped_clause(agreement) }
        @add_text_cell(clause.label)
      }
      :outcome(round) => {
        verdict = Verdict.all[@demand(layout.position(:verdict, round), lane)]
        @add_text_cell(verdict.name)
        if not verdict.settles() {
          @stencil.add_text(layout.empty_cells)
          break
        }
      }
    }
  }

  @stencil.add_text("\n")
}

inline fn RowWriter.add_text_cell(edit self, text: Str) {
  @stencil.add_separator(',')
  @stencil.add_text(text)
}

inline fn RowWriter.add_number_cell(edit self, position: Size, lane: Int) {
  @stencil.add_separator(',')
  @stencil.add_number(position, @figures[position][lane])
}

fn RowWriter.add_price_cell(edit self, layout: Layout, round: Size, lane: Int) {
  @add_number_cell(layout.position(:price_dollars, round), lane)
  @stencil.add_text(".")
  for _ in 0..@demand(layout.position(:price_zeros, round), lane) { @stencil.add_text("0") }
  fraction = layout.position(:price_fraction, round)
  @stencil.add_number(fraction, @figures[fraction][lane], least_digits: 4)
}

// Returns a figure that decides the row's words, and so has to match in any lane that shares them.
fn RowWriter.demand(edit self, position: Size, lane: Int) -> Int {
  value = @figures[position][lane]
  @stencil.demand(position, value)
  value
}
