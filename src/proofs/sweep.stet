// Why following the borders counts every scenario once.
part of sweep

spec fn worse_in_row(
  company: Company,
  grid: Grid,
  verdict: Verdict,
  row: Int,
  from: Int,
  to: Int,
) -> Int {
  range_list(from, to)
    .count(column => grid_verdict(company, grid, row, column).is_worse_than(verdict))
}

spec fn worse_in(
  company: Company,
  grid: Grid,
  verdict: Verdict,
  rows: (Int, Int),
  columns: (Int, Int),
) -> Int {
  opaque

  claim if rows.0 >= rows.1 or columns.0 >= columns.1 { result == 0 }

  range_list(rows.0, rows.1)
    .sum(row => worse_in_row(company, grid, verdict, row, columns.0, columns.1))
}

spec fn Span.ends(self) -> (Int, Int) { (@start, @end) }

spec fn Patch.worse(self, company: Company, grid: Grid) -> Int {
  worse_in(company, grid, @verdict, @raises.ends(), @valuations.ends())
}

spec fn Patch.worse_than(self, company: Company, grid: Grid, verdict: Verdict) -> Int {
  if @verdict == verdict { @worse(company, grid) } else { 0 }
}

spec fn worse_in_band(company: Company, grid: Grid, band: Span, verdict: Verdict) -> Int {
  worse_in(company, grid, verdict, band.ends(), (0, grid.valuations.count()))
}

spec fn to_count(company: Company, grid: Grid, band: Span, verdict: Verdict) -> Int {
  if has_own_border(company, verdict) { worse_in_band(company, grid, band, verdict) } else { 0 }
}

spec fn all_worse(company: Company, grid: Grid, verdict: Verdict) -> Int {
  worse_in_band(company, grid, Span(0, grid.raises.count()), verdict)
}

spec fn uncounted(company: Company, grid: Grid, verdict: Verdict, patches: [Patch]) -> Int {
  patches.sum(patch => patch.worse_than(company, grid, verdict))
}

spec fn accounted(
  company: Company,
  grid: Grid,
  verdict: Verdict,
  counted: [i128],
  patches: [Patch],
) -> Int {
  (counted.get(Int(verdict)) else 0) + uncounted(company, grid, verdict, patches)
}

// Each of the band's scenarios that's worse than a verdict has been counted, or is in a patch.
spec fn is_counted(
  company: Company,
  grid: Grid,
  band: Span,
  counted: [i128],
  patches: [Patch],
) -> Bool {
  counted.size == Verdict.all.size and every verdict: Verdict {
    accounted(company, grid, verdict, counted, patches) == to_count(company, grid, band, verdict)
  }
}

spec fn crosses(company: Company, grid: Grid, patch: Patch, row: Int, column: Int) -> Bool {
  Patch { verdict, raises, valuations, .. } = patch
  0 <= raises.start <= row < raises.end
    and 0 <= valuations.start <= column <= valuations.end
    and (column == valuations.start
      or grid_verdict(company, grid, row, column - 1).is_worse_than(verdict))
    and (column == valuations.end
      or not grid_verdict(company, grid, row, column).is_worse_than(verdict))
}

// Each place is a row and a column.
proof fn verdicts_are_ordered(company: Company, grid: Grid, better: (Int, Int), worse: (Int, Int)) {
  require better.0 <= worse.0, better.1 >= worse.1
  claim not grid_verdict(company, grid, better.0, better.1)
    .is_worse_than(grid_verdict(company, grid, worse.0, worse.1))

  Grid { valuations, raises } = grid
  endings.better_offer_ends_no_worse(
    company,
    Offer { valuation: valuations.nth(better.1), raise: raises.nth(better.0) },
    Offer { valuation: valuations.nth(worse.1), raise: raises.nth(worse.0) },
  )
}

// If a rectangle's best corner is worse, all of it is, and if its worst corner isn't, none of it
// is.
proof fn corners_decide(
  company: Company,
  grid: Grid,
  verdict: Verdict,
  rows: (Int, Int),
  columns: (Int, Int),
) {
  require rows.0 <= rows.1, columns.0 <= columns.1

  spec is_all = grid_verdict(company, grid, rows.0, columns.1 - 1).is_worse_than(verdict)
  spec is_none = not grid_verdict(company, grid, rows.1 - 1, columns.0).is_worse_than(verdict)
  claim if is_all {
    worse_in(company, grid, verdict, rows, columns) == (rows.1 - rows.0) * (columns.1 - columns.0)
  }

  claim if is_none { worse_in(company, grid, verdict, rows, columns) == 0 }

  prove every row in rows.0..rows.1 {
    count = worse_in_row(company, grid, verdict, row, columns.0, columns.1)
    (not is_all or count == columns.1 - columns.0) and (not is_none or count == 0)
  } by {
    prove every column in columns.0..columns.1 {
      if grid_verdict(company, grid, row, column).is_worse_than(verdict) {
        not is_none
      } else {
        not is_all
      }
    } by {
      verdicts_are_ordered(company, grid, (rows.0, columns.1 - 1), (row, column))
      verdicts_are_ordered(company, grid, (row, column), (rows.1 - 1, columns.0))
    }
  }

  if is_all {
    (all_rows, size) = (range_list(rows.0, rows.1), columns.1 - columns.0)
    sum_bounds(
      all_rows,
      row => worse_in_row(company, grid, verdict, row, columns.0, columns.1),
      size,
      size,
    )
  }
}

proof fn columns_add_up(
  company: Company,
  grid: Grid,
  verdict: Verdict,
  rows: (Int, Int),
  columns: (Int, Int),
  cut: Int,
) {
  require columns.0 <= cut <= columns.1
  claim worse_in(company, grid, verdict, rows, columns)
    == worse_in(company, grid, verdict, rows, (columns.0, cut))
      + worse_in(company, grid, verdict, rows, (cut, columns.1))

  prove every row in rows.0..rows.1 {
    worse_in_row(company, grid, verdict, row, columns.0, columns.1)
      == worse_in_row(company, grid, verdict, row, columns.0, cut)
        + worse_in_row(company, grid, verdict, row, cut, columns.1)
  }
}

proof fn a_crossing_splits(company: Company, grid: Grid, patch: Patch, row: Int, column: Int) {
  spec rows = patch.raises.ends()
  spec columns = patch.valuations.ends()

  require crosses(company, grid, patch, row, column)

  claim patch.worse(company, grid)
    == worse_in(company, grid, patch.verdict, (rows.0, row), (columns.0, column))
      + worse_in(company, grid, patch.verdict, (row + 1, rows.1), (column, columns.1))
      + (rows.1 - row) * (column - columns.0)

  (left, right) = ((columns.0, column), (column, columns.1))
  columns_add_up(company, grid, patch.verdict, rows, columns, column)
  corners_decide(company, grid, patch.verdict, (row, rows.1), left)
  corners_decide(company, grid, patch.verdict, (rows.0, row + 1), right)
}

proof fn nothing_is_counted(company: Company, grid: Grid, band: Span, counted: [i128]) {
  require counted == [0, 0, 0, 0, 0]
  claim is_counted(company, grid, band, counted, first_patches(company, grid, band))

  if band.start <= band.end {
    corners_decide(company, grid, :impossible, band.ends(), (0, grid.valuations.count()))
  }
}

proof fn bands_add_up(
  company: Company,
  grid: Grid,
  band: Span,
  before: [i128],
  inside: [i128],
  sums: [i128],
) {
  require 0 <= band.start <= band.end, is_counted(company, grid, Span(0, band.start), before, [])
  require is_counted(company, grid, band, inside, []), sums.size == inside.size
  require every at, sum in sums { sum == before[at] + inside[at] }
  claim is_counted(company, grid, Span(0, band.end), sums, [])
}

spec fn is_a_difference(company: Company, grid: Grid, verdict: Verdict) -> Bool {
  plain_count(company, grid, verdict) + all_worse(company, grid, verdict)
    == if verdict.next_better() is some(better) {
      all_worse(company, grid, better)
    } else {
      grid.raises.count() * grid.valuations.count()
    }
}

proof fn counts_are_differences(company: Company, grid: Grid, verdict: Verdict) {
  claim is_a_difference(company, grid, verdict)

  rows_are_differences(company, grid, verdict, grid.raises.count())
}

proof fn rows_are_differences(company: Company, grid: Grid, verdict: Verdict, rows: Int) {
  require rows >= 0
  decreases rows

  spec columns = (0, grid.valuations.count())
  spec at_least = range_list(0, rows).sum(row => count_in_row(company, grid, verdict, row))
    + worse_in(company, grid, verdict, (0, rows), columns)
  claim if verdict.next_better() is some(better) {
    at_least == worse_in(company, grid, better, (0, rows), columns)
  } else {
    at_least == rows * columns.1
  }

  if rows > 0 {
    rows_are_differences(company, grid, verdict, rows - 1)
    a_row_is_a_difference(company, grid, verdict, rows - 1)
  }
}

proof fn a_row_is_a_difference(company: Company, grid: Grid, verdict: Verdict, row: Int) {
  spec columns = grid.valuations.count()
  spec at_least = count_in_row(company, grid, verdict, row)
    + worse_in_row(company, grid, verdict, row, 0, columns)
  claim if verdict.next_better() is some(better) {
    at_least == worse_in_row(company, grid, better, row, 0, columns)
  } else {
    at_least == columns
  }
}

proof fn nothing_is_lost_later(company: Company, grid: Grid) {
  require company.later.is_empty()
  claim all_worse(company, grid, :lost_later) == all_worse(company, grid, :in_control)

  columns = grid.valuations.count()
  prove every row in 0..grid.raises.count() {
    worse_in_row(company, grid, :lost_later, row, 0, columns)
      == worse_in_row(company, grid, :in_control, row, 0, columns)
  } by {
    prove every column in 0..columns { grid_verdict(company, grid, row, column) is not :lost_later }
  }
}
