// Says how each scenario of a grid ends for the team.
//
// A higher valuation or a smaller raise never has a worse verdict. So floats find the borders
// between verdicts, and the auditor only has to check the scenarios on each side of one.
part proofs/sweep

import parallel
import ./auditor { Auditor }
import ./endings { Verdict, plain_verdict }
import ./grid { Grid }
import ./rows { width }
import ./solver { Solver }
import ./terms { Company, Offer }

// More shares never make a verdict better, so a lane needn't always settle to the share. Nothing
// checks these verdicts, so a caller has to have the auditor confirm what it makes of them.
pub fn quick_verdicts(solver: Solver, offers: [Offer]) -> List<Verdict> {
  solver.classify(offers, outcome => solver.auditor.judge(outcome))
}

// Each verdict is the plain version's, or else this panics.
pub fn verdicts(solver: Solver, offers: [Offer]) -> List<Verdict> {
  claim result == offers.map(offer => plain_verdict(solver.company, offer))

  found = quick_verdicts(solver, offers)
  if not solver.auditor.confirms_verdicts(offers, found) { panic("a verdict failed its check") }
  found
}

// The plain count, which visits every scenario.
pub spec fn plain_count(company: Company, grid: Grid, verdict: Verdict) -> Int {
  range_list(0, grid.raises.count()).sum(row => count_in_row(company, grid, verdict, row))
}

pub spec fn count_in_row(company: Company, grid: Grid, verdict: Verdict, row: Int) -> Int {
  range_list(0, grid.valuations.count())
    .count(column => grid_verdict(company, grid, row, column) == verdict)
}

pub spec fn grid_verdict(company: Company, grid: Grid, row: Int, column: Int) -> Verdict {
  opaque

  plain_verdict(company, Offer {
    valuation: grid.valuations.nth(column),
    raise: grid.raises.nth(row),
  })
}

// Counts the scenarios that have each verdict, in the order of `Verdict.all`.
pub fn tally(solver: Solver, grid: Grid) -> List<i128> {
  claim result.size == Verdict.all.size
  claim every verdict: Verdict {
    result[Int(verdict)] == plain_count(solver.company, grid, verdict)
  }

  var worse_than = count_worse(solver, grid)
  if not has_own_border(solver.company, :lost_later) {
    proof nothing_is_lost_later(solver.company, grid)
    worse_than[Int(Verdict.lost_later)] = worse_than[Int(Verdict.in_control)]
  }

  prove every verdict: Verdict { is_a_difference(solver.company, grid, verdict) } by {
    counts_are_differences(solver.company, grid, verdict)
  }

  List.filled_by(worse_than.size, at => {
    (if at == 0 { grid.count() } else { worse_than[at - 1] }) - worse_than[at]
  })
}

// With no later rounds nothing is lost later, and the same border needn't be followed twice.
fn has_own_border(company: Company, verdict: Verdict) -> Bool {
  verdict is not :lost_later or not company.later.is_empty()
}

// A grid has a band for each this many raises, which is about enough to pay for starting a thread.
const band_rows = 256
const most_bands = 32

// Counts the scenarios that are worse than each verdict that has its own border. The cores share a
// large grid, in bands.
fn count_worse(solver: Solver, grid: Grid) -> List<i128> {
  claim is_counted(solver.company, grid, Span(0, grid.raises.count()), result, [])

  rows = grid.raises.count()
  count = min(rows / band_rows, most_bands)
  if count < 2 { return count_band(solver, grid, Span(0, rows)) }

  bands = List.filled_by(count, at => Span(rows * at / count, rows * (at + 1) / count))
  var worse_than = List.filled(Verdict.all.size, i128(0))
  for at, found in parallel.map(bands, band => count_band(solver, grid, band)) {
    invariant is_counted(solver.company, grid, Span(0, rows * at / count), worse_than, [])

    sums = List.filled_by(found.size, verdict => worse_than[verdict] + found[verdict])
    proof bands_add_up(solver.company, grid, bands[at], worse_than, found, sums)
    worse_than = sums
  }

  worse_than
}

fn count_band(solver: Solver, grid: Grid, band: Span) -> List<i128> {
  spec company = solver.company
  claim is_counted(company, grid, band, result, [])

  var worse_than = List.filled(Verdict.all.size, i128(0))
  var patches = first_patches(solver.company, grid, band)
  proof nothing_is_counted(company, grid, band, worse_than)

  // Taking the newest patches first keeps the list short.
  while not patches.is_empty() {
    batch = patches.split_off(max(patches.size - width, 0))
    found = quick_verdicts(solver, batch.map(patch => patch.probe(grid)))
    for lane, patch in batch {
      invariant every verdict: Verdict {
        accounted(company, grid, verdict, worse_than, patches)
            + uncounted(company, grid, verdict, batch[lane..])
          == to_count(company, grid, band, verdict)
      }

      patch.narrow(solver.auditor, grid, found[lane], edit worse_than, edit patches)
    }
  }

  worse_than
}

// The indexes from `start` up to, but not including, `end`.
data Span { start: Int, end: Int }

fn Span.new(start: Int, end: Int) -> Span { Span { start, end } }

fn Span.size(self) -> Int { @end - @start }

fn Span.middle(self) -> Int { (@start + @end) / 2 }

// Neither half includes the middle.
fn Span.half(self, upper: Bool) -> Span {
  if upper { Span(@middle() + 1, @end) } else { Span(@start, @middle()) }
}

// A rectangle of the grid, in which the scenarios that are worse than `verdict` are still to be
// counted. Their border is a staircase, and a bisection finds where it crosses the middle raise.
data Patch { verdict: Verdict, raises: Span, valuations: Span, unknown: Span }

fn Patch.new(verdict: Verdict, raises: Span, valuations: Span) -> Patch {
  Patch { verdict, raises, valuations, unknown: valuations }
}

// Nothing is worse than impossible, so that verdict needs no patch.
fn first_patches(company: Company, grid: Grid, band: Span) -> List<Patch> {
  columns = Span(0, grid.valuations.count())
  var patches: List<Patch> = [
    Patch(:in_control, band, columns),
    Patch(:control_lost, band, columns),
    Patch(:wiped_out, band, columns),
  ]
  if has_own_border(company, :lost_later) { patches.push(Patch(:lost_later, band, columns)) }
  patches
}

fn Patch.probe(self, grid: Grid) -> Offer { grid.offer(@raises.middle(), @unknown.middle()) }

// Takes one step of the bisection, and splits the patch if that was its last.
inline fn Patch.narrow(
  self,
  auditor: Auditor,
  grid: Grid,
  found: Verdict,
  edit worse_than: [i128],
  edit patches: List<Patch>,
) {
  require worse_than.size == Verdict.all.size
  spec company = auditor.company
  claim every verdict: Verdict {
    accounted(company, grid, verdict, worse_than, patches)
      == accounted(company, grid, verdict, old worse_than, old patches)
        + @worse_than(company, grid, verdict)
  }

  unknown = @unknown.half(upper: found.is_worse_than(@verdict))
  if unknown.size() > 0 {
    patches.push(Patch { ..self, unknown })
  } else {
    worse_than[Int(@verdict)] += @split(auditor, grid, unknown.start, edit patches)
  }
}

// The crossing cuts a patch in four. One corner is all worse, and this returns its size. The
// opposite one has nothing worse, and the border runs through the other two.
fn Patch.split(self, auditor: Auditor, grid: Grid, column: Int, edit patches: List<Patch>) -> i128 {
  spec company = auditor.company
  claim every verdict: Verdict {
    uncounted(company, grid, verdict, patches) + (if verdict == @verdict { result } else { 0 })
      == uncounted(company, grid, verdict, old patches) + @worse_than(company, grid, verdict)
  }

  row = @raises.middle()
  if not @is_crossing(auditor, grid, row, column) { panic("a border failed its check") }

  proof a_crossing_splits(company, grid, self, row, column)
  add_patch(
    edit patches,
    Patch(@verdict, Span(@raises.start, row), Span(@valuations.start, column)),
  )
  add_patch(
    edit patches,
    Patch(@verdict, Span(row + 1, @raises.end), Span(column, @valuations.end)),
  )
  i128(@raises.end - row) * (column - @valuations.start)
}

inline fn add_patch(edit patches: List<Patch>, patch: Patch) {
  if patch.raises.size() > 0 and patch.valuations.size() > 0 { patches.push(patch) }
}

fn Patch.is_crossing(self, auditor: Auditor, grid: Grid, row: Int, column: Int) -> Bool {
  claim result == crosses(auditor.company, grid, self, row, column)

  0 <= @raises.start <= row < @raises.end
    and 0 <= @valuations.start <= column <= @valuations.end
    and (column == @valuations.start
      or auditor.ends_worse_than(grid.offer(row, column - 1), @verdict))
    and (column == @valuations.end or auditor.ends_no_worse_than(grid.offer(row, column), @verdict))
}
