// Says how each scenario of a grid ends for the team.
//
// At any given counts, a higher valuation or a smaller raise leaves nobody owed more shares. So it
// never settles at more, even after rounding, and never has a worse verdict.
import ./grid { Grid }
import ./endings { Verdict, judge }
import ./rows { width }
import ./solver { Solver }
import ./terms { Company, Offer }

// More shares never make a verdict better, so a lane needn't always settle to the share.
pub fn verdicts(solver: Solver, offers: [Offer]) -> List<Verdict> {
  solver.classify(offers, outcome => judge(solver.company, outcome))
}

// Counts the scenarios that have each verdict, in the order of `Verdict.all`.
pub fn tally(solver: Solver, grid: Grid) -> List<i128> {
  var worse_than = List.filled(Verdict.all.size, i128(0))
  var patches = Verdict.all[..Verdict.all.size - 1].map(verdict => {
    Patch(verdict, Span(0, grid.raises.count()), Span(0, grid.valuations.count()))
  })

  // Taking the newest patches first keeps the list short.
  while not patches.is_empty() {
    var batch = patches.split_off(max(patches.size - width, 0))
    found = verdicts(solver, batch.map(patch => patch.probe(grid)))
    for lane, edit patch in batch {
      patch.unknown.keep_half(upper: found[lane].is_worse_than(patch.verdict))
      if patch.unknown.size() > 0 {
        patches.push(patch)
      } else {
        worse_than[Int(patch.verdict)] += patch.split(edit patches)
      }
    }
  }

  List.filled_by(worse_than.size, at => {
    (if at == 0 { grid.count() } else { worse_than[at - 1] }) - worse_than[at]
  })
}

// The indexes from `start` up to, but not including, `end`.
data Span { start: Int, end: Int }

fn Span.new(start: Int, end: Int) -> Span { Span { start, end } }

fn Span.size(self) -> Int { @end - @start }

fn Span.middle(self) -> Int { (@start + @end) / 2 }

// Neither half includes the middle.
fn Span.keep_half(edit self, upper: Bool) {
  if upper { @start = @middle() + 1 } else { @end = @middle() }
}

// A rectangle of the grid, in which the scenarios that are worse than `verdict` are still to be
// counted. Their border is a staircase, and a bisection finds where it crosses the middle raise.
data Patch { verdict: Verdict, raises: Span, valuations: Span, unknown: Span }

fn Patch.new(verdict: Verdict, raises: Span, valuations: Span) -> Patch {
  Patch { verdict, raises, valuations, unknown: valuations }
}

fn Patch.probe(self, grid: Grid) -> Offer {
  Offer {
    valuation: grid.valuations.value_at(@unknown.middle()),
    raise: grid.raises.value_at(@raises.middle()),
  }
}

// The crossing cuts a patch in four. One corner is all worse, and this returns its size. The
// opposite one has nothing worse, and the border runs through the other two.
fn Patch.split(self, edit patches: List<Patch>) -> i128 {
  (row, column) = (@raises.middle(), @unknown.start)
  for corner in [
    Patch(@verdict, Span(@raises.start, row), Span(@valuations.start, column)),
    Patch(@verdict, Span(row + 1, @raises.end), Span(column, @valuations.end)),
  ] {
    if corner.raises.size() > 0 and corner.valuations.size() > 0 { patches.push(corner) }
  }

  i128(@raises.end - row) * (column - @valuations.start)
}
