// Solves every scenario of a grid, and says how each one ends for the team.
import ./grid { Grid }
import ./ownership { keeps_control }
import ./solver { Outcome, Solver }
import ./terms { Company, Offer }

// A block's offers and outcomes fit in the cache.
pub const block_size = 1024

pub table Verdict | symbol: Str | meaning: Str {
  in_control      | "#"         | "the team keeps control"
  control_lost    | "."         | "the team loses control"
  wiped_out       | "0"         | "wiped out: today's shares would be less than 0.01%"
  impossible      | "x"         | "impossible: the terms promise the whole company or more"
}

pub fn judge(company: Company, outcome: Outcome) -> Verdict {
  match outcome {
    :settled(counts) => if keeps_control(company, counts) { :in_control } else { :control_lost }
    :wiped_out => :wiped_out
    :impossible => :impossible
  }
}

// More shares never make a verdict better, so a lane needn't always settle to the share.
pub fn verdicts(solver: Solver, offers: [Offer]) -> List<Verdict> {
  solver.classify(offers, outcome => judge(solver.company, outcome))
}

// Counts the scenarios that have each verdict, in the order of `Verdict.all`.
pub fn tally(solver: Solver, grid: Grid) -> List<Int> {
  var counts = List.filled(Verdict.all.size, 0)
  grid.each_block(block_size, offers => {
    for verdict in verdicts(solver, offers) { counts[Int(verdict)] += 1 }
  })

  counts
}
