// The valuations at which a ceiling starts to matter, and at which the team starts to keep control.
part ceiling_search, point_checks

import ./auditor { Auditor }
import ./endings { Outcome, Verdict, first_verdict, is_plain, plain_verdict }
import ./ladder { FloatStake }
import ./model
import ./pricing { Counts, best_deal }
import ./rows { larger, smaller, width }
import ./solver { CountRows, PriceLine, Solver, Turn, TurnRows, most_pool_loss }
import ./sweep
import ./terms { Agreement, Basis, BasisPoints, Ceiling, Company, Dollars, Offer }
import ./terms { max_dollars, whole }
import ./workload { share_out }

// `everywhere` means at every valuation at which the rounds in question settle.
pub type Point = from(Dollars) | everywhere | nowhere

// Checking a point recounts every agreement, so the work grows with the square of their number.
const most_checked_agreements = 100

// Returns each agreement's point for each raise. Later rounds don't affect these.
pub fn of_ceilings(solver: Solver, raises: [Dollars]) -> List<List<Point>> {
  spec agreements = solver.company.agreements
  claim if agreements.size <= 100 {
    every at, agreement in agreements {
      result.get(at) is some(points)
        and are_ceiling_points(solver.company, agreement, raises, points)
    }
  }

  lowest = lowest_rounds(solver, raises)
  points = search_ceilings(solver, solver.company.agreements, raises, lowest)
  if solver.company.agreements.size > most_checked_agreements { return points }

  indexes = List.filled_by(solver.company.agreements.size, at => at)
  passed = share_out(solver.company, indexes, at => {
    confirms_ceiling_points(solver, solver.company.agreements[at], raises, lowest, points[at])
  })

  if passed.has(false) {
    panic("the point at which a ceiling matters failed its check")
  }

  points
}

// Returns each raise's lowest round, if some ceiling always matters. The search for every such
// ceiling ends at that round, which is slow to solve, so they all share it.
fn lowest_rounds(solver: Solver, raises: [Dollars]) -> List<Round?> {
  claim result.size == raises.size
  claim every at, raise in raises { is_lowest_round(solver.company, raise, result[at]) }

  // If any ceiling is used in a round, so is the one of its basis that has the lowest threshold.
  earliest = Basis.all.filter_map(basis => {
    solver.company.agreements
      .filter(agreement => agreement.ceiling?.basis == basis)
      .min_by(threshold_rank)
  })

  points = search_ceilings(solver, earliest, raises, List.filled(raises.size, none))
  share_out(solver.company, List.filled_by(raises.size, at => at), at => {
    if points.any(row => row[at] is :everywhere) { lowest_round(solver, raises[at]) } else { none }
  })
}

// Orders ceilings as `FloatStake.threshold` does, but exactly. Scaling by the square of the largest
// divisor keeps unequal fractions apart.
fn threshold_rank(agreement: Agreement) -> i128 {
  ceiling = agreement.ceiling else panic("only an agreement with a ceiling has a threshold")
  i128(ceiling.valuation) * whole * whole / (whole - agreement.discount)
}

fn search_ceilings(
  solver: Solver,
  agreements: [Agreement],
  raises: [Dollars],
  lowest: [Round?],
) -> List<List<Point>> {
  // Its amount doesn't affect which clause an agreement uses, so one can stand for all like it.
  var firsts = Map<(BasisPoints, Ceiling?), Int>(), stand_ins = List<Int>()
  for at, agreement in agreements {
    stand_ins.push(firsts.get_or_insert((agreement.discount, agreement.ceiling), at))
  }

  // Neighbors in this order turn at nearby valuations, which makes them quick to solve together.
  order = firsts.values().sorted_by(at => FloatStake(agreements[at]).threshold())
  goals = Basis.all.map(basis => {
    order
      .filter(at => agreements[at].ceiling?.basis == basis)
      .flat_map(agreement => List.filled_by(raises.size, raise => Goal { agreement, raise }))
  })

  var batches = List<[Goal]>()
  for of_basis in goals { batches.append(of_basis.chunks(width).list()) }
  found = share_out(solver.company, batches, batch => {
    search_side_by_side(solver, batch.map(goal => {
      Search(solver, agreements[goal.agreement], raises[goal.raise], lowest[goal.raise])
    }))
  })

  var points = List.filled(agreements.size, List.filled(raises.size, Point.nowhere))
  for at, batch in batches {
    for lane, goal in batch { points[goal.agreement][goal.raise] = found[at][lane] }
  }

  stand_ins.map(at => points[at])
}

// Finds where control starts to last through all of the company's rounds. It runs a bisection for
// each raise, side by side, so that their probes share the solver's lanes.
pub fn of_control(solver: Solver, raises: [Dollars]) -> List<Point> {
  claim result.size == raises.size
  claim every at, raise in raises { is_control_point(solver.company, raise, result[at]) }

  var brackets = List.filled(raises.size, Bracket {})
  var open = List.filled_by(raises.size, at => at)
  while not open.is_empty() {
    probes = open.map(at => Offer { valuation: brackets[at].middle(), raise: raises[at] })
    for lane, verdict in sweep.quick_verdicts(solver, probes) {
      edit bracket = brackets[open[lane]]
      if verdict is :in_control {
        bracket.high = probes[lane].valuation
      } else {
        bracket.low = probes[lane].valuation
        bracket.low_settles = verdict.settles()
      }
    }

    open.retain(at => brackets[at].is_open())
  }

  List.filled_by(raises.size, at => checked_control_point(solver.auditor, raises[at], brackets[at]))
}

// The condition doesn't hold at `low`, and does at `high`. They start just outside the valuations.
data Bracket { low: Int = 0, high: Int = max_dollars + 1, low_settles: Bool = false }

fn Bracket.is_open(self) -> Bool { @high - @low > 1 }

fn Bracket.middle(self) -> Int { (@low + @high) >> 1 }

fn Bracket.point(self) -> Point {
  if @high > max_dollars { :nowhere } else if @low_settles { :from(@high) } else { :everywhere }
}
