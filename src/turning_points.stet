// The valuations at which a ceiling starts to matter, and at which the team starts to keep control.
import ./ownership { keeps_control }
import ./pricing { Counts, best_deal }
import ./solver { Solver }
import ./terms { Agreement, Dollars, Offer, max_dollars }

// `everywhere` means at every valuation at which the round settles.
pub type Point = from(Dollars) | everywhere | nowhere

pub fn of_ceiling(solver: Solver, agreement: Agreement, raises: [Dollars]) -> List<Point> {
  bisect(
    solver,
    raises,
    (valuation, counts) => best_deal(agreement, valuation, counts).clause is :ceiling,
  )
}

pub fn of_control(solver: Solver, raises: [Dollars]) -> List<Point> {
  bisect(solver, raises, (_, counts) => keeps_control(solver.company, counts))
}

// The condition doesn't hold at `low`, and does at `high`. They start just outside the valuations.
data Bracket { low: Int = 0, high: Int = max_dollars + 1, low_settles: Bool = false }

fn Bracket.is_open(self) -> Bool { @high - @low > 1 }

fn Bracket.point(self) -> Point {
  if @high > max_dollars { :nowhere } else if @low_settles { :from(@high) } else { :everywhere }
}

// Runs a search for each raise, side by side, so that their probes share the solver's lanes.
fn bisect(solver: Solver, raises: [Dollars], holds: fn(Dollars, Counts) -> Bool) -> List<Point> {
  var brackets = List.filled(raises.size, Bracket {})
  var open = List.filled_by(raises.size, at => at)
  while not open.is_empty() {
    probes = open.map(at => Offer {
      valuation: (brackets[at].low + brackets[at].high) / 2,
      raise: raises[at],
    })

    for lane, outcome in solver.solve(probes) {
      valuation = probes[lane].valuation
      edit bracket = brackets[open[lane]]
      if outcome is :settled(counts) and holds(valuation, counts) {
        bracket.high = valuation
      } else {
        bracket.low = valuation
        bracket.low_settles = outcome is :settled(_)
      }
    }

    open.retain(at => brackets[at].is_open())
  }

  brackets.map(bracket => bracket.point())
}
