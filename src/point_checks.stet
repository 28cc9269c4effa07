// Checks each point that a search finds, at its own valuation and a dollar below it.
part of turning_points

// What a point says about control, at every valuation.
pub spec fn is_control_point(company: Company, raise: Dollars, point: Point) -> Bool {
  every valuation: Dollars {
    fits(point, valuation, plain_verdict(company, Offer { valuation, raise }))
  }
}

pub spec fn fits(point: Point, valuation: Dollars, verdict: Verdict) -> Bool {
  match point {
    :from(first) => (verdict is :in_control) == (valuation >= first)
    :everywhere => if valuation == max_dollars {
      verdict is :in_control
    } else {
      verdict is not :lost_later | :control_lost
    }
    :nowhere => verdict is not :in_control
  }
}

fn checked_control_point(auditor: Auditor, raise: Dollars, bracket: Bracket) -> Point {
  spec company = auditor.company
  claim is_control_point(company, raise, result)

  Bracket { low, high, low_settles } = bracket
  (below, above) =
    (Offer { valuation: max(low, 1), raise }, Offer { valuation: min(high, max_dollars), raise })
  is_right = high == low + 1
    and (low == 0
      or auditor.ends_worse_than(below, if low_settles { :in_control } else { :control_lost }))
    and (high > max_dollars or auditor.ends_no_worse_than(above, :in_control))
  if not is_right { panic("the point at which control turns failed its check") }

  prove every valuation: Dollars {
    fits(bracket.point(), valuation, plain_verdict(company, Offer { valuation, raise }))
  } by {
    if valuation <= low {
      endings.better_offer_ends_no_worse(company, below, Offer { valuation, raise })
    } else {
      endings.better_offer_ends_no_worse(company, Offer { valuation, raise }, above)
    }
  }

  bracket.point()
}

// Whether the plain version prices the agreement by its ceiling, if the round settles.
pub spec fn ceiling_matters(company: Company, agreement: Agreement, offer: Offer) -> Bool? {
  if not first_verdict(company, offer).settles() { return none }
  model.uses_ceiling(agreement, model.answer(company, offer).prices(company, offer))
}

// Rounding can make the clauses trade places, so this says nothing about other valuations.
pub spec fn is_ceiling_point(
  company: Company,
  agreement: Agreement,
  raise: Dollars,
  point: Point,
) -> Bool {
  match point {
    :from(valuation) => valuation > 1
      and ceiling_matters(company, agreement, Offer { valuation, raise }) == true
      and ceiling_matters(company, agreement, Offer { valuation: valuation - 1, raise }) == false
    :everywhere => any valuation: Dollars {
      is_lowest(company, Offer { valuation, raise })
        and ceiling_matters(company, agreement, Offer { valuation, raise }) == true
    }
    :nowhere => ceiling_matters(company, agreement, Offer { valuation: max_dollars, raise }) != true
  }
}

// A dollar lower, the round wouldn't settle.
pub spec fn is_lowest(company: Company, offer: Offer) -> Bool {
  offer.valuation == 1
    or not first_verdict(company, Offer { ..offer, valuation: offer.valuation - 1 }).settles()
}

pub spec fn are_ceiling_points(
  company: Company,
  agreement: Agreement,
  raises: [Dollars],
  points: [Point],
) -> Bool {
  points.size == raises.size
    and every at, raise in raises { is_ceiling_point(company, agreement, raise, points[at]) }
}

data Round { offer: Offer, outcome: Outcome }

spec fn is_lowest_round(company: Company, raise: Dollars, round: Round?) -> Bool {
  Round { offer, outcome } = round else return true
  offer.raise == raise and is_lowest(company, offer) and is_plain(company, offer, outcome)
}

// The round at the lowest valuation that settles. It's nearly a wipeout, and so is slow to solve.
fn lowest_round(solver: Solver, raise: Dollars) -> Round? {
  claim is_lowest_round(solver.company, raise, result)

  var low: Dollars = 1, high = max_dollars
  while low < high {
    invariant is_lowest(solver.company, Offer { valuation: low, raise })

    probe = Offer { valuation: (low + high) / 2, raise }
    if solver.auditor.is_unsettled(probe) {
      low = probe.valuation + 1
    } else {
      high = probe.valuation
    }
  }

  offer = Offer { valuation: low, raise }
  Round { offer, outcome: solver.solve([offer])[0] }
}

// A point that's everywhere only passes if `lowest` has its raise's round.
fn confirms_ceiling_points(
  solver: Solver,
  agreement: Agreement,
  raises: [Dollars],
  lowest: [Round?],
  points: [Point],
) -> Bool {
  require points.size == raises.size, lowest.size == raises.size
  spec company = solver.company
  claim if result and every at, raise in raises { is_lowest_round(company, raise, lowest[at]) } {
    are_ceiling_points(company, agreement, raises, points)
  }

  // Each point has two lanes, the second of which is a dollar lower.
  offers = List.filled_by(2 * raises.size, lane => {
    valuation = if points[lane / 2] is :from(first) { first } else { max_dollars }
    Offer { valuation: max(valuation - lane % 2, 1), raise: raises[lane / 2] }
  })

  outcomes = solver.solve(offers)
  for at, point in points {
    invariant every done in 0..at {
      not is_lowest_round(company, raises[done], lowest[done])
        or is_ceiling_point(company, agreement, raises[done], points[done])
    }

    here = uses_ceiling(agreement, offers[2 * at], outcomes[2 * at])
    below = uses_ceiling(agreement, offers[2 * at + 1], outcomes[2 * at + 1])
    is_right = match point {
      :from(_) => here == true and below == false
      :everywhere =>
        lowest[at] is some(round) and uses_ceiling(agreement, round.offer, round.outcome) == true
      :nowhere => here != true
    }

    if not is_right { return false }
  }

  true
}

fn uses_ceiling(agreement: Agreement, offer: Offer, outcome: Outcome) -> Bool? {
  claim every company: Company {
    if is_plain(company, offer, outcome) { result == ceiling_matters(company, agreement, offer) }
  }

  :settled(counts) = outcome else return none
  best_deal(agreement, offer.valuation, counts).clause is :ceiling
}
