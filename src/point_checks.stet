// Checks each point that a search finds, at its own valuation and a dollar below it.
part of turning_points

// What a point says about control, at every valuation.
pub spec fn is_control_point(company: Company, raise: Dollars, point: Point) -> Bool {
  every valuation: Dollars {
    fits(point, valuation, plain_verdict(company, Offer { valuation, raise }))
  }
}

pub spec fn fits(point: Point, valuation: Dollars, verdict: Verdict) -> Bool {
  match point {
    :from(first) => (verdict is :in_control) == (valuation >= first)
    :everywhere => if valuation == max_dollars {
      verdict is :in_control
    } else {
      verdict is not :control_lost
    }
    :nowhere => verdict is not :in_control
  }
}

fn checked_control_point(auditor: Auditor, raise: Dollars, bracket: Bracket) -> Point {
  spec company = auditor.company
  claim is_control_point(company, raise, result)

  Bracket { low, high, low_settles } = bracket
  (below, above) =
    (Offer { valuation: max(low, 1), raise }, Offer { valuation: min(high, max_dollars), raise })
  is_right = high == low + 1
    and (low == 0
      or auditor.ends_worse_than(below, if low_settles { :in_control } else { :control_lost }))
    and (high > max_dollars or auditor.ends_no_worse_than(above, :in_control))
  if not is_right { panic("the point at which control turns failed its check") }

  prove every valuation: Dollars {
    fits(bracket.point(), valuation, plain_verdict(company, Offer { valuation, raise }))
  } by {
    if valuation <= low {
      endings.better_offer_ends_no_worse(company, below, Offer { valuation, raise })
    } else {
      endings.better_offer_ends_no_worse(company, Offer { valuation, raise }, above)
    }
  }

  bracket.point()
}

// Whether the plain version prices the agreement by its ceiling, if the round settles.
pub spec fn ceiling_matters(company: Company, agreement: Agreement, offer: Offer) -> Bool? {
  if plain_verdict(company, offer) is :wiped_out | :impossible { return none }
  model.uses_ceiling(agreement, model.answer(company, offer).prices(company, offer))
}

// Rounding can make the clauses trade places, so this says nothing about other valuations.
pub spec fn is_ceiling_point(
  company: Company,
  agreement: Agreement,
  raise: Dollars,
  point: Point,
) -> Bool {
  highest = Offer { valuation: max_dollars, raise }
  match point {
    :from(valuation) => valuation > 1
      and ceiling_matters(company, agreement, Offer { valuation, raise }) == true
      and ceiling_matters(company, agreement, Offer { valuation: valuation - 1, raise }) == false
    :everywhere => ceiling_matters(company, agreement, highest) == true
    :nowhere => ceiling_matters(company, agreement, highest) != true
  }
}

pub spec fn are_ceiling_points(
  company: Company,
  agreement: Agreement,
  raises: [Dollars],
  points: [Point],
) -> Bool {
  points.size == raises.size
    and every at, raise in raises { is_ceiling_point(company, agreement, raise, points[at]) }
}

fn confirms_ceiling_points(
  solver: Solver,
  agreement: Agreement,
  raises: [Dollars],
  points: [Point],
) -> Bool {
  require points.size == raises.size
  spec company = solver.company
  claim result == are_ceiling_points(company, agreement, raises, points)

  // Each point has two lanes, the second of which is a dollar lower.
  offers = List.filled_by(2 * raises.size, lane => {
    valuation = if points[lane / 2] is :from(first) { first } else { max_dollars }
    Offer { valuation: max(valuation - lane % 2, 1), raise: raises[lane / 2] }
  })

  outcomes = solver.solve(offers)
  for at, point in points {
    invariant every done in 0..at {
      is_ceiling_point(company, agreement, raises[done], points[done])
    }

    here = uses_ceiling(agreement, offers[2 * at], outcomes[2 * at])
    below = uses_ceiling(agreement, offers[2 * at + 1], outcomes[2 * at + 1])
    is_right = match point {
      :from(_) => here == true and below == false
      :everywhere => here == true
      :nowhere => here != true
    }

    if not is_right { return false }
  }

  true
}

fn uses_ceiling(agreement: Agreement, offer: Offer, outcome: Outcome) -> Bool? {
  claim every company: Company {
    if is_plain(company, offer, outcome) { result == ceiling_matters(company, agreement, offer) }
  }

  :settled(counts) = outcome else return none
  best_deal(agreement, offer.valuation, counts).clause is :ceiling
}
