import random
import sim
import tasks
import ./ownership { has_enough_votes }
import ./plain { Settled }
import ./samples { Scale, any_company, any_company_with_later_rounds, any_offer, only_ana, tidy }
import ./terms { Company }

const angel = Agreement {
  name: "Angel",
  amount: 400_000,
  discount: 2000,
  ceiling: Ceiling { valuation: 4_000_000 },
}

const simple = Company { ..only_ana(9_000_000), agreements: [angel] }

test "with no pool, a $4M ceiling beats a 20% discount just above $5M" {
  expect of_ceilings(Solver(simple), [1_000_000, 3_000_000])[0]
    == [:from(5_000_001), :from(5_000_001)]
}

test "with no early investors, a founder keeps control by raising less than the valuation" {
  expect of_control(Solver(Company { ..simple, agreements: [] }), [
    70,
    3_000_000,
    max_dollars - 1,
    max_dollars,
  ]) == [:from(71), :from(3_000_001), :from(max_dollars), :nowhere]
}

test "a condition may hold everywhere or nowhere" {
  expect of_control(Solver(Company { ..simple, control_above: 0 }), [1, 1_000_000])
    == [:everywhere, :everywhere]
  expect of_control(Solver(Company { ..tidy, control_above: 9000 }), [1_000_000]) == [:nowhere]

  lofty = Agreement { ..angel, ceiling: Ceiling { valuation: max_dollars } }
  expect of_ceilings(Solver(Company { ..simple, agreements: [lofty] }), [1_000_000])[0]
    == [:nowhere]
}

fn expect_turn(company: Company, raise: Dollars, point: Point, holds: fn(Settled) -> Bool) {
  match point {
    :from(valuation) => {
      expect plain.solve(company, Offer { valuation, raise }) is :settled(at) and holds(at)
      expect plain.solve(company, Offer { valuation: valuation - 1, raise }) is :settled(below)
        and not holds(below)
    }
    :everywhere => {
      answers = spread_of_answers(company, raise)
      expect not answers.is_empty() and answers.all(holds)
    }
    :nowhere => { expect not spread_of_answers(company, raise).any(holds) }
  }
}

// The plain version's answers, from the highest valuation down to nearly the lowest that settles.
// Any nearer to a wipeout, it would take too long.
fn spread_of_answers(company: Company, raise: Dollars) -> List<Settled> {
  var answers = List<Settled>(), low = 0, high = max_dollars + 1, valuation = max_dollars
  while high - low > 1 + low / 8 {
    if plain.solve(company, Offer { valuation, raise }) is :settled(answer) {
      answers.push(answer)
      high = valuation
    } else {
      low = valuation
    }

    valuation = if low == 0 { high.ceil_div(64) } else { (low + high) / 2 }
  }

  answers
}

fn expect_turns(company: Company, raise: Dollars) {
  for at, points in of_ceilings(Solver(company), [raise]) {
    expect_turn(company, raise, points[0], answer => answer.by_ceiling[at])
  }

  expect_turn(company, raise, of_control(Solver(company), [raise])[0], answer => {
    plain.keeps_control(company, answer)
  })
}

test "the plain version turns at each point, and not a dollar sooner" (seed: u64, scale: Scale) {
  set_time_limit(120s)
  var rng = random.new(seed)
  company = Company { ..any_company(edit rng, scale), control_above: 2500 }
  expect_turns(company, any_offer(edit rng, scale).raise)
}

test "the plain version agrees when a ceiling always matters and control is always kept" {
  // No round below $2M can pay back the lender, and by then the ceiling is long past.
  lender = Agreement { name: "Lender", amount: 2_000_000 }
  ceiling = Ceiling { valuation: 100_000, basis: each(Basis.all) }
  company = Company {
    ..simple,
    agreements: [lender, Agreement { name: "Friend", amount: 1000, ceiling }],
    pool_target: 1000,
    control_above: 0,
  }

  expect of_ceilings(Solver(company), [1_000_000]) == [[:nowhere], [:everywhere]]
  expect of_control(Solver(company), [1_000_000]) == [:everywhere]
  expect_turns(company, 1_000_000)
}

test "control lasts through the later rounds from its point, and no sooner" (
  seed: u64,
  scale: Scale,
) {
  set_time_limit(120s)
  var rng = random.new(seed)
  company = any_company_with_later_rounds(edit rng, scale)
  Offer { valuation, raise } = any_offer(edit rng, scale)
  match of_control(Solver(company), [raise])[0] {
    :from(first) => {
      expect ending(company, first, raise) == "in_control"
      expect ending(company, first - 1, raise) is "lost_later" | "control_lost"
    }
    :everywhere => {
      expect ending(company, max_dollars, raise) == "in_control"
      expect ending(company, valuation, raise) is not "lost_later" | "control_lost"
    }
    :nowhere => { expect ending(company, max_dollars, raise) != "in_control" }
  }
}

fn ending(company: Company, valuation: Dollars, raise: Dollars) -> Text {
  plain.verdict(plain.follow(company, Offer { valuation, raise }))
}

test "later rounds don't move a ceiling's point" (seed: u64, scale: Scale) {
  set_time_limit(120s)
  var rng = random.new(seed)
  company = any_company_with_later_rounds(edit rng, scale)
  raises = [any_offer(edit rng, scale).raise]
  expect of_ceilings(Solver(company), raises) == of_ceilings(Solver(company.through(0)), raises)
}

// The plain search, which settles every probe.
fn bisect(solver: Solver, raise: Dollars, holds: fn(Dollars, Counts) -> Bool) -> Point {
  var low = 0, high = max_dollars + 1, low_settles = false
  while high - low > 1 {
    valuation = (low + high) / 2
    outcome = solver.solve([Offer { valuation, raise }])[0]
    if outcome is :settled(counts) and holds(valuation, counts) {
      high = valuation
    } else {
      (low, low_settles) = (valuation, outcome is :settled(_))
    }
  }

  if high > max_dollars { :nowhere } else if low_settles { :from(high) } else { :everywhere }
}

fn expect_plain_points(company: Company, raises: [Dollars]) {
  solver = Solver(company)
  points = of_ceilings(solver, raises)
  for at, agreement in company.agreements {
    expect points[at] == raises.map(raise => bisect(solver, raise, (valuation, counts) => {
      best_deal(agreement, valuation, counts).clause is :ceiling
    }))
  }

  expect of_control(solver, raises) == raises.map(raise => bisect(solver, raise, (_, counts) => {
    has_enough_votes(company, counts, company.control_above)
  }))
}

test "skipping probes finds the points that the plain search does" (seed: u64, scale: Scale) {
  set_time_limit(120s)
  var rng = random.new(seed)
  company = any_company(edit rng, scale)
  raises = List.filled_by(2, _ => any_offer(edit rng, scale).raise)
  expect_plain_points(company, raises)
}

test "the points are the plain search's when there are more searches than lanes" {
  agreements = List.filled_by(40, at => Agreement {
    name: "Backer {at}",
    amount: 40_000 + 1237 * at,
    discount: 1000 + 37 * at,
    ceiling: Ceiling {
      valuation: 5_000_000 + 500_000 * (at * 7 % 40),
      basis: if at % 2 == 0 { :post_money } else { :pre_money },
    },
  })

  company = Company { ..tidy, agreements }
  expect_plain_points(company, [1_000_000, 7_000_000])
}

test "the points are the plain search's for agreements that differ only in amount or basis" {
  note = Agreement { ..angel, ceiling: Ceiling { valuation: 4_000_000, basis: :pre_money } }
  agreements: List<Agreement> = [angel, note, Agreement { ..angel, amount: 7 }, note]
  expect_plain_points(Company { ..tidy, agreements }, [1_000_000, 3_000_000])
}

test "the points are the plain search's with so few shares that rounding decides everything" {
  note = Agreement { ..angel, ceiling: Ceiling { valuation: 9_000_000, basis: :pre_money } }
  company = Company {
    ..only_ana(each(1, 2, 3)),
    pool: each(0, 4),
    agreements: [angel, note],
    pool_target: 3000,
  }

  expect_plain_points(company, [1_000_000, 9_000_000])
}

test "the points are the plain search's around the lowest valuation that settles" {
  set_time_limit(120s)
  lender = Agreement { name: "Lender", amount: 2_000_000 }
  friends = List.filled_by(5, at => {
    Agreement { name: "Friend", amount: 1, ceiling: Ceiling { valuation: 2_000_208 - at } }
  })

  company = Company { ..simple, agreements: [lender] + friends }
  expect of_ceilings(Solver(company), [1]).flat_map(points => points)
    == [:nowhere, :from(2_000_209), :from(2_000_208), :from(2_000_207), :everywhere, :everywhere]
  expect_plain_points(company, [1, 1_000_000])
}

test "only the right point for a ceiling passes its check" {
  solver = Solver(simple)
  lowest = lowest_round(solver, 1_000_000)
  point =
    each(Point.from(1), :from(5_000_000), :from(5_000_001), :from(5_000_002), :nowhere, :everywhere)
  expect confirms_ceiling_points(solver, angel, [1_000_000], [lowest], [point])
    == (point == :from(5_000_001))
}

test "a wrong bracket for control never becomes a point" {
  auditor = Auditor(Company { ..simple, agreements: [] })
  right = Bracket { low: 70, high: 71, low_settles: true }
  expect checked_control_point(auditor, 70, right) == :from(71)

  wrong = each(
    Bracket { ..right, low: 69, high: 70 },
    Bracket { ..right, low: 71, high: 72 },
    Bracket { ..right, high: 72 },
    Bracket { ..right, low_settles: false },
    Bracket { ..right, low: max_dollars, high: max_dollars + 1 },
  )
  sim.allow_panics(1)
  expect tasks.isolated(() => checked_control_point(auditor, 70, wrong)) fails _
}

// Counting down from a bound that was a few shares too high took a billion passes here.
test "a company that's nearly all pool has its point checked quickly" {
  company = Company {
    ..only_ana(14),
    pool: 2_308_947,
    agreements: [Agreement { name: "Lender", amount: 46_674_600 }],
    pool_target: 2500,
    control_above: 0,
  }

  raises: List<Dollars> = [505_479_348, 532_782_576, 560_085_804, 587_389_032, 601_040_650]
  expect of_control(Solver(company), raises).all(point => point is :everywhere)
}
