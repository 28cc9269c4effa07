import random
import ./plain { Settled }
import ./samples { Scale, any_company, any_offer, tidy }
import ./terms { Ceiling, Company, Holder }

const angel = Agreement {
  name: "Angel",
  amount: 400_000,
  discount: 2000,
  ceiling: Ceiling { valuation: 4_000_000 },
}

const simple = Company {
  holders: [Holder { name: "Ana", role: :team, shares: 9_000_000 }],
  agreements: [angel],
}

test "with no pool, a $4M ceiling beats a 20% discount just above $5M" {
  expect of_ceiling(Solver(simple), angel, [1_000_000, 3_000_000])
    == [:from(5_000_001), :from(5_000_001)]
}

test "with no early investors, a founder keeps control by raising less than the valuation" {
  expect of_control(Solver(Company { ..simple, agreements: [] }), [
    70,
    3_000_000,
    max_dollars - 1,
    max_dollars,
  ]) == [:from(71), :from(3_000_001), :from(max_dollars), :nowhere]
}

test "a condition may hold everywhere or nowhere" {
  expect of_control(Solver(Company { ..simple, control_above: 0 }), [1, 1_000_000])
    == [:everywhere, :everywhere]
  expect of_control(Solver(Company { ..tidy, control_above: 9000 }), [1_000_000]) == [:nowhere]

  lofty = Agreement { ..angel, ceiling: Ceiling { valuation: max_dollars } }
  expect of_ceiling(Solver(Company { ..simple, agreements: [lofty] }), lofty, [1_000_000])
    == [:nowhere]
}

fn expect_turn(company: Company, raise: Dollars, point: Point, holds: fn(Settled) -> Bool) {
  if point is :from(valuation) {
    expect plain.solve(company, Offer { valuation, raise }) is :settled(at) and holds(at)
    expect plain.solve(company, Offer { valuation: valuation - 1, raise }) is :settled(below)
      and not holds(below)
  } else if point is :nowhere {
    expect not (plain.solve(company, Offer { valuation: max_dollars, raise }) is :settled(top)
      and holds(top))
  }
}

test "the plain version turns at each point, and not a dollar sooner" (seed: u64, scale: Scale) {
  set_time_limit(120s)
  var rng = random.new(seed)
  company = Company { ..any_company(edit rng, scale), control_above: 2500 }
  raise = any_offer(edit rng, scale).raise
  for at, agreement in company.agreements {
    point = of_ceiling(Solver(company), agreement, [raise])[0]
    expect_turn(company, raise, point, answer => answer.by_ceiling[at])
  }

  (team, investor) = (company.holders[0].shares, company.holders[1].shares)
  expect_turn(company, raise, of_control(Solver(company), [raise])[0], answer => {
    3 * team > investor + answer.early.sum() + answer.sold
  })
}
