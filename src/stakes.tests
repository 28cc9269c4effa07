import random
import ./samples { only_ana, tidy }
import ./solver { Solver }
import ./terms { Ceiling }

fn company_with(agreements: List<Agreement>, pool_target: BasisPoints = 0) -> Company {
  Company { ..only_ana(1000), agreements, pool_target }
}

fn capped(amount: Int, ceiling: Ceiling) -> Agreement {
  Agreement { name: "Angel", amount, ceiling }
}

fn is_impossible(company: Company, offer: Offer) -> Bool {
  Stakes(company.agreements).is_impossible(company, offer)
}

// The proof says that the bounds hold, and not that they're close.
test "the bounds are within a few millionths of a dollar, on each side of a ceiling's threshold" {
  // Angel's shares are worth $500k. Fund's are worth $625k, or an eighth of the basis.
  (basis, worth) = each((1_000_000, 1_125_000), (5_000_000, 1_125_000), (8_000_000, 1_500_000))
  expect Stakes(tidy.agreements).bounds(basis * micros_per_dollar, 0) is some(bounds)
    and bounds.least <= worth * micros_per_dollar <= bounds.most < bounds.least + 3
}

test "a vast worth has no bounds, and doesn't overflow" {
  agreement = each(
    Agreement { name: "Greedy", amount: max_dollars, ceiling: Ceiling { valuation: 1 } },
    Agreement { name: "Greedy", amount: max_dollars, ceiling: Ceiling { valuation: 100_000_000 } },
    Agreement { name: "Greedy", amount: max_dollars, discount: 9999 },
  )
  expect Stakes([agreement]).bounds(max_micros, max_micros) is none
}

test "the new money, the pool and each agreement all count" {
  discounted = Agreement { name: "Angel", amount: 800_000, discount: 2000 }
  company = company_with([discounted, capped(1_000_000, Ceiling { valuation: 4_000_000 })], 1000)

  // That's 20% sold, 10% for the pool, 10% by discount, and a quarter of 70% by ceiling.
  expect promised(company, Offer { valuation: 8_000_000, raise: 2_000_000 }).to_float() == 0.575
}

test "three thirds are impossible at any valuation, and a dollar less isn't" {
  third = capped(1_000_000, Ceiling { valuation: 3_000_000 })
  offer = Offer { valuation: each(3_000_000, 900_000_000_000), raise: 1_000_000 }
  expect is_impossible(company_with([third, third, third]), offer)
  expect not is_impossible(
    company_with([third, third, Agreement { ..third, amount: 999_999 }]),
    offer,
  )
}

test "the pool and the new money can be too much by themselves" {
  company = company_with([], 2000)
  expect is_impossible(company, Offer { valuation: 1_000_000, raise: 4_000_000 })
  expect not is_impossible(company, Offer { valuation: 1_000_000, raise: 3_999_999 })
}

test "money above a pre-money ceiling is possible, until it feeds on the pool" {
  agreement = capped(7_000_000, Ceiling { valuation: 1_000_000, basis: :pre_money })
  offer = Offer { valuation: 80_000_000, raise: 20_000_000 }
  expect not is_impossible(company_with([agreement], 999), offer)
  expect is_impossible(company_with([agreement], 1000), offer)
}

// Returns an agreement, and the whole dollars that it's worth if each basis is worth this much.
fn any_round_agreement(edit rng: random.Rng, post_basis: Int, pre_basis: Int) -> (Agreement, Int) {
  (size, paid) = (1 + rng.below(100), 100 - rng.below(50))
  agreement = Agreement { name: "Backer", amount: size * paid, discount: (100 - paid) * 100 }
  if rng.chance(0.3) { return (agreement, size * 100) }

  (basis, spread_over) = if rng.chance(0.5) {
    (Basis.post_money, post_basis)
  } else {
    (Basis.pre_money, pre_basis)
  }

  parts = [500, 1000, 2500, 10_000][rng.below(4)]
  ceiling = Ceiling { valuation: agreement.amount * parts, basis }
  (Agreement { ..agreement, ceiling }, max(size * 100, spread_over / parts))
}

test "a crowd that's promised exactly the whole company is impossible, and $1 less isn't" (
  seed: u64,
) {
  var rng = random.new(seed)
  (valuation, raise) = ((10 + rng.below(20)) * 1_000_000, (1 + rng.below(10)) * 1_000_000)
  percent = each(0, 1 + rng.below(25))
  pool = (valuation + raise) * percent / 100
  crowd = List.filled_by(rng.below(100), _ => any_round_agreement(edit rng, valuation - pool, pool))
  rest = valuation - pool - crowd.sum(backer => backer.1)

  short = each(0, 1)
  agreements = crowd.map(backer => backer.0) + [Agreement { name: "Lead", amount: rest - short }]
  (company, offer) = (company_with(agreements, percent * 100), Offer { valuation, raise })
  expect promised(company, offer).to_float()
    == F64(valuation + raise - short) / F64(valuation + raise)
  expect Solver(company).solve([offer]) == [if short == 0 { :impossible } else { :wiped_out }]
}
