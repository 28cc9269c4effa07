import ./terms { BasisPoints, Ceiling, Holder }

fn company_with(agreements: List<Agreement>, pool_target: BasisPoints = 0) -> Company {
  Company { holders: [Holder { name: "Ana", role: :team, shares: 1000 }], agreements, pool_target }
}

fn capped(amount: Int, ceiling: Ceiling) -> Agreement {
  Agreement { name: "Angel", amount, ceiling }
}

test "the new money, the pool and each agreement all count" {
  discounted = Agreement { name: "Angel", amount: 800_000, discount: 2000 }
  company = company_with([discounted, capped(1_000_000, Ceiling { valuation: 4_000_000 })], 1000)

  // That's 20% sold, 10% for the pool, 10% by discount, and a quarter of 70% by ceiling.
  expect promised(company, Offer { valuation: 8_000_000, raise: 2_000_000 }).to_float() == 0.575
}

test "three thirds are impossible at any valuation, and a dollar less isn't" {
  third = capped(1_000_000, Ceiling { valuation: 3_000_000 })
  offer = Offer { valuation: each(3_000_000, 900_000_000_000), raise: 1_000_000 }
  expect is_impossible(company_with([third, third, third]), offer)
  expect not is_impossible(
    company_with([third, third, Agreement { ..third, amount: 999_999 }]),
    offer,
  )
}

test "the pool and the new money can be too much by themselves" {
  company = company_with([], 2000)
  expect is_impossible(company, Offer { valuation: 1_000_000, raise: 4_000_000 })
  expect not is_impossible(company, Offer { valuation: 1_000_000, raise: 3_999_999 })
}

test "money above a pre-money ceiling is possible, until it feeds on the pool" {
  agreement = capped(7_000_000, Ceiling { valuation: 1_000_000, basis: :pre_money })
  offer = Offer { valuation: 80_000_000, raise: 20_000_000 }
  expect not is_impossible(company_with([agreement], 999), offer)
  expect is_impossible(company_with([agreement], 1000), offer)
}
