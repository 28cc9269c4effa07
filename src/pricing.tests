const counts = Counts { today: 7_000_000, converted: 1_000_000, top_up: 2_000_000, sold: 0 }

// What $100,000 buys when there are ten million pre-money shares.
fn bought(valuation: Dollars, discount: BasisPoints, ceiling: Ceiling?) -> (Clause, Int) {
  agreement = Agreement { name: "Angel", amount: 100_000, discount, ceiling }
  deal = best_deal(agreement, valuation, counts)
  (deal.clause, Int(deal.price.shares_for(agreement.amount)))
}

test "with no ceiling, an investor pays the round's price less any discount" {
  expect bought(10_000_000, 0, none) == (:round_price, 100_000)
  expect bought(10_000_000, 2000, none) == (:discount, 125_000)
}

test "part of a share is dropped" { expect bought(15_000_000, 0, none) == (:round_price, 66_666) }

test "a ceiling takes over only once it's cheaper than the discount" {
  ceiling = Ceiling { valuation: 6_400_000 }  // This is $0.80 for each of eight million shares.
  expect bought(5_000_000, 2000, ceiling) == (:discount, 250_000)
  expect bought(10_000_000, 2000, ceiling) == (:discount, 125_000)
  expect bought(10_000_001, 2000, ceiling) == (:ceiling, 125_000)
  expect bought(max_dollars, 2000, ceiling) == (:ceiling, 125_000)
}

test "a pre-money ceiling counts the top-up, and not the early investors' shares" {
  ceiling = Ceiling { valuation: 4_500_000, basis: :pre_money }
  expect bought(10_000_000, 2000, ceiling) == (:ceiling, 200_000)
}
