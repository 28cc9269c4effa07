import ./samples { tidy }
import ./terms { Ceiling }

// The proof says that the bounds hold, and not that they're close.
test "the bounds are within a few millionths of a dollar, on each side of a ceiling's threshold" {
  // Angel's shares are worth $500k. Fund's are worth $625k, or an eighth of the basis.
  (basis, worth) = each((1_000_000, 1_125_000), (5_000_000, 1_125_000), (8_000_000, 1_500_000))
  expect ExactLadder(tidy.agreements).worth(basis * micros_per_dollar, 0) is some(bounds)
    and bounds.least <= worth * micros_per_dollar <= bounds.most < bounds.least + 3
}

test "a vast worth has no bounds, and doesn't overflow" {
  agreement = each(
    Agreement { name: "Greedy", amount: max_dollars, ceiling: Ceiling { valuation: 1 } },
    Agreement { name: "Greedy", amount: max_dollars, ceiling: Ceiling { valuation: 100_000_000 } },
    Agreement { name: "Greedy", amount: max_dollars, discount: 9999 },
  )
  expect ExactLadder([agreement]).worth(max_micros, max_micros) is none
}
