import random
import ./pricing { Price }
import ./printing { per_share }
import ./terms { max_dollars, max_shares, whole }

fn expect_prices(fractions: [(Int, Int)]) {
  var prices = [1.0; width]
  for k, (amount, shares) in fractions { prices[k] = F64(amount) / F64(shares) }
  shown = shown_prices(prices)
  for k, (amount, shares) in fractions {
    places = 4 + (shown.zeros[k].to_int() else panic("a count is whole"))
    expect "${shown.dollars[k].to_fixed(0)}.{shown.fraction[k].to_fixed(0).pad_start(places, '0')}"
      == per_share(Price { cost: amount * whole, shares })
  }
}

test "lanes round the extreme prices, and those that carry or gain a place" {
  expect_prices([(1, max_shares), (max_dollars, 1), (max_dollars, 7), (199_999, 200_000)])
  expect_prices([(1, 100), (9999, 1_000_000), (999_999, 100_000_000), (1, 1000), (1, 32)])
}

test "lanes round any prices, and those that are halfway between two that can be shown" (
  seed: u64,
) {
  var rng = random.new(seed)
  expect_prices(List.filled_by(width, _ => {
    (1 + (rng.below(max_dollars) >> rng.below(40)), 1 + (rng.below(max_shares) >> rng.below(50)))
  }))

  expect_prices(List.filled_by(width, k => {
    (1 + 2 * rng.below(1 << k), 20_000 * Int(10).pow(rng.below(4)))
  }))
}
