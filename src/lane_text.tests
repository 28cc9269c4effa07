import random
import ./amounts { per_share }
import ./pricing { Price }
import ./terms { max_dollars, max_shares, whole }

fn row_of(values: [F64]) -> Row {
  var row = [0.0; width]
  for k in 0..width { row[k] = values[k % values.size] }
  row
}

fn expect_numbers(numbers: [Int]) {
  var text = LaneText(2 * 17)
  for ending in ",;".bytes { text.add_numbers(row_of(numbers.map(n => F64(n))), ending) }
  for k, n in numbers { expect text.line(k).utf8_lossy() == "{n},{n};" }
}

test "numbers on each side of every power of ten" {
  powers = List.filled_by(each(1..=16), zeros => Int(10).pow(zeros))
  expect_numbers(powers.flat_map(power => [power - 1, power].list()))
}

test "any numbers" (seed: u64) {
  var rng = random.new(seed)
  most = max_shares >> rng.below(50)
  expect_numbers(List.filled_by(width, _ => rng.below(most + 1) >> rng.below(20)))
}

fn expect_prices(fractions: [(Int, Int)]) {
  var text = LaneText(20)
  text.add_prices(row_of(fractions.map(((dollars, shares)) => F64(dollars) / F64(shares))), ',')
  for k, (dollars, shares) in fractions {
    expect "${text.line(k).utf8_lossy()}" == "{per_share(Price { cost: dollars * whole, shares })},"
  }
}

test "the extreme prices, and those that carry or gain a place" {
  expect_prices([(1, max_shares), (max_dollars, 1), (max_dollars, 7), (199_999, 200_000)])
  expect_prices([(1, 100), (9999, 1_000_000), (999_999, 100_000_000), (1, 1000), (1, 32)])
}

test "any prices, and those that are halfway between two that can be shown" (seed: u64) {
  var rng = random.new(seed)
  expect_prices(List.filled_by(width, _ => {
    (1 + (rng.below(max_dollars) >> rng.below(40)), 1 + (rng.below(max_shares) >> rng.below(50)))
  }))

  expect_prices(List.filled_by(width, k => {
    (1 + 2 * rng.below(1 << k), 20_000 * Int(10).pow(rng.below(4)))
  }))
}

test "text of any length fills a line without touching the next" {
  words = "x".repeat(each(0, 1, 31, 32, 33, 64))
  var text = LaneText(2 * words.size)
  text.add_to(1 << 3, Padded(words))
  text.add_to_all(Padded(words))
  for k in 0..width {
    expect text.line(k).utf8_lossy() == words.repeat(1 + Int(k == 3))
  }
}
