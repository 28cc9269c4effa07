import random
import ./terms { max_dollars, max_shares }

test read_dollars {
  "$2.5M"                 => 2_500_000
  "250k"                  => 250_000
  "$1,234,567"            => 1_234_567
  "1.234567m"             => 1_234_567
  "$5.00"                 => 5
  "$5,000.000"            => none
  "$900B"                 => 900_000_000_000
  "$900,000,000,001"      => none
  "99999999999999999999B" => none
  "$0"                    => none
  "$5.50"                 => none
  "1,5M"                  => none
  "$500.000"              => none
  ",500"                  => none
  "1.2.3M"                => none
  "1.éM"                  => none
  "-5"                    => none
  "+5"                    => none
  "$M"                    => none
  ""                      => none
}

test read_percent {
  "20%"     => 2000
  "0%"      => 0
  "99.99%"  => 9999
  "100%"    => none
  "12.345%" => none
  "0.2"     => none
}

test dollars {
  999             => "$999"
  250_000         => "$250k"
  10_000_000      => "$10M"
  1_250_000       => "$1.25M"
  1_255_000       => "$1,255,000"
  900_000_000_000 => "$900B"
}

test percent {
  2, 3 => "66.67%"
  0, 5 => "0.00%"
  5, 5 => "100.00%"
}

test "what's printed reads back the same" (amount: Dollars, zeros: u8, points: BasisPoints) {
  rounded = max(amount - amount % Int(10).pow(zeros % 10), 1)
  expect read_dollars(dollars(rounded)) == rounded
  expect read_percent(basis_points(points)) == points
}

test "however a number's digits are grouped, it's read as itself or refused" (seed: u64) {
  var rng = random.new(seed)
  count = (1 + rng.below(999)) * Int(10).pow(each(0..9))
  (separator, point) = each(("", "."), (",", "."), (".", ","), (" ", ","), ("'", "."))
  decimals = each("", "{point}0", "{point}00")
  read = read_count(count.with_commas().replace(",", separator) + decimals)
  expect read == count or read is none and separator is not "" | ","
}

test "a number with a point before its last three digits is refused, however long it is" (
  seed: u64,
) {
  var rng = random.new(seed)
  thousands = 1 + rng.below(Int(10).pow(each(1..=8)))
  units = each(0, rng.below(1000))
  text = "{thousands.with_commas().replace(",", each("", ",", "."))}.{units.zero_pad(3)}"
  expect read_count(text) is none and read_dollars("${text}") is none
}

test "a fraction below 1 is read with a point, and refused with a comma" (seed: u64) {
  var rng = random.new(seed)
  places = each(1..=3)
  digits = 1 + rng.below(Int(10).pow(places) - 1)
  fraction = "{each("0", "00", "000")}.{digits.zero_pad(places)}"
  for suffix in Suffix.all {
    amount = "${fraction}{suffix.letter}"
    expect read_dollars(amount) == digits * Int(10).pow(suffix.zeros - places)
    expect read_dollars(amount.replace(".", ",")) is none
  }

  expect read_percent("{fraction.replace(".", ",")}%") is none
}

test "a tiny price isn't shown as free" {
  expect per_share(Price { cost: 8000, shares: 1 }) == "$0.8000"
  expect per_share(Price { cost: 1, shares: 8 }) == "$0.0000125"
}

fn expect_prices(fractions: [(Int, Int)]) {
  var prices = [1.0; width]
  for k, (amount, shares) in fractions { prices[k] = F64(amount) / F64(shares) }
  shown = shown_prices(prices)
  for k, (amount, shares) in fractions {
    places = 4 + (shown.zeros[k].to_int() else panic("a count is whole"))
    expect "${shown.dollars[k].to_fixed(0)}.{shown.fraction[k].to_fixed(0).pad_start(places, '0')}"
      == per_share(Price { cost: amount * whole, shares })
  }
}

test "lanes round the extreme prices, and those that carry or gain a place" {
  expect_prices([(1, max_shares), (max_dollars, 1), (max_dollars, 7), (199_999, 200_000)])
  expect_prices([(1, 100), (9999, 1_000_000), (999_999, 100_000_000), (1, 1000), (1, 32)])
}

test "lanes round any prices, and those that are halfway between two that can be shown" (
  seed: u64,
) {
  var rng = random.new(seed)
  expect_prices(List.filled_by(width, _ => {
    (1 + (rng.below(max_dollars) >> rng.below(40)), 1 + (rng.below(max_shares) >> rng.below(50)))
  }))

  expect_prices(List.filled_by(width, k => {
    (1 + 2 * rng.below(1 << k), 20_000 * Int(10).pow(rng.below(4)))
  }))
}
