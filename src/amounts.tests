test read_dollars {
  "$2.5M"                 => 2_500_000
  "250k"                  => 250_000
  "$1,234,567"            => 1_234_567
  "1.234567m"             => 1_234_567
  "$5.00"                 => 5
  "$900B"                 => 900_000_000_000
  "$900,000,000,001"      => none
  "99999999999999999999B" => none
  "$0"                    => none
  "$5.50"                 => none
  "1,5M"                  => none
  ",500"                  => none
  "1.2.3M"                => none
  "1.éM"                  => none
  "-5"                    => none
  "+5"                    => none
  "$M"                    => none
  ""                      => none
}

test read_percent {
  "20%"     => 2000
  "0%"      => 0
  "99.99%"  => 9999
  "100%"    => none
  "12.345%" => none
  "0.2"     => none
}

test dollars {
  999             => "$999"
  250_000         => "$250k"
  10_000_000      => "$10M"
  1_250_000       => "$1.25M"
  1_255_000       => "$1,255,000"
  900_000_000_000 => "$900B"
}

test percent {
  2, 3 => "66.67%"
  0, 5 => "0.00%"
  5, 5 => "100.00%"
}

test "what's printed reads back the same" (amount: Dollars, zeros: u8, points: BasisPoints) {
  rounded = max(amount - amount % Int(10).pow(zeros % 10), 1)
  expect read_dollars(dollars(rounded)) == rounded
  expect read_percent(basis_points(points)) == points
}

test "a tiny price isn't shown as free" {
  expect per_share(Price { cost: 8000, shares: 1 }) == "$0.8000"
  expect per_share(Price { cost: 1, shares: 8 }) == "$0.0000125"
}
