test dollars {
  999             => "$999"
  250_000         => "$250k"
  10_000_000      => "$10M"
  1_250_000       => "$1.25M"
  1_255_000       => "$1,255,000"
  900_000_000_000 => "$900B"
}

test percent {
  2, 3 => "66.67%"
  0, 5 => "0.00%"
  5, 5 => "100.00%"
}

test "a tiny price isn't shown as free" {
  expect per_share(Price { cost: 8000, shares: 1 }) == "$0.8000"
  expect per_share(Price { cost: 1, shares: 8 }) == "$0.0000125"
}
