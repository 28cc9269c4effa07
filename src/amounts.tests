import random
import ./printing

test read_dollars {
  "$2.5M"                 => 2_500_000
  "250k"                  => 250_000
  "$1,234,567"            => 1_234_567
  "1.234567m"             => 1_234_567
  "$5.00"                 => 5
  "$5,000.000"            => none
  "$900B"                 => 900_000_000_000
  "$900,000,000,001"      => none
  "99999999999999999999B" => none
  "$0"                    => none
  "$5.50"                 => none
  "1,5M"                  => none
  "$500.000"              => none
  ",500"                  => none
  "1.2.3M"                => none
  "1.éM"                  => none
  "-5"                    => none
  "+5"                    => none
  "$M"                    => none
  ""                      => none
}

test read_percent {
  "20%"     => 2000
  "0%"      => 0
  "99.99%"  => 9999
  "100%"    => none
  "12.345%" => none
  "0.2"     => none
}

test "what's printed reads back the same" (amount: Dollars, zeros: u8, points: BasisPoints) {
  rounded = max(amount - amount % Int(10).pow(zeros % 10), 1)
  expect read_dollars(printing.dollars(rounded)) == rounded
  expect read_percent(printing.basis_points(points)) == points
}

test "however a number's digits are grouped, it's read as itself or refused" (seed: u64) {
  var rng = random.new(seed)
  count = (1 + rng.below(999)) * Int(10).pow(each(0..9))
  (separator, point) = each(("", "."), (",", "."), (".", ","), (" ", ","), ("'", "."))
  decimals = each("", "{point}0", "{point}00")
  read = read_count(count.with_commas().replace(",", separator) + decimals)
  expect read == count or read is none and separator is not "" | ","
}

test "a number with a point before its last three digits is refused, however long it is" (
  seed: u64,
) {
  var rng = random.new(seed)
  thousands = 1 + rng.below(Int(10).pow(each(1..=8)))
  units = each(0, rng.below(1000))
  text = "{thousands.with_commas().replace(",", each("", ",", "."))}.{units.zero_pad(3)}"
  expect read_count(text) is none and read_dollars("${text}") is none
}

test "a fraction below 1 is read with a point, and refused with a comma" (seed: u64) {
  var rng = random.new(seed)
  places = each(1..=3)
  digits = 1 + rng.below(Int(10).pow(places) - 1)
  fraction = "{each("0", "00", "000")}.{digits.zero_pad(places)}"
  for suffix in Suffix.all {
    amount = "${fraction}{suffix.letter}"
    expect read_dollars(amount) == digits * Int(10).pow(suffix.zeros - places)
    expect read_dollars(amount.replace(".", ",")) is none
  }

  expect read_percent("{fraction.replace(".", ",")}%") is none
}
