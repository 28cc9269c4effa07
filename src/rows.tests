import random
import ./terms { max_shares }

// This is rounded four times, as the solver's estimates are.
fn estimate(a: Int, b: Int, divisor: Int) -> F64 {
  (F64(a) / 3.0) * (F64(b) * raised_ratio(3.0, F64(divisor)))
}

fn divide(a: Int, b: Int, divisor: Int) -> Int? {
  floor_quotient(F64(a), F64(b), F64(divisor), estimate(a, b, divisor)).to_int()
}

test divide {
  0, 5, 7                                    => 0
  7, 3, 2                                    => 10
  49, 1, 49                                  => 1
  max_shares, max_shares, max_shares         => 1_000_000_000_000_000
  max_shares - 1, max_shares + 1, max_shares => 999_999_999_999_999
}

test "a float's quotient agrees with 128-bit division on each side of a whole one" (seed: u64) {
  var rng = random.new(seed)
  for _ in 0..100 {
    divisor = 1 + rng.below(1 << rng.below(54))
    a = 1 + rng.below(1 << rng.below(54))
    below = i128(rng.below(max_shares >> rng.below(40))) * divisor / a
    for b in [below, below + 1] {
      quotient = a * b / divisor
      if b < 1 << 53 and quotient <= max_shares {
        expect divide(a, Int(b), divisor) == Int(quotient)
      }
    }
  }
}

test "a small dividend needs no correction, on either side of a whole quotient" (seed: u64) {
  var rng = random.new(seed)
  for _ in 0..100 {
    divisor = 1 + rng.below(1 << rng.below(45))
    a = 1 + rng.below(1 << rng.below(8))
    below = rng.below((most_quick_dividend - a) / divisor) * divisor / a
    for b in [max(below - 1, 0), below, below + 1] {
      expect estimate(a, b, divisor).to_int() == a * b / divisor
    }
  }
}
