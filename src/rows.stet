// Vectors of F64s, with one scenario in each lane, and exact whole-number division in them.

// Several hardware vectors wide, so that one's arithmetic runs while another's is waiting.
pub const width = 16

pub type Row = [F64; width]

// Returns exactly `a * b / divisor`, rounded down. All three are whole numbers below 2^53, and
// `estimate` is the quotient with an error of less than a half. Four roundings stay within that for
// any quotient up to `max_shares`.
//
// Vectors can neither divide integers nor multiply them to 128 bits. But the nearest whole number
// to the estimate is either right or one too many, and the remainder's sign says which. A fused
// multiply-add recovers the bits that the product lost, so that sign is exact.
pub inline fn floor_quotient(a: F64, b: F64, divisor: F64, estimate: F64) -> F64 {
  nearest = estimate.round_half_even()
  product = a * b
  lost = a.mul_add(b, -product)
  if nearest.mul_add(divisor, -product) > lost { nearest - 1.0 } else { nearest }
}

// These are one instruction each, since unlike `max` and `min` they needn't care about NaN.
pub inline fn larger(a: F64, b: F64) -> F64 {
  if a > b { a } else { b }
}

pub inline fn smaller(a: F64, b: F64) -> F64 {
  if a < b { a } else { b }
}
