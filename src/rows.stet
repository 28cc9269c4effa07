// Vectors of F64s, with one scenario in each lane, and exact whole-number division in them.
import masks { Lane32 }

// Several hardware vectors wide, so that one's arithmetic runs while another's is waiting.
pub const width = 32

pub type Row = [F64; width]
pub type WholeRow = [Int; width]

// Rounds down a number from 0 to `max_shares`. Adding 2^52 puts that in the low bits, which is much
// quicker than a conversion if there's no AVX-512.
pub inline fn whole_part(number: F64) -> Int {
  Int((number.floor() + F64(1 << 52)).bits() & ((1 << 52) - 1))
}

pub inline fn whole_parts(row: Row) -> WholeRow {
  var parts = [0; width]
  for k in 0..width { parts[k] = whole_part(row[k]) }
  parts
}

// Returns `a / b`, made larger by as much as four roundings can lose. So an estimate of a quotient
// that has at most four, counting this function's, is never too low. It's too high by less than
// nine parts in 2^53, which is less than 1 for any quotient up to `max_shares`.
pub inline fn raised_ratio(a: F64, b: F64) -> F64 { a * (1.0 + 2.0 * F64.epsilon()) / b }

// A quotient falls short of the next whole number by at least one over its divisor. So up to this
// dividend, such an estimate only has to be rounded down.
pub const most_quick_dividend = 1_000_000_000_000_000

// Returns exactly `a * b / divisor`, rounded down. All three are whole numbers below 2^53, and
// `estimate` is made from a `raised_ratio`.
//
// Vectors can neither divide integers nor multiply them to 128 bits. But the estimate's whole part
// is either right or one too many, and the remainder's sign says which.
pub inline fn floor_quotient(a: F64, b: F64, divisor: F64, estimate: F64) -> F64 {
  guess = estimate.floor()
  if product_exceeds(guess, divisor, a, b) { guess - 1.0 } else { guess }
}

// Whether `a * b > c * d`, for whole numbers below 2^53. A fused multiply-add recovers the bits
// that a product lost, so the answer is exact.
inline fn product_exceeds(a: F64, b: F64, c: F64, d: F64) -> Bool {
  product = c * d
  a.mul_add(b, -product) > c.mul_add(d, -product)
}

// These are one instruction each, since unlike `max` and `min` they needn't care about NaN.
pub inline fn larger(a: F64, b: F64) -> F64 {
  if a > b { a } else { b }
}

pub inline fn smaller(a: F64, b: F64) -> F64 {
  if a < b { a } else { b }
}

pub inline fn highest(row: Row) -> F64 { fold(row, larger) }

pub inline fn lowest(row: Row) -> F64 { fold(row, smaller) }

// Joins whole vectors first, which leaves only one vector's lanes to join singly.
inline fn fold(row: Row, join: fn(F64, F64) -> F64) -> F64 {
  var joined = [0.0; 8]
  for k in 0..8 {
    joined[k] = join(join(row[k], row[k + 8]), join(row[k + 16], row[k + 24]))
  }

  join(
    join(join(joined[0], joined[1]), join(joined[2], joined[3])),
    join(join(joined[4], joined[5]), join(joined[6], joined[7])),
  )
}

// A set of lanes, with a bit for each.
pub type Lanes = u32

pub const all_lanes: Lanes = (1 << width) - 1

pub inline fn lanes_where(holds: fn(Lane32) -> Bool) -> Lanes { masks.bitmask_x32(holds) }

pub inline fn has_lane(lanes: Lanes, lane: Lane32) -> Bool { (lanes >> lane) & 1 != 0 }

// Calls `visit` with each lane's position among `lanes`, and the lane.
pub inline fn each_lane(lanes: Lanes, visit: fn(Int, Int)) {
  var rest = lanes, position = 0
  while rest != 0 {
    visit(position, rest.trailing_zeros())
    rest &= rest - 1
    position += 1
  }
}
