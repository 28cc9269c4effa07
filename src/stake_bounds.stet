// Bounds the worth of the early investors' shares, from totals that are rounded to integers.
part of stakes

// What some shares are worth at the round's price, in millionths of a dollar.
pub type Micros = Int where 0 <= it <= max_micros

const max_micros = (max_dollars + 1) * micros_per_dollar

// The prices if a share costs a millionth of a dollar, so that counting shares counts their worth.
pub spec fn micro_prices(post_basis: Int, pre_basis: Int) -> Prices {
  Prices { valuation: 1, pre_money: micros_per_dollar, post_basis, pre_basis }
}

pub data Bounds { least: Int, most: Int }

// Given the worth of each basis, this bounds that of the early investors' shares. It returns none
// if that's vastly more than any company's.
pub fn Stakes.bounds(self, post_basis: Micros, pre_basis: Micros) -> Bounds? {
  claim if result is some(bounds) { @are_within(bounds, post_basis, pre_basis) }

  (post, pre) = (try @post_money.bounds(post_basis), try @pre_money.bounds(pre_basis))
  Bounds {
    least: try Int.of((post.0 + pre.0) >> part_bits),
    most: try Int.of((post.1 + pre.1) >> part_bits),
  }
}

// The bounds hold of the plain version, which rounds each agreement down by itself.
pub proof fn bounds_hold(
  stakes: Stakes,
  agreements: [Agreement],
  bounds: Bounds,
  post_basis: Micros,
  pre_basis: Micros,
) {
  require stakes.are_of(agreements), stakes.are_within(bounds, post_basis, pre_basis)
  claim bounds.least <= early_total(agreements, micro_prices(post_basis, pre_basis)) <= bounds.most

  stakes_bound_the_total(agreements, post_basis, pre_basis)
}

// A ceiling's part of its basis has this many binary places.
const part_bits = 48
const one = 1 << part_bits

// This is in millionths of a dollar.
inline fn Stake.rounded_power(self) -> i128 {
  i128(@buying_power.over) * (whole * micros_per_dollar) / @buying_power.under
}

inline fn Stake.rounded_part(self) -> i128 { i128(@ceiling_part.over) * one / @ceiling_part.under }

// The totals of the stakes before each one.
data RoundedTotals { powers: List<i128>, parts: List<i128> }

fn RoundedTotals.new(stakes: [Stake]) -> RoundedTotals {
  claim result.are_of(stakes)

  var powers: List<i128> = [0], parts: List<i128> = [0]
  for at, stake in stakes {
    invariant powers.size == at + 1 and parts.size == at + 1
    invariant every done in 0..=at {
      powers[done] == total_power(stakes[..done]) and parts[done] == total_part(stakes[..done])
    }

    powers.push(powers[at] + stake.rounded_power())
    parts.push(parts[at] + stake.rounded_part())
  }

  RoundedTotals { powers, parts }
}

// Returns the least and the most, with `part_bits` binary places.
inline fn Side.bounds(self, basis: Micros) -> (i128, i128)? {
  claim if result is some((least, most)) {
    least == least_total(@stakes, basis) and most == most_total(@stakes, basis)
  }

  capped = @count_capped(basis)
  proof totals_split(@stakes, capped, basis)
  power = try Int.of(@rounded.powers[@stakes.size] - @rounded.powers[capped])
  part = try Int.of(@rounded.parts[capped])
  worth = i128(power) * one + i128(part) * basis
  (worth - i128(capped) * one, worth + i128(capped) * basis)
}
