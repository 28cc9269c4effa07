// Bounds the worth of many agreements' shares, without visiting each of them. It's the idea of
// ladder.stet, in integers and with a proof.
part proofs/exact_ladder

import ./model { Prices, early_shares, early_total }
import ./terms { Agreement, Basis, max_dollars, whole }

pub const micros_per_dollar = 1_000_000

// What some shares are worth at the round's price, in millionths of a dollar.
pub type Micros = Int where 0 <= it <= max_micros

const max_micros = (max_dollars + 1) * micros_per_dollar

// The prices if a share costs a millionth of a dollar, so that counting shares counts their worth.
pub spec fn micro_prices(post_basis: Int, pre_basis: Int) -> Prices {
  Prices { valuation: 1, pre_money: micros_per_dollar, post_basis, pre_basis }
}

pub data Bounds { least: Int, most: Int }

pub type ExactLadder { post_money: Side, pre_money: Side }

pub spec fn ExactLadder.is_of(self, agreements: [Agreement]) -> Bool {
  opaque

  is_permutation(@post_money.stakes, stakes_of(agreements, :post_money))
    and is_permutation(@pre_money.stakes, stakes_of(agreements, :pre_money))
}

pub fn ExactLadder.new(agreements: [Agreement]) -> ExactLadder {
  claim result.is_of(agreements)

  ExactLadder { post_money: Side(agreements, :post_money), pre_money: Side(agreements, :pre_money) }
}

// Given the worth of each basis, this bounds that of the early investors' shares. It returns none
// if that's vastly more than any company's.
pub fn ExactLadder.worth(self, post_basis: Micros, pre_basis: Micros) -> Bounds? {
  claim if result is some(bounds) { @is_within(bounds, post_basis, pre_basis) }

  (post, pre) = (try @post_money.worth(post_basis), try @pre_money.worth(pre_basis))
  Bounds {
    least: try Int.of((post.0 + pre.0) >> part_bits),
    most: try Int.of((post.1 + pre.1) >> part_bits),
  }
}

// The bounds hold of the plain version, which rounds each agreement down by itself.
pub proof fn bounds_hold(
  ladder: ExactLadder,
  agreements: [Agreement],
  bounds: Bounds,
  post_basis: Micros,
  pre_basis: Micros,
) {
  require ladder.is_of(agreements), ladder.is_within(bounds, post_basis, pre_basis)
  claim bounds.least <= early_total(agreements, micro_prices(post_basis, pre_basis)) <= bounds.most

  stakes_bound_the_total(agreements, post_basis, pre_basis)
}

// A ceiling's part of its basis has this many binary places.
const part_bits = 48
const one = 1 << part_bits

// An agreement is worth its buying power until its basis passes the threshold, and then its part.
data Stake { threshold: Micros, buying_power: i128, ceiling_part: i128 }

fn Stake.new(agreement: Agreement) -> Stake {
  claim never panics

  paid = whole - agreement.discount
  buying_power = i128(agreement.amount) * (whole * micros_per_dollar) / paid
  ceiling = agreement.ceiling
    else return Stake { threshold: max_micros, buying_power, ceiling_part: 0 }
  Stake {
    threshold: Int(min(i128(ceiling.valuation) * (whole * micros_per_dollar) / paid, max_micros)),
    buying_power,
    ceiling_part: i128(agreement.amount) * one / ceiling.valuation,
  }
}

// The stakes of one basis in order, and the totals of those before each.
type Side { stakes: List<Stake>, powers: List<i128>, parts: List<i128> }
  claim is_in_order(@stakes)
  claim @powers.size == @stakes.size + 1 and @parts.size == @stakes.size + 1
  claim every at in 0..=@stakes.size {
    @powers[at] == total_power(@stakes[..at]) and @parts[at] == total_part(@stakes[..at])
  }

fn Side.new(agreements: [Agreement], basis: Basis) -> Side {
  claim is_permutation(result.stakes, stakes_of(agreements, basis))

  var stakes = List<Stake>()
  for at, agreement in agreements {
    invariant stakes == stakes_of(agreements[..at], basis)

    if agreement.basis() == basis { stakes.push(Stake(agreement)) }
  }

  stakes.sort_by_int(stake => stake.threshold)
  var powers: List<i128> = [0], parts: List<i128> = [0]
  for at, stake in stakes {
    invariant powers.size == at + 1 and parts.size == at + 1
    invariant every done in 0..=at {
      powers[done] == total_power(stakes[..done]) and parts[done] == total_part(stakes[..done])
    }

    powers.push(powers[at] + stake.buying_power)
    parts.push(parts[at] + stake.ceiling_part)
  }

  Side { stakes, powers, parts }
}

// Returns the least and the most, with `part_bits` binary places.
inline fn Side.worth(self, basis: Micros) -> (i128, i128)? {
  claim if result is some((least, most)) {
    least == least_total(@stakes, basis) and most == most_total(@stakes, basis)
  }

  capped = @stakes.partition_point(stake => stake.threshold < basis)
  proof totals_split(@stakes, capped, basis)
  power = try Int.of(@powers[@stakes.size] - @powers[capped])
  part = try Int.of(@parts[capped])
  worth = i128(power) * one + i128(part) * basis
  (worth - i128(capped) * one, worth + i128(capped) * basis)
}
