// Companies and offers that several modules' tests share.
import random { Rng }
import ./grid { Grid, Range }
import ./plain { Settled }
import ./pricing { Counts }
import ./terms {
  Agreement, Ceiling, Company, Holder, LaterRound, Offer, Role, TodaysShares, max_dollars,
}

// Its round works out by hand, at $1 a share. Angel pays $0.80. Fund's ceiling gives it an eighth
// of the eight million shares before the top-up, and the pool ends as a fifth of the total.
pub const tidy = Company {
  holders: [
    Holder { name: "Ana", role: :team, shares: 5_000_000 },
    Holder { name: "Uncle", role: :investor, shares: 600_000 },
    Holder { name: "Options", role: :nonvoting, shares: 400_000 },
  ],
  pool: 500_000,
  agreements: [
    Agreement { name: "Angel", amount: 400_000, discount: 2000 },
    Agreement {
      name: "Fund",
      amount: 500_000,
      discount: 2000,
      ceiling: Ceiling { valuation: 4_000_000 },
    },
  ],
  pool_target: 2000,
}

pub const tidy_offer = Offer { valuation: 10_000_000, raise: 2_500_000 }

pub const tidy_counts = Counts {
  today: 6_500_000,
  converted: 1_500_000,
  top_up: 2_000_000,
  sold: 2_500_000,
}

// After the tidy round, this one is at $2 a share. The 10 million shares outside the pool end as
// half of the total, with 30% for the pool and 20% for its investors.
pub const series_b = LaterRound {
  name: "Series B",
  offer: Offer { valuation: 32_000_000, raise: 8_000_000 },
  pool_target: 3000,
}

pub const tidy_text = """
  team Ana: 5,000,000
  investor Uncle: 600k
  nonvoting Options: 400k
  pool: 500k
  agreement Angel: $400k discount 20%
  agreement Fund: $500k discount 20% ceiling $4M
  pool-target: 20%
  valuation: $2M to $14M step $4M
  raise: $2.5M to $5M step $2.5M
  """

test "the plain version solves the round that was worked by hand" {
  expect plain.solve(tidy, tidy_offer) == :settled(Settled {
    early: [500_000, 1_000_000],
    top_up: 2_000_000,
    sold: 2_500_000,
    total: 12_500_000,
    by_ceiling: [false, true],
  })
}

// A company whose only holder is Ana, who is the team.
pub fn only_ana(shares: TodaysShares) -> Company {
  Company { holders: [Holder { name: "Ana", role: :team, shares }] }
}

// Tiny numbers make rounding matter, round ones make ties, and huge ones use all of an F64's bits.
// Sums of money and shares are multiples of `unit`.
pub table Scale | unit: Int | most_shares: Int | most_dollars: Int | percent_unit: Int {
  tiny          | 1         | 5                | 60                | 500
  round         | 250_000   | 5_000_000        | 20_000_000        | 500
  realistic     | 1         | 5_000_000        | 50_000_000        | 1
  huge          | 1         | 25_000_000_000   | max_dollars       | 1
}

fn up_to(edit rng: Rng, most: Int, unit: Int) -> Int { (1 + rng.below(most / unit)) * unit }

fn any_percent(edit rng: Rng, scale: Scale) -> Int {
  rng.below((if rng.chance(0.9) { 3000 } else { 10_000 }) / scale.percent_unit) * scale.percent_unit
}

fn any_agreement(edit rng: Rng, scale: Scale, name: Str) -> Agreement {
  ceiling = Ceiling {
    valuation: up_to(edit rng, scale.most_dollars, scale.unit),
    basis: if rng.chance(0.7) { :post_money } else { :pre_money },
  }

  Agreement {
    name,
    amount: up_to(edit rng, scale.most_dollars / 12, scale.unit),
    discount: any_percent(edit rng, scale),
    ceiling: if rng.chance(0.8) { ceiling } else { none },
  }
}

pub fn any_company(edit rng: Rng, scale: Scale) -> Company {
  Company {
    holders: Role.all.map(role => {
      Holder { name: role.name, role, shares: up_to(edit rng, scale.most_shares, scale.unit) }
    }),
    pool: if rng.chance(0.5) { up_to(edit rng, scale.most_shares, scale.unit) } else { 0 },
    agreements: List.filled_by(rng.below(7), at => any_agreement(edit rng, scale, "early {at}")),
    pool_target: any_percent(edit rng, scale),
    control_above: any_percent(edit rng, scale),
  }
}

// Each of a company's agreements is split among several investors, with terms of their own.
pub fn any_crowded_company(edit rng: Rng, scale: Scale) -> Company {
  company = any_company(edit rng, scale)
  parts = 1 + rng.below(12)
  agreements = List.filled_by(company.agreements.size * parts, at => {
    agreement = any_agreement(edit rng, scale, "early {at}")
    Agreement { ..agreement, amount: agreement.amount.ceil_div(parts) }
  })

  Company { ..company, agreements }
}

pub fn any_offer(edit rng: Rng, scale: Scale) -> Offer {
  Offer {
    valuation: up_to(edit rng, scale.most_dollars, scale.unit),
    raise: up_to(edit rng, scale.most_dollars / (1 + rng.below(4)), scale.unit),
  }
}

// Most later rounds are mild, so that control can outlast a few. Some multiply the shares.
fn any_later_round(edit rng: Rng, scale: Scale, name: Str) -> LaterRound {
  Offer { valuation, raise } = any_offer(edit rng, scale)
  if rng.chance(0.1) {
    return LaterRound { name, offer: Offer { valuation: valuation.ceil_div(5000), raise } }
  }

  LaterRound {
    name,
    offer: Offer { valuation, raise: raise.ceil_div(4) },
    pool_target: if rng.chance(0.7) { any_percent(edit rng, scale) } else { 0 },
  }
}

// Its thresholds are parts of the team's votes today, so that control is often lost along the way.
// In about half of these companies, later rounds may set their own.
pub fn any_company_with_later_rounds(edit rng: Rng, scale: Scale) -> Company {
  company = any_company(edit rng, scale)
  var later =
    List.filled_by(1 + rng.below(5), at => any_later_round(edit rng, scale, "series {at}"))
  (team, investors) = (company.shares_of(:team), company.shares_of(:investor))
  control_above = rng.below(6000) * team / (team + investors)
  if rng.chance(0.5) {
    for edit round in later {
      if rng.chance(0.6) {
        round.control_above = rng.below(6000) * team / (team + investors)
      }
    }
  }

  Company { ..company, later, control_above }
}

fn any_range(edit rng: Rng, one: Int, other: Int) -> Range {
  step = 1 + (one - other).abs() / (1 + rng.below(20))
  Range { low: min(one, other), high: max(one, other), step }
}

pub fn any_grid(edit rng: Rng, scale: Scale) -> Grid {
  (one, other) = (any_offer(edit rng, scale), any_offer(edit rng, scale))
  Grid {
    valuations: any_range(edit rng, one.valuation, other.valuation),
    raises: any_range(edit rng, one.raise, other.raise),
  }
}
