// Why the exact sum of the stakes tells whether terms are possible.
part of stakes

spec fn parts_of(stakes: [Stake]) -> [Ratio] { stakes.map(stake => stake.ceiling_part) }

spec fn powers_of(stakes: [Stake]) -> [Ratio] { stakes.reversed().map(stake => stake.buying_power) }

spec fn ExactTotals.are_of(self, stakes: [Stake]) -> Bool {
  @parts.terms == parts_of(stakes) and @powers.terms == powers_of(stakes)
}

spec fn Stake.fits(self, scale: Scale) -> Bool {
  @buying_power.fits(scale) and @ceiling_part.fits(scale)
}

spec fn stakes_fit(stakes: [Stake], scale: Scale) -> Bool {
  every stake in stakes { stake.fits(scale) }
}

spec fn Stake.worth_at(self, basis: Int, scale: Scale) -> Int {
  if @threshold < basis * 100 {
    @ceiling_part.at(scale) * basis
  } else {
    @buying_power.at(scale) * 100_000_000
  }
}

spec fn worth_at(stakes: [Stake], basis: Int, scale: Scale) -> Int {
  stakes.sum(stake => stake.worth_at(basis, scale))
}

// The stakes come to `over / under`.
spec fn is_worth(stakes: [Stake], basis: Int, over: Int, under: Int) -> Bool {
  opaque

  claim if result { under > 0 }

  under > 0 and every scale: Scale {
    not stakes_fit(stakes, scale) or worth_at(stakes, basis, scale) * under == over * scale.size
  }
}

proof fn worth_splits(stakes: [Stake], capped: Int, basis: Int, scale: Scale) {
  require 0 <= capped <= stakes.size
  require every at, stake in stakes { (stake.threshold < basis * 100) == (at < capped) }
  claim worth_at(stakes, basis, scale)
    == total_at(parts_of(stakes)[..capped], scale) * basis
      + total_at(powers_of(stakes)[..stakes.size - capped], scale) * 100_000_000

  prove powers_of(stakes)[..stakes.size - capped] == powers_of(stakes[capped..])

  one_clause_adds_up(stakes[..capped], basis, scale)
  one_clause_adds_up(stakes[capped..], basis, scale)
}

proof fn one_clause_adds_up(stakes: [Stake], basis: Int, scale: Scale) {
  claim if every stake in stakes { stake.threshold < basis * 100 } {
    worth_at(stakes, basis, scale) == total_at(parts_of(stakes), scale) * basis
  }

  claim if every stake in stakes { stake.threshold >= basis * 100 } {
    worth_at(stakes, basis, scale) == total_at(powers_of(stakes), scale) * 100_000_000
  }

  if stakes.last() is some(last) {
    rest = stakes[..stakes.size - 1]
    one_clause_adds_up(rest, basis, scale)
    prove powers_of(stakes) == [last.buying_power] + powers_of(rest)
  }
}

proof fn totals_give_the_worth(
  stakes: [Stake],
  capped: Int,
  basis: Int,
  power: (Int, Int),
  part: (Int, Int),
) {
  require 0 <= capped <= stakes.size
  require every at, stake in stakes { (stake.threshold < basis * 100) == (at < capped) }
  require is_sum(powers_of(stakes)[..stakes.size - capped], power.0, power.1)
  require is_sum(parts_of(stakes)[..capped], part.0, part.1)

  spec over = power.0 * 100_000_000 * part.1 + part.0 * basis * power.1
  claim is_worth(stakes, basis, over, power.1 * part.1)

  prove every scale: Scale {
    if stakes_fit(stakes, scale) {
      worth_at(stakes, basis, scale) * (power.1 * part.1) == over * scale.size
    }
  } by {
    worth_splits(stakes, capped, basis, scale)
    sum_at(powers_of(stakes)[..stakes.size - capped], power.0, power.1, scale)
    sum_at(parts_of(stakes)[..capped], part.0, part.1, scale)
  }
}

proof fn buys_exactly(amount: Int, shares: Int, cost: Int, bought: Int) {
  require amount > 0, cost > 0, bought >= 0
  claim if amount * shares <= bought * cost { model.buys(amount, shares, cost) <= bought }
  claim if amount * shares == bought * cost { model.buys(amount, shares, cost) == bought }
}

// At a scale that fits it, nothing is rounded off an agreement's shares.
proof fn stake_is_the_shares(agreement: Agreement, company: Company, offer: Offer, scale: Scale) {
  require scale.size > 0, Stake(agreement).fits(scale)

  spec basis = bare_prices(company, offer, 1).basis(agreement.basis())
  claim early_shares(agreement, bare_prices(company, offer, scale.size))
    == Stake(agreement).worth_at(basis, scale)

  (stake, paid) = (Stake(agreement), 10_000 - agreement.discount)
  bought = stake.worth_at(basis, scale)
  if agreement.ceiling is some(ceiling) {
    prove (stake.threshold < basis * 100) == (ceiling.valuation * 100_000_000 < basis * paid)
    clauses_compare(agreement.amount, basis, paid, ceiling.valuation, scale.size)
  } else {
    buys_exactly(agreement.amount * 10_000, 10_000 * scale.size, paid, bought)
  }
}

proof fn clauses_compare(amount: Int, basis: Int, paid: Int, ceiling: Int, scale: Int) {
  require amount > 0, paid > 0, ceiling > 0, scale > 0, scale % paid == 0, scale % ceiling == 0

  spec by_discount = amount * (scale / paid) * 100_000_000
  spec by_ceiling = amount * (scale / ceiling) * basis
  spec bought = if ceiling * 100_000_000 < basis * paid { by_ceiling } else { by_discount }
  claim max(
    model.buys(amount * 10_000, 10_000 * scale, paid),
    model.buys(amount, basis * scale, ceiling),
  ) == bought

  prove by_ceiling * ceiling == amount * scale * basis
  model.times(by_ceiling, by_discount, paid * ceiling)
  buys_exactly(amount, basis * scale, ceiling, max(by_ceiling, by_discount))
}

spec fn agreements_fit(agreements: [Agreement], scale: Scale) -> Bool {
  every agreement in agreements { Stake(agreement).fits(scale) }
}

proof fn stakes_are_the_shares(
  agreements: [Agreement],
  company: Company,
  offer: Offer,
  scale: Scale,
) {
  require scale.size > 0, agreements_fit(agreements, scale)
  claim early_total(agreements, bare_prices(company, offer, scale.size))
    == worth_at(stakes_of(agreements, :post_money), room(company, offer), scale)
      + worth_at(stakes_of(agreements, :pre_money), pool_worth(company, offer), scale)

  if agreements.last() is some(last) {
    stakes_are_the_shares(agreements[..agreements.size - 1], company, offer, scale)
    stake_is_the_shares(last, company, offer, scale)
  }
}

// A multiple of `factor` and of every denominator.
spec fn common_scale(agreements: [Agreement], factor: Int) -> Int {
  require factor > 0
  claim result > 0
      and result % factor == 0
      and agreements_fit(agreements, Scale { size: result }) by {
    if agreements.last() is some(last) {
      (paid, ceiling) = (Stake(last).buying_power.under, Stake(last).ceiling_part.under)
      factors_divide(
        common_scale(agreements[..agreements.size - 1], factor * paid * ceiling),
        factor,
        paid,
        ceiling,
      )
    }
  }

  last = agreements.last() else return factor
  (paid, ceiling) = (Stake(last).buying_power.under, Stake(last).ceiling_part.under)
  common_scale(agreements[..agreements.size - 1], factor * paid * ceiling)
}

proof fn factors_divide(number: Int, a: Int, b: Int, c: Int) {
  require number > 0, a > 0, b > 0, c > 0, number % (a * b * c) == 0
  claim number % a == 0 and number % b == 0 and number % c == 0
}

proof fn worth_is_scaled(
  stakes: [Stake],
  agreements: [Agreement],
  side: Basis,
  basis: Int,
  worth: (Int, Int),
  scale: Scale,
) {
  require is_permutation(stakes, stakes_of(agreements, side)), agreements_fit(agreements, scale)
  require is_worth(stakes, basis, worth.0, worth.1)
  claim worth_at(stakes_of(agreements, side), basis, scale) * worth.1 == worth.0 * scale.size

  prove stakes_fit(stakes, scale)
}

proof fn stakes_decide(
  stakes: Stakes,
  company: Company,
  offer: Offer,
  post: (Int, Int),
  pre: (Int, Int),
) {
  require stakes.are_of(company.agreements)
  require is_worth(stakes.post_money.stakes, room(company, offer), post.0, post.1)
  require is_worth(stakes.pre_money.stakes, pool_worth(company, offer), pre.0, pre.1)

  spec over = post.0 * pre.1 + pre.0 * post.1
  spec under = post.1 * pre.1
  claim is_possible(company, offer) == (over < room(company, offer) * under)

  // At this scale, any room that's left is more than rounding up can take.
  spare = (max_dollars + 1) * company.agreements.size + 1
  scale = Scale { size: common_scale(company.agreements, under * spare) }
  bare = bare_prices(company, offer, scale.size)
  stakes_are_the_shares(company.agreements, company, offer, scale)
  worth_is_scaled(
    stakes.post_money.stakes,
    company.agreements,
    :post_money,
    room(company, offer),
    post,
    scale,
  )
  worth_is_scaled(
    stakes.pre_money.stakes,
    company.agreements,
    :pre_money,
    pool_worth(company, offer),
    pre,
    scale,
  )
  gap_is_wide(
    early_total(company.agreements, bare),
    room(company, offer),
    over,
    under,
    spare,
    scale.size,
  )
  if over >= room(company, offer) * under {
    splits.no_room_is_impossible(company, offer, scale.size)
  } else {
    splits.a_holder_adds_little(company.agreements, bare)
    splits.room_is_possible(company, offer, scale.size)
  }
}

proof fn gap_is_wide(total: Int, left: Int, over: Int, under: Int, spare: Int, scale: Int) {
  require under > 0,
    spare > 0,
    scale > 0,
    scale % (under * spare) == 0,
    total * under == over * scale
  claim if over >= left * under { total >= left * scale } else { total + spare <= left * scale }
}
