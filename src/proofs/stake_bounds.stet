// Why running totals bound the sum of each agreement's better clause.
part of stakes

spec fn total_power(stakes: [Stake]) -> Int { stakes.sum(stake => stake.rounded_power()) }

spec fn total_part(stakes: [Stake]) -> Int { stakes.sum(stake => stake.rounded_part()) }

spec fn RoundedTotals.are_of(self, stakes: [Stake]) -> Bool {
  @powers.size == stakes.size + 1
    and @parts.size == stakes.size + 1
    and every at in 0..=stakes.size {
      @powers[at] == total_power(stakes[..at]) and @parts[at] == total_part(stakes[..at])
    }
}

spec fn Stake.least(self, basis: Int) -> Int {
  if @threshold < basis { @rounded_part() * basis - one } else { @rounded_power() * one }
}

spec fn Stake.most(self, basis: Int) -> Int {
  if @threshold < basis { (@rounded_part() + 1) * basis } else { @rounded_power() * one }
}

spec fn least_total(stakes: [Stake], basis: Int) -> Int { stakes.sum(stake => stake.least(basis)) }

spec fn most_total(stakes: [Stake], basis: Int) -> Int { stakes.sum(stake => stake.most(basis)) }

pub spec fn Stakes.are_within(self, bounds: Bounds, post_basis: Int, pre_basis: Int) -> Bool {
  opaque

  (post, pre) = (@post_money.stakes, @pre_money.stakes)
  bounds.least * one <= least_total(post, post_basis) + least_total(pre, pre_basis)
    and most_total(post, post_basis) + most_total(pre, pre_basis) < (bounds.most + 1) * one
}

proof fn totals_split(stakes: [Stake], capped: Int, basis: Int) {
  require 0 <= capped <= stakes.size
  require every at, stake in stakes { (stake.threshold < basis) == (at < capped) }
  decreases stakes.size

  spec worth = (total_power(stakes) - total_power(stakes[..capped])) * one
    + total_part(stakes[..capped]) * basis
  claim least_total(stakes, basis) == worth - capped * one
  claim most_total(stakes, basis) == worth + capped * basis

  if not stakes.is_empty() {
    totals_split(stakes[..stakes.size - 1], min(capped, stakes.size - 1), basis)
  }
}

proof fn stake_bounds_the_shares(agreement: Agreement, post_basis: Micros, pre_basis: Micros) {
  spec prices = micro_prices(post_basis, pre_basis)
  spec basis = prices.basis(agreement.basis())
  claim Stake(agreement).least(basis)
    <= early_shares(agreement, prices) * one
    <= Stake(agreement).most(basis)

  stake = Stake(agreement)
  model.the_cheaper_clause_buys_more(agreement, prices)
  prove model.uses_ceiling(agreement, prices) == (stake.threshold < basis)
  if agreement.ceiling is some(ceiling) {
    part_bounds_the_shares(agreement.amount, basis, ceiling.valuation, stake.rounded_part())
  }
}

proof fn part_bounds_the_shares(amount: Int, basis: Int, cost: Int, part: Int) {
  require amount > 0, basis >= 0, cost > 0, part * cost <= amount * one < (part + 1) * cost
  claim part * basis - one <= model.buys(amount, basis, cost) * one <= (part + 1) * basis

  mul_nonnegative(amount * one - part * cost, basis)
}

proof fn stakes_bound_the_total(agreements: [Agreement], post_basis: Micros, pre_basis: Micros) {
  spec post = stakes_of(agreements, :post_money)
  spec pre = stakes_of(agreements, :pre_money)
  spec total = early_total(agreements, micro_prices(post_basis, pre_basis))
  claim least_total(post, post_basis) + least_total(pre, pre_basis) <= total * one
  claim total * one <= most_total(post, post_basis) + most_total(pre, pre_basis)

  if agreements.last() is some(last) {
    stakes_bound_the_total(agreements[..agreements.size - 1], post_basis, pre_basis)
    stake_bounds_the_shares(last, post_basis, pre_basis)
  }
}
