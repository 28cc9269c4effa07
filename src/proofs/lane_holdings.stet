// Why what a clause leaves unspent tells whether a guess is right.
part of lane_holdings

spec fn Rate.is_bounded(self) -> Bool { @under > 0 and @over * @most_factor <= most_product }

spec fn Rate.is_equal_to(self, over: Int, under: Int) -> Bool {
  @is_bounded() and @over * under == over * @under
}

spec fn Rates.are_those_of(self, agreement: Agreement) -> Bool {
  @power.is_equal_to(agreement.amount * 10_000, 10_000 - agreement.discount)
    and if agreement.ceiling is some(ceiling) {
      @part.is_equal_to(agreement.amount, ceiling.valuation) and @basis == ceiling.basis
    } else {
      @part.is_equal_to(0, 1)
    }
}

spec fn WholePriceRows.is_bounded(self) -> Bool {
  every k in 0..width {
    0 < @valuation[k] <= @most_valuation and 0 < @basis[k] <= @pre_money[k] <= @most_shares
  }
}

spec fn WholePriceRows.are_those_of(self, rounds: Rounds, today: Int, basis: Basis) -> Bool {
  every k in 0..width {
    @valuation[k] == rounds.valuation[k]
      and @pre_money[k] == rounds.prices(today, k).pre_money
      and @basis[k] == rounds.prices(today, k).basis(basis)
  }
}

// One clause pays for these shares and no more, and the other doesn't pay for them all.
spec fn is_clear_win(
  rates: Rates,
  prices: WholePriceRows,
  lane: Int,
  shares: Int,
  is_capped: Bool,
) -> Bool {
  require 0 <= lane < width

  cost = prices.valuation[lane] * rates.power.under
  by_discount = rates.power.over * prices.pre_money[lane] - shares * cost
  by_ceiling = rates.part.over * prices.basis[lane] - shares * rates.part.under
  shares >= 0
    and if is_capped {
      by_discount < 0 <= by_ceiling < rates.part.under
    } else {
      by_ceiling < 0 <= by_discount < cost
    }
}

proof fn quick_is_right(
  agreement: Agreement,
  rates: Rates,
  rounds: Rounds,
  today: TodaysShares,
  prices: WholePriceRows,
  shares: WholeRow,
  lanes: Lanes,
) {
  require rates.are_those_of(agreement), prices.are_those_of(rounds, today, rates.basis)
  require every k in 0..width {
    is_clear_win(rates, prices, k, shares[k], has_lane(lanes, k))
  }

  claim is_holding(agreement, rounds, today, shares, lanes)

  prove every k in 0..width {
    shares[k] == early_shares(agreement, rounds.prices(today, k))
      and has_lane(lanes, k) == uses_ceiling(agreement, rounds.prices(today, k))
  } by {
    a_clear_win_is_right(
      agreement,
      rates,
      rounds.prices(today, k),
      prices,
      k,
      shares[k],
      has_lane(lanes, k),
    )
  }
}

proof fn a_clear_win_is_right(
  agreement: Agreement,
  rates: Rates,
  plain: Prices,
  prices: WholePriceRows,
  lane: Int,
  shares: Int,
  is_capped: Bool,
) {
  require 0 <= lane < width, rates.are_those_of(agreement), plain.is_sound()
  require plain.valuation == prices.valuation[lane], plain.pre_money == prices.pre_money[lane]
  require plain.basis(rates.basis) == prices.basis[lane]
  require is_clear_win(rates, prices, lane, shares, is_capped)
  claim shares == early_shares(agreement, plain) and is_capped == uses_ceiling(agreement, plain)

  (amount, paid) = (agreement.amount, 10_000 - agreement.discount)
  lowest_terms_buy_the_same(
    rates.power,
    (amount * 10_000, paid),
    plain.pre_money,
    plain.valuation,
    shares,
  )
  lowest_terms_buy_the_same(
    rates.power,
    (amount * 10_000, paid),
    plain.pre_money,
    plain.valuation,
    shares + 1,
  )
  if agreement.ceiling is some(ceiling) {
    lowest_terms_buy_the_same(
      rates.part,
      (amount, ceiling.valuation),
      prices.basis[lane],
      1,
      shares,
    )
    model.the_cheaper_clause_buys_more(agreement, plain)
  }
}

proof fn lowest_terms_buy_the_same(
  rate: Rate,
  full: (Int, Int),
  shares: Int,
  cost: Int,
  least: Int,
) {
  require rate.is_equal_to(full.0, full.1), full.0 > 0, full.1 > 0, shares >= 0, cost > 0
  claim (least <= buys(full.0, shares, cost * full.1))
    == (least * cost * rate.under <= rate.over * shares)
}

spec fn products_fit(rates: Rates, prices: WholePriceRows, lane: Int, shares: Int) -> Bool {
  require 0 <= lane < width

  cost = prices.valuation[lane] * rates.power.under
  shares >= 0
    and 0 <= cost <= most_product
    and 0 <= shares * cost <= most_product
    and 0 <= shares * rates.part.under <= most_product
    and 0 <= rates.power.over * prices.pre_money[lane] <= most_product
    and 0 <= rates.part.over * prices.basis[lane] <= most_product
}

proof fn bounds_keep_products_small(rates: Rates, prices: WholePriceRows, lane: Int, shares: Int) {
  spec most_cost = max(prices.most_valuation * rates.power.under, rates.part.under)

  require 0 <= lane < width, prices.is_bounded(), rates.power.is_bounded(), rates.part.is_bounded()
  require prices.most_shares <= min(rates.power.most_factor, rates.part.most_factor)
  require most_cost <= most_product, 0 <= shares <= most_product / most_cost

  claim products_fit(rates, prices, lane, shares)
}
