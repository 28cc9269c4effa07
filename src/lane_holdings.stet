// Each holding of a batch of rounds, in integers. This is to the CSV what `Ownership` is to a
// single table, and like that it checks the solver's floats.
part proofs/lane_holdings

import ./model { Issue, Prices, buys, early_shares, early_total, uses_ceiling }
import ./pricing { Counts, best_deal }
import ./rows { Lanes, Row, WholeRow, has_lane, lanes_where, larger, raised_ratio }
import ./rows { whole_part, width }
import ./terms { Agreement, Basis, Company, Dollars, TodaysShares, Offer, Shares, whole }

// A round in each lane. The solver's aren't trusted until they're checked.
pub data Rounds {
  valuation: [Dollars; width],
  raise: [Dollars; width],
  converted: [Shares; width],
  top_up: [Shares; width],
  sold: [Shares; width],
}

pub fn Rounds.copy_lane(edit self, to: Int, from: Int) {
  @valuation[to] = @valuation[from]
  @raise[to] = @raise[from]
  @converted[to] = @converted[from]
  @top_up[to] = @top_up[from]
  @sold[to] = @sold[from]
}

pub inline fn Rounds.offer(self, lane: Int) -> Offer {
  require 0 <= lane < width

  Offer { valuation: @valuation[lane], raise: @raise[lane] }
}

pub spec fn Rounds.issue(self, lane: Int) -> Issue {
  require 0 <= lane < width

  Issue { converted: @converted[lane], top_up: @top_up[lane], sold: @sold[lane] }
}

pub spec fn Rounds.is_like(self, other: Rounds, lane: Int) -> Bool {
  require 0 <= lane < width

  @offer(lane) == other.offer(lane)
    and @converted[lane] == other.converted[lane]
    and @top_up[lane] == other.top_up[lane]
    and @sold[lane] == other.sold[lane]
}

pub spec fn Rounds.prices(self, today: Int, lane: Int) -> Prices {
  require 0 <= lane < width

  model.prices(@valuation[lane], today, @converted[lane], @top_up[lane])
}

// What all of a company's batches have in common.
pub type Registrar { pub readonly company: Company, today: TodaysShares, rates: List<Rates> }
  claim @today == @company.today() and @rates.size == @company.agreements.size
  claim every at, rates in @rates { rates.are_those_of(@company.agreements[at]) }

pub fn Registrar.new(company: Company) -> Registrar {
  claim result.company == company

  rates = company.agreements.map(agreement => Rates(agreement))
  Registrar { company, today: company.count_today(), rates }
}

// Finds the shares of each early investor, and the lanes in which each agreement uses its ceiling.
// It panics unless the holdings come to the counts that the lanes settled on.
pub simd fn Registrar.find_holdings(
  self,
  rounds: Rounds,
  edit early: [WholeRow],
  edit by_ceiling: [Lanes],
) {
  require early.size == @company.agreements.size, by_ceiling.size == early.size
  spec agreements = @company.agreements
  claim every at, agreement in agreements {
    is_holding(agreement, rounds, @company.today(), early[at], by_ceiling[at])
  }

  claim every k in 0..width {
    rounds.converted[k] == early_total(agreements, rounds.prices(@company.today(), k))
      and are_others_right(@company, rounds, k)
  }

  prices = [WholePriceRows(rounds, @today, :post_money), WholePriceRows(rounds, @today, :pre_money)]
  var converted = [0; width]
  for at, rates in @rates {
    invariant every k in 0..width {
      converted[k] == early_total(agreements[..at], rounds.prices(@today, k))
    }

    if rates.quick_holding(prices[Int(rates.basis)], edit early[at]) is some(lanes) {
      proof quick_is_right(
        agreements[at],
        rates,
        rounds,
        @today,
        prices[Int(rates.basis)],
        early[at],
        lanes,
      )
      by_ceiling[at] = lanes
    } else {
      (early[at], by_ceiling[at]) = slow_holding(@company.agreements[at], rounds, @today)
    }

    converted = added(converted, early[at])
  }

  if lanes_where(k => converted[k] != rounds.converted[k]) != 0 or not @confirms_others(rounds) {
    panic("the share counts don't agree with their own prices")
  }
}

// In every lane, the investor has the plain version's shares and clause.
pub spec fn is_holding(
  agreement: Agreement,
  rounds: Rounds,
  today: Int,
  shares: WholeRow,
  by_ceiling: Lanes,
) -> Bool {
  every k in 0..width {
    shares[k] == early_shares(agreement, rounds.prices(today, k))
      and has_lane(by_ceiling, k) == uses_ceiling(agreement, rounds.prices(today, k))
  }
}

// The new investors and the pool have every whole share that they're owed, and no more.
pub spec fn are_others_right(company: Company, rounds: Rounds, lane: Int) -> Bool {
  require 0 <= lane < width

  pre_money = rounds.prices(company.today(), lane).pre_money
  target = buys(company.pool_target, pre_money + rounds.sold[lane], 10_000)
  rounds.sold[lane] == buys(rounds.raise[lane], pre_money, rounds.valuation[lane])
    and company.pool + rounds.top_up[lane] == max(target, company.pool)
}

fn Registrar.confirms_others(self, rounds: Rounds) -> Bool {
  claim result == every k in 0..width { are_others_right(@company, rounds, k) }

  for k in 0..width {
    if not @confirms_lane(rounds, k) { return false }
  }

  true
}

inline fn Registrar.confirms_lane(self, rounds: Rounds, k: Int) -> Bool {
  require 0 <= k < width
  claim result == are_others_right(@company, rounds, k)

  pre_money = @today + rounds.converted[k] + rounds.top_up[k]
  change = i128(rounds.raise[k]) * pre_money - i128(rounds.sold[k]) * rounds.valuation[k]
  shortfall = i128(pre_money + rounds.sold[k]) * @company.pool_target
    - i128(@company.pool + rounds.top_up[k]) * whole
  0 <= change < rounds.valuation[k]
    and shortfall < whole
    and (shortfall >= 0 or rounds.top_up[k] == 0)
}

inline fn added(a: WholeRow, b: WholeRow) -> WholeRow {
  claim every k in 0..width { result[k] == a[k] + b[k] }

  var sum = [0; width]
  for k in 0..width { sum[k] = a[k] + b[k] }
  sum
}

fn slow_holding(agreement: Agreement, rounds: Rounds, today: TodaysShares) -> (WholeRow, Lanes) {
  claim is_holding(agreement, rounds, today, result.0, result.1)

  var shares = [0; width], is_capped = [false; width]
  for k in 0..width {
    invariant every done in 0..k {
      shares[done] == early_shares(agreement, rounds.prices(today, done))
        and is_capped[done] == uses_ceiling(agreement, rounds.prices(today, done))
    }

    counts = Counts {
      today,
      converted: rounds.converted[k],
      top_up: rounds.top_up[k],
      sold: rounds.sold[k],
    }

    deal = best_deal(agreement, rounds.valuation[k], counts)
    shares[k] = Int(deal.price.shares_for(agreement.amount))
    is_capped[k] = deal.clause is :ceiling
  }

  (shares, lanes_where(k => is_capped[k]))
}

// An agreement's two clauses, as fractions in their lowest terms. The discount buys `power` times
// the pre-money shares over the valuation, and the ceiling buys `part` of its basis.
data Rates { power: Rate, part: Rate, basis: Basis }

fn Rates.new(agreement: Agreement) -> Rates {
  claim result.are_those_of(agreement)

  power = Rate(agreement.amount * whole, whole - agreement.discount)
  basis = agreement.basis()
  ceiling = agreement.ceiling else return Rates { power, part: Rate(0, 1), basis }
  Rates { power, part: Rate(agreement.amount, ceiling.valuation), basis }
}

// Vectors multiply to 64 bits, so a product has to stay within this.
const most_product = Int.max_value()

// `over` can be multiplied by up to `most_factor`.
data Rate { over: Size, under: Size, most_factor: Int, estimate: F64 }

fn Rate.new(over: Size, under: Size) -> Rate {
  require under > 0
  claim result.is_equal_to(over, under)

  common = over.gcd(under)
  Rate {
    over: over / common,
    under: under / common,
    most_factor: most_product / max(over / common, 1),
    estimate: raised_ratio(F64(over), F64(under)),
  }
}

// What sets the prices of the agreements that have one basis. The solver has its own, in floats.
data WholePriceRows {
  valuation: WholeRow,
  pre_money: WholeRow,
  basis: WholeRow,
  most_valuation: Int,
  most_shares: Int,
  rough_per_dollar: Row,
  rough_basis: Row,
}

inline fn WholePriceRows.new(rounds: Rounds, today: TodaysShares, basis: Basis) -> WholePriceRows {
  claim result.is_bounded() and result.are_those_of(rounds, today, basis)

  var valuation = [0; width], pre_money = [0; width], spread_over = [0; width]
  for k in 0..width {
    valuation[k] = rounds.valuation[k]
    pre_money[k] = today + rounds.converted[k] + rounds.top_up[k]
    spread_over[k] =
      today + (if basis is :post_money { rounds.converted[k] } else { rounds.top_up[k] })
  }

  var most_valuation = 0, most_shares = 0
  for k in 0..width {
    most_valuation = max(most_valuation, valuation[k])
    most_shares = max(most_shares, pre_money[k])
  }

  var rough_per_dollar = [0.0; width], rough_basis = [0.0; width]
  for k in 0..width {
    rough_per_dollar[k] = F64(pre_money[k]) / F64(valuation[k])
    rough_basis[k] = F64(spread_over[k])
  }

  WholePriceRows {
    valuation,
    pre_money,
    basis: spread_over,
    most_valuation,
    most_shares,
    rough_per_dollar,
    rough_basis,
  }
}

// Guesses each lane's shares in floats, and works out in integers what each clause leaves unspent.
// Returns the lanes that use the ceiling. It gives up if a guess is wrong, if both clauses buy the
// same shares, or if a product could overflow.
inline fn Rates.quick_holding(self, prices: WholePriceRows, edit shares: WholeRow) -> Lanes? {
  proved require prices.is_bounded(), @power.is_bounded(), @part.is_bounded()
  claim if result is some(lanes) {
    every k in 0..width { is_clear_win(self, prices, k, shares[k], has_lane(lanes, k)) }
  }

  Rates { power, part, .. } = self
  if prices.most_shares > min(power.most_factor, part.most_factor) { return none }
  most = most_product / max(prices.most_valuation * power.under, part.under)

  var guess = [0; width], winners = [0; width]
  for k in 0..width {
    by_discount = power.estimate * prices.rough_per_dollar[k]
    guess[k] = min(whole_part(larger(by_discount, part.estimate * prices.rough_basis[k])), most)
  }

  prove every k in 0..width { products_fit(self, prices, k, guess[k]) } by {
    bounds_keep_products_small(self, prices, k, guess[k])
  }

  for k in 0..width { winners[k] = @winner(prices, k, guess[k]) }

  shares = guess
  if lanes_where(k => winners[k] == no_winner) != 0 { return none }
  lanes_where(k => winners[k] == ceiling_wins)
}

// These are numbers so that they fill a lane.
const no_winner = 0
const discount_wins = 1
const ceiling_wins = 2

inline fn Rates.winner(self, prices: WholePriceRows, k: Int, shares: Int) -> Int {
  require 0 <= k < width
  claim if products_fit(self, prices, k, shares) and result != no_winner {
    is_clear_win(self, prices, k, shares, result == ceiling_wins)
  }

  cost = prices.valuation[k] *% Int(@power.under)
  by_discount = (Int(@power.over) *% prices.pre_money[k]) -% (shares *% cost)
  by_ceiling = (Int(@part.over) *% prices.basis[k]) -% (shares *% Int(@part.under))
  is_clear = (by_discount < cost) & (by_ceiling < @part.under) & ((by_discount ^ by_ceiling) < 0)
  if not is_clear { no_winner } else if by_discount < 0 { ceiling_wins } else { discount_wins }
}
