// Solves many scenarios side by side, one in each SIMD lane.
//
// More shares mean a lower price, and a lower price means more shares. So a lane that starts with
// too many, and keeps working out what everyone is owed, comes down to the largest counts that
// agree with their own prices, and then stops changing.
part batches, early_stop, head_start, price_lines, settling

import ./auditor { Auditor }
import ./conversion { Early, PriceRows, add_shares }
import ./endings { Outcome, is_plain }
import ./ladder { Ladder }
import ./lane_holdings { Rounds }
import ./pricing { Counts }
import ./rows { Lanes, Row, all_lanes, each_lane, floor_quotient, has_lane, highest, lanes_where }
import ./rows { larger, raised_ratio, smaller, whole_part, width }
import ./terms { Basis, Company, Dollars, Offer, Shares }
import ./terms { max_dollars, max_growth, max_shares, whole }

// Rounding takes less than a share from the pool, and less than another by way of the shares sold.
pub const most_pool_loss = 2.0

// The agreements whose ceilings have one basis.
data Group { earlies: List<Early>, ladder: Ladder }

fn Group.new(all: [Early], basis: Basis) -> Group {
  earlies = all.filter(early => early.basis == basis)
  Group { ladder: Ladder(earlies.map(early => early.stake)), earlies }
}

// What all of a company's scenarios have in common.
pub type Solver {
  pub readonly company: Company,
  pub readonly auditor: Auditor,
  today: F64,
  limit: F64,  // A larger total wipes out today's holders.
  pool: F64,
  pool_points: F64,
  pool_part: F64,
  other_part: F64,  // All but the pool's part.
  earlies: List<Early>,
  post_money: Group,
  pre_money: Group,
}
  claim @auditor.company == @company

pub fn Solver.new(take company: Company) -> Solver {
  claim result.company == company

  earlies = company.agreements.map(agreement => Early(agreement))
  Solver {
    auditor: Auditor(company),
    today: F64(company.count_today()),
    limit: F64(company.count_today() * max_growth),
    pool: F64(company.pool),
    pool_points: F64(company.pool_target),
    pool_part: raised_ratio(F64(company.pool_target), F64(whole)),
    other_part: F64(whole - company.pool_target) / F64(whole),
    post_money: Group(earlies, :post_money),
    pre_money: Group(earlies, :pre_money),
    earlies,
    company,
  }
}

// A generous bound on the relative error of a float sum with one term for each agreement.
fn Solver.rounding_error(self) -> F64 { F64(@company.agreements.size + 16) * F64.epsilon() }

pub type OfferRows { pub readonly valuation: Row, pub readonly raise: Row, reciprocal: Row }

pub inline fn OfferRows.of(valuation: Row, raise: Row) -> OfferRows {
  var reciprocal = [0.0; width]
  for k in 0..width { reciprocal[k] = raised_ratio(1.0, valuation[k]) }
  OfferRows { valuation, raise, reciprocal }
}

// Spare lanes repeat the last offer.
simd fn OfferRows.new(offers: [Offer]) -> OfferRows {
  require 1 <= offers.size <= width

  var valuation = [0.0; width], raise = [0.0; width]
  for k in 0..width {
    offer = offers[min(k, offers.size - 1)]
    valuation[k] = F64(offer.valuation)
    raise[k] = F64(offer.raise)
  }

  OfferRows.of(valuation, raise)
}

inline fn OfferRows.copy_lane(edit self, to: Int, source: OfferRows, from: Int) {
  @valuation[to] = source.valuation[from]
  @raise[to] = source.raise[from]
  @reciprocal[to] = source.reciprocal[from]
}

inline fn OfferRows.shares_sold(self, pre_money: F64, lane: Int) -> F64 {
  estimate = @raise[lane] * @reciprocal[lane] * pre_money
  floor_quotient(@raise[lane], pre_money, @valuation[lane], estimate)
}

fn OfferRows.offer(self, lane: Int) -> Offer {
  Offer { valuation: to_whole(@valuation[lane]), raise: to_whole(@raise[lane]) }
}

pub data CountRows { converted: Row, top_up: Row, sold: Row }

pub inline fn CountRows.all(row: Row) -> CountRows {
  CountRows { converted: row, top_up: row, sold: row }
}

pub fn CountRows.set(edit self, lane: Int, counts: Counts) {
  @converted[lane] = F64(counts.converted)
  @top_up[lane] = F64(counts.top_up)
  @sold[lane] = F64(counts.sold)
}

pub fn CountRows.clear(edit self, lane: Int) {
  (@converted[lane], @top_up[lane], @sold[lane]) = (0.0, 0.0, 0.0)
}

inline fn CountRows.copy_lane(edit self, to: Int, source: CountRows, from: Int) {
  @converted[to] = source.converted[from]
  @top_up[to] = source.top_up[from]
  @sold[to] = source.sold[from]
}

simd fn CountRows.lower_to(edit self, most: CountRows) {
  for k in 0..width {
    @converted[k] = smaller(@converted[k], most.converted[k])
    @top_up[k] = smaller(@top_up[k], most.top_up[k])
    @sold[k] = smaller(@sold[k], most.sold[k])
  }
}

pub fn Solver.solve(self, offers: [Offer]) -> List<Outcome> {
  // Each outcome is the plain version's, to the share, or else this panics.
  claim result.size == offers.size
  claim every at, offer in offers { is_plain(@company, offer, result[at]) }

  var outcomes = List<Outcome>()
  for batch in offers.chunks(width) {
    outcomes.append(@solve_from(batch, CountRows.all([@limit; width])))
  }

  if outcomes.size != offers.size { panic("an offer has no outcome") }
  for at, offer in offers {
    if not @auditor.confirms(offer, outcomes[at]) { panic("a round's outcome failed its check") }
  }

  outcomes
}

// Solves one batch, for a caller who knows counts that each lane's answer can't be above. Nothing
// checks these outcomes.
pub fn Solver.solve_from(self, batch: [Offer], at_most: CountRows) -> List<Outcome> {
  offers = OfferRows(batch)
  limits = @limits(offers)
  var counts = @head_start(offers, limits)
  counts.lower_to(at_most)
  for spare in batch.size..width { counts.clear(spare) }  // The rest may then fit in one vector.
  @settle(offers, edit counts)
  List.filled_by(batch.size, k => @outcome(limits, counts, k))
}

// The most that any of a lane's counts may be. It's 0 if the terms are impossible, and since counts
// only fall, such a lane doesn't hold up the others.
//
// This weighs the early investors' stakes against the room that the pool and the new investors
// leave for them, in the units of `Offer.room`. The room is exact unless it's negative.
simd fn Solver.limits(self, offers: OfferRows) -> Row {
  var pool = [0.0; width], room = [0.0; width]
  var pool_worth = [0.0; width], room_worth = [0.0; width]
  for k in 0..width {
    pool[k] = (offers.valuation[k] + offers.raise[k]) * @pool_points
    room[k] = offers.valuation[k] * F64(whole) - pool[k]
    pool_worth[k] = pool[k] * (1.0 / F64(whole))
    room_worth[k] = room[k] * (1.0 / F64(whole))
  }

  post = @post_money.ladder.total_at(room_worth)
  pre = @pre_money.ladder.total_at(pool_worth)
  (limit, error) = (@limit, @rounding_error())
  var stakes = [0.0; width], limits = [0.0; width]
  for k in 0..width {
    stakes[k] = (post.buying_power[k] + pre.buying_power[k]) * F64(whole)
      + post.ceiling_part[k] * room[k]
      + pre.ceiling_part[k] * pool[k]
    limits[k] = if stakes[k] > room[k] { 0.0 } else { limit }
  }

  close = lanes_where(k => (stakes[k] - room[k]).abs() <= stakes[k] * error)
  if close == 0 { limits } else { @exact_limits(offers, close, limits) }
}

// The auditor decides the lanes that are too close for floats to call.
fn Solver.exact_limits(self, offers: OfferRows, close: Lanes, take limits: Row) -> Row {
  for k in 0..width {
    if not has_lane(close, k) { continue }
    limits[k] = if k > 0 and offers.offer(k) == offers.offer(k - 1) {
      limits[k - 1]
    } else if @auditor.is_impossible(offers.offer(k)) {
      0.0
    } else {
      @limit
    }
  }

  limits
}

inline fn Solver.outcome(self, limits: Row, counts: CountRows, lane: Int) -> Outcome {
  if limits[lane] == 0.0 { return :impossible }

  (converted, top_up, sold) = (counts.converted[lane], counts.top_up[lane], counts.sold[lane])
  if @today + converted + top_up + sold > @limit { return :wiped_out }

  :settled(Counts {
    today: to_whole(@today),
    converted: to_whole(converted),
    top_up: to_whole(top_up),
    sold: to_whole(sold),
  })
}

fn to_whole(number: F64) -> Int { number.to_int() else panic("a lane never exceeds its limit") }
