// Solves many scenarios side by side, one in each SIMD lane.
//
// More shares mean a lower price, and a lower price means more shares. So a lane that starts with
// too many, and keeps working out what everyone is owed, comes down to the largest counts that
// agree with their own prices, and then stops changing.
part head_start

import ./pricing { Counts }
import ./promises
import ./rows { Row, floor_quotient, larger, smaller, width }
import ./terms { Agreement, Company, Offer, max_growth, whole }

pub type Outcome = settled(Counts) | impossible | wiped_out

// An agreement, in the form that the lanes use.
data Early {
  amount: F64,
  scaled_amount: F64,  // The amount times `whole`.
  paid_points: F64,    // The basis points of the round's price that are left after the discount.
  buying_power: F64,   // The dollars that would buy as much without the discount.
  ceiling: F64,        // This and its part are 0 if there's no ceiling, and then it buys nothing.
  ceiling_part: F64,   // The amount over the ceiling.
  is_pre_money: Bool,
}

fn Early.new(agreement: Agreement) -> Early {
  amount = F64(agreement.amount)
  scaled_amount = F64(agreement.amount * whole)
  paid_points = F64(whole - agreement.discount)
  ceiling = if agreement.ceiling is some(given) { F64(given.valuation) } else { 0.0 }
  Early {
    amount,
    scaled_amount,
    paid_points,
    buying_power: scaled_amount / paid_points,
    ceiling,
    ceiling_part: if ceiling > 0.0 { amount / ceiling } else { 0.0 },
    is_pre_money: agreement.ceiling?.basis == :pre_money,
  }
}

// What all the lanes have in common.
data Common {
  existing: F64,
  limit: F64,  // A larger total wipes out today's holders.
  pool: F64,
  pool_points: F64,
  pool_part: F64,
  earlies: List<Early>,
}

fn Common.new(company: Company) -> Common {
  Common {
    existing: F64(company.existing_shares()),
    limit: F64(company.existing_shares() * max_growth),
    pool: F64(company.pool),
    pool_points: F64(company.pool_target),
    pool_part: F64(company.pool_target) / F64(whole),
    earlies: company.agreements.map(agreement => Early(agreement)),
  }
}

// A generous bound on the relative error of a float sum with one term for each agreement.
fn Common.rounding_error(self) -> F64 { F64(@earlies.size + 16) * F64.epsilon() }

data OfferRows { valuation: Row, raise: Row, reciprocal: Row }

// Spare lanes repeat the last offer.
inline fn OfferRows.new(offers: [Offer]) -> OfferRows {
  require 1 <= offers.size <= width

  var valuation = [0.0; width], raise = [0.0; width], reciprocal = [0.0; width]
  for k in 0..width {
    offer = offers[min(k, offers.size - 1)]
    valuation[k] = F64(offer.valuation)
    raise[k] = F64(offer.raise)
  }

  for k in 0..width { reciprocal[k] = 1.0 / valuation[k] }
  OfferRows { valuation, raise, reciprocal }
}

data CountRows { converted: Row, top_up: Row, sold: Row }

pub fn solve(company: Company, offers: [Offer]) -> List<Outcome> {
  common = Common(company)
  existing = company.existing_shares()
  var outcomes = List<Outcome>()
  outcomes.reserve(offers.size)
  for batch in offers.chunks(width) {
    offer_rows = OfferRows(batch)
    is_impossible = find_impossible(company, common, batch, offer_rows)

    // Counts only fall, so an impossible lane that starts at 0 doesn't hold up the others.
    var limits = [0.0; width]
    for k in 0..width {
      limits[k] = if is_impossible[k] { 0.0 } else { common.limit }
    }

    var counts = head_start(common, offer_rows, limits)
    settle(common, offer_rows, edit counts)

    for k in 0..batch.size {
      outcomes.push(if is_impossible[k] { :impossible } else { counts.outcome(k, existing) })
    }
  }

  outcomes
}

// Floats decide nearly every lane, and exact fractions decide those that are too close to call.
fn find_impossible(
  company: Company,
  common: Common,
  batch: [Offer],
  offers: OfferRows,
) -> [Bool; width] {
  (stakes, room) = weigh_promises(common, offers)
  var is_impossible = [false; width]
  for k, offer in batch {
    is_close = (stakes[k] - room[k]).abs() <= stakes[k] * common.rounding_error()
    is_impossible[k] = if is_close {
      promises.is_impossible(company, offer)
    } else {
      stakes[k] > room[k]
    }
  }

  is_impossible
}

// Returns what the early investors' stakes are worth, and what the pool and the new investors leave
// for them, in the units of `promises.promised`. The room is exact unless it's negative.
simd fn weigh_promises(common: Common, offers: OfferRows) -> (Row, Row) {
  var pool = [0.0; width], room = [0.0; width], stakes = [0.0; width]
  for k in 0..width {
    pool[k] = (offers.valuation[k] + offers.raise[k]) * common.pool_points
    room[k] = offers.valuation[k] * F64(whole) - pool[k]
  }

  for early in common.earlies {
    basis = if early.is_pre_money { pool } else { room }
    for k in 0..width {
      stakes[k] += larger(early.buying_power * F64(whole), early.ceiling_part * basis[k])
    }
  }

  (stakes, room)
}

// Lowers each count to what's owed, until no lane changes.
simd fn settle(common: Common, offers: OfferRows, edit counts: CountRows) {
  var converted = counts.converted, top_up = counts.top_up, sold = counts.sold
  loop {
    owed = owed_to_earlies(common, offers, converted, top_up)
    var changes = 0
    for k in 0..width {
      next_converted = smaller(converted[k], owed[k])
      pre_money = common.existing + next_converted + top_up[k]
      estimate = offers.raise[k] * (pre_money * offers.reciprocal[k])
      bought = floor_quotient(offers.raise[k], pre_money, offers.valuation[k], estimate)
      sold[k] = smaller(sold[k], bought)

      total = pre_money + sold[k]
      target = floor_quotient(common.pool_points, total, F64(whole), common.pool_part * total)
      next_top_up = smaller(top_up[k], larger(target - common.pool, 0.0))

      changes |= Int(next_converted + next_top_up < converted[k] + top_up[k])
      converted[k] = next_converted
      top_up[k] = next_top_up
    }

    if changes == 0 { break }
  }

  counts = CountRows { converted, top_up, sold }
}

inline fn owed_to_earlies(common: Common, offers: OfferRows, converted: Row, top_up: Row) -> Row {
  var pre_money = [0.0; width], per_dollar = [0.0; width], owed = [0.0; width]
  for k in 0..width {
    pre_money[k] = common.existing + converted[k] + top_up[k]
    per_dollar[k] = pre_money[k] * offers.reciprocal[k]
  }

  for early in common.earlies {
    added = if early.is_pre_money { top_up } else { converted }
    for k in 0..width {
      cost = offers.valuation[k] * early.paid_points
      estimate = early.buying_power * per_dollar[k]
      by_discount = floor_quotient(early.scaled_amount, pre_money[k], cost, estimate)

      basis = common.existing + added[k]
      by_ceiling = floor_quotient(early.amount, basis, early.ceiling, early.ceiling_part * basis)
      owed[k] += larger(by_discount, by_ceiling)
    }
  }

  owed
}

fn CountRows.outcome(self, lane: Int, existing: Int) -> Outcome {
  converted = to_shares(@converted[lane])
  top_up = to_shares(@top_up[lane])
  sold = to_shares(@sold[lane])
  if existing + converted + top_up + sold > existing * max_growth { return :wiped_out }

  :settled(Counts { existing, converted, top_up, sold })
}

fn to_shares(count: F64) -> Int { count.to_int() else panic("a count never exceeds its limit") }
