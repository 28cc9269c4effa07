// Bounds a round's answer in integers, by asking what would happen if it ended at a given total.
//
// The total decides the pool's shares and the new investors'. If what's left is more than the early
// investors are owed, the answer is below those counts, and if it's less, the answer is above them.
part of auditor

// A bound from above cuts each share into this many parts. It needs a few of those to spare, and
// near a wipeout every spare share costs thousands of passes to count down, or far more.
const parts = 1024

// Returns counts with about this total, if it can show that the answer isn't above them.
pub fn Auditor.above_answer(self, offer: Offer, total: Shares) -> Issue? {
  claim if result is some(most) {
    is_possible(@company, offer) and answer(@company, offer).is_within(most)
  }

  (today, all_parts) = (@today * parts, total * parts)
  top_up = max(part_of(all_parts, @company.pool_target, whole) + 1 - @company.pool * parts, 0)
  sold = part_of(all_parts, offer.raise, offer.valuation + offer.raise) + 1
  pre_money = all_parts - sold
  converted = pre_money - today - top_up
  count = @company.agreements.size
  if converted <= count { return none }

  value = offer.valuation * micros_per_dollar
  post_worth = part_of(value, today + converted, pre_money) + 1
  pre_worth = part_of(value, today + top_up, pre_money) + 1
  worth = try @most_worth(post_worth, pre_worth)
  if (i128(worth) + count) * pre_money >= i128(converted - count) * value { return none }

  spec split = Split { parts, converted, top_up, sold }
  proof worth_covers_shares(@company, offer, split, micro_prices(post_worth, pre_worth), worth)
  proof a_split_bounds_the_answer(@company, offer, split)
  Issue { converted: converted / parts, top_up: top_up / parts, sold: sold / parts }
}

// Returns counts with about this total, if it can show that the answer isn't below them.
pub fn Auditor.below_answer(self, offer: Offer, total: Size) -> Issue? {
  require total <= @limit + 1
  claim if result is some(least) { least.is_within(answer(@company, offer)) }

  top_up = max(part_of(total, @company.pool_target, whole) - @company.pool, 0)
  left = total - part_of(total, offer.raise, offer.valuation + offer.raise)
  converted = max(left - @today - top_up, 0)
  pre_money = @today + converted + top_up
  issue = Issue { converted, top_up, sold: total - left }

  if converted > 0 {
    value = offer.valuation * micros_per_dollar
    post_worth = part_of(value, @today + converted, pre_money)
    pre_worth = part_of(value, @today + top_up, pre_money)
    worth = try @least_worth(post_worth, pre_worth)
    if i128(worth) * pre_money < i128(converted + @company.agreements.size) * value { return none }
    proof worth_owes_shares(@company, offer, issue, micro_prices(post_worth, pre_worth), worth)
  }

  proof the_rest_is_owed(@company, offer, issue, total)
  proof model.answer_is_largest(@company, offer, issue)
  issue
}

inline fn Auditor.least_worth(self, post_basis: Micros, pre_basis: Micros) -> Int? {
  claim if result is some(least) {
    least <= early_total(@company.agreements, micro_prices(post_basis, pre_basis))
  }

  bounds = try @stakes.bounds(post_basis, pre_basis)
  proof stakes.bounds_hold(@stakes, @company.agreements, bounds, post_basis, pre_basis)
  bounds.least
}

inline fn Auditor.most_worth(self, post_basis: Micros, pre_basis: Micros) -> Int? {
  claim if result is some(most) {
    early_total(@company.agreements, micro_prices(post_basis, pre_basis)) <= most
  }

  bounds = try @stakes.bounds(post_basis, pre_basis)
  proof stakes.bounds_hold(@stakes, @company.agreements, bounds, post_basis, pre_basis)
  bounds.most
}

// Returns `amount * over / under`, rounded down.
inline fn part_of(amount: Int, over: Int, under: Int) -> Int {
  require amount >= 0, 0 <= over <= under, under > 0
  claim 0 <= result <= amount and result * under <= amount * over < (result + 1) * under
  claim if over < under and amount > 0 { result < amount }

  Int(buys(amount, over, under))
}
