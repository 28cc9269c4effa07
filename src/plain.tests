// The plain version: one scenario at a time, in big integers, counting down from too many shares.
// It calls none of the program's functions.
import big { Integer }
import ./terms { Company, LaterRound, Offer }

pub data Settled { early: List<Int>, top_up: Int, sold: Int, total: Int, by_ceiling: List<Bool> }
pub type Answer = settled(Settled) | impossible | wiped_out

data BigRatio { over: Integer, under: Integer }

fn ratio(over: Int, under: Int = 1) -> BigRatio {
  BigRatio { over: Integer.from_int(over), under: Integer.from_int(under) }
}

fn BigRatio.times(self, other: BigRatio) -> BigRatio {
  BigRatio { over: @over.mul(other.over), under: @under.mul(other.under) }
}

fn BigRatio.plus(self, other: BigRatio) -> BigRatio {
  BigRatio {
    over: @over.mul(other.under).add(other.over.mul(@under)),
    under: @under.mul(other.under),
  }
}

fn BigRatio.is_below(self, other: BigRatio) -> Bool {
  @over.mul(other.under).compare(other.over.mul(@under)) < 0
}

fn buy(amount: Int, price: BigRatio) -> i128 {
  shares = price.under.mul_int(amount).div_rounded(price.over, :floor) else panic("a price of 0")
  shares.to_i128() else panic("too many shares")
}

// Adds up everyone's part of the company as if today's holders had none of it.
fn leaves_room(company: Company, offer: Offer) -> Bool {
  post_money = offer.valuation + offer.raise
  pool = ratio(company.pool_target, 10_000)
  var taken = pool.plus(ratio(offer.raise, post_money))
  rest = ratio(1).plus(taken.times(ratio(-1)))
  for agreement in company.agreements {
    var part = ratio(agreement.amount, post_money).times(ratio(10_000, 10_000 - agreement.discount))
    if agreement.ceiling is some(ceiling) {
      spread_over = if ceiling.basis is :post_money { rest } else { pool }
      capped = ratio(agreement.amount, ceiling.valuation).times(spread_over)
      if part.is_below(capped) { part = capped }
    }

    taken = taken.plus(part)
  }

  taken.is_below(ratio(1))
}

pub fn solve(company: Company, offer: Offer) -> Answer {
  if not leaves_room(company, offer) { return :impossible }

  today = company.holders.sum(holder => holder.shares) + company.pool
  limit = today * 10_000
  var converted = limit, top_up = limit, sold = limit
  loop {
    total = today + converted + top_up + sold
    price = ratio(offer.valuation, total - sold)

    var owed = List<i128>(), by_ceiling = List<Bool>()
    for agreement in company.agreements {
      discounted = price.times(ratio(10_000 - agreement.discount, 10_000))
      var capped = discounted
      if agreement.ceiling is some(ceiling) {
        added = if ceiling.basis is :post_money { converted } else { top_up }
        capped = ratio(ceiling.valuation, today + added)
      }

      owed.push(max(buy(agreement.amount, discounted), buy(agreement.amount, capped)))
      by_ceiling.push(capped.is_below(discounted))
    }

    shortfall = max(i128(total) * company.pool_target / 10_000 - company.pool, 0)
    next = [owed.sum(), shortfall, buy(offer.raise, price)].map(shares => Int(min(shares, limit)))
    if next == [converted, top_up, sold] {
      if total > limit { return :wiped_out }
      early = owed.map(shares => Int(shares))
      return :settled(Settled { early, top_up, sold, total, by_ceiling })
    }

    (converted, top_up, sold) = (next[0], next[1], next[2])
  }
}

pub fn keeps_control(company: Company, answer: Settled) -> Bool {
  is_above(company, answer.early.sum() + answer.sold, company.control_above)
}

fn is_above(company: Company, new_votes: Int, threshold: Int) -> Bool {
  var team = 0, votes = new_votes
  for holder in company.holders {
    if holder.role is :team { team += holder.shares }
    if holder.role is not :nonvoting { votes += holder.shares }
  }

  votes > 0 and ratio(threshold, 10_000).is_below(ratio(team, votes))
}

// The company after one round of a scenario. The first round is number 0.
pub data Stage { pool: Int, sold: Int, total: Int, has_control: Bool }
pub type Story = settled(List<Stage>) | impossible(round: Int) | wiped_out(round: Int)

pub fn follow(company: Company, offer: Offer) -> Story {
  first = solve(company, offer)
  if first is :impossible { return :impossible(0) }
  for at, round in company.later {
    part = ratio(round.offer.raise, round.offer.valuation + round.offer.raise)
    if not part.plus(ratio(round.pool_target, 10_000)).is_below(ratio(1)) {
      return :impossible(at + 1)
    }
  }

  :settled(answer) = first else return :wiped_out(0)
  limit = (company.holders.sum(holder => holder.shares) + company.pool) * 10_000
  var pool = company.pool + answer.top_up, sold = answer.sold, total = answer.total
  var new_votes = answer.early.sum(), stages = List<Stage>()
  var threshold = company.control_above, has_control = true
  loop {
    new_votes += sold
    if not is_above(company, new_votes, threshold) { has_control = false }
    stages.push(Stage { pool, sold, total, has_control })
    round = company.later.get(stages.size - 1) else return :settled(stages)

    if round.control_above is some(own) { threshold = own }
    held = total - pool
    (pool, sold) = solve_later(round, held, pool, limit)
    total = held + pool + sold
    if total > limit { return :wiped_out(stages.size) }
  }
}

// Returns the verdict's name. It looks at every round, and not only the last.
pub fn verdict(story: Story) -> Str {
  match story {
    :impossible(_) => "impossible"
    :wiped_out(_) => "wiped_out"
    :settled(stages) if stages.all(stage => stage.has_control) => "in_control"
    :settled(stages) => if stages[0].has_control { "lost_later" } else { "control_lost" }
  }
}

// Returns the pool and the shares that are sold. `held` is every share outside the pool.
fn solve_later(round: LaterRound, held: Int, old_pool: Int, limit: Int) -> (Int, Int) {
  var top_up = limit, sold = limit
  loop {
    pre_money = held + old_pool + top_up
    shortfall = max(i128(pre_money + sold) * round.pool_target / 10_000 - old_pool, 0)
    bought = buy(round.offer.raise, ratio(round.offer.valuation, pre_money))
    next = (Int(min(shortfall, limit)), Int(min(bought, limit)))
    if next == (top_up, sold) { return (old_pool + top_up, sold) }
    (top_up, sold) = next
  }
}
