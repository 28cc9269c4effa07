import random
import ./ownership { keeps_control }
import ./plain { Stage, Story }
import ./samples { Scale, any_company_with_later_rounds, any_offer, series_b, tidy, tidy_offer }
import ./solver { Solver }
import ./terms { Holder, max_dollars, max_existing_shares, max_shares }

// Follows a scenario both ways.
fn checked(company: Company, offer: Offer) -> Story {
  story: Story = match Follower(company).follow(Solver(company).solve([offer])[0]) {
    :impossible(round) => :impossible(round)
    :wiped_out(round) => :wiped_out(round)
    :settled(rounds) => :settled(rounds.map(counts => Stage {
      pool: company.pool + counts.top_up,
      sold: counts.sold,
      total: counts.total(),
      has_control: keeps_control(company, counts),
    }))
  }

  expect story == plain.follow(company, offer)
  story
}

fn later_round(raise: Int, valuation: Int, pool_target: Int = 0) -> LaterRound {
  LaterRound { name: "Later", offer: Offer { valuation, raise }, pool_target }
}

// The company has one holder, and its first round sells nothing.
fn checked_alone(shares: Int, later: List<LaterRound>) -> Story {
  company = Company { holders: [Holder { name: "Ana", role: :team, shares }], later }
  checked(company, Offer { valuation: max_dollars, raise: 1 })
}

test "the later round that was worked by hand" {
  expect checked(Company { ..tidy, later: [series_b] }, tidy_offer) == :settled([
    Stage { pool: 2_500_000, sold: 2_500_000, total: 12_500_000, has_control: true },
    Stage { pool: 6_000_000, sold: 4_000_000, total: 20_000_000, has_control: false },
  ])
}

test "every round matches the plain version" (seed: u64, scale: Scale) {
  var rng = random.new(seed)
  company = any_company_with_later_rounds(edit rng, scale)
  for _ in 0..4 { _ = checked(company, any_offer(edit rng, scale)) }
}

test "a pool is left alone by a round that has no target, or a lower one" {
  round = LaterRound { ..series_b, pool_target: each(0, 1000) }
  expect checked(Company { ..tidy, later: [round] }, tidy_offer) is :settled([_, last])
    and last.pool == 2_500_000
}

test "the first impossible round is named, even after a wipeout" {
  (rescue, all_of_it) = (later_round(20_000, 1), later_round(30, 10, pool_target: 2500))
  expect checked_alone(1000, [rescue, all_of_it, all_of_it]) == :impossible(2)
  expect checked_alone(1000, [rescue, later_round(30, 10, pool_target: 2499)]) == :wiped_out(1)

  company = Company { ..tidy, later: [all_of_it] }
  expect checked(company, Offer { ..tidy_offer, valuation: 2_031_251 }) == :impossible(1)
  expect checked(company, Offer { ..tidy_offer, valuation: 2_031_250 }) == :impossible(0)
}

test "a wipeout is measured by the file's own shares, up to the largest total" {
  hundredfold = later_round(99_000, 1000)
  expect checked_alone(max_existing_shares, [hundredfold, hundredfold]) is :settled([_, _, last])
    and last.total == max_shares
  expect checked_alone(max_existing_shares, [hundredfold, later_round(99_001, 1000)])
    == :wiped_out(2)
}

test "the most extreme rounds are wipeouts, and don't overflow" {
  round = each(
    later_round(max_dollars, 1),
    later_round(max_dollars - 1, max_dollars, pool_target: 5000),
    later_round(90_009_000, max_dollars, pool_target: 9999),
  )
  expect checked_alone(each(1, max_existing_shares), [round]) == :wiped_out(1)
}

test "a round that leaves a thousandth settles at the largest counts" {
  round = later_round(876_543, 124_457, pool_target: 1233)
  expect checked_alone(each(1, 7, 1009), [round]) is :settled(_)
}
