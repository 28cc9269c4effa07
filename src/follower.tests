import random
import ./plain { Stage, Story }
import ./samples {
  Scale, any_company_with_later_rounds, any_offer, only_ana, series_b, tidy, tidy_offer,
}
import ./solver { Solver }
import ./terms { BasisPoints, max_dollars, max_todays_shares, max_shares }

// Follows a scenario both ways.
fn checked(company: Company, offer: Offer) -> Story {
  (follower, first) = (Follower(company), Solver(company).solve([offer])[0])
  course = follower.follow(first)
  story: Story = match course {
    :impossible(round) => :impossible(round)
    :wiped_out(round) => :wiped_out(round)
    :settled(rounds) => :settled(List.filled_by(rounds.size, at => Stage {
      pool: company.pool + rounds[at].top_up,
      sold: rounds[at].sold,
      total: rounds[at].total(),
      has_control: at < (follower.find_loss(rounds) else rounds.size),
    }))
  }

  expect story == plain.follow(company, offer)
  expect follower.judge(course).name == plain.verdict(story)
  if first is :settled(counts) {
    expect follower.judge_issue(counts.issue()).name == plain.verdict(story)
  }

  story
}

fn later_round(raise: Int, valuation: Int, pool_target: Int = 0) -> LaterRound {
  LaterRound { name: "Later", offer: Offer { valuation, raise }, pool_target }
}

// The company has one holder, and its first round sells nothing.
fn checked_alone(shares: Int, later: List<LaterRound>) -> Story {
  company = Company { ..only_ana(shares), later }
  checked(company, Offer { valuation: max_dollars, raise: 1 })
}

test "a later round gets the counts that were worked by hand" {
  expect checked(Company { ..tidy, later: [series_b] }, tidy_offer) == :settled([
    Stage { pool: 2_500_000, sold: 2_500_000, total: 12_500_000, has_control: true },
    Stage { pool: 6_000_000, sold: 4_000_000, total: 20_000_000, has_control: false },
  ])
}

test "every round matches the plain version" (seed: u64, scale: Scale) {
  var rng = random.new(seed)
  company = any_company_with_later_rounds(edit rng, scale)
  for _ in 0..4 { _ = checked(company, any_offer(edit rng, scale)) }
}

test "a pool is left alone by a round that has no target, or a lower one" {
  round = LaterRound { ..series_b, pool_target: each(0, 1000) }
  expect checked(Company { ..tidy, later: [round] }, tidy_offer) is :settled([_, last])
    and last.pool == 2_500_000
}

test "the first impossible round is named, even after a wipeout" {
  (rescue, all_of_it) = (later_round(20_000, 1), later_round(30, 10, pool_target: 2500))
  expect checked_alone(1000, [rescue, all_of_it, all_of_it]) == :impossible(2)
  expect checked_alone(1000, [rescue, later_round(30, 10, pool_target: 2499)]) == :wiped_out(1)

  company = Company { ..tidy, later: [all_of_it] }
  expect checked(company, Offer { ..tidy_offer, valuation: 2_031_251 }) == :impossible(1)
  expect checked(company, Offer { ..tidy_offer, valuation: 2_031_250 }) == :impossible(0)
}

test "a wipeout is measured by the file's own shares, up to the largest total" {
  hundredfold = later_round(99_000, 1000)
  expect checked_alone(max_todays_shares, [hundredfold, hundredfold]) is :settled([_, _, last])
    and last.total == max_shares
  expect checked_alone(max_todays_shares, [hundredfold, later_round(99_001, 1000)]) == :wiped_out(2)
}

test "the most extreme rounds are wipeouts, and don't overflow" {
  round = each(
    later_round(max_dollars, 1),
    later_round(max_dollars - 1, max_dollars, pool_target: 5000),
    later_round(90_009_000, max_dollars, pool_target: 9999),
  )
  expect checked_alone(each(1, max_todays_shares), [round]) == :wiped_out(1)
}

test "a round that leaves a thousandth settles at the largest counts" {
  round = later_round(876_543, 124_457, pool_target: 1233)
  expect checked_alone(each(1, 7, 1009), [round]) is :settled(_)
}

// Takes each round's own threshold. Ana has 80% of the votes, and then 40%, 20% and 10%.
fn control_after_each_round(first: BasisPoints, later: [BasisPoints?]) -> List<Bool> {
  company = Company {
    ..only_ana(1000),
    control_above: first,
    later: later.map(control_above => LaterRound { ..later_round(100, 100), control_above }),
  }

  :settled(stages) = checked(company, Offer { valuation: 400, raise: 100 }) else return []
  stages.map(stage => stage.has_control)
}

test "a threshold lasts from its own round until another round sets one" {
  expect control_after_each_round(5000, [1500, none, none]) == [true, true, true, false]
  expect control_after_each_round(5000, [1500, none, 0]) == [true, true, true, true]
  expect control_after_each_round(0, [none, none, 5000]) == [true, true, true, false]
  expect control_after_each_round(0, [3000, none, none]) == [true, true, false, false]
}

test "a tie with a later round's threshold isn't control" {
  expect control_after_each_round(5000, [3999]) == [true, true]
  expect control_after_each_round(5000, [4000]) == [true, false]
}

test "a lower threshold doesn't win back control" {
  expect control_after_each_round(8000, [0, none, none]) == [false, false, false, false]
  expect control_after_each_round(5000, [none, 0, none]) == [true, false, false, false]
  expect control_after_each_round(0, [none, 9999, 0]) == [true, true, false, false]
}
