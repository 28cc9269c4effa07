import random
import sim
import tasks
import ./plain
import ./samples { Scale, any_company, any_offer, tidy, tidy_counts, tidy_offer }
import ./solver { Solver }

test "a round has the holdings that were worked by hand" {
  expect Ownership(tidy, tidy_offer, tidy_counts).holdings()
    == [5_000_000, 600_000, 400_000, 500_000, 1_000_000, 2_500_000, 2_500_000]
  expect holding_names(tidy)
    == ["Ana", "Uncle", "Options", "Angel", "Fund", "Employee pool", "New investors"]
}

test "counts that are one share out never become a table" {
  counts = each(
    Counts { ..tidy_counts, converted: 1_500_001 },
    Counts { ..tidy_counts, top_up: 2_000_001 },
    Counts { ..tidy_counts, sold: 2_500_001 },
  )
  sim.allow_panics(1)
  expect tasks.isolated(() => Ownership(tidy, tidy_offer, counts).total) fails _
}

test "a later round that starts from other holdings, or shrinks the pool, never becomes a table" {
  right = Counts { today: 6_500_000, converted: 4_000_000, top_up: 5_500_000, sold: 4_000_000 }
  expect after_later_round(right)[5..] == [6_000_000, 2_500_000, 4_000_000]

  wrong = each(
    Counts { ..right, converted: 3_999_999 },
    Counts { ..right, converted: 4_000_001 },
    Counts { ..right, top_up: 1_999_999 },
  )
  sim.allow_panics(1)
  expect tasks.isolated(() => after_later_round(wrong)) fails _
}

fn after_later_round(counts: Counts) -> List<Shares> {
  var owned = Ownership(tidy, tidy_offer, tidy_counts)
  owned.add_round(tidy, counts)
  owned.holdings()
}

test "each holding and clause matches the plain version's" (seed: u64, scale: Scale) {
  var rng = random.new(seed)
  company = any_company(edit rng, scale)
  offer = any_offer(edit rng, scale)
  :settled(counts) = Solver(company).solve([offer])[0] else return
  ownership = Ownership(company, offer, counts)
  expect plain.solve(company, offer) == :settled(plain.Settled {
    early: ownership.early.map(shares => Int(shares)),
    top_up: ownership.pool - company.pool,
    sold: ownership.sold,
    total: ownership.holdings().sum(),
    by_ceiling: ownership.deals.map(deal => deal.clause is :ceiling),
  })
}

test "the pool and nonvoting shares have no votes" {
  expect Votes(tidy, tidy_counts) == Votes { team: 5_000_000, others: 4_600_000 }
}

test "a tie isn't control" {
  expect has_enough_votes(tidy, Counts { ..tidy_counts, sold: 2_899_999 }, 5000)
  expect not has_enough_votes(tidy, Counts { ..tidy_counts, sold: 2_900_000 }, 5000)
}

test "a founder can ask for more than half" {
  expect has_enough_votes(tidy, tidy_counts, 5208)
  expect not has_enough_votes(tidy, tidy_counts, 5209)
}
