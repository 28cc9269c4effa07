import random { Rng }
import ./grid { Range }
import ./plain
import ./samples { Scale, any_company, any_offer, tidy }
import ./terms { Holder, max_dollars }

test "a sweep of more than one block counts what the plain version does" {
  grid = Grid {
    valuations: Range { low: 31_251, high: 16_000_000, step: 500_000 },
    raises: Range { low: 250_000, high: 8_000_000, step: 250_000 },
  }

  var expected = [i128(0); 4]
  for raise in grid.raises.values() {
    for valuation in grid.valuations.values() {
      verdict: Verdict = match plain.solve(tidy, Offer { valuation, raise }) {
        :settled(answer) if 5_000_000 > 600_000 + answer.early.sum() + answer.sold => :in_control
        :settled(_) => :control_lost
        :wiped_out => :wiped_out
        :impossible => :impossible
      }

      expected[Int(verdict)] += 1
    }
  }

  expect grid.count() > block_size and expected.all(count => count > 0)
  expect tally(Solver(tidy), grid) == expected
}

fn any_range(edit rng: Rng, one: Int, other: Int) -> Range {
  step = 1 + (one - other).abs() / (1 + rng.below(20))
  Range { low: min(one, other), high: max(one, other), step }
}

fn expect_full_count(company: Company, grid: Grid) {
  solver = Solver(company)
  var expected = [i128(0); 4]
  for raise in grid.raises.values() {
    offers = grid.valuations.values().map(valuation => Offer { valuation, raise })
    for outcome in solver.solve(offers) { expected[Int(judge(company, outcome))] += 1 }
  }

  expect tally(solver, grid) == expected
}

test "following the borders counts what settling every scenario does" (seed: u64, scale: Scale) {
  set_time_limit(120s)
  var rng = random.new(seed)
  (one, other) = (any_offer(edit rng, scale), any_offer(edit rng, scale))
  expect_full_count(any_company(edit rng, scale), Grid {
    valuations: any_range(edit rng, one.valuation, other.valuation),
    raises: any_range(edit rng, one.raise, other.raise),
  })
}

test "that holds dollar by dollar, where rounding decides control" {
  expect_full_count(tidy, Grid {
    valuations: Range { low: 9_002_030, high: 9_002_090, step: 1 },
    raises: Range { low: 2_499_990, high: 2_500_010, step: 1 },
  })
}

test "the largest grids are counted without overflow" {
  // Ana's one share is a majority until the raise reaches the valuation, and buys another.
  company = Company { holders: [Holder { name: "Ana", role: :team, shares: 1 }] }
  grid = Grid {
    valuations: Range { low: max_dollars / 2, high: max_dollars, step: 1 },
    raises: Range { low: 1, high: max_dollars / 2 + 1, step: 1 },
  }

  expect tally(Solver(company), grid) == [grid.count() - 3, 3, 0, 0]
}
