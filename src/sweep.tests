import random
import ./grid { Range }
import ./plain
import ./samples { Scale, any_company, any_grid, tidy }
import ./terms { Holder, max_dollars }

test "a sweep of more than one batch counts what the plain version does" {
  grid = Grid {
    valuations: Range { low: 31_251, high: 16_000_000, step: 500_000 },
    raises: Range { low: 250_000, high: 8_000_000, step: 250_000 },
  }

  var expected = [i128(0); 4]
  for raise in grid.raises.values() {
    for valuation in grid.valuations.values() {
      verdict: Verdict = match plain.solve(tidy, Offer { valuation, raise }) {
        :settled(answer) if 5_000_000 > 600_000 + answer.early.sum() + answer.sold => :in_control
        :settled(_) => :control_lost
        :wiped_out => :wiped_out
        :impossible => :impossible
      }

      expected[Int(verdict)] += 1
    }
  }

  expect grid.count() > width and expected.all(count => count > 0)
  expect tally(Solver(tidy), grid) == expected
}

fn expect_full_count(company: Company, grid: Grid) {
  solver = Solver(company)
  var expected = [i128(0); 4]
  for raise in grid.raises.values() {
    offers = grid.valuations.values().map(valuation => Offer { valuation, raise })
    for outcome in solver.solve(offers) { expected[Int(judge(company, outcome))] += 1 }
  }

  expect tally(solver, grid) == expected
}

test "following the borders counts what settling every scenario does" (seed: u64, scale: Scale) {
  set_time_limit(120s)
  var rng = random.new(seed)
  expect_full_count(any_company(edit rng, scale), any_grid(edit rng, scale))
}

test "that holds dollar by dollar, where rounding decides control" {
  expect_full_count(tidy, Grid {
    valuations: Range { low: 9_002_030, high: 9_002_090, step: 1 },
    raises: Range { low: 2_499_990, high: 2_500_010, step: 1 },
  })
}

test "and for a grid that the cores share" {
  expect_full_count(tidy, Grid {
    valuations: Range { low: 2_000_000, high: 14_000_000, step: 4_000_000 },
    raises: Range { low: 5000, high: 5000 * (3 * band_rows + 1), step: 5000 },
  })
}

test "the largest grids are counted without overflow" {
  // Ana's one share is a majority until the raise reaches the valuation, and buys another.
  company = Company { holders: [Holder { name: "Ana", role: :team, shares: 1 }] }
  grid = Grid {
    valuations: Range { low: max_dollars / 2, high: max_dollars, step: 1 },
    raises: Range { low: 1, high: max_dollars / 2 + 1, step: 1 },
  }

  expect tally(Solver(company), grid) == [grid.count() - 3, 3, 0, 0]
}

test "a border that's one scenario out fails its check" {
  // Ana keeps control once the valuation is above the raise, which is from the sixth column.
  company = Company { holders: [Holder { name: "Ana", role: :team, shares: 1000 }] }
  grid = Grid {
    valuations: Range { low: 96, high: 105, step: 1 },
    raises: Range { low: 100, high: 100, step: 1 },
  }

  column = each(0..=10)
  patch = Patch(:in_control, Span(0, 1), Span(0, 10))
  expect patch.is_crossing(Auditor(company), grid, 0, column) == (column == 5)
}
