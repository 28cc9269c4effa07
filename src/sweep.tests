import random
import ./follower { Follower }
import ./grid { Range }
import ./plain
import ./samples {
  Scale, any_company, any_company_with_later_rounds, any_grid, any_offer, only_ana, series_b, tidy,
}
import ./terms { LaterRound, max_dollars }

test "a sweep of more than one batch counts what the plain version does" {
  grid = Grid {
    valuations: Range { low: 31_251, high: 16_000_000, step: 500_000 },
    raises: Range { low: 250_000, high: 8_000_000, step: 250_000 },
  }

  var expected = [i128(0); 5]
  for raise in grid.raises.values() {
    for valuation in grid.valuations.values() {
      verdict: Verdict = match plain.solve(tidy, Offer { valuation, raise }) {
        :settled(answer) if 5_000_000 > 600_000 + answer.early.sum() + answer.sold => :in_control
        :settled(_) => :control_lost
        :wiped_out => :wiped_out
        :impossible => :impossible
      }

      expected[Int(verdict)] += 1
    }
  }

  expect grid.count() > width
  expect Verdict.all.all(verdict => (expected[Int(verdict)] > 0) == (verdict is not :lost_later))
  expect tally(Solver(tidy), grid) == expected
}

fn expect_full_count(company: Company, grid: Grid) {
  (solver, follower) = (Solver(company), Follower(company))
  var expected = [i128(0); 5]
  for raise in grid.raises.values() {
    offers = grid.valuations.values().map(valuation => Offer { valuation, raise })
    for outcome in solver.solve(offers) {
      expected[Int(follower.judge(follower.follow(outcome)))] += 1
    }
  }

  expect tally(solver, grid) == expected
}

test "following the borders counts what settling every scenario does" (seed: u64, scale: Scale) {
  set_time_limit(120s)
  var rng = random.new(seed)
  expect_full_count(any_company(edit rng, scale), any_grid(edit rng, scale))
}

test "the summary is exact dollar by dollar, where rounding decides control" {
  expect_full_count(tidy, Grid {
    valuations: Range { low: 9_002_030, high: 9_002_090, step: 1 },
    raises: Range { low: 2_499_990, high: 2_500_010, step: 1 },
  })
}

test "the summary is exact for a grid that the cores share" {
  expect_full_count(tidy, Grid {
    valuations: Range { low: 2_000_000, high: 14_000_000, step: 4_000_000 },
    raises: Range { low: 5000, high: 5000 * (3 * band_rows + 1), step: 5000 },
  })
}

test "the summary counts what following every scenario's later rounds does" (
  seed: u64,
  scale: Scale,
) {
  set_time_limit(120s)
  var rng = random.new(seed)
  expect_full_count(any_company_with_later_rounds(edit rng, scale), any_grid(edit rng, scale))
}

test "the summary is exact dollar by dollar, where rounding decides a later wipeout" {
  // The 20 million shares after Series B grow to exactly 10,000 times today's.
  rescue = LaterRound { name: "Rescue", offer: Offer { valuation: 1, raise: 3249 } }
  company = Company { ..tidy, later: [series_b, rescue] }
  grid = Grid {
    valuations: Range { low: 9_999_970, high: 10_000_030, step: 1 },
    raises: Range { low: 2_499_990, high: 2_500_010, step: 1 },
  }

  expect_full_count(company, grid)
  expect tally(Solver(company), grid).map(count => count > 0) == [false, true, false, true, false]
}

test "each verdict through the later rounds is the plain version's" (seed: u64, scale: Scale) {
  set_time_limit(120s)
  var rng = random.new(seed)
  company = any_company_with_later_rounds(edit rng, scale)
  offers = List.filled_by(8, _ => any_offer(edit rng, scale))
  for at, verdict in verdicts(Solver(company), offers) {
    expect verdict.name == plain.verdict(plain.follow(company, offers[at]))
  }
}

test "the largest grids are counted without overflow" {
  // Ana's one share is a majority until the raise reaches the valuation, and buys another.
  company = only_ana(1)
  grid = Grid {
    valuations: Range { low: max_dollars / 2, high: max_dollars, step: 1 },
    raises: Range { low: 1, high: max_dollars / 2 + 1, step: 1 },
  }

  expect tally(Solver(company), grid) == [grid.count() - 3, 0, 3, 0, 0]
}

test "a border that's one scenario out fails its check" {
  // Ana keeps control once the valuation is above the raise, which is from the sixth column.
  company = only_ana(1000)
  grid = Grid {
    valuations: Range { low: 96, high: 105, step: 1 },
    raises: Range { low: 100, high: 100, step: 1 },
  }

  column = each(0..=10)
  patch = Patch(:in_control, Span(0, 1), Span(0, 10))
  expect patch.is_crossing(Auditor(company), grid, 0, column) == (column == 5)
}
