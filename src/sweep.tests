import ./grid { Range }
import ./plain
import ./samples { tidy }
import ./terms { Offer }

test "a sweep of more than one block counts what the plain version does" {
  grid = Grid {
    valuations: Range { low: 31_251, high: 16_000_000, step: 500_000 },
    raises: Range { low: 250_000, high: 8_000_000, step: 250_000 },
  }

  var expected = [0; 4]
  for raise in grid.raises.values() {
    for valuation in grid.valuations.values() {
      verdict: Verdict = match plain.solve(tidy, Offer { valuation, raise }) {
        :settled(answer) if 5_000_000 > 600_000 + answer.early.sum() + answer.sold => :in_control
        :settled(_) => :control_lost
        :wiped_out => :wiped_out
        :impossible => :impossible
      }

      expected[Int(verdict)] += 1
    }
  }

  expect grid.count() > block_size and expected.all(count => count > 0)
  expect tally(Solver(tidy), grid) == expected
}
