import sim
import tasks
import ./samples { only_ana }
import ./solver { OfferRows }
import ./terms { Agreement, Ceiling }

fn first_verdict(company: Company, batch: Batch) -> Verdict {
  var early = [[0; width]; 2], by_ceiling = [Lanes(0); 2], block = [[0; width]; block_size]
  FirstTabulator(company).fill(batch, edit early, edit by_ceiling, edit block)
  Verdict.all[block[Int(Figure.verdict)][0]]
}

test "a lane that's wrongly called possible, impossible or a wipeout never becomes a row" {
  // With one share, rounding down gives the investors nothing, even if they're promised 120%.
  (amount, verdict) = each((10, Verdict.in_control), (60, Verdict.impossible))
  agreement = Agreement { name: "Angel", amount, ceiling: Ceiling { valuation: 100 } }
  company = Company { ..only_ana(1), agreements: [agreement, agreement] }

  var batch = Solver(company).solve_rows(OfferRows.of([1000.0; width], [1.0; width]))
  expect first_verdict(company, batch) == verdict

  batch.settled ^= 1 << 17
  if each(false, true) { batch.impossible ^= 1 << 17 }
  sim.allow_panics(1)
  expect tasks.isolated(() => first_verdict(company, batch)) fails _
}
