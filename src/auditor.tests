import random
import ./ownership { Ownership }
import ./plain
import ./pricing { Counts }
import ./samples { Scale, any_company, any_offer, only_ana, tidy, tidy_counts, tidy_offer }
import ./terms { max_todays_shares }

// Bounds that always gave up would meet their claims, and only make the checks slow.
test "a total that's a few shares from the answer bounds it, on the right side only" {
  auditor = Auditor(tidy)
  expect auditor.above_answer(tidy_offer, 12_500_010) is not none
  expect auditor.above_answer(tidy_offer, 12_499_999) is none
  expect auditor.below_answer(tidy_offer, 12_499_990) is not none
  expect auditor.below_answer(tidy_offer, 12_500_001) is none
}

test "the auditor finds the same terms impossible as the plain version" (seed: u64, scale: Scale) {
  var rng = random.new(seed)
  (company, offer) = (any_company(edit rng, scale), any_offer(edit rng, scale))
  expect Auditor(company).is_impossible(offer) == (plain.solve(company, offer) is :impossible)
}

test "the auditor confirms only the right outcome" {
  auditor = Auditor(tidy)
  expect auditor.confirms(tidy_offer, :settled(tidy_counts))

  slip = each(-1, 1)
  wrong: List<Outcome> = [
    :impossible,
    :wiped_out,
    :settled(Counts { ..tidy_counts, today: tidy_counts.today + slip }),
    :settled(Counts { ..tidy_counts, converted: tidy_counts.converted + slip }),
    :settled(Counts { ..tidy_counts, top_up: tidy_counts.top_up + slip }),
    :settled(Counts { ..tidy_counts, sold: tidy_counts.sold + slip }),
  ]
  expect not wrong.any(outcome => auditor.confirms(tidy_offer, outcome))
}

test "the auditor refuses counts that agree with their own prices, but aren't the largest" {
  // Angel is promised half. That's 99 whole shares of 199, and also 100 of 200.
  company = Company { ..only_ana(100), agreements: [Agreement { name: "Angel", amount: 500 }] }

  offer = Offer { valuation: 1000, raise: 1 }
  counts = Counts { today: 100, converted: each(99, 100), top_up: 0, sold: 0 }
  expect Ownership(company, offer, counts).early == [counts.converted]
  expect Auditor(company).confirms(offer, :settled(counts)) == (counts.converted == 100)
}

test "no terms or totals make a bound overflow" (
  agreements: List<Agreement>,
  offer: Offer,
  total: Shares,
) {
  ana = only_ana(each(1, max_todays_shares))
  auditor = Auditor(Company { ..ana, agreements, pool_target: each(0, 9999) })
  least = auditor.below_answer(offer, min(total, auditor.limit) + 1)
  if auditor.above_answer(offer, total) is not none {
    expect not auditor.is_impossible(offer) and (least is none or total > auditor.limit)
  }
}

test "any one wrong verdict is refused, whichever way the offers run" {
  var cases: List<(Dollars, Verdict)> = [
    (30_000_000, :in_control),
    (10_000_000, :in_control),
    (9_002_056, :in_control),
    (9_002_055, :control_lost),
    (5_000_000, :control_lost),
    (2_100_000, :control_lost),
    (2_031_251, :wiped_out),
    (2_031_250, :impossible),
    (2_031_250, :impossible),
    (1, :impossible),
  ]
  if each(false, true) { cases.reverse() }
  offers = cases.map(((valuation, _)) => Offer { ..tidy_offer, valuation })
  var verdicts = cases.map(((_, verdict)) => verdict)

  at = each(0..cases.size)
  verdicts[at] = each(Verdict.all)
  expect Auditor(tidy).confirms_verdicts(offers, verdicts) == (verdicts[at] == cases[at].1)
}
