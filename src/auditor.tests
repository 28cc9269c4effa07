import random
import ./plain
import ./samples { Scale, any_company, any_offer, tidy, tidy_offer }

// Bounds that always gave up would meet their claims, and only make the checks slow.
test "a total that's a few shares from the answer bounds it, on the right side only" {
  auditor = Auditor(tidy)
  expect auditor.above_answer(tidy_offer, 12_500_010) is not none
  expect auditor.above_answer(tidy_offer, 12_499_999) is none
  expect auditor.below_answer(tidy_offer, 12_499_990) is not none
  expect auditor.below_answer(tidy_offer, 12_500_001) is none
}

test "it finds the same terms impossible as the plain version" (seed: u64, scale: Scale) {
  var rng = random.new(seed)
  (company, offer) = (any_company(edit rng, scale), any_offer(edit rng, scale))
  expect Auditor(company).is_impossible(offer) == (plain.solve(company, offer) is :impossible)
}
