import random
import ./plain
import ./samples {
  Scale, any_company, any_crowded_company, any_offer, only_ana, tidy, tidy_counts, tidy_offer,
}
import ./stakes
import ./terms { Agreement, Ceiling, max_dollars, max_todays_shares, max_shares }

fn plain_outcome(company: Company, offer: Offer) -> Outcome {
  match plain.solve(company, offer) {
    :impossible => :impossible
    :wiped_out => :wiped_out
    :settled(answer) => {
      converted = answer.early.sum()
      today = answer.total - converted - answer.top_up - answer.sold
      :settled(Counts { today, converted, top_up: answer.top_up, sold: answer.sold })
    }
  }
}

// Solves one round both ways, for a company with one holder.
fn checked(shares: Int, agreements: List<Agreement>, valuation: Int, raise: Int) -> Outcome {
  company = Company { ..only_ana(shares), agreements }
  offer = Offer { valuation, raise }
  outcome = Solver(company).solve([offer])[0]
  expect outcome == plain_outcome(company, offer)
  outcome
}

test "the solver finds the counts that were worked by hand" {
  expect Solver(tidy).solve([tidy_offer]) == [:settled(tidy_counts)]
  expect Solver(tidy).solve([]).is_empty()
}

test "every lane matches the plain version" (seed: u64, scale: Scale) {
  var rng = random.new(seed)
  company = any_company(edit rng, scale)
  offers = List.filled_by(1 + rng.below(2 * width + 1), _ => any_offer(edit rng, scale))
  expect Solver(company).solve(offers) == offers.map(offer => plain_outcome(company, offer))
}

// In floats, some of these add up to a little less than the whole.
test "equal parts that make exactly the whole company are impossible" {
  parts = each(1..=20)
  agreement = Agreement {
    name: "Angel",
    amount: 1000,
    ceiling: Ceiling { valuation: parts * 1000 },
  }

  expect checked(1_000_000, List.filled(parts, agreement), 7_777_777, 1000) == :impossible
}

test "120% is impossible even if rounding down would give the investors nothing" {
  agreement = Agreement { name: "Angel", amount: 60, ceiling: Ceiling { valuation: 100 } }
  expect checked(1, [agreement, agreement], 1000, 1) == :impossible
}

test "one dollar short of the whole company is a wipeout, and is quick to find" {
  agreement = Agreement { name: "Angel", amount: max_dollars - 1 }
  expect checked(each(1, max_todays_shares), [agreement], max_dollars, 1) == :wiped_out
}

test "the largest total settles, and a dollar more is a wipeout" {
  expect checked(max_todays_shares, [], 1000, 9_999_000) is :settled(counts)
    and counts.total() == max_shares
  expect checked(max_todays_shares, [], 1000, 9_999_001) == :wiped_out
  expect checked(max_todays_shares, [], 1, max_dollars) == :wiped_out
}

test "terms that leave a thousandth settle slowly, but exactly" {
  agreement = Agreement { name: "Angel", amount: 333_000 }
  expect checked(1009, [agreement, agreement, agreement], 1_000_003, 7) is :settled(_)
}

test "a head start is never below the answer, and is close to it" (seed: u64, scale: Scale) {
  var rng = random.new(seed)
  company = any_company(edit rng, scale)
  offers = List.filled_by(width, _ => any_offer(edit rng, scale))
  solver = Solver(company)
  limits = [solver.limit; width]
  start = solver.head_start(OfferRows(offers), limits)
  var answer = CountRows { converted: limits, top_up: limits, sold: limits }
  solver.settle(OfferRows(offers), edit answer)

  for k, offer in offers {
    promised = stakes.promised(company, offer).to_float()
    gaps = [
      start.converted[k] - answer.converted[k],
      start.top_up[k] - answer.top_up[k],
      start.sold[k] - answer.sold[k],
    ]
    expect gaps.all(gap => gap >= 0.0)

    // Each holding loses less than a share to rounding, which the feedback multiplies.
    if promised < 0.9 { expect gaps.all(gap => gap < 1000.0) }
  }
}

test "a company with many agreements gets the plain version's counts" (seed: u64, scale: Scale) {
  set_time_limit(120s)
  var rng = random.new(seed)
  company = any_crowded_company(edit rng, scale)
  offers = List.filled_by(3, _ => any_offer(edit rng, scale))
  expect Solver(company).solve(offers) == offers.map(offer => plain_outcome(company, offer))
}

test "a lower bound is never above the answer, and stopping early changes no class" (
  seed: u64,
  scale: Scale,
) {
  var rng = random.new(seed)
  solver = Solver(any_crowded_company(edit rng, scale))
  offers = List.filled_by(width, _ => any_offer(edit rng, scale))
  offer_rows = OfferRows(offers)
  var answer = solver.head_start(offer_rows, solver.limits(offer_rows))
  least = solver.lower_bound(offer_rows, answer)
  solver.settle(offer_rows, edit answer)
  answer.lower_to(least)
  expect answer == least

  expect solver.classify(offers, outcome => outcome) == solver.solve(offers)
  expect solver.classify(offers, outcome => outcome is :wiped_out)
    == solver.solve(offers).map(outcome => outcome is :wiped_out)
}

test "the lower bound is close enough to be of use, even for a wipeout" {
  solver = Solver(tidy)
  offers = OfferRows([tidy_offer, Offer { ..tidy_offer, valuation: 2_031_251 }])
  limits = solver.limits(offers)
  least = solver.lower_bound(offers, solver.head_start(offers, limits))
  expect solver.outcome(limits, least, 0) is :settled(counts) and counts.total() > 12_499_980
  expect solver.outcome(limits, least, 1) == :wiped_out
}
