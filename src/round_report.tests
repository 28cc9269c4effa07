import random
import ./plain
import ./samples { Scale, any_company_with_later_rounds, any_offer, series_b, tidy, tidy_offer }
import ./terms { LaterRound }

test "a later round follows the first round's report" {
  expected = """
    Series B: raising $8M at $32M pre-money

    Holder             Shares     Owns  Price
    Ana             5,000,000   25.00%
    Uncle             600,000    3.00%
    Options           400,000    2.00%
    Angel             500,000    2.50%  $0.8000 (discount)
    Fund            1,000,000    5.00%  $0.5000 (ceiling)
    Employee pool   6,000,000   30.00%
    New investors   2,500,000   12.50%  $1.0000
    Series B        4,000,000   20.00%  $2.0000
    Total          20,000,000  100.00%

    The team loses control, with 36.76% of the votes. It needs more than 50%.

    """
  expect text(Company { ..tidy, later: [series_b] }, tidy_offer)
    == "{text(tidy, tidy_offer)}\n{expected}"
}

test "a first round that doesn't settle is reported by itself" {
  offer = Offer { ..tidy_offer, valuation: each(2_031_250, 2_031_251) }
  expect text(Company { ..tidy, later: [series_b] }, offer) == text(tidy, offer)
}

test "an impossible later round is reported by itself" {
  company = Company { ..tidy, later: [LaterRound { ..series_b, pool_target: 9250 }] }
  expect text(company, tidy_offer)
    == "Series B: raising $8M at $32M pre-money\n\nImpossible: these terms promise 112.50% of the "
      + "company, which leaves nothing for today's holders.\n"
}

test "control that a lower threshold doesn't win back is explained" {
  company = Company { ..tidy, later: [LaterRound { ..series_b, control_above: 3000 }] }
  expect text(company, tidy_offer)
    .ends_with("The team keeps control, with 36.76% of the votes. It needs more than 30%.\n")
  expect text(Company { ..company, control_above: 6000 }, tidy_offer).ends_with(
    "The team loses control, with 36.76% of the votes. It needs more than 30%.\n"
      + "Control was lost in an earlier round, and a lower threshold doesn't win it back.\n"
  )
}

test "each round keeps or loses control as in the plain version" (seed: u64, scale: Scale) {
  var rng = random.new(seed)
  (company, offer) = (any_company_with_later_rounds(edit rng, scale), any_offer(edit rng, scale))
  :settled(stages) = plain.follow(company, offer) else return
  sentences = text(company, offer).lines().filter(line => line.starts_with("The team"))
  expect sentences.map(line => line.starts_with("The team keeps"))
    == stages.map(stage => stage.has_control)
}

// Leaves out what a report says about control, apart from the team's part of the votes.
fn figures(report: Str) -> List<Text> {
  report.lines()
    .filter(line => not line.starts_with("Control was lost"))
    .map(line => line.cut_text(" It needs").0.replace("loses", "keeps"))
}

test "a threshold changes no share count, price or number of votes" (seed: u64, scale: Scale) {
  var rng = random.new(seed)
  (company, offer) = (any_company_with_later_rounds(edit rng, scale), any_offer(edit rng, scale))
  later = company.later.map(round => LaterRound { ..round, control_above: rng.below(10_000) })
  expect figures(text(Company { ..company, later }, offer)) == figures(text(company, offer))
}
