import ./samples { series_b, tidy, tidy_offer }
import ./terms { LaterRound }

test "a later round follows the first round's report" {
  expected = """
    Series B: raising $8M at $32M pre-money

    Holder             Shares     Owns  Price
    Ana             5,000,000   25.00%
    Uncle             600,000    3.00%
    Options           400,000    2.00%
    Angel             500,000    2.50%  $0.8000 (discount)
    Fund            1,000,000    5.00%  $0.5000 (ceiling)
    Employee pool   6,000,000   30.00%
    New investors   2,500,000   12.50%  $1.0000
    Series B        4,000,000   20.00%  $2.0000
    Total          20,000,000  100.00%

    The team loses control, with 36.76% of the votes. It needs more than 50%.

    """
  expect text(Company { ..tidy, later: [series_b] }, tidy_offer)
    == "{text(tidy, tidy_offer)}\n{expected}"
}

test "a first round that doesn't settle is reported by itself" {
  offer = Offer { ..tidy_offer, valuation: each(2_031_250, 2_031_251) }
  expect text(Company { ..tidy, later: [series_b] }, offer) == text(tidy, offer)
}

test "so is a later one" {
  company = Company { ..tidy, later: [LaterRound { ..series_b, pool_target: 9250 }] }
  expect text(company, tidy_offer)
    == "Series B: raising $8M at $32M pre-money\n\nImpossible: these terms promise 112.50% of the "
      + "company, which leaves nothing for today's holders.\n"
}
