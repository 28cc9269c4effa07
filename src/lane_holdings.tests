import sim
import tasks
import ./samples { tidy, tidy_offer }
import ./solver { OfferRows, Solver }
import ./terms { Ceiling, Offer }

fn rounds_of(company: Company, offer: Offer) -> Rounds {
  offers = OfferRows.of([F64(offer.valuation); width], [F64(offer.raise); width])
  Solver(company).solve_rows(offers).rounds
}

fn first_holdings(rounds: Rounds) -> List<Int> {
  var early = [[0; width]; 2], by_ceiling = [Lanes(0); 2]
  Registrar(tidy).find_holdings(rounds, edit early, edit by_ceiling)
  early.map(row => row[0]) + [tidy.pool + rounds.top_up[0], rounds.sold[0]]
}

test "a lane whose counts are one share out never becomes a row" {
  var rounds = rounds_of(tidy, tidy_offer)
  expect first_holdings(rounds) == [500_000, 1_000_000, 2_500_000, 2_500_000]

  match each(0..3) {
    0 => rounds.converted[17] += 1
    1 => rounds.top_up[17] += 1
    else => rounds.sold[17] += 1
  }

  sim.allow_panics(1)
  expect tasks.isolated(() => first_holdings(rounds)) fails _
}

fn quick_lanes(agreement: Agreement) -> Lanes? {
  prices = WholePriceRows(rounds_of(tidy, tidy_offer), tidy.count_today(), :post_money)
  var shares = [0; width]
  Rates(agreement).quick_holding(prices, edit shares)
}

// Code that always gave up would meet the claims, and only be slow.
test "the vectors answer for ordinary terms, and give up on a tie or a huge product" {
  (angel, fund) = (tidy.agreements[0], tidy.agreements[1])
  expect quick_lanes(angel) == 0
  expect quick_lanes(fund) == rows.all_lanes
  expect quick_lanes(Agreement { ..fund, ceiling: Ceiling { valuation: 6_400_000 } }) is none
  expect quick_lanes(Agreement { ..angel, amount: 900_000_001, discount: 1 }) is none
}
