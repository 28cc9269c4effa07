import random
import ./grid { Range }
import ./follower { Follower }
import ./ownership { Ownership, Votes, holding_names }
import ./pricing { Counts }
import ./printing { per_share }
import ./samples { Scale, any_company, any_company_with_later_rounds, any_grid, tidy }
import ./solver { Solver }
import ./terms { Company, Offer }

// The plain version, which makes each row from an ownership table.
fn plain_rows(company: Company, grid: Grid) -> List<Text> {
  offers = grid.raises.values()
    .flat_map(raise => grid.valuations.values().map(valuation => Offer { valuation, raise }))
  (columns, follower) = (csv_columns.titles(csv_columns.of(company)).size, Follower(company))
  var lines = List<Text>()
  for at, outcome in Solver(company).solve(offers) {
    offer = offers[at]
    course = follower.follow(outcome)
    var row: List<Text> = ["{offer.valuation}", "{offer.raise}", follower.judge(course).name]
    if course is :settled(rounds) { add_cells(edit row, company, offer, rounds) }
    row.grow_to(columns, "")
    lines.push(row.join(","))
  }

  lines
}

fn add_cells(edit row: List<Text>, company: Company, offer: Offer, rounds: [Counts]) {
  var owned = Ownership(company, offer, rounds[0])
  for counts in rounds[1..] { owned.add_round(company, counts) }
  votes = Votes(company, rounds[company.later.size])
  row.push(price_cell(rounds[0], offer))
  for count in [votes.team, votes.total(), owned.total] { row.push("{count}") }
  for shares in owned.holdings() { row.push("{shares}") }
  for deal in owned.deals { row.push(deal.clause.label) }
  for at, round in company.later { row.push(price_cell(rounds[at + 1], round.offer)) }
}

fn price_cell(counts: Counts, offer: Offer) -> Text {
  per_share(counts.round_price(offer.valuation)).trim_prefix("$")
}

fn expect_plain_rows(company: Company, grid: Grid, block_bytes: Size = usual_block_bytes) {
  var written = List<u8>()
  write(Terms { company, grid }, bytes => written.extend(bytes), block_bytes)
  text = written.utf8_lossy()
  lines = text.split('\n').list()
  expected = plain_rows(company, grid)
  expect lines.size == expected.size + 2 and lines.last() == ""
  expect lines[0].contains(",all shares,{holding_names(company).join(",")}")
  for at, line in expected { expect lines[at + 1] == line }
}

test "every row matches the plain version's" (seed: u64, scale: Scale) {
  set_time_limit(120s)
  var rng = random.new(seed)
  expect_plain_rows(any_company(edit rng, scale), any_grid(edit rng, scale))
}

test "every row with later rounds matches the plain version's" (seed: u64, scale: Scale) {
  set_time_limit(120s)
  var rng = random.new(seed)
  expect_plain_rows(any_company_with_later_rounds(edit rng, scale), any_grid(edit rng, scale))
}

test "the rows of a grid with every verdict are right, however it's cut into pages" {
  grid = Grid {
    valuations: Range { low: 31_251, high: 20_000_000, step: 500_000 },
    raises: Range { low: 500_000, high: 8_000_000, step: 500_000 },
  }

  expect_plain_rows(tidy, grid, block_bytes: each(1, 10_000, usual_block_bytes))
}

test "the rows are right around the dollar where a ceiling or control turns" {
  point = each(6_502_404, 9_002_056)
  expect_plain_rows(tidy, Grid {
    valuations: Range { low: point - 40, high: point + 40, step: 1 },
    raises: Range { low: 2_500_000, high: 2_500_000, step: 1 },
  })
}

test "the rows are right where a ceiling ties with its discount" {
  expect_plain_rows(
    Company { ..tidy, pool_target: 0 },
    Grid {
      valuations: Range { low: 4_999_999, high: 5_000_001, step: 1 },
      raises: Range { low: 1, high: 2_500_000, step: 500_000 },
    },
  )
}
