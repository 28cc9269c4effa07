// Every scenario's ownership table, as one row of a CSV file.
import csv
import ./amounts { per_share }
import ./ownership { Ownership, Votes, holding_names }
import ./pricing { Counts }
import ./solver { Solver }
import ./sweep
import ./terms { Company, Offer }
import ./terms_file { Terms }

pub fn write<E>(terms: Terms, add: fn(Str) fails E) {
  Terms { company, grid } = terms
  solver = Solver(company)
  columns = header(company)
  var writer = csv.Writer.for_people(',', line_ending: :lf)
  writer.write_row(columns)
  grid.each_block(sweep.block_size, offers => {
    for at, outcome in solver.solve(offers) {
      offer = offers[at]
      var row: List<Text> = [
        "{offer.valuation}",
        "{offer.raise}",
        sweep.judge(company, outcome).name,
      ]
      if outcome is :settled(counts) { add_cells(edit row, company, offer, counts) }
      row.grow_to(columns.size, "")
      writer.write_row(row)
    }

    add(writer.take_text())
  })
}

fn header(company: Company) -> List<Text> {
  ["valuation", "raise", "outcome", "price", "team votes", "all votes", "all shares"]
    + holding_names(company)
    + company.agreements.map(agreement => "{agreement.name} priced by")
}

fn add_cells(edit row: List<Text>, company: Company, offer: Offer, counts: Counts) {
  owned = Ownership(company, offer, counts)
  votes = Votes(company, counts)
  row.push(per_share(counts.round_price(offer.valuation)).trim_prefix("$"))
  for count in [votes.team, votes.total(), owned.total] { row.push("{count}") }
  for shares in owned.holdings() { row.push("{shares}") }
  for deal in owned.deals { row.push(deal.clause.label) }
}
