// The full ownership table of one round.
import unicode
import ./amounts { basis_points, dollars, per_share, percent }
import ./ownership { Ownership, Votes, holding_names, keeps_control }
import ./pricing { Counts }
import ./promises
import ./solver { Solver }
import ./terms { Company, Offer, OwnLine, max_growth }

pub fn text(company: Company, offer: Offer) -> Text {
  body = match Solver(company).solve([offer])[0] {
    :settled(counts) => "{ownership_table(company, offer, counts)}\n{verdict(company, counts)}"
    :impossible =>
      "Impossible: {promise(company, offer)}, which leaves nothing for today's holders."
    :wiped_out =>
      "Wiped out: today's shares would be less than {percent(1, max_growth)} of the company."
  }

  "Raising {dollars(offer.raise)} at {dollars(offer.valuation)} pre-money\n\n{body}\n"
}

fn ownership_table(company: Company, offer: Offer, counts: Counts) -> Text {
  owned = Ownership(company, offer, counts)
  prices = List.filled(company.holders.size, Text())
    + owned.deals.map(deal => "{per_share(deal.price)} ({deal.clause.label})")
    + ["", per_share(counts.round_price(offer.valuation))]
  names = holding_names(company)

  var rows: List<List<Text>> = [["Holder", "Shares", "Owns", "Price"]]
  for at, shares in owned.holdings() {
    rows.push([names[at], shares.with_commas(), percent(shares, owned.total), prices[at]])
  }

  rows.push([OwnLine.total.label, owned.total.with_commas(), "100.00%"])
  unicode.format_table(rows, [:left, :right, :right])
}

fn verdict(company: Company, counts: Counts) -> Text {
  votes = Votes(company, counts)
  "The team {if keeps_control(company, counts) { "keeps" } else { "loses" }} control, with "
    + "{percent(votes.team, votes.total())} of the votes. "
    + "It needs more than {basis_points(company.control_above)}."
}

fn promise(company: Company, offer: Offer) -> Text {
  part = promises.promised(company, offer).to_float()
  "these terms promise {(part * 100.0).to_fixed(2)}% of the company"
}
