// The full ownership table of each round of one scenario.
import unicode
import ./amounts { basis_points, dollars, per_share, percent }
import ./follower { Follower }
import ./ownership { Ownership, Votes, holding_names, keeps_control }
import ./pricing { Counts }
import ./promises
import ./solver { Solver }
import ./terms { Company, Offer, OwnLine, max_growth }

pub fn text(company: Company, offer: Offer) -> Text {
  match Follower(company).follow(Solver(company).solve([offer])[0]) {
    :settled(rounds) => settled_sections(company, offer, rounds).join("\n")
    :impossible(round) => section(
      heading(company, offer, round),
      "Impossible: {promise(company, offer, round)}, which leaves nothing for today's holders.",
    )
    :wiped_out(round) => section(
      heading(company, offer, round),
      "Wiped out: today's shares would be less than {percent(1, max_growth)} of the company.",
    )
  }
}

fn section(title: Str, body: Str) -> Text { "{title}\n\n{body}\n" }

fn heading(company: Company, first: Offer, round: Size) -> Text {
  later = company.later.get(round - 1) else return "Raising {offer_text(first)}"
  "{later.name}: raising {offer_text(later.offer)}"
}

fn offer_text(offer: Offer) -> Text {
  "{dollars(offer.raise)} at {dollars(offer.valuation)} pre-money"
}

fn settled_sections(company: Company, offer: Offer, rounds: [Counts]) -> List<Text> {
  names = holding_names(company)
  var owned = Ownership(company, offer, rounds[0])
  var prices = List.filled(company.holders.size, Text())
    + owned.deals.map(deal => "{per_share(deal.price)} ({deal.clause.label})")
    + ["", per_share(rounds[0].round_price(offer.valuation))]

  var sections = List<Text>()
  for round, counts in rounds {
    if company.later.get(round - 1) is some(later) {
      owned.add_round(company, counts)
      prices.push(per_share(counts.round_price(later.offer.valuation)))
    }

    body = "{ownership_table(owned, names, prices)}\n{verdict(company, counts)}"
    sections.push(section(heading(company, offer, round), body))
  }

  sections
}

fn ownership_table(owned: Ownership, names: [Text], prices: [Text]) -> Text {
  var rows: List<List<Text>> = [["Holder", "Shares", "Owns", "Price"]]
  for at, shares in owned.holdings() {
    rows.push([names[at], shares.with_commas(), percent(shares, owned.total), prices[at]])
  }

  rows.push([OwnLine.total.label, owned.total.with_commas(), "100.00%"])
  unicode.format_table(rows, [:left, :right, :right])
}

fn verdict(company: Company, counts: Counts) -> Text {
  votes = Votes(company, counts)
  "The team {if keeps_control(company, counts, company.control_above) { "keeps" } else { "loses" }} control, with "
    + "{percent(votes.team, votes.total())} of the votes. "
    + "It needs more than {basis_points(company.control_above)}."
}

fn promise(company: Company, first: Offer, round: Size) -> Text {
  part = if company.later.get(round - 1) is some(later) {
    promises.promised_later(later)
  } else {
    promises.promised(company, first)
  }

  "these terms promise {(part.to_float() * 100.0).to_fixed(2)}% of the company"
}
