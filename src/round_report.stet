// The full ownership table of each round of one scenario.
import unicode
import ./follower { Follower }
import ./ownership { Ownership, Votes, holding_names, has_enough_votes }
import ./pricing { Counts }
import ./printing { basis_points, dollars, per_share, percent }
import ./solver { Solver }
import ./stakes
import ./terms { Company, Offer, OwnLine, max_growth }

pub fn text(company: Company, offer: Offer) -> Text {
  follower = Follower(company)
  match follower.follow(Solver(company).solve([offer])[0]) {
    :settled(rounds) => settled_sections(follower, offer, rounds).join("\n")
    :impossible(round) => section(
      heading(company, offer, round),
      "Impossible: {promise(company, offer, round)}, which leaves nothing for today's holders.",
    )
    :wiped_out(round) => section(
      heading(company, offer, round),
      "Wiped out: today's shares would be less than {percent(1, max_growth)} of the company.",
    )
  }
}

fn section(title: Str, body: Str) -> Text { "{title}\n\n{body}\n" }

fn heading(company: Company, first: Offer, round: Size) -> Text {
  later = company.later.get(round - 1) else return "Raising {offer_text(first)}"
  "{later.name}: raising {offer_text(later.offer)}"
}

fn offer_text(offer: Offer) -> Text {
  "{dollars(offer.raise)} at {dollars(offer.valuation)} pre-money"
}

fn settled_sections(follower: Follower, offer: Offer, rounds: [Counts]) -> List<Text> {
  company = follower.company
  (names, loss) = (holding_names(company), follower.find_loss(rounds))
  var owned = Ownership(company, offer, rounds[0])
  var prices = List.filled(company.holders.size, Text())
    + owned.deals.map(deal => "{per_share(deal.price)} ({deal.clause.label})")
    + ["", per_share(rounds[0].round_price(offer.valuation))]

  var sections = List<Text>()
  for round, counts in rounds {
    if company.later.get(round - 1) is some(later) {
      owned.add_round(company, counts)
      prices.push(per_share(counts.round_price(later.offer.valuation)))
    }

    is_lost = loss is some(lost_in) and lost_in <= round
    control = control_text(company, round, counts, is_lost)
    body = "{ownership_table(owned, names, prices)}\n{control}"
    sections.push(section(heading(company, offer, round), body))
  }

  sections
}

fn ownership_table(owned: Ownership, names: [Text], prices: [Text]) -> Text {
  var rows: List<List<Text>> = [["Holder", "Shares", "Owns", "Price"]]
  for at, shares in owned.holdings() {
    rows.push([names[at], shares.with_commas(), percent(shares, owned.total), prices[at]])
  }

  rows.push([OwnLine.total.label, owned.total.with_commas(), "100.00%"])
  unicode.format_table(rows, [:left, :right, :right])
}

fn control_text(company: Company, round: Size, counts: Counts, is_lost: Bool) -> Text {
  (votes, threshold) = (Votes(company, counts), company.threshold(round))
  var lines = "The team {if is_lost { "loses" } else { "keeps" }} control, with "
    + "{percent(votes.team, votes.total())} of the votes. "
    + "It needs more than {basis_points(threshold)}."
  if is_lost and has_enough_votes(company, counts, threshold) {
    lines.add("\nControl was lost in an earlier round, and a lower threshold doesn't win it back.")
  }

  lines
}

fn promise(company: Company, first: Offer, round: Size) -> Text {
  part = if company.later.get(round - 1) is some(later) {
    stakes.promised_later(later)
  } else {
    stakes.promised(company, first)
  }

  "these terms promise {(part.to_float() * 100.0).to_fixed(2)}% of the company"
}
