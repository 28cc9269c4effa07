// The CSV's columns in order, each with its title and what goes in its cells.
import ./csv_figures { Figure }
import ./terms { Company, Holder, OwnLine }

// Rounds are numbered from 0, which is the first.
pub type Cells =
  | fixed(Text)  // These cells, with commas between them, are the same in every row.
  | figure(Figure, round: Size)
  | price(round: Size)
  | outcome(round: Size)  // If this doesn't settle, the rest of the row is empty.
  | early_shares          // These two have a cell for each agreement.
  | clauses

// One column, or several like ones side by side. A company may have thousands of holders or
// agreements, and a row is quicker to lay out if they're taken together.
pub data Columns { titles: List<Text>, cells: Cells }

fn Columns.new(take titles: List<Text>, take cells: Cells) -> Columns { Columns { titles, cells } }

pub fn of(company: Company) -> List<Columns> {
  Company { holders, agreements, later, .. } = company
  last = later.size
  var all: List<Columns> = [
    Columns(["valuation"], :figure(:valuation, 0)),
    Columns(["raise"], :figure(:raise, 0)),
    Columns(["outcome"], :outcome(last)),
    Columns(["price"], :price(0)),
    Columns(["team votes"], :fixed("{company.shares_of(:team)}")),
    Columns(["all votes"], :figure(:votes, last)),
    Columns(["all shares"], :figure(:total, last)),
    Columns(holders.map(holder => holder.name), :fixed(share_cells(holders))),
    Columns(agreements.map(agreement => agreement.name), :early_shares),
    Columns([OwnLine.pool.label], :figure(:pool, last)),
    Columns([OwnLine.new_investors.label], :figure(:sold, 0)),
  ]

  for at, round in later { all.push(Columns([round.name], :figure(:sold, at + 1))) }
  all.push(Columns(agreements.map(agreement => "{agreement.name} priced by"), :clauses))
  for at, round in later { all.push(Columns(["{round.name} price"], :price(at + 1))) }
  all.retain(group => not group.titles.is_empty())
  all
}

fn share_cells(holders: [Holder]) -> Text {
  var cells = ""
  for holder in holders {
    if not cells.is_empty() { cells.push(',') }
    cells.add_int(holder.shares)
  }

  cells
}

pub fn titles(take groups: List<Columns>) -> List<Text> {
  var all = List<Text>()
  for group in take groups { all.append(group.titles) }
  all
}
