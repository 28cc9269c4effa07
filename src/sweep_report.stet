// The report on a sweep. Its summary counts every scenario, and the rest shows as many as fit.
import unicode { Align }
import ./endings { Verdict }
import ./follower { Course, Follower }
import ./grid { Grid }
import ./ownership { Ownership, Votes, holding_names }
import ./printing { basis_points, dollars, per_share, percent }
import ./solver { Solver }
import ./sweep
import ./terms { Company, Dollars, Offer }
import ./terms_file { Terms }
import ./turning_points { Point }
import ./workload { share_out }

const map_columns = 80
const map_rows = 48
const table_columns = 6
const ownership_tables = 3

type Section = summary | control_map | ownership(raise: Dollars) | points

pub fn text(take terms: Terms) -> Text {
  Terms { company, grid } = take terms
  solver = Solver(company)
  sections: List<Section> = [:summary, :control_map]
    + grid.raises.sample(ownership_tables).map(raise => Section.ownership(raise))
    + [:points]
  texts = share_out(solver.company, sections, kind => match kind {
    :summary => summary(solver, grid)
    :control_map => control_map(solver, grid)
    :ownership(raise) => ownership_table(solver, grid.valuations.sample(table_columns), raise)
    :points => points_table(solver, grid.raises.sample(table_columns))
  })

  texts.join("\n")
}

fn summary(solver: Solver, grid: Grid) -> Text {
  counts = sweep.tally(solver, grid)
  var rows = List<List<Text>>()
  for verdict in Verdict.all {
    count = counts[Int(verdict)]
    if count > 0 {
      rows.push([verdict.symbol, count.text().with_commas(), verdict.meaning])
    }
  }

  section(
    "Scenarios solved: {grid.count().text().with_commas()}. {thresholds(solver.company)}",
    unicode.format_table(rows, [:left, :right]),
  )
}

fn thresholds(company: Company) -> Text {
  var sentence = "Control takes more than {basis_points(company.control_above)} of the votes"
  for round in company.later {
    threshold = round.control_above else continue
    sentence.add(", then {basis_points(threshold)} from {round.name}")
  }

  sentence + "."
}

fn control_map(solver: Solver, grid: Grid) -> Text {
  valuations = grid.valuations.sample(map_columns)
  raises = grid.raises.sample(map_rows)

  // A column's scenarios use nearly the same clauses, which makes them quick to solve together.
  offers = valuations.flat_map(valuation => raises.map(raise => Offer { valuation, raise }))
  verdicts = sweep.verdicts(solver, offers)

  var rows = List<List<Text>>()
  for row, raise in reverse raises {
    var symbols = ""
    for column in 0..valuations.size { symbols.add(verdicts[column * raises.size + row].symbol) }
    rows.push([dollars(raise), symbols])
  }

  rows.push(["", axis(valuations)])
  shown = valuations.size * raises.size
  note = if shown < grid.count() { ", in {shown.with_commas()} of the scenarios" } else { "" }
  section(
    "Control by amount raised (up) and pre-money valuation (across){note}",
    unicode.format_table(rows, [:right]),
  )
}

// Labels every eighth column, if the label before it has left room.
fn axis(valuations: [Dollars]) -> Text {
  var line = ""
  for column in 0..valuations.size by 8 {
    if column == 0 or line.size < column {
      line = "{line.pad_end(column)}^{dollars(valuations[column])}"
    }
  }

  line
}

fn ownership_table(solver: Solver, valuations: [Dollars], raise: Dollars) -> Text {
  company = solver.company
  follower = Follower(company)
  offers = offers_of(valuations, raise)
  var columns = List<List<Text>>()
  columns.push(["Valuation"] + holding_names(company) + ["Share price", "Team's votes", "Control"])
  for at, outcome in solver.solve(offers) {
    cells = ownership_column(follower, offers[at], follower.follow(outcome))
    columns.push([dollars(valuations[at])] + cells)
  }

  through = if company.later.last() is some(last) { ", through {last.name}" } else { "" }
  section("Ownership after raising {dollars(raise)}{through}", side_by_side(columns))
}

fn ownership_column(follower: Follower, offer: Offer, course: Course) -> List<Text> {
  verdict = follower.judge(course)
  :settled(rounds) = course else return [verdict.cell]

  company = follower.company
  var owned = Ownership(company, offer, rounds[0])
  for counts in rounds[1..] { owned.add_round(company, counts) }
  votes = Votes(company, rounds[rounds.size - 1])
  owned.holdings().map(shares => percent(shares, owned.total)) + [
    per_share(rounds[0].round_price(offer.valuation)),
    percent(votes.team, votes.total()),
    verdict.cell,
  ]
}

fn points_table(solver: Solver, raises: [Dollars]) -> Text {
  var rows = List<List<Text>>()
  rows.push(["Amount raised"] + raises.map(raise => dollars(raise)))
  points = turning_points.of_ceilings(solver, raises)
  for at, agreement in solver.company.agreements {
    ceiling = agreement.ceiling else continue
    label = "{agreement.name}, {dollars(ceiling.valuation)} ceiling"
    rows.push([label] + points[at].map(point_text))
  }

  rows.push(["Team keeps control"] + control_cells(solver, raises, rounds: 0))
  for at, round in solver.company.later {
    rows.push(["Keeps it through {round.name}"] + control_cells(solver, raises, rounds: at + 1))
  }

  section(
    "The valuation from which each ceiling matters, and the team keeps control",
    labeled(rows),
  )
}

// The points from which control lasts through this many later rounds, whatever follows them.
fn control_cells(solver: Solver, raises: [Dollars], rounds: Size) -> List<Text> {
  points = if rounds == solver.company.later.size {
    turning_points.of_control(solver, raises)
  } else {
    turning_points.of_control(Solver(solver.company.through(rounds)), raises)
  }

  points.map(point_text)
}

fn point_text(point: Point) -> Text {
  match point {
    :from(valuation) => "${valuation.with_commas()}"
    :everywhere => "always"
    :nowhere => "never"
  }
}

fn offers_of(valuations: [Dollars], raise: Dollars) -> List<Offer> {
  valuations.map(valuation => Offer { valuation, raise })
}

// The first column has the labels. A column that's shorter than it is filled out with dashes.
fn side_by_side(columns: [List<Text>]) -> Text {
  rows: List<List<Text>> =
    List.filled_by(columns[0].size, row => columns.map(column => column.get(row) else "-"))
  labeled(rows)
}

// A table with a label on the left of each row, and numbers after it.
fn labeled(rows: [List<Text>]) -> Text {
  unicode.format_table(rows, [Align.left] + List.filled(rows[0].size - 1, Align.right))
}

fn section(title: Str, body: Str) -> Text {
  var indented = "{title}\n\n"
  for line in body.lines() { indented.add("  {line}\n") }
  indented
}
