import random
import ./round_report
import ./samples { Scale, any_company, any_company_with_later_rounds, any_grid, tidy, tidy_text }
import ./printing

const least = "team Ana: 100\nvaluation: $5M\nraise: $1M\n"

const line_endings: List<Text> = [
  "\n",
  "\r\n",
  "\r",
  "\u{b}",
  "\u{c}",
  "\u{85}",
  "\u{2028}",
  "\u{2029}",
]

fn complaint(text: Str) -> Text {
  _ = parse(text) catch found { return "{found.line else 0}: {found.message}" }
  "accepted"
}

fn written_range(range: Range) -> Text { "{range.low} to {range.high} step {range.step}" }

fn written(given: Terms) -> Text {
  Terms { company, grid } = given
  var text = ""
  for holder in company.holders {
    text.add("{holder.role.name} {holder.name}: {holder.shares}\n")
  }

  for early in company.agreements {
    text.add("agreement {early.name}: {printing.dollars(early.amount)}")
    if early.discount > 0 {
      text.add(" discount {printing.basis_points(early.discount)}")
    }

    if early.ceiling is some(ceiling) {
      keyword = if ceiling.basis is :post_money { "ceiling" } else { "pre-money-ceiling" }
      text.add(" {keyword} {printing.dollars(ceiling.valuation)}")
    }

    text.add("\n")
  }

  for round in company.later {
    text.add("later {round.name}: {printing.dollars(round.offer.raise)} at {round.offer.valuation}")
    if round.pool_target > 0 {
      text.add(" pool-target {printing.basis_points(round.pool_target)}")
    }

    if round.control_above is some(part) { text.add(" control {printing.basis_points(part)}") }
    text.add("\n")
  }

  text.add("pool: {company.pool}\npool-target: {printing.basis_points(company.pool_target)}\n")
  text.add("control: {printing.basis_points(company.control_above)}\n")
  text + "valuation: {written_range(grid.valuations)}\nraise: {written_range(grid.raises)}\n"
}

// Whole files

test "a whole file is read into its company and its grid" {
  expect parse(tidy_text) == Terms {
    company: tidy,
    grid: Grid {
      valuations: Range { low: 2_000_000, high: 14_000_000, step: 4_000_000 },
      raises: Range { low: 2_500_000, high: 5_000_000, step: 2_500_000 },
    },
  }
}

test "clauses come in any order, and control can be set" {
  company = parse(
    least + "agreement Old note: 9k pre-money-ceiling 2M discount 7.5%\ncontrol: 66.66%"
  ).company
  ceiling = Ceiling { valuation: 2_000_000, basis: :pre_money }
  expect company.agreements
    == [Agreement { name: "Old note", amount: 9000, discount: 750, ceiling }]
  expect company.control_above == 6666
}

test "a later round's `control` may stand before or after its `pool-target`, or alone" {
  (clauses, pool_target, control_above) = each(
    ("pool-target 12% control 45%", 1200, 4500),
    ("control 99.99% pool-target 12%", 1200, 9999),
    ("control 0%", 0, 0),
  )
  company = parse(least + "later B: $1M at $9M {clauses}\nlater C: $1M at $9M").company
  expect company.later.map(round => (round.pool_target, round.control_above))
    == [(pool_target, some(control_above)), (0, none)]
  expect company.control_above == 5000
}

test "a mistake is reported with its line" {
  (line, message) = each(
    ("pool 5", "expected a colon"),
    ("team: 5", "expected a name"),
    ("agreement Ana: $5", "the name `Ana` is used twice"),
    ("founder Bo: 5", "`founder Bo` isn't team"),
    ("team Bo: 0", "expected whole shares from 1"),
    ("pool: 1.5", "expected whole shares from 0"),
    ("raise: $2M", "`raise` is given twice"),
    ("raise: $2M to $1M step $1", "a range has to go from low to high"),
    ("raise: $1M to $2M", "expected one amount, or a range"),
    ("raise: $1M to $2M step 0", "expected whole dollars"),
    ("agreement Bo:", "expected the amount"),
    ("agreement Bo: $5 discount", "expected `discount 20%`"),
    ("agreement Bo: $5 discount 100%", "expected a percentage"),
    ("agreement Bo: $5 ceiling $9 pre-money-ceiling $9", "`ceiling` is given twice"),
    ("later: $1M at $9M", "expected a name"),
    ("later Ana: $1M at $9M", "the name `Ana` is used twice"),
    ("later total: $1M at $9M", "the name `total` is kept for a line of the report"),
    ("later B:", "expected `$10M at $80M`"),
    ("later B: $1M $9M", "expected `$10M at $80M`"),
    ("later B: $1M at $9M pool-target", "expected `$10M at $80M`"),
    ("later B: $1M at $9M discount 5%", "expected `$10M at $80M`"),
    ("later B: $1M at $9M pool-target 5% pool-target 5%", "expected `$10M at $80M`"),
    ("later B: $0 at $9M", "expected whole dollars"),
    ("later B: $1M at $901B", "expected whole dollars"),
    ("later B: $1M at $9M pool-target 100%", "expected a percentage"),
    ("later B: $1M at $9M control", "expected `$10M at $80M`"),
    ("later B: $1M at $9M control: 45%", "expected `$10M at $80M`"),
    ("later B: control 45% $1M at $9M", "expected `$10M at $80M`"),
    ("later B: $1M at $9M control 45", "expected a percentage"),
    ("later B: $1M at $9M control 100%", "expected a percentage"),
    ("later B: $1M at $9M control 45.001%", "expected a percentage"),
    ("later B: $1M at $9M control 0% control 0%", "`control` is given twice"),
    ("later B: $1M at $9M control 45% pool-target 12% control 40%", "`control` is given twice"),
  )
  expect complaint(least + line).starts_with("4: {message}")
}

test "a file needs a team and both ranges, and not too many shares" {
  expect complaint(least.replace("team", "investor")) == "0: there's no `team` line"
  expect complaint(least.replace("valuation", "#")) == "0: there's no `valuation` line"
  expect complaint(least.replace("raise", "#")) == "0: there's no `raise` line"
  expect complaint(least + "investor Fund: 9,999,999,900\npool: 90B") == "accepted"
  expect complaint(least + "pool: 99,999,999,900")
    == "0: the pool is more than 90% of today's shares"
  expect complaint(least + "pool: 99,999,999,901")
    == "0: today's shares add up to more than 100,000,000,000"
}

test "a pool may be nine times all the other shares and no more, wherever its line is" (seed: u64) {
  var rng = random.new(seed)
  var lines: List<Text> = ["valuation: $5M", "raise: $1M"], others = 0
  for at in 0..=rng.below(6) {
    role = if at == 0 { Role.team } else { Role.all[rng.below(3)] }
    count = 1 + rng.below(Int(10).pow(rng.below(10)))
    lines.push("{role.name} Holder {at}: {count}")
    others += count
  }

  excess = each(-1, 0, 1, others)
  lines.push("pool: {9 * others + excess}")
  rng.shuffle(edit lines)
  expect complaint(lines.join("\n"))
    == if excess > 0 { "0: the pool is more than 90% of today's shares" } else { "accepted" }
}

// Lines

test "comments, blank lines, tabs, CR LF and a byte-order mark are ignored" {
  untidy = "\u{feff}# Us\r\n\r\n team\tAna :100 # all: hers\r\nvaluation:5m\r\nraise:\t1,000,000"
  expect parse(untidy) == parse(least)
}

fn with_any_endings(edit rng: random.Rng, lines: [Text]) -> Text {
  var text = ""
  for line in lines {
    text.add(line)

    // An LF straight after a CR wouldn't end a line of its own.
    choices = if text.ends_with("\r") { line_endings[1..] } else { line_endings[..] }
    text.add(choices[rng.below(choices.size)])
  }

  text
}

test "no mix of line endings changes the terms, or a mistake's line" (seed: u64) {
  var rng = random.new(seed)
  var lines = List<Text>()
  for line in tidy_text.lines() {
    // In UTF-8, `…` and `Å` share bytes with line endings.
    for _ in 0..rng.below(4) {
      lines.push(if rng.chance(0.5) { "" } else { "# … Å pool: 1" })
    }

    lines.push(if rng.chance(0.5) { "{line}" } else { "{line} # note" })
  }

  expect parse(with_any_endings(edit rng, lines)) == parse(tidy_text)

  at = rng.below(lines.size + 1)
  lines.insert(at, "oops")
  expect complaint(with_any_endings(edit rng, lines)).starts_with("{at + 1}: expected a colon")
}

// Names

// These are read from a real table, so that a line that's added to it is tried too.
fn own_labels() -> List<Text> {
  report = round_report.text(parse(least).company, Offer { valuation: 5_000_000, raise: 1_000_000 })
  labels = report.split_text("\n\n").list()[1].lines()[1..].map(row => "{row.cut_text("  ").0}")
  labels.filter(label => label != "Ana")
}

test "no name is that of a table's own line, in any capitals, but one may contain it" (seed: u64) {
  var rng = random.new(seed)
  keyword = each("team", "investor", "nonvoting", "agreement")
  labels = own_labels()
  expect labels.size >= 3

  for label in labels {
    letters = label.char_list().map(letter => "{letter}")
    name = letters
      .map(letter => if rng.chance(0.5) { letter.upper_ascii() } else { letter.lower_ascii() })
      .join("")
    for spaced in [name, " {name} ", name.replace(" ", "\t")] {
      found = complaint(least + "{keyword} {spaced}: 5")
      expect found.starts_with("4: the name `{name}` is kept for a line of the report")
      expect found.contains("the `pool` line") == (label == "Employee pool")
    }

    for other in ["Old {name}", "{name} 2", "{name}s", "{name[1..]}"] {
      expect complaint(least + "{keyword} {other}: 5") == "accepted"
    }
  }
}

test "a holder's name may have a `$` or a `%`" {
  expect complaint(least + "{each(Role.all).name} US$ Fund (5%): 5") == "accepted"
}

// Misplaced colons

test "terms that come before a stray colon aren't taken for a name" {
  (line, message) = each(
    ("agreement Bo: $500k discount 20% ceiling: $6M", "expected `discount 20%`"),
    ("agreement Bo $500k ceiling: $6M", "terms go after the colon"),
    ("agreement Bo 500k ceiling: $6M", "expected the colon before the amount"),
    ("agreement Bo pre-money-ceiling: $6M", "expected the colon before the amount"),
    ("team Bo: 3M investor Fund: 9M", "expected whole shares"),
  )
  expect complaint(least + line).starts_with("4: {message}")
}

// Every way to put one run of a line's terms before its colon, if the run has a `$` or a `%`.
fn misplacements(line: Str) -> List<Text> {
  (label, some(terms)) = line.cut(':') else panic("a written line has a colon")
  words = terms.words().list()
  var misplaced = List<Text>()
  for start in 0..words.size {
    for end in start + 1..=words.size {
      run = words[start..end].join(" ")
      if not (run.has('$') or run.has('%')) { continue }
      misplaced.push("{label} {run}: {words[..start].join(" ")} {words[end..].join(" ")}")
      misplaced.push("{label} ({run}) note:{terms}")
    }
  }

  misplaced
}

test "no sum or percentage of a deal is ever taken for part of its name" (seed: u64, scale: Scale) {
  var rng = random.new(seed)
  given = Terms { company: any_company_with_later_rounds(edit rng, scale), grid: parse(least).grid }
  for line in written(given).lines() {
    if line.words().first() is not some("agreement" | "later") { continue }
    expect complaint(least + line) == "accepted"
    for misplaced in misplacements(line) {
      expect complaint(least + misplaced).starts_with("4: terms go after the colon")
    }
  }
}

// Every way to add, drop or move one colon, or to lose one line break.
fn slips(text: Str) -> List<Text> {
  var slipped = List<Text>()
  for at, byte in text.bytes {
    if byte is not ' ' | '\n' { continue }
    (before, after) = (text[..at], text[at + 1..])
    slipped.push("{before}:{text[at..]}")
    if byte == '\n' { slipped.push("{before} {after}") }
  }

  for line in text.lines() {
    words = line.replace(":", "").words().map(word => "{word}")
    for count in 0..=words.size {
      colon = if count > 0 { ":" } else { "" }
      slipped.push(
        text.replace(line, "{words[..count].join(" ")}{colon} {words[count..].join(" ")}")
      )
    }
  }

  slipped
}

fn without_names(given: Terms) -> Terms {
  holders = given.company.holders.map(holder => Holder { ..holder, name: "" })
  agreements = given.company.agreements.map(early => Agreement { ..early, name: "" })
  later = given.company.later.map(round => LaterRound { ..round, name: "" })
  Terms { ..given, company: Company { ..given.company, holders, agreements, later } }
}

fn expect_read_back(company: Company, grid: Grid) {
  meant = Terms { company, grid }
  if meant.company.pool > 9 * meant.company.holders.sum(holder => holder.shares) {
    expect complaint(written(meant)) == "0: the pool is more than 90% of today's shares"
  } else {
    expect parse(written(meant)) == meant
  }

  for text in slips(written(meant)) {
    found = parse(text) catch _ { continue }
    expect without_names(found) == without_names(meant)
  }
}

test "a file means what was written, and a slip of punctuation never changes its numbers" (
  seed: u64,
  scale: Scale,
) {
  var rng = random.new(seed)
  expect_read_back(any_company(edit rng, scale), any_grid(edit rng, scale))
}

test "later rounds mean what was written, despite any slip of punctuation" (
  seed: u64,
  scale: Scale,
) {
  set_time_limit(120s)
  var rng = random.new(seed)
  expect_read_back(any_company_with_later_rounds(edit rng, scale), any_grid(edit rng, scale))
}
