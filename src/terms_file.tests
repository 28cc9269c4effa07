import ./samples { tidy, tidy_text }

const least = "team Ana: 100\nvaluation: $5M\nraise: $1M\n"

fn complaint(text: Str) -> Text {
  _ = parse(text) catch found { return "{found.line else 0}: {found.message}" }
  "accepted"
}

test "a whole file" {
  expect parse(tidy_text) == Terms {
    company: tidy,
    grid: Grid {
      valuations: Range { low: 2_000_000, high: 14_000_000, step: 4_000_000 },
      raises: Range { low: 2_500_000, high: 5_000_000, step: 2_500_000 },
    },
  }
}

test "comments, blank lines, tabs, CR LF and a byte-order mark are ignored" {
  untidy = "\u{feff}# Us\r\n\r\n team\tAna :100 # all: hers\r\nvaluation:5m\r\nraise:\t1,000,000"
  expect parse(untidy) == parse(least)
}

test "clauses come in any order, and control can be set" {
  company = parse(
    least + "agreement Old note: 9k pre-money-ceiling 2M discount 7.5%\ncontrol: 66.66%"
  ).company
  ceiling = Ceiling { valuation: 2_000_000, basis: :pre_money }
  expect company.agreements
    == [Agreement { name: "Old note", amount: 9000, discount: 750, ceiling }]
  expect company.control_above == 6666
}

test "a mistake is reported with its line" {
  (line, message) = each(
    ("pool 5", "expected a colon"),
    ("team: 5", "expected a name"),
    ("agreement Ana: $5", "the name `Ana` is used twice"),
    ("founder Bo: 5", "`founder Bo` isn't team"),
    ("team Bo: 0", "expected whole shares from 1"),
    ("pool: 1.5", "expected whole shares from 0"),
    ("raise: $2M", "`raise` is given twice"),
    ("raise: $2M to $1M step $1", "a range has to go from low to high"),
    ("raise: $1M to $2M", "expected one amount, or a range"),
    ("raise: $1M to $2M step 0", "expected whole dollars"),
    ("agreement Bo:", "expected the amount"),
    ("agreement Bo: $5 discount", "expected `discount 20%`"),
    ("agreement Bo: $5 discount 100%", "expected a percentage"),
    ("agreement Bo: $5 ceiling $9 pre-money-ceiling $9", "`ceiling` is given twice"),
  )
  expect complaint(least + line).starts_with("4: {message}")
}

test "terms that come before a stray colon aren't taken for a name" {
  (line, message) = each(
    ("agreement Bo: $500k discount 20% ceiling: $6M", "expected `discount 20%`"),
    ("agreement Bo $500k ceiling: $6M", "expected the colon before the amount"),
    ("agreement Bo pre-money-ceiling: $6M", "expected the colon before the amount"),
    ("team Bo: 3M investor Fund: 9M", "expected whole shares"),
  )
  expect complaint(least + line).starts_with("4: {message}")
}

test "a file needs a team and both ranges, and not too many shares" {
  expect complaint(least.replace("team", "investor")) == "0: there's no `team` line"
  expect complaint(least.replace("valuation", "#")) == "0: there's no `valuation` line"
  expect complaint(least.replace("raise", "#")) == "0: there's no `raise` line"
  expect complaint(least + "pool: 99,999,999,900") == "accepted"
  expect complaint(least + "pool: 99,999,999,901")
    == "0: today's shares add up to more than 100,000,000,000"
}
