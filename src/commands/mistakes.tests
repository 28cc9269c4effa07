// Mistakes in the terms and the options, each beside the input like it that's accepted.
import server/scenarios { CommandResult, run_command }
import ../main { ranges, series_b_line, with_tool }

const one_round = "team Ana: 8M\nvaluation: 10M\nraise: 2M\n"

// These leave room for a pool of 9 million shares, and no more.
const million_shares =
  "team Ana: 600,000\ninvestor Accelerator: 300,000\nnonvoting Granted options: 100,000\n"

// Every command has to refuse these lines in the same way.
fn expect_refused(lines: Str, message: Str) {
  scenarios.write_file("terms.txt", lines + ranges)
  for command in [
    "round terms.txt --valuation 20M --raise 1M",
    "csv terms.txt",
    "sweep terms.txt",
  ] {
    expect run_command(command) == CommandResult { exit_code: 1, stderr: "dilution: {message}\n" }
  }
}

test "each kind of mistake has its message and exit code" with scenarios {
  with_tool(() => {
    expect run_command("round - --valuation 1M --raise 1M", input: "\nteam: 5")
      == CommandResult { exit_code: 1, stderr: "dilution: -:2: expected a name before the colon\n" }
    expect run_command("round x --valuation 1M --raise 1M")
      == CommandResult { exit_code: 2, stderr: "dilution: \"x\": no such file or folder\n" }

    refused = run_command("round tidy --valuation 0 --raise 1M")
    expect refused.exit_code == 2 and refused.stderr.contains("must be whole dollars")
  })
}

test "a bad option's example has no `$`" with scenarios {
  (options, name) = each(
    ("--valuation 10M --raise 0,500M", "--raise"),
    ("--valuation lots --raise 2M", "--valuation"),
  )
  with_tool(() => {
    expect run_command("round - {options}", input: one_round) == CommandResult {
      exit_code: 2,
      stderr: "dilution: {name} must be whole dollars from $1 to $900B, such as 2.5M (see --help)\n",
    }
  })
}

// Lines

test "every line ending counts in a mistake's line number, and CR LF counts once" with scenarios {
  with_tool(() => {
    expect_refused(
      "team Ana: 8M\r\nvaluation: 10M\rraise: 2M\u{2028}\r\n# note\rpool: lots\n",
      "terms.txt:6: expected whole shares from 0 to 100,000,000,000, but found `lots`",
    )
  })
}

test "a comment stops at any line ending" with scenarios {
  input = one_round
    + "# note\ragreement Angel: 2000k\n# note\u{b}agreement Bo: 1000k\n"
    + "# note\u{c}agreement Cy: 800k\n# note\u{85}agreement Di: 600k\n"
    + "# note\u{2028}agreement Ed: 400k\n# note\u{2029}agreement Flo: 200k\n"
  expected = """
    Raising $2M at $10M pre-money

    Holder             Shares     Owns  Price
    Ana             8,000,000   41.67%
    Angel           3,200,000   16.67%  $0.6250 (round price)
    Bo              1,600,000    8.33%  $0.6250 (round price)
    Cy              1,280,000    6.67%  $0.6250 (round price)
    Di                960,000    5.00%  $0.6250 (round price)
    Ed                640,000    3.33%  $0.6250 (round price)
    Flo               320,000    1.67%  $0.6250 (round price)
    Employee pool           0    0.00%
    New investors   3,200,000   16.67%  $0.6250
    Total          19,200,000  100.00%

    The team loses control, with 41.67% of the votes. It needs more than 50%.

    """
  with_tool(() => {
    expect run_command("round - --valuation 10M --raise 2M", input: input)
      == CommandResult { stdout: expected }
  })
}

// Names and numbers

test "the names of the report's own lines are refused" with scenarios {
  (lines, message) = each(
    (
      "team Ana: 8,000,000\nnonvoting Employee pool: 500,000\npool-target: 12%\n",
      "2: the name `Employee pool` is kept for a line of the report. "
        + "Ungranted shares go on the `pool` line, as in `pool: 500k`",
    ),
    (
      "team Ana: 4,500,000\nteam Ben: 3,500,000\ninvestor TOTAL: 8,000,000\n",
      "3: the name `TOTAL` is kept for a line of the report",
    ),
    (
      "team Ana: 8,000,000\nagreement new investors: $3M\n",
      "2: the name `new investors` is kept for a line of the report",
    ),
  )
  with_tool(() => expect_refused(lines, "terms.txt:{message}"))
}

test "other names are accepted, and only the `pool` line counts toward the target" with scenarios {
  lines = """
    team Price: 8,000,000
    investor Total Ventures: 1,000,000
    nonvoting Old employee pool: 500,000
    pool: 500,000
    agreement Angel: $500k discount 20% ceiling $5M
    pool-target: 10%

    """
  expected = """
    Raising $3M at $12M pre-money

    Holder                 Shares     Owns  Price
    Price               8,000,000   52.77%
    Total Ventures      1,000,000    6.60%
    Old employee pool     500,000    3.30%
    Angel               1,111,111    7.33%  $0.4500 (ceiling)
    Employee pool       1,515,873   10.00%
    New investors       3,031,746   20.00%  $0.9895
    Total              15,158,730  100.00%

    The team keeps control, with 60.87% of the votes. It needs more than 50%.

    """
  with_tool(() => {
    expect run_command("round - --valuation 12M --raise 3M", input: lines + ranges)
      == CommandResult { stdout: expected }
  })
}

test "terms before the colon are refused" with scenarios {
  line = each(
    "agreement Angel $500k cap: $6M",
    "agreement Angel discount 20%: 500k",
    "later B control 45%: 10M at 80M",
  )
  with_tool(() => {
    expect_refused(
      "team Ana: 8M\n{line}\n",
      "terms.txt:2: terms go after the colon, so this name can't contain `$` or `%`",
    )
  })
}

test "a ceiling after a misplaced colon isn't taken for the amount" with scenarios {
  with_tool(() => {
    expect_refused(
      one_round + "agreement Angel 500k ceiling: $6M\n",
      "terms.txt:4: expected the colon before the amount, as in `agreement Bo: $500k ceiling $6M`",
    )
  })
}

test "a number that could be read 1,000 times off is refused" with scenarios {
  (line, number) =
    each(("later B: 0,500M at 80M", "0,500M"), ("agreement A: $1500.000", "$1500.000"))
  with_tool(() => {
    expect_refused(
      "team Ana: 8M\n{line}\n",
      "terms.txt:2: expected whole dollars from $1 to $900B, such as $2.5M, but found `{number}`",
    )
    expect run_command("round tidy --valuation 10M --raise {number}").exit_code == 2
    expect run_command("round tidy --valuation {number} --raise 2M").exit_code == 2
  })
}

test "names and numbers that are only like those mistakes are accepted" with scenarios {
  lines = """
    investor US$ Fund (5%): 0.500M
    agreement Harbor Cap: $1500.00
    agreement Angel 2: 1.000M ceiling $6,000,000
    pool-target: 10.000%
    later B: 10M at 1,250M
    """
  expected = """
    Raising $2M at $18M pre-money

    Holder             Shares     Owns  Price
    Ana             8,000,000   62.74%
    US$ Fund (5%)     500,000    3.92%
    Harbor Cap            956    0.01%  $1.5685 (round price)
    Angel 2         1,700,191   13.33%  $0.5882 (ceiling)
    Employee pool   1,275,143   10.00%
    New investors   1,275,143   10.00%  $1.5685
    Total          12,751,433  100.00%

    The team keeps control, with 69.71% of the votes. It needs more than 50%.

    B: raising $10M at $1.25B pre-money

    Holder             Shares     Owns  Price
    Ana             8,000,000   62.24%
    US$ Fund (5%)     500,000    3.89%
    Harbor Cap            956    0.01%  $1.5685 (round price)
    Angel 2         1,700,191   13.23%  $0.5882 (ceiling)
    Employee pool   1,275,143    9.92%
    New investors   1,275,143    9.92%  $1.5685
    B                 102,011    0.79%  $98.0282
    Total          12,853,444  100.00%

    The team keeps control, with 69.09% of the votes. It needs more than 50%.

    """
  with_tool(() => {
    expect run_command("round - --valuation $18M --raise 2M", input: one_round + lines)
      == CommandResult { stdout: expected }
  })
}

// The pool

test "a pool of more than 90% of today's shares is refused" with scenarios {
  lines = each(
    "team Ana: 1000\npool: 100000000\nagreement Angel: $500 discount 20% ceiling $6M\n"
      + "pool-target: 99.99%\n",
    million_shares + "pool: 9,000,001\npool-target: 12%\n",
  )
  with_tool(() => expect_refused(lines, "terms.txt: the pool is more than 90% of today's shares"))
}

test "a pool of exactly 90% is accepted" with scenarios {
  expected = """
    Raising $1M at $20M pre-money

    Holder               Shares     Owns  Price
    Ana                 600,000    5.71%
    Accelerator         300,000    2.86%
    Granted options     100,000    0.95%
    Employee pool     9,000,000   85.71%
    New investors       500,000    4.76%  $2.0000
    Total            10,500,000  100.00%

    The team loses control, with 42.86% of the votes. It needs more than 50%.

    """
  input = million_shares + "pool: 9,000,000\npool-target: 12%\n" + ranges
  with_tool(() => {
    expect run_command("round - --valuation 20M --raise 1M", input: input)
      == CommandResult { stdout: expected }
  })
}

test "a pool's target may be more than 90%" with scenarios {
  expected = """
    Raising $1M at $99M pre-money

    Holder             Shares     Owns  Price
    Ana             1,000,000    4.00%
    Employee pool  23,750,000   95.00%
    New investors     250,000    1.00%  $4.0000
    Total          25,000,000  100.00%

    The team keeps control, with 80.00% of the votes. It needs more than 50%.

    """
  input = "team Ana: 1,000,000\npool-target: 95%\n" + ranges
  with_tool(() => {
    expect run_command("round - --valuation 99M --raise 1M", input: input)
      == CommandResult { stdout: expected }
  })
}

// Later rounds

test "a sixth later round is refused, and so is a holder with a round's name" with scenarios {
  six = ["B", "C", "D", "E", "F", "G"].map(name => "later Series {name}: $10M at $80M\n").join("")
  with_tool(() => {
    expect_refused(
      "team Ana: 1,000,000\n{ranges}{six}",
      "terms.txt:9: there can't be more than 5 `later` lines",
    )
    expect_refused(
      "team Ana: 1,000,000\n{series_b_line}investor Series B: 200,000\n",
      "terms.txt:3: the name `Series B` is used twice",
    )
  })
}

test "a later threshold that's malformed or given twice is refused" with scenarios {
  with_tool(() => {
    expect_refused(
      "team Ana: 8,000,000\nlater Series B: $10M at $80M control 100%\n",
      "terms.txt:2: expected a percentage from 0% to 99.99%, to two places, but found `100%`",
    )
    expect_refused(
      "team Ana: 8,000,000\n\n\nlater Series B: $10M at $80M control 45% pool-target 12% control 40%\n",
      "terms.txt:4: `control` is given twice",
    )
  })
}

test "a later round's second `pool-target` is refused with the forms of the line" with scenarios {
  terms = "$10M at $80M pool-target 12% pool-target {each("10%", "lots")}"
  with_tool(() => {
    expect_refused(
      one_round + "later Series B: {terms}\n",
      "terms.txt:4: expected `$10M at $80M` or `$10M at $80M pool-target 12% control 45%`, "
        + "but found `{terms}`",
    )
  })
}
