// These tests run the real main on a simulated machine.
import server/scenarios { CommandResult, run_command }
import ./samples { tidy_text }

fn with_tool(scene: fn()) {
  scenarios.run(main, autostart: false, files: [("tidy", tidy_text)], scene)
}

test "one round's table" with scenarios {
  expected = """
    Raising $2.5M at $10M pre-money

    Holder             Shares     Owns  Price
    Ana             5,000,000   40.00%
    Uncle             600,000    4.80%
    Options           400,000    3.20%
    Angel             500,000    4.00%  $0.8000 (discount)
    Fund            1,000,000    8.00%  $0.5000 (ceiling)
    Employee pool   2,500,000   20.00%
    New investors   2,500,000   20.00%  $1.0000
    Total          12,500,000  100.00%

    The team keeps control, with 52.08% of the votes. It needs more than 50%.

    """
  with_tool(() => {
    expect run_command("round tidy --valuation 10M --raise 2.5M")
      == CommandResult { stdout: expected }
    expect run_command("round - --valuation 10M --raise 2.5M", input: tidy_text).stdout == expected
  })
}

test "rounds that go badly" with scenarios {
  with_tool(() => {
    expect run_command("round tidy --valuation 10M --raise 5M").stdout
      .contains("The team loses control")
    expect run_command("round tidy --valuation 1M --raise 4M").stdout.ends_with(
      "Impossible: these terms promise 122.50% of the company, which leaves nothing for today's holders.\n"
    )
    expect run_command("round tidy --valuation 2,031,251 --raise 2.5M").stdout
      .ends_with("Wiped out: today's shares would be less than 0.01% of the company.\n")
  })
}

test "each kind of mistake has its message and exit code" with scenarios {
  with_tool(() => {
    expect run_command("round - --valuation 1M --raise 1M", input: "\nteam: 5")
      == CommandResult { exit_code: 1, stderr: "dilution: -:2: expected a name before the colon\n" }
    expect run_command("round x --valuation 1M --raise 1M")
      == CommandResult { exit_code: 2, stderr: "dilution: \"x\": no such file or folder\n" }

    refused = run_command("round tidy --valuation 0 --raise 1M")
    expect refused.exit_code == 2 and refused.stderr.contains("must be whole dollars")
  })
}

const ranges = "valuation: $2M to $30M step $500k\nraise: $1M to $12M step $250k\n"

// Every command has to refuse these lines in the same way.
fn expect_refused(lines: Str, message: Str) {
  scenarios.write_file("terms.txt", lines + ranges)
  for command in [
    "round terms.txt --valuation 20M --raise 1M",
    "csv terms.txt",
    "sweep terms.txt",
  ] {
    expect run_command(command) == CommandResult { exit_code: 1, stderr: "dilution: {message}\n" }
  }
}

const others =
  "team Ana: 600,000\ninvestor Accelerator: 300,000\nnonvoting Granted options: 100,000\n"

test "a pool of more than 90% of today's shares is refused" with scenarios {
  lines = each(
    "team Ana: 1000\npool: 100000000\nagreement Angel: $500 discount 20% ceiling $6M\n"
      + "pool-target: 99.99%\n",
    others + "pool: 9,000,001\npool-target: 12%\n",
  )
  with_tool(() => expect_refused(lines, "terms.txt: the pool is more than 90% of today's shares"))
}

test "a pool of exactly 90% is accepted" with scenarios {
  expected = """
    Raising $1M at $20M pre-money

    Holder               Shares     Owns  Price
    Ana                 600,000    5.71%
    Accelerator         300,000    2.86%
    Granted options     100,000    0.95%
    Employee pool     9,000,000   85.71%
    New investors       500,000    4.76%  $2.0000
    Total            10,500,000  100.00%

    The team loses control, with 42.86% of the votes. It needs more than 50%.

    """
  input = others + "pool: 9,000,000\npool-target: 12%\n" + ranges
  with_tool(() => {
    expect run_command("round - --valuation 20M --raise 1M", input: input)
      == CommandResult { stdout: expected }
  })
}

test "a pool's target may be more than 90%" with scenarios {
  expected = """
    Raising $1M at $99M pre-money

    Holder             Shares     Owns  Price
    Ana             1,000,000    4.00%
    Employee pool  23,750,000   95.00%
    New investors     250,000    1.00%  $4.0000
    Total          25,000,000  100.00%

    The team keeps control, with 80.00% of the votes. It needs more than 50%.

    """
  input = "team Ana: 1,000,000\npool-target: 95%\n" + ranges
  with_tool(() => {
    expect run_command("round - --valuation 99M --raise 1M", input: input)
      == CommandResult { stdout: expected }
  })
}

test "the names of the report's own lines are refused" with scenarios {
  (lines, message) = each(
    (
      "team Ana: 8,000,000\nnonvoting Employee pool: 500,000\npool-target: 12%\n",
      "2: the name `Employee pool` is kept for a line of the report. "
        + "Ungranted shares go on the `pool` line, as in `pool: 500k`",
    ),
    (
      "team Ana: 4,500,000\nteam Ben: 3,500,000\ninvestor TOTAL: 8,000,000\n",
      "3: the name `TOTAL` is kept for a line of the report",
    ),
    (
      "team Ana: 8,000,000\nagreement new investors: $3M\n",
      "2: the name `new investors` is kept for a line of the report",
    ),
  )
  with_tool(() => expect_refused(lines, "terms.txt:{message}"))
}

test "other names are accepted, and only the `pool` line counts toward the target" with scenarios {
  lines = """
    team Price: 8,000,000
    investor Total Ventures: 1,000,000
    nonvoting Old employee pool: 500,000
    pool: 500,000
    agreement Angel: $500k discount 20% ceiling $5M
    pool-target: 10%

    """
  expected = """
    Raising $3M at $12M pre-money

    Holder                 Shares     Owns  Price
    Price               8,000,000   52.77%
    Total Ventures      1,000,000    6.60%
    Old employee pool     500,000    3.30%
    Angel               1,111,111    7.33%  $0.4500 (ceiling)
    Employee pool       1,515,873   10.00%
    New investors       3,031,746   20.00%  $0.9895
    Total              15,158,730  100.00%

    The team keeps control, with 60.87% of the votes. It needs more than 50%.

    """
  with_tool(() => {
    expect run_command("round - --valuation 12M --raise 3M", input: lines + ranges)
      == CommandResult { stdout: expected }
  })
}

const expected_report: [u8] = embed "../test/expected/sweep.txt"

test "a sweep's report" with scenarios {
  with_tool(() => {
    expect run_command("sweep tidy") == CommandResult { stdout: expected_report.utf8_lossy() }
  })
}

test "a map that leaves scenarios out says so, and the summary still counts them" with scenarios {
  with_tool(() => {
    report =
      run_command("sweep -", input: "team Ana: 1M\nvaluation: 1 to 159 step 1\nraise: 100").stdout
    expect report.contains("#   59  the team keeps") and report.contains(".  100  the team loses")
    expect report.contains("in 80 of the scenarios")
  })
}

test "the CSV has a full row for each scenario" with scenarios {
  with_tool(() => {
    lines = run_command("csv tidy").stdout.lines()
    expect lines.size == 9
    expect lines[0]
      == "valuation,raise,outcome,price,team votes,all votes,all shares,"
        + "Ana,Uncle,Options,Angel,Fund,Employee pool,New investors,Angel priced by,Fund priced by"
    expect lines[1] == "2000000,2500000,impossible,,,,,,,,,,,,,"
    expect lines[3]
      == "10000000,2500000,in_control,1.0000,5000000,9600000,12500000,"
        + "5000000,600000,400000,500000,1000000,2500000,2500000,discount,ceiling"
  })
}

test "a name can't become a spreadsheet's formula, or split a column" with scenarios {
  with_tool(() => {
    output = run_command("csv -", input: "team =A1, Inc: 5\nvaluation: 5\nraise: 1").stdout
    expect output.contains(`,"'=A1, Inc",`)
  })
}

const seed_lines = """
  team Ana: 4,500,000
  team Ben: 3,500,000
  investor Accelerator: 600,000
  nonvoting Granted options: 900,000
  pool: 500,000
  agreement Friends: $150k discount 20%
  agreement Angel: $500k discount 20% ceiling $6M
  pool-target: 10%

  """

const series_b_line = "later Series B: $10M at $80M pool-target 12%\n"
const series_c_line = "later Series C: $30M at $170M\n"

const later_round: [u8] = embed "../test/expected/later_round.txt"
const later_sweep: [u8] = embed "../test/expected/later_sweep.txt"
const later_csv: [u8] = embed "../test/expected/later.csv"

test "later rounds happen in the file's order, wherever their lines are" with scenarios {
  input = series_b_line + seed_lines + ranges + series_c_line
  with_tool(() => {
    expect run_command("round - --valuation 15M --raise 3M", input: input)
      == CommandResult { stdout: later_round.utf8_lossy() }
  })
}

test "a sweep and a CSV with later rounds" with scenarios {
  input = seed_lines
    + "valuation: $1M to $31M step $6M\nraise: $1M to $5M step $4M\n"
    + series_b_line
    + series_c_line
  with_tool(() => {
    expect run_command("sweep -", input: input)
      == CommandResult { stdout: later_sweep.utf8_lossy() }
    expect run_command("csv -", input: input) == CommandResult { stdout: later_csv.utf8_lossy() }
  })
}

test "a later round may start from a pool of 95%, and leave exactly 0.01%" with scenarios {
  input = """
    team Ana: 1,000,000
    pool-target: 95%
    valuation: $98M to $100M step $1M
    raise: $1M
    later Rescue: $399M at $1M
    """
  expected = """
    valuation,raise,outcome,price,team votes,all votes,all shares,Ana,Employee pool,New investors,Rescue,Rescue price
    98000000,1000000,wiped_out,,,,,,,,,
    99000000,1000000,lost_later,4.0000,1000000,9976250000,10000000000,1000000,23750000,250000,9975000000,0.0400
    100000000,1000000,lost_later,4.0500,1000000,9951612653,9975304000,1000000,23691347,246913,9950365740,0.0401

    """
  with_tool(() => {
    expect run_command("csv -", input: input) == CommandResult { stdout: expected }
  })
}

test "an impossible round is reported alone, even after a wipeout" with scenarios {
  (target, expected) = each(
    (
      "25%",
      "Series C: raising $30M at $10M pre-money\n\nImpossible: these terms promise 100.00% of the "
        + "company, which leaves nothing for today's holders.\n",
    ),
    (
      "20%",
      "Rescue: raising $20B at $1M pre-money\n\n"
        + "Wiped out: today's shares would be less than 0.01% of the company.\n",
    ),
  )
  input = "team Ana: 1,000,000\n{ranges}later Rescue: $20B at $1M\n"
    + "later Series C: $30M at $10M pool-target {target}\n"
  with_tool(() => {
    expect run_command("round - --valuation 8M --raise 2M", input: input)
      == CommandResult { stdout: expected }
  })
}

test "a sixth later round is refused, and so is a holder with a round's name" with scenarios {
  six = ["B", "C", "D", "E", "F", "G"].map(name => "later Series {name}: $10M at $80M\n").join("")
  with_tool(() => {
    expect_refused(
      "team Ana: 1,000,000\n{ranges}{six}",
      "terms.txt:9: there can't be more than 5 `later` lines",
    )
    expect_refused(
      "team Ana: 1,000,000\n{series_b_line}investor Series B: 200,000\n",
      "terms.txt:3: the name `Series B` is used twice",
    )
  })
}

const lower_threshold: [u8] = embed "../test/expected/threshold_lower.txt"
const higher_threshold: [u8] = embed "../test/expected/threshold_higher.txt"
const tied_threshold: [u8] = embed "../test/expected/threshold_tie.txt"

test "each round's sentence gives that round's threshold" with scenarios {
  (lines, offer, expected) = each(
    (
      seed_lines + "later Series B: $10M at $80M pool-target 12% control 45%\n",
      "--valuation 12M --raise 5M",
      lower_threshold,
    ),
    (
      seed_lines
        + "later Series B: $10M at $80M control 66.67% pool-target 12%\n"
        + "later Series C: $10M at $190M\n",
      "--valuation 20M --raise 2M",
      higher_threshold,
    ),
    (
      "team Ana: 6,000,000\nlater Extension: $1M at $9M\n"
        + "later Series B: $12M at $12M control 37.5%\ncontrol: 60%\n",
      "--valuation 5M --raise 1M",
      tied_threshold,
    ),
  )
  with_tool(() => {
    expect run_command("round - {offer}", input: lines + ranges)
      == CommandResult { stdout: expected.utf8_lossy() }
  })
}

test "a later threshold that's malformed or given twice is refused" with scenarios {
  with_tool(() => {
    expect_refused(
      "team Ana: 8,000,000\nlater Series B: $10M at $80M control 100%\n",
      "terms.txt:2: expected a percentage from 0% to 99.99%, to two places, but found `100%`",
    )
    expect_refused(
      "team Ana: 8,000,000\n\n\nlater Series B: $10M at $80M control 45% pool-target 12% control 40%\n",
      "terms.txt:4: `control` is given twice",
    )
  })
}

const threshold_sweep: [u8] = embed "../test/expected/threshold_sweep.txt"
const threshold_csv: [u8] = embed "../test/expected/threshold.csv"
const same_threshold: [u8] = embed "../test/expected/threshold_same.txt"

test "a sweep and a CSV use the later thresholds" with scenarios {
  lines = seed_lines
    + "later Series B: $10M at $80M pool-target 12% control 45%\n"
    + "later Series C: $30M at $170M control 40%\n"
  (command, grid, expected) = each(
    ("sweep -", "valuation: $1M to $31M step $6M\nraise: $1M to $5M step $4M", threshold_sweep),
    ("csv -", "valuation: $9M to $15M step $1M\nraise: $5M", threshold_csv),
  )
  with_tool(() => {
    expect run_command(command, input: lines + grid)
      == CommandResult { stdout: expected.utf8_lossy() }
  })
}

test "a sweep names a later threshold even if it's unchanged" with scenarios {
  input = "team Ana: 8,000,000\nvaluation: $2M to $8M step $3M\nraise: $3M\n"
    + "later Series B: $10M at $40M control 50%\n"
  with_tool(() => {
    expect run_command("sweep -", input: input)
      == CommandResult { stdout: same_threshold.utf8_lossy() }
  })
}

test "no command lets a lower threshold win back control" with scenarios {
  // Ana has 40%, 62.5% or 72.7% of the votes, and then four fifths of that after each round.
  input = """
    team Ana: 8,000,000
    valuation: $2M to $8M step $3M
    raise: $3M
    later Series B: $10M at $40M
    later Series C: $10M at $40M control 10%
    """
  with_tool(() => {
    rows = run_command("csv -", input: input).stdout.lines()[1..]
    expect rows.map(row => "{row.split(',').list()[2]}")
      == ["control_lost", "lost_later", "in_control"]

    report = run_command("sweep -", input: input).stdout
    expect report.starts_with(
      "Scenarios solved: 3. Control takes more than 50% of the votes, then 10% from Series C.\n"
    )
    expect report.contains("$3M  .+#") and report.contains("lost  lost later     kept")
    expect report.ends_with("Series B  $5,000,001\n  Keeps it through Series C  $5,000,001\n")

    for (valuation, rounds_kept) in [("2M", 0), ("5M", 1), ("8M", 3)] {
      tables = run_command("round - --valuation {valuation} --raise 3M", input: input).stdout
      expect tables.count("The team keeps control") == rounds_kept
    }
  })
}

const one_round = "team Ana: 8M\nvaluation: 10M\nraise: 2M\n"

test "a comment stops at any line ending" with scenarios {
  input = one_round
    + "# note\ragreement Angel: 2000k\n# note\u{b}agreement Bo: 1000k\n"
    + "# note\u{c}agreement Cy: 800k\n# note\u{85}agreement Di: 600k\n"
    + "# note\u{2028}agreement Ed: 400k\n# note\u{2029}agreement Flo: 200k\n"
  expected = """
    Raising $2M at $10M pre-money

    Holder             Shares     Owns  Price
    Ana             8,000,000   41.67%
    Angel           3,200,000   16.67%  $0.6250 (round price)
    Bo              1,600,000    8.33%  $0.6250 (round price)
    Cy              1,280,000    6.67%  $0.6250 (round price)
    Di                960,000    5.00%  $0.6250 (round price)
    Ed                640,000    3.33%  $0.6250 (round price)
    Flo               320,000    1.67%  $0.6250 (round price)
    Employee pool           0    0.00%
    New investors   3,200,000   16.67%  $0.6250
    Total          19,200,000  100.00%

    The team loses control, with 41.67% of the votes. It needs more than 50%.

    """
  with_tool(() => {
    expect run_command("round - --valuation 10M --raise 2M", input: input)
      == CommandResult { stdout: expected }
  })
}

test "every line ending counts in a mistake's line number, and CR LF counts once" with scenarios {
  with_tool(() => {
    expect_refused(
      "team Ana: 8M\r\nvaluation: 10M\rraise: 2M\u{2028}\r\n# note\rpool: lots\n",
      "terms.txt:6: expected whole shares from 0 to 100,000,000,000, but found `lots`",
    )
  })
}

test "terms before the colon are refused" with scenarios {
  line = each(
    "agreement Angel $500k cap: $6M",
    "agreement Angel discount 20%: 500k",
    "later B control 45%: 10M at 80M",
  )
  with_tool(() => {
    expect_refused(
      "team Ana: 8M\n{line}\n",
      "terms.txt:2: terms go after the colon, so this name can't contain `$` or `%`",
    )
  })
}

test "a number that could be read 1,000 times off is refused" with scenarios {
  (line, number) =
    each(("later B: 0,500M at 80M", "0,500M"), ("agreement A: $1500.000", "$1500.000"))
  with_tool(() => {
    expect_refused(
      "team Ana: 8M\n{line}\n",
      "terms.txt:2: expected whole dollars from $1 to $900B, such as $2.5M, but found `{number}`",
    )
    expect run_command("round tidy --valuation 10M --raise {number}").exit_code == 2
    expect run_command("round tidy --valuation {number} --raise 2M").exit_code == 2
  })
}

test "names and numbers that are only like those mistakes are accepted" with scenarios {
  lines = """
    investor US$ Fund (5%): 0.500M
    agreement Harbor Cap: $1500.00
    agreement Angel 2: 1.000M ceiling $6,000,000
    pool-target: 10.000%
    later B: 10M at 1,250M
    """
  expected = """
    Raising $2M at $18M pre-money

    Holder             Shares     Owns  Price
    Ana             8,000,000   62.74%
    US$ Fund (5%)     500,000    3.92%
    Harbor Cap            956    0.01%  $1.5685 (round price)
    Angel 2         1,700,191   13.33%  $0.5882 (ceiling)
    Employee pool   1,275,143   10.00%
    New investors   1,275,143   10.00%  $1.5685
    Total          12,751,433  100.00%

    The team keeps control, with 69.71% of the votes. It needs more than 50%.

    B: raising $10M at $1.25B pre-money

    Holder             Shares     Owns  Price
    Ana             8,000,000   62.24%
    US$ Fund (5%)     500,000    3.89%
    Harbor Cap            956    0.01%  $1.5685 (round price)
    Angel 2         1,700,191   13.23%  $0.5882 (ceiling)
    Employee pool   1,275,143    9.92%
    New investors   1,275,143    9.92%  $1.5685
    B                 102,011    0.79%  $98.0282
    Total          12,853,444  100.00%

    The team keeps control, with 69.09% of the votes. It needs more than 50%.

    """
  with_tool(() => {
    expect run_command("round - --valuation $18M --raise 2M", input: one_round + lines)
      == CommandResult { stdout: expected }
  })
}

test "a bad option's example has no `$`" with scenarios {
  (options, name) = each(
    ("--valuation 10M --raise 0,500M", "--raise"),
    ("--valuation lots --raise 2M", "--valuation"),
  )
  with_tool(() => {
    expect run_command("round - {options}", input: one_round) == CommandResult {
      exit_code: 2,
      stderr: "dilution: {name} must be whole dollars from $1 to $900B, such as 2.5M (see --help)\n",
    }
  })
}
