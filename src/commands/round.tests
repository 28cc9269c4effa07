// What `round` prints.
import server/scenarios { CommandResult, run_command }
import ../main { ranges, seed_lines, series_b_line, series_c_line, with_tool }
import ../samples { tidy_text }

const later_round: [u8] = embed "../../test/expected/later_round.txt"
const lower_threshold: [u8] = embed "../../test/expected/threshold_lower.txt"
const higher_threshold: [u8] = embed "../../test/expected/threshold_higher.txt"
const tied_threshold: [u8] = embed "../../test/expected/threshold_tie.txt"

test "a round prints its table, from a file or from standard input" with scenarios {
  expected = """
    Raising $2.5M at $10M pre-money

    Holder             Shares     Owns  Price
    Ana             5,000,000   40.00%
    Uncle             600,000    4.80%
    Options           400,000    3.20%
    Angel             500,000    4.00%  $0.8000 (discount)
    Fund            1,000,000    8.00%  $0.5000 (ceiling)
    Employee pool   2,500,000   20.00%
    New investors   2,500,000   20.00%  $1.0000
    Total          12,500,000  100.00%

    The team keeps control, with 52.08% of the votes. It needs more than 50%.

    """
  with_tool(() => {
    expect run_command("round tidy --valuation 10M --raise 2.5M")
      == CommandResult { stdout: expected }
    expect run_command("round - --valuation 10M --raise 2.5M", input: tidy_text).stdout == expected
  })
}

test "a post-money and a pre-money ceiling of the same size give different prices" with scenarios {
  input = """
    team Ana: 8M
    pool: 500k
    agreement Angel: $500k discount 20% ceiling $6M
    agreement Bridge: $400k pre-money-ceiling $6M
    pool-target: 12%
    valuation: $15M
    raise: $3M
    """
  expected = """
    Raising $3M at $15M pre-money

    Holder             Shares     Owns  Price
    Ana             8,000,000   60.26%
    Angel             830,867    6.26%  $0.6018 (ceiling)
    Bridge            639,543    4.82%  $0.6254 (ceiling)
    Employee pool   1,593,153   12.00%
    New investors   2,212,712   16.67%  $1.3558
    Total          13,276,275  100.00%

    The team keeps control, with 68.47% of the votes. It needs more than 50%.

    """
  with_tool(() => {
    expect run_command("round - --valuation 15M --raise 3M", input: input)
      == CommandResult { stdout: expected }
  })
}

test "a round says when control is lost, the terms are impossible or today's shares are wiped out"
    with scenarios {
  with_tool(() => {
    expect run_command("round tidy --valuation 10M --raise 5M").stdout
      .contains("The team loses control")
    expect run_command("round tidy --valuation 1M --raise 4M").stdout.ends_with(
      "Impossible: these terms promise 122.50% of the company, which leaves nothing for today's holders.\n"
    )
    expect run_command("round tidy --valuation 2,031,251 --raise 2.5M").stdout
      .ends_with("Wiped out: today's shares would be less than 0.01% of the company.\n")
  })
}

test "later rounds happen in the file's order, wherever their lines are" with scenarios {
  input = series_b_line + seed_lines + ranges + series_c_line
  with_tool(() => {
    expect run_command("round - --valuation 15M --raise 3M", input: input)
      == CommandResult { stdout: later_round.utf8_lossy() }
  })
}

test "an impossible round is reported alone, even after a wipeout" with scenarios {
  (target, expected) = each(
    (
      "25%",
      "Series C: raising $30M at $10M pre-money\n\nImpossible: these terms promise 100.00% of the "
        + "company, which leaves nothing for today's holders.\n",
    ),
    (
      "20%",
      "Rescue: raising $20B at $1M pre-money\n\n"
        + "Wiped out: today's shares would be less than 0.01% of the company.\n",
    ),
  )
  input = "team Ana: 1,000,000\n{ranges}later Rescue: $20B at $1M\n"
    + "later Series C: $30M at $10M pool-target {target}\n"
  with_tool(() => {
    expect run_command("round - --valuation 8M --raise 2M", input: input)
      == CommandResult { stdout: expected }
  })
}

test "each round's sentence gives that round's threshold" with scenarios {
  (lines, offer, expected) = each(
    (
      seed_lines + "later Series B: $10M at $80M pool-target 12% control 45%\n",
      "--valuation 12M --raise 5M",
      lower_threshold,
    ),
    (
      seed_lines
        + "later Series B: $10M at $80M control 66.67% pool-target 12%\n"
        + "later Series C: $10M at $190M\n",
      "--valuation 20M --raise 2M",
      higher_threshold,
    ),
    (
      "team Ana: 6,000,000\nlater Extension: $1M at $9M\n"
        + "later Series B: $12M at $12M control 37.5%\ncontrol: 60%\n",
      "--valuation 5M --raise 1M",
      tied_threshold,
    ),
  )
  with_tool(() => {
    expect run_command("round - {offer}", input: lines + ranges)
      == CommandResult { stdout: expected.utf8_lossy() }
  })
}

test "a later table explains that its lower threshold doesn't win back control" with scenarios {
  input = """
    team Ana: 4.8M
    investor Bo: 4.2M
    valuation: $9M
    raise: $1M
    later Series B: $1M at $24M control 45%
    """
  expected = """
    Raising $1M at $9M pre-money

    Holder             Shares     Owns  Price
    Ana             4,800,000   48.00%
    Bo              4,200,000   42.00%
    Employee pool           0    0.00%
    New investors   1,000,000   10.00%  $1.0000
    Total          10,000,000  100.00%

    The team loses control, with 48.00% of the votes. It needs more than 50%.

    Series B: raising $1M at $24M pre-money

    Holder             Shares     Owns  Price
    Ana             4,800,000   46.08%
    Bo              4,200,000   40.32%
    Employee pool           0    0.00%
    New investors   1,000,000    9.60%  $1.0000
    Series B          416,666    4.00%  $2.4000
    Total          10,416,666  100.00%

    The team loses control, with 46.08% of the votes. It needs more than 45%.
    Control was lost in an earlier round, and a lower threshold doesn't win it back.

    """
  with_tool(() => {
    expect run_command("round - --valuation 9M --raise 1M", input: input)
      == CommandResult { stdout: expected }
  })
}
