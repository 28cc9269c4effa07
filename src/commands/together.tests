// What several commands say about the same terms.
import server/scenarios { CommandResult, run_command }
import ../main { seed_lines, series_b_line, series_c_line, with_tool }

const later_sweep: [u8] = embed "../../test/expected/later_sweep.txt"
const later_csv: [u8] = embed "../../test/expected/later.csv"
const threshold_sweep: [u8] = embed "../../test/expected/threshold_sweep.txt"
const threshold_csv: [u8] = embed "../../test/expected/threshold.csv"

test "a sweep and a CSV follow the later rounds" with scenarios {
  input = seed_lines
    + "valuation: $1M to $31M step $6M\nraise: $1M to $5M step $4M\n"
    + series_b_line
    + series_c_line
  with_tool(() => {
    expect run_command("sweep -", input: input)
      == CommandResult { stdout: later_sweep.utf8_lossy() }
    expect run_command("csv -", input: input) == CommandResult { stdout: later_csv.utf8_lossy() }
  })
}

test "a sweep and a CSV use the later thresholds" with scenarios {
  lines = seed_lines
    + "later Series B: $10M at $80M pool-target 12% control 45%\n"
    + "later Series C: $30M at $170M control 40%\n"
  (command, grid, expected) = each(
    ("sweep -", "valuation: $1M to $31M step $6M\nraise: $1M to $5M step $4M", threshold_sweep),
    ("csv -", "valuation: $9M to $15M step $1M\nraise: $5M", threshold_csv),
  )
  with_tool(() => {
    expect run_command(command, input: lines + grid)
      == CommandResult { stdout: expected.utf8_lossy() }
  })
}

test "no command lets a lower threshold win back control" with scenarios {
  // Ana has 40%, 62.5% or 72.7% of the votes, and then four fifths of that after each round.
  input = """
    team Ana: 8,000,000
    valuation: $2M to $8M step $3M
    raise: $3M
    later Series B: $10M at $40M
    later Series C: $10M at $40M control 10%
    """
  with_tool(() => {
    rows = run_command("csv -", input: input).stdout.lines()[1..]
    expect rows.map(row => "{row.split(',').list()[2]}")
      == ["control_lost", "lost_later", "in_control"]

    report = run_command("sweep -", input: input).stdout
    expect report.starts_with(
      "Scenarios solved: 3. Control takes more than 50% of the votes, then 10% from Series C.\n"
    )
    expect report.contains("$3M  .+#") and report.contains("lost  lost later     kept")
    expect report.ends_with("Series B  $5,000,001\n  Keeps it through Series C  $5,000,001\n")

    for (valuation, rounds_kept) in [("2M", 0), ("5M", 1), ("8M", 3)] {
      tables = run_command("round - --valuation {valuation} --raise 3M", input: input).stdout
      expect tables.count("The team keeps control") == rounds_kept
    }
  })
}
