// What `sweep` prints.
import server/scenarios { CommandResult, run_command }
import ../main { with_tool }

const expected_report: [u8] = embed "../../test/expected/sweep.txt"
const every_point: [u8] = embed "../../test/expected/every_point.txt"
const same_threshold: [u8] = embed "../../test/expected/threshold_same.txt"

test "a sweep prints its summary, map, tables and points" with scenarios {
  with_tool(() => {
    expect run_command("sweep tidy") == CommandResult { stdout: expected_report.utf8_lossy() }
  })
}

test "a map that leaves scenarios out says so, and the summary still counts them" with scenarios {
  with_tool(() => {
    report =
      run_command("sweep -", input: "team Ana: 1M\nvaluation: 1 to 159 step 1\nraise: 100").stdout
    expect report.contains("#   59  the team keeps") and report.contains(".  100  the team loses")
    expect report.contains("in 80 of the scenarios")
  })
}

test "a sweep's points may be a valuation, always or never" with scenarios {
  input = """
    team Ana: 9M
    agreement Lender: $2M
    agreement Friend: $1k ceiling $100k
    agreement Angel: $400k discount 20% ceiling $4M
    agreement Dreamer: $8k discount 20% ceiling $900B
    valuation: $2M to $12M step $4M
    raise: $1M
    later Series B: $10M at $40M control 90%
    """
  with_tool(() => {
    expect run_command("sweep -", input: input)
      == CommandResult { stdout: every_point.utf8_lossy() }
  })
}

test "a sweep names a later threshold even if it's unchanged" with scenarios {
  input = "team Ana: 8,000,000\nvaluation: $2M to $8M step $3M\nraise: $3M\n"
    + "later Series B: $10M at $40M control 50%\n"
  with_tool(() => {
    expect run_command("sweep -", input: input)
      == CommandResult { stdout: same_threshold.utf8_lossy() }
  })
}
