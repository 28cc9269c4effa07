// What `csv` prints.
import server/scenarios { CommandResult, run_command }
import ../main { with_tool }

test "the CSV has a full row for each scenario" with scenarios {
  with_tool(() => {
    lines = run_command("csv tidy").stdout.lines()
    expect lines.size == 9
    expect lines[0]
      == "valuation,raise,outcome,price,team votes,all votes,all shares,"
        + "Ana,Uncle,Options,Angel,Fund,Employee pool,New investors,Angel priced by,Fund priced by"
    expect lines[1] == "2000000,2500000,impossible,,,,,,,,,,,,,"
    expect lines[3]
      == "10000000,2500000,in_control,1.0000,5000000,9600000,12500000,"
        + "5000000,600000,400000,500000,1000000,2500000,2500000,discount,ceiling"
  })
}

test "a name can't become a spreadsheet's formula, or split a column" with scenarios {
  with_tool(() => {
    output = run_command("csv -", input: "team =A1, Inc: 5\nvaluation: 5\nraise: 1").stdout
    expect output.contains(`,"'=A1, Inc",`)
  })
}

test "a later round may start from a pool of 95%, and leave exactly 0.01%" with scenarios {
  input = """
    team Ana: 1,000,000
    pool-target: 95%
    valuation: $98M to $100M step $1M
    raise: $1M
    later Rescue: $399M at $1M
    """
  expected = """
    valuation,raise,outcome,price,team votes,all votes,all shares,Ana,Employee pool,New investors,Rescue,Rescue price
    98000000,1000000,wiped_out,,,,,,,,,
    99000000,1000000,lost_later,4.0000,1000000,9976250000,10000000000,1000000,23750000,250000,9975000000,0.0400
    100000000,1000000,lost_later,4.0500,1000000,9951612653,9975304000,1000000,23691347,246913,9950365740,0.0401

    """
  with_tool(() => {
    expect run_command("csv -", input: input) == CommandResult { stdout: expected }
  })
}
