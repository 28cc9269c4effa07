// What `csv` prints.
import server/scenarios { CommandResult, run_command }
import ../main { with_tool }

test "the CSV has a full row for each scenario" with scenarios {
  with_tool(() => {
    lines = run_command("csv tidy").stdout.lines()
    expect lines.size == 9
    expect lines[0]
      == "valuation,raise,outcome,price,team votes,all votes,all shares,"
        + "Ana,Uncle,Options,Angel,Fund,Employee pool,New investors,Angel priced by,Fund priced by"
    expect lines[1] == "2000000,2500000,impossible,,,,,,,,,,,,,"
    expect lines[3]
      == "10000000,2500000,in_control,1.0000,5000000,9600000,12500000,"
        + "5000000,600000,400000,500000,1000000,2500000,2500000,discount,ceiling"
  })
}

test "the CSV names the discount up to a tie, and the ceiling from a dollar more" with scenarios {
  input = """
    team Ana: 9M
    agreement Angel: $400k discount 20% ceiling $4M
    valuation: $4,999,999 to $5,000,001 step $1
    raise: $1M
    """
  expected = """
    valuation,raise,outcome,price,team votes,all votes,all shares,Ana,Angel,Employee pool,New investors,Angel priced by
    4999999,1000000,in_control,0.5000,9000000,12000000,12000000,9000000,1000000,0,2000000,discount
    5000000,1000000,in_control,0.5000,9000000,12000000,12000000,9000000,1000000,0,2000000,discount
    5000001,1000000,in_control,0.5000,9000000,11999999,11999999,9000000,1000000,0,1999999,ceiling

    """
  with_tool(() => {
    expect run_command("csv -", input: input) == CommandResult { stdout: expected }
  })
}

test "a wipeout and impossible terms leave their cells empty, between rows that settle"
    with scenarios {
  input = """
    team Ana: 8M
    agreement Friends: $2.4M discount 20%
    agreement Angel: $1M ceiling $2M
    agreement Bridge: $500k pre-money-ceiling $500k
    pool-target: 10%
    valuation: $9M to $30M step $20M
    raise: $999,999 to $1M step $1
    """
  expected = """
    valuation,raise,outcome,price,team votes,all votes,all shares,Ana,Friends,Angel,Bridge,Employee pool,New investors,Friends priced by,Angel priced by,Bridge priced by
    9000000,999999,wiped_out,,,,,,,,,,,,,
    29000000,999999,control_lost,0.4375,8000000,61714279,68571421,8000000,6857142,29714284,14857142,6857142,2285711,discount,ceiling,ceiling
    30000000,999999,control_lost,0.4594,8000000,60734686,67482984,8000000,6530611,29278909,14748298,6748298,2176868,discount,ceiling,ceiling
    9000000,1000000,impossible,,,,,,,,,,,,,
    29000000,1000000,control_lost,0.4375,8000000,61714282,68571424,8000000,6857142,29714284,14857142,6857142,2285714,discount,ceiling,ceiling
    30000000,1000000,control_lost,0.4594,8000000,60734692,67482991,8000000,6530612,29278911,14748299,6748299,2176870,discount,ceiling,ceiling

    """
  with_tool(() => {
    expect run_command("csv -", input: input) == CommandResult { stdout: expected }
  })
}

test "a name can't become a spreadsheet's formula, or split a column" with scenarios {
  with_tool(() => {
    output = run_command("csv -", input: "team =A1, Inc: 5\nvaluation: 5\nraise: 1").stdout
    expect output.contains(`,"'=A1, Inc",`)
  })
}

test "a later round may start from a pool of 95%, and leave exactly 0.01%" with scenarios {
  input = """
    team Ana: 1,000,000
    pool-target: 95%
    valuation: $98M to $100M step $1M
    raise: $1M
    later Rescue: $399M at $1M
    """
  expected = """
    valuation,raise,outcome,price,team votes,all votes,all shares,Ana,Employee pool,New investors,Rescue,Rescue price
    98000000,1000000,wiped_out,,,,,,,,,
    99000000,1000000,lost_later,4.0000,1000000,9976250000,10000000000,1000000,23750000,250000,9975000000,0.0400
    100000000,1000000,lost_later,4.0500,1000000,9951612653,9975304000,1000000,23691347,246913,9950365740,0.0401

    """
  with_tool(() => {
    expect run_command("csv -", input: input) == CommandResult { stdout: expected }
  })
}

test "each round's price gains the places that it needs to show three digits" with scenarios {
  input = """
    team Ana: 3B
    agreement Angel: $100k discount 20%
    pool-target: 10%
    valuation: $2M to $62M step $30M
    raise: $1M
    later Series B: $1M at $9M pool-target 12%
    later Series C: $50M at $900M
    """
  expected = """
    valuation,raise,outcome,price,team votes,all votes,all shares,Ana,Angel,Employee pool,New investors,Series B,Series C,Angel priced by,Series B price,Series C price
    2000000,1000000,lost_later,0.000525,3000000000,6168498167,6959706958,3000000000,238095238,791208791,1904761904,659340659,366300366,discount,0.00152,0.1365
    32000000,1000000,in_control,0.00953,3000000000,3739955580,4219664846,3000000000,13123359,479709266,104986876,399757722,222087623,discount,0.00250,0.2251
    62000000,1000000,in_control,0.0185,3000000000,3671130487,4142011832,3000000000,6747638,470881345,53981106,392401121,218000622,discount,0.00255,0.2294

    """
  with_tool(() => {
    expect run_command("csv -", input: input) == CommandResult { stdout: expected }
  })
}
