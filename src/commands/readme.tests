// The examples in README.md run as they're shown.
import server/scenarios { run_command }
import ../main { series_b_line, with_tool }

const readme: [u8] = embed "../../README.md"
const small: [u8] = embed "../../examples/small.txt"
const seed: [u8] = embed "../../examples/seed.txt"

fn is_shown(block: Str) -> Bool { readme.contains("```\n{block}```\n") }

test "README.md shows both example files whole" {
  expect is_shown(small.utf8_lossy()) and is_shown(seed.utf8_lossy())
}

test "README.md shows what its commands print" with scenarios {
  command = each("sweep examples/small.txt", "round examples/small.txt --valuation 10M --raise 2M")
  expect readme.contains("tmp/dilution {command}\n")
  with_tool(() => {
    from_input = command.replace("examples/small.txt", "-")
    expect is_shown(run_command(from_input, input: small.utf8_lossy()).stdout)
  })
}

test "README.md shows the turning points of its later round" with scenarios {
  expect readme.contains(series_b_line)
  with_tool(() => {
    report = run_command("sweep -", input: small.utf8_lossy() + series_b_line).stdout
    expect report.contains("#  6  the team keeps") and report.contains("+  1  the team loses")
    expect is_shown(report.lines().last_items(4).join("\n") + "\n")
  })
}

test "with very few shares, rounding can decide control" with scenarios {
  (shares, sentence) =
    each(("100", "keeps control, with 55.56%"), ("1M", "loses control, with 46.67%"))
  agreements = List.filled_by(20, at => "agreement Backer {at}: $80k\n").join("")
  input = "team Ana: {shares}\nvaluation: $10M\nraise: $8M\n{agreements}"
  with_tool(() => {
    expect run_command("round - --valuation 10M --raise 8M", input: input).stdout.contains(sentence)
  })
}

test "exactly two thirds is control at 66.66%, and not at 66.67%" with scenarios {
  (threshold, sentence) = each(("66.66%", "keeps control"), ("66.67%", "loses control"))
  input = "team Ana: 8M\nvaluation: $10M\nraise: $5M\ncontrol: {threshold}"
  with_tool(() => {
    expect run_command("round - --valuation 10M --raise 5M", input: input).stdout.contains(sentence)
  })
}
