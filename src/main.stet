// The command: it reads a founder's file of terms, and prints what comes of them.
import cli
import io
import system
import ./amounts
import ./csv_rows { RowWriter }
import ./round_report
import ./solver { Solver }
import ./sweep
import ./sweep_csv
import ./sweep_report
import ./terms { Dollars, Offer }
import ./terms_file { Terms }
import ./turning_points
import ./printing

// The solver's unchecked answers are only used by the functions that go on to check them.
claim never uses Solver.classify except [sweep.verdicts, sweep.tally, turning_points.of_control]
claim never uses Solver.solve_from except [Solver.solve, turning_points.of_ceilings]
claim never uses Solver.solve_rows except [RowWriter.add_rows]

// No command answers for a company whose pool is more than 90% of today's shares.
claim before sweep_report.text(terms) { terms.company.has_plausible_pool() }
claim before sweep_csv.write(terms, _, _) { terms.company.has_plausible_pool() }
claim before round_report.text(company, _) { company.has_plausible_pool() }

// Shows which funding rounds leave the team in control. FILE has the terms, and may be - for
// standard input.
type Command =
  | sweep(file: cli.FileOrDash)                // solve every scenario, and print a report
  | csv(file: cli.FileOrDash)                  // print every scenario's shares, for a spreadsheet
  | round(file: cli.FileOrDash, RoundOptions)  // print one round's shares and prices

data RoundOptions {
  valuation: Amount,  // the pre-money valuation, such as 12M
  raise: Amount,      // the new money, such as 2.5M
}

Command is cli.Cli

RoundOptions is cli.Cli {
  valuation as "--valuation DOLLARS", raise as "--raise DOLLARS"
}

type Amount { dollars: Dollars }

Amount is Shown, FromText {
  // The example has no `$`, since a shell would turn $18M into 8M.
  misfit = "must be {amounts.dollars_hint}, such as 2.5M"

  fn text(self) -> Text { printing.dollars(@dollars) }
  fn read(text: Str) -> Amount? { Amount { dollars: try amounts.read_dollars(text) } }
}

type Failure = bad_terms(Text) | read_failed(Text) | write_failed(Text)

fn load(file: cli.FileOrDash) -> Terms {
  bytes = io.reader_or_stdin(file.path()).read_all() catch e { fail Failure.read_failed("{e}") }
  text = bytes.utf8() else fail Failure.bad_terms("{file.text()}: it isn't UTF-8 text")
  terms_file.parse(text) catch mistake {
    line = if mistake.line is some(number) { ":{number}" } else { "" }
    fail Failure.bad_terms("{file.text()}{line}: {mistake.message}")
  }
}

fn print(text: [u8]) {
  io.with_stdout(add => add(text)) catch e {
    fail Failure.write_failed("the output is incomplete: {e.text()}")
  }
}

fn run(command: Command) {
  match command {
    :sweep(file) => print(sweep_report.text(load(file)))
    :csv(file) => sweep_csv.write(load(file), print)
    :round(file, options) => {
      offer = Offer { valuation: options.valuation.dollars, raise: options.raise.dollars }
      print(round_report.text(load(file).company, offer))
    }
  }
}

fn report_error(exit_code: u8, message: Str) -> u8 {
  io.report(exit_code, "dilution: {system.unquoted_line(message)}")
}

fn main() -> u8 {
  command = cli.read<Command>("dilution") catch e { return cli.report(e) }
  run(command) catch failure {
    return match failure {
      :bad_terms(message) => report_error(1, message)
      :read_failed(message) => report_error(2, message)
      :write_failed(message) => report_error(3, message)
    }
  }

  0
}
