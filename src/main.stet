// The command line. Only this module reads files or prints.
import cli
import io
import system
import ./market { Market }
import ./market_file
import ./one_machine
import ./report

// Matches applicants to schools across districts, by deferred acceptance.
type Command =
  | solve(market: cli.File)  // print the placement that one machine computes

Command is cli.Cli

const bad_input: u8 = 2
const lost_output: u8 = 3

data Failure { exit_code: u8, message: Text }

fn load(file: cli.File) -> Market {
  text = io.read_text(file.path()) catch e { fail Failure { exit_code: bad_input, message: "{e}" } }
  market_file.parse(text) catch e {
    fail Failure { exit_code: bad_input, message: "{file.text()}:{e.line_number}: {e.problem}" }
  }
}

fn print(text: Str) {
  io.with_stdout(add => add(text)) catch e {
    fail Failure { exit_code: lost_output, message: "the output is incomplete: {e}" }
  }
}

fn execute(command: Command) {
  match command {
    :solve(file) => {
      market = load(file)
      print(report.placement(market, one_machine.solve(market)))
    }
  }
}

fn main() -> u8 {
  command = cli.read<Command>("matcher") catch e { return cli.report(e) }
  execute(command) catch failure {
    return io.report(failure.exit_code, "matcher: {system.unquoted_line(failure.message)}")
  }

  0
}
