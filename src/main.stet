// The command line. Only this module reads files or prints.
import cli
import io
import system
import ./market { Market, Placements }
import ./market_file
import ./one_machine
import ./report
import ./simulation { Faults, Outcome }

// Matches applicants to schools across districts, by deferred acceptance.
type Command =
  | run(market: cli.File, Faults, Run)      // simulate a round, and print its placement
  | sweep(market: cli.File, Faults, Sweep)  // simulate many seeds, and check each result
  | solve(market: cli.File)                 // print the placement that one machine computes

data Run {
  seed: Int = 1,  // the same seed and options replay the same run
  trace: Bool,    // first print each packet, save and crash
}

data Sweep {
  runs: RunCount = 100,  // try the seeds from 1 to N
}

type RunCount = Int where it >= 1

Command is cli.Cli

const wrong_result: u8 = 1
const bad_input: u8 = 2
const lost_output: u8 = 3

type FailureCode = u8 where it != 0

data Failure { exit_code: FailureCode, message: Text }

// A summary says "the same as on one machine", so no command may make one unless that's so.
claim before report.summary(_, outcome) {
  last one_machine.solve returned expected and outcome.placements == expected
}

// No command can get a market from a file in any other way.
claim never uses files except [load]

fn load(file: cli.File) -> Market {
  // No market is accepted in silence from a file that stops partway through a line.
  claim if succeeds {
    last io.read_text returned text
      and io.print_error.calls.size == if text.is_empty() or text.ends_with("\n") { 0 } else { 1 }
  }

  text = io.read_text(file.path()) catch e { fail Failure { exit_code: bad_input, message: "{e}" } }
  market = market_file.parse(text) catch e {
    fail Failure { exit_code: bad_input, message: "{file.text()}:{e.line_number}: {e.problem}" }
  }

  if not text.is_empty() and not text.ends_with("\n") {
    warning = "{file.text()}:{text.count("\n") + 1}: "
      + "the last line has no line ending, so the file may be cut short"
    io.print_error("matcher: {system.unquoted_line(warning)}")
  }

  market
}

fn print(text: Str) {
  io.with_stdout(add => add(text)) catch e {
    fail Failure { exit_code: lost_output, message: "the output is incomplete: {e}" }
  }
}

fn run(market: Market, faults: Faults, options: Run) {
  claim before one_machine.solve(solved) { identical(solved, market) }
  claim if succeeds {
    last simulation.run returned outcome
      and last one_machine.solve returned expected
      and outcome.placements == expected
  }

  outcome = simulation.run(market, faults, options.seed, (tick, event, _) => {
    if options.trace { Console.print(report.event(market, tick, event)) }
  })

  if outcome.placements is some(placements) { print(report.placements(market, placements)) }
  check(options.seed, outcome, one_machine.solve(market))
  io.print_error(report.summary(options.seed, outcome))
}

fn sweep(market: Market, faults: Faults, options: Sweep) {
  claim before one_machine.solve(solved) { identical(solved, market) }
  claim if succeeds { simulation.run.calls.size == options.runs }
  claim if succeeds {
    last one_machine.solve returned expected
      and every simulation.run returned outcome { outcome.placements == expected }
  }

  expected = one_machine.solve(market)
  for seed in 1..=options.runs {
    outcome = simulation.run(market, faults, seed, (_, _, _) => {})
    check(seed, outcome, expected)
    print("{report.summary(seed, outcome)}\n")
  }
}

fn check(seed: Int, outcome: Outcome, expected: Placements) {
  problem = match outcome.placements {
    some(placements) if placements == expected => return
    some(_) => "the placement differs from one machine's"
    none => "the round never ended"
  }

  fail Failure { exit_code: wrong_result, message: "seed {seed}: {problem}" }
}

fn execute(command: Command) {
  claim if succeeds and command is :run(_, _, _) { run returned _ }
  claim if succeeds and command is :sweep(_, _, _) { sweep returned _ }

  match command {
    :run(file, faults, options) => run(load(file), faults, options)
    :sweep(file, faults, options) => sweep(load(file), faults, options)
    :solve(file) => {
      market = load(file)
      print(report.placements(market, one_machine.solve(market)))
    }
  }
}

fn main() -> u8 {
  // Scripts go by the exit code, so a command that fails mustn't end with 0.
  claim if execute failed { result != 0 }

  command = cli.read<Command>("matcher") catch e { return cli.report(e) }
  execute(command) catch failure {
    return io.report(failure.exit_code, "matcher: {system.unquoted_line(failure.message)}")
  }

  0
}
