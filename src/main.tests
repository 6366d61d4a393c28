// These tests run the real main on a simulated machine, and try its commands and options.
// worked_examples.tests and bad_files.tests do the same for what's in a market's file.
import server/scenarios { CommandResult, run_command, start_command }
import ./market { Placement }
import ./samples

pub const valley: Str = embed "../examples/valley.txt"
const valley_placement = "ann: oak\nbo: elm\ncy: oak\ndee: ash\neve: pine\nfay: no seat\n"
const second_round: Str = embed "../examples/second_round.txt"
const second_round_placements = """
  ann: oak -> has withdrawn
  bo: elm -> oak
  cy: ash
  dee: no seat -> elm
  eve: no seat
  fay: no seat -> has withdrawn
  gil: applied late -> pine
  hal: applied late -> no seat

  """

pub fn with_tool(scene: fn()) {
  typo = "district n\napplicant ann: oka\n"
  scenarios.run(
    main,
    autostart: false,
    files: [("valley", valley), ("second_round", second_round), ("typo", typo)],
    scene,
  )
}

// What each command prints.

test "solve prints each applicant's school" with scenarios {
  with_tool(() => {
    expect run_command("solve valley") == CommandResult { stdout: valley_placement }
  })
}

test "solve marks everyone whose position changed in the second round" with scenarios {
  with_tool(() => {
    expect run_command("solve second_round") == CommandResult { stdout: second_round_placements }
  })
}

test "run prints the same placement, and says what it went through" with scenarios {
  with_tool(() => {
    expect run_command("run valley") == CommandResult {
      stdout: valley_placement,
      stderr: "seed 1: final by tick 178, and the same as on one machine "
        + "(packets 250, lost 49, repeated 44, crashes 8)\n",
    }

    calm = run_command("run valley --calm-after 0")
    expect calm.stdout == valley_placement
    expect calm.stderr.ends_with("lost 0, repeated 0, crashes 0)\n")
  })
}

test "run and solve name the right school for each applicant of any market" (seed: u32)
    with scenarios {
  drawn = samples.crowded_market(seed)
  var lines = ""
  for district, seats in one_machine.solve(drawn).first {
    for number, seat in seats {
      lines.add("{drawn.districts[district].applicants[number].name}: ")
      lines.add(
        if seat is some(id) {
          drawn.districts[id.district].schools[id.number].name[..]
        } else {
          "no seat"
        }
      )
      lines.add("\n")
    }
  }

  with_tool(() => {
    scenarios.write_file("drawn", samples.file_text(drawn))
    for command in ["solve drawn", "run drawn --seed {seed} --calm-after 50"] {
      result = run_command(command)
      expect result.exit_code == 0 and result.stdout == lines
    }
  })
}

test "an empty market is final at once" with scenarios {
  with_tool(() => {
    scenarios.write_file("empty", "")
    expect run_command("run empty") == CommandResult {
      stderr: "seed 1: final by tick 0, and the same as on one machine "
        + "(packets 0, lost 0, repeated 0, crashes 0)\n",
    }
  })
}

// The nodes never produce these outcomes, so they're made by hand.
test "a wrong placement or a stuck round is reported with its seed" {
  right = Placements { first: [[none]], second: none }
  stuck = Outcome { placements: none, last_closed_at: 0, counts: simulation.Counts {} }
  wrong = Outcome { ..stuck, placements: Placements { first: [], second: none } }
  expect check(4, Outcome { ..stuck, placements: right }, right) succeeds
  expect check(4, stuck, right) fails Failure {
    exit_code: 1,
    message: "seed 4: the round never ended",
  }

  expect check(4, wrong, right) fails Failure {
    exit_code: 1,
    message: "seed 4: the placement differs from one machine's",
  }

  // A right first round doesn't excuse a second that's wrong or missing.
  both = Placements { ..right, second: right.first }
  for second in [none, some(Placement())] {
    outcome = Outcome { ..stuck, placements: Placements { ..right, second } }
    expect check(4, outcome, both) fails Failure { exit_code: 1, .. }
  }
}

test "a reader that goes away ends the tool with 141" with scenarios {
  with_tool(() => {
    process = start_command("solve valley")
    process.close_output()
    expect process.wait_for_exit(1m) == 141
  })
}

// Options.

test "each option reaches the simulation, in run and in sweep" with scenarios {
  options = "--loss 35 --repeat 45 --crash 15 --delay 40 --calm-after 900"
  faults = Faults { loss: 35, repeat: 45, crash: 15, delay: 40, calm_after: 900 }
  outcome = simulation.run(market_file.parse(valley), faults, 1, (_, _, _) => {})
  summary = "{report.summary(1, outcome)}\n"
  with_tool(() => {
    expect run_command("run valley {options}").stderr == summary
    expect run_command("sweep valley {options} --runs 1").stdout == summary
  })
}

test "an option that's out of range is refused" with scenarios {
  with_tool(() => {
    result = run_command("run valley {each("--loss 101", "--crash -1", "--delay 0")}")
    expect result.exit_code == 2 and result.stdout == ""
  })
}

test "a refused option is told the range that's really allowed" with scenarios {
  (option, low, high) = each(
    ("--loss", 0, 100),
    ("--repeat", 0, 100),
    ("--crash", 0, 100),
    ("--delay", 1, 4_294_967_295),
    ("--calm-after", 0, 4_294_967_295),
  )

  with_tool(() => {
    for allowed in [low, high] {
      expect run_command("run valley {option} {allowed}").exit_code == 0
    }

    for refused in [high + 1, low - 1, -5] {
      result = run_command("run valley {option} {refused}")
      expect result.exit_code == 2 and result.stderr.starts_with("matcher: {option} must be ")
      expect result.stderr.ends_with(" {low} to {high} (see --help)\n")
    }
  })
}

// Traces and replays.

test "a trace tells the story of a run, and its seed replays it" with scenarios {
  with_tool(() => {
    story = run_command("run valley --trace").stdout
    expect story.starts_with("    0 north starts\n") and story.ends_with(valley_placement)
    expect story.contains("    1 #9 lost west > south: fay applies to ash\n")
    expect story.contains("   12 #19 delivered south > south: elm rejects cy\n")
    expect story.count("makes its offers final") == 3
    expect run_command("run valley --trace --seed 1").stdout == story
    expect run_command("run valley --trace --seed 2").stdout != story
  })
}

test "a trace follows each district through both rounds, and the summary waits for the second"
    with scenarios {
  with_tool(() => {
    result = run_command("run second_round --trace --crash 20")
    expect result.stdout.ends_with(second_round_placements)
    lines = result.stdout.lines()
    for district in ["north", "south", "west"] {
      closings = lines.filter(line => line.contains(" {district} makes "))
      expect closings.map(line => copy line[6..])
        == ["{district} makes its offers final", "{district} makes its second offers final"]
    }

    for line in lines.filter(line => line.contains(" > ")) {
      expect line.contains(": [round 1] ") != line.contains(": [round 2] ")
      expect not (line.contains("[round 1]") and line.contains("gil"))
      expect not (line.contains("[round 2]") and line.contains("ann"))
    }

    last = lines.last_where(line => line.contains("offers final")) else panic("there are six")
    expect result.stderr.starts_with("seed 1: final by tick {last[..5].trim()}, and the same as ")
    expect run_command("sweep second_round --crash 20 --runs 1").stdout == result.stderr
  })
}

test "a calm run of two rounds has just this trace and summary, whatever its seed" with scenarios {
  text = "district north\nschool oak 1: gil ann\napplicant ann: oak\nwithdraw ann\nlate gil: oak\n"
  trace = """
        0 north starts
        1 #0 sent north > north: [round 1] ann applies to oak
        2 #0 delivered north > north: [round 1] ann applies to oak
        3 north saves 1 notice
        3 north makes its offers final
        3 #1 sent north > north: [round 1] receipt for (ann applies to oak)
        4 #2 sent north > north: [round 2] gil applies to oak
        4 #1 delivered north > north: [round 1] receipt for (ann applies to oak)
        5 #2 delivered north > north: [round 2] gil applies to oak
        5 north saves 1 notice
        5 north makes its second offers final
        5 #3 sent north > north: [round 2] gil applies to oak
        5 #4 sent north > north: [round 2] receipt for (gil applies to oak)
        6 #3 delivered north > north: [round 2] gil applies to oak
        6 #4 delivered north > north: [round 2] receipt for (gil applies to oak)
        7 #5 sent north > north: [round 2] receipt for (gil applies to oak)
        8 #5 delivered north > north: [round 2] receipt for (gil applies to oak)
    ann: oak -> has withdrawn
    gil: applied late -> oak

    """
  summary = "final by tick 5, and the same as on one machine "
    + "(packets 6, lost 0, repeated 0, crashes 0)\n"
  with_tool(() => {
    scenarios.write_file("market.txt", text)
    expect run_command("run market.txt --trace --delay 1 --calm-after 0")
      == CommandResult { stdout: trace, stderr: "seed 1: {summary}" }
    expect run_command("sweep market.txt --runs 2 --delay 1 --calm-after 0")
      == CommandResult { stdout: "seed 1: {summary}seed 2: {summary}" }
  })
}

test "run replays each seed of a sweep" with scenarios {
  with_tool(() => {
    var replays = ""
    for seed in 1..=3 {
      replays.add(run_command("run valley --loss 40 --seed {seed}").stderr)
    }

    expect run_command("sweep valley --loss 40 --runs 3") == CommandResult { stdout: replays }
    expect run_command("sweep valley --calm-after 0").stdout.lines().size == 100
  })
}
