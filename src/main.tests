// These tests run the real main on a simulated machine.
import server/scenarios { CommandResult, run_command, start_command }
import ./market { Placement }
import ./samples

const valley: Str = embed "../examples/valley.txt"
const valley_placement = "ann: oak\nbo: elm\ncy: oak\ndee: ash\neve: pine\nfay: no seat\n"
const second_round: Str = embed "../examples/second_round.txt"
const changed_lists: Str = embed "../examples/changed_lists.txt"
const second_round_placements = """
  ann: oak -> has withdrawn
  bo: elm -> oak
  cy: ash
  dee: no seat -> elm
  eve: no seat
  fay: no seat -> has withdrawn
  gil: applied late -> pine
  hal: applied late -> no seat

  """

fn with_tool(scene: fn()) {
  typo = "district n\napplicant ann: oka\n"
  scenarios.run(
    main,
    autostart: false,
    files: [("valley", valley), ("second_round", second_round), ("typo", typo)],
    scene,
  )
}

test "solve prints each applicant's school" with scenarios {
  with_tool(() => {
    expect run_command("solve valley") == CommandResult { stdout: valley_placement }
  })
}

test "solve marks everyone whose position changed in the second round" with scenarios {
  with_tool(() => {
    expect run_command("solve second_round") == CommandResult { stdout: second_round_placements }
  })
}

test "run prints the same placement, and says what it went through" with scenarios {
  with_tool(() => {
    expect run_command("run valley") == CommandResult {
      stdout: valley_placement,
      stderr: "seed 1: final by tick 178, and the same as on one machine "
        + "(packets 250, lost 49, repeated 44, crashes 8)\n",
    }

    calm = run_command("run valley --calm-after 0")
    expect calm.stdout == valley_placement
    expect calm.stderr.ends_with("lost 0, repeated 0, crashes 0)\n")
  })
}

test "run and solve name the right school for each applicant of any market" (seed: u32)
    with scenarios {
  drawn = samples.crowded_market(seed)
  var lines = ""
  for district, seats in one_machine.solve(drawn).first {
    for number, seat in seats {
      lines.add("{drawn.districts[district].applicants[number].name}: ")
      lines.add(
        if seat is some(id) {
          drawn.districts[id.district].schools[id.number].name[..]
        } else {
          "no seat"
        }
      )
      lines.add("\n")
    }
  }

  with_tool(() => {
    scenarios.write_file("drawn", samples.file_text(drawn))
    for command in ["solve drawn", "run drawn --seed {seed} --calm-after 50"] {
      result = run_command(command)
      expect result.exit_code == 0 and result.stdout == lines
    }
  })
}

test "a trace tells the story of a run, and its seed replays it" with scenarios {
  with_tool(() => {
    story = run_command("run valley --trace").stdout
    expect story.starts_with("    0 north starts\n") and story.ends_with(valley_placement)
    expect story.contains("    1 #9 lost west > south: fay applies to ash\n")
    expect story.contains("   12 #19 delivered south > south: elm rejects cy\n")
    expect story.count("makes its offers final") == 3
    expect run_command("run valley --trace --seed 1").stdout == story
    expect run_command("run valley --trace --seed 2").stdout != story
  })
}

test "run replays each seed of a sweep" with scenarios {
  with_tool(() => {
    var replays = ""
    for seed in 1..=3 {
      replays.add(run_command("run valley --loss 40 --seed {seed}").stderr)
    }

    expect run_command("sweep valley --loss 40 --runs 3") == CommandResult { stdout: replays }
    expect run_command("sweep valley --calm-after 0").stdout.lines().size == 100
  })
}

test "each option reaches the simulation, in run and in sweep" with scenarios {
  options = "--loss 35 --repeat 45 --crash 15 --delay 40 --calm-after 900"
  faults = Faults { loss: 35, repeat: 45, crash: 15, delay: 40, calm_after: 900 }
  outcome = simulation.run(market_file.parse(valley), faults, 1, (_, _, _) => {})
  summary = "{report.summary(1, outcome)}\n"
  with_tool(() => {
    expect run_command("run valley {options}").stderr == summary
    expect run_command("sweep valley {options} --runs 1").stdout == summary
  })
}

// The nodes never produce these outcomes, so they're made by hand.
test "a wrong placement or a stuck round is reported with its seed" {
  right = Placements { first: [[none]], second: none }
  stuck = Outcome { placements: none, last_closed_at: 0, counts: simulation.Counts {} }
  wrong = Outcome { ..stuck, placements: Placements { first: [], second: none } }
  expect check(4, Outcome { ..stuck, placements: right }, right) succeeds
  expect check(4, stuck, right) fails Failure {
    exit_code: 1,
    message: "seed 4: the round never ended",
  }

  expect check(4, wrong, right) fails Failure {
    exit_code: 1,
    message: "seed 4: the placement differs from one machine's",
  }

  // A right first round doesn't excuse a second that's wrong or missing.
  both = Placements { ..right, second: right.first }
  for second in [none, some(Placement())] {
    outcome = Outcome { ..stuck, placements: Placements { ..right, second } }
    expect check(4, outcome, both) fails Failure { exit_code: 1, .. }
  }
}

test "an option that's out of range is refused" with scenarios {
  with_tool(() => {
    result = run_command("run valley {each("--loss 101", "--crash -1", "--delay 0")}")
    expect result.exit_code == 2 and result.stdout == ""
  })
}

test "a refused option is told the range that's really allowed" with scenarios {
  (option, low, high) = each(
    ("--loss", 0, 100),
    ("--repeat", 0, 100),
    ("--crash", 0, 100),
    ("--delay", 1, 4_294_967_295),
    ("--calm-after", 0, 4_294_967_295),
  )

  with_tool(() => {
    for allowed in [low, high] {
      expect run_command("run valley {option} {allowed}").exit_code == 0
    }

    for refused in [high + 1, low - 1, -5] {
      result = run_command("run valley {option} {refused}")
      expect result.exit_code == 2 and result.stderr.starts_with("matcher: {option} must be ")
      expect result.stderr.ends_with(" {low} to {high} (see --help)\n")
    }
  })
}

test "a market that can't be read is reported" with scenarios {
  with_tool(() => {
    expect run_command("solve typo")
      == CommandResult { exit_code: 2, stderr: "matcher: typo:2: no school is named oka\n" }
    expect run_command("solve x")
      == CommandResult { exit_code: 2, stderr: "matcher: \"x\": no such file or folder\n" }
  })
}

test "a market whose lines end in CR alone isn't taken for one long comment" with scenarios {
  with_tool(() => {
    scenarios.write_file("old_mac", valley.replace("\n", "\r"))
    expect run_command("{each("solve", "run", "sweep")} old_mac") == CommandResult {
      exit_code: 2,
      stderr: "matcher: old_mac:1: a line has to end with LF or CR LF, not U+000D\n",
    }
  })
}

test "a name can't rewrite someone else's offer on the screen" with scenarios {
  // Up a line, past "ann: ", write "elm", and down again.
  name = "\u{1b}[A\u{1b}[5Celm\u{1b}[Eeve"
  with_tool(() => {
    forged = "district n\nschool oak 1: ann\napplicant ann: oak\napplicant {name}:\n"
    scenarios.write_file("forged", forged)
    expect run_command("{each("solve", "run")} forged") == CommandResult {
      exit_code: 2,
      stderr: "matcher: forged:4: a name can't contain the control character U+001B\n",
    }
  })
}

test "a reader that goes away ends the tool with 141" with scenarios {
  with_tool(() => {
    process = start_command("solve valley")
    process.close_output()
    expect process.wait_for_exit(1m) == 141
  })
}

// Both `solve` and `run` have to print these lines.
fn expect_placements(text: Str, options: Str, lines: Str) {
  with_tool(() => {
    scenarios.write_file("market.txt", text)
    for command in ["solve market.txt", "run market.txt {options}"] {
      result = run_command(command)
      expect result.exit_code == 0 and result.stdout == "{lines}\n"
    }
  })
}

test "a freed seat starts a chain of moves across districts" with scenarios {
  text = """
    district north
    school oak 1: ann bo
    applicant ann: oak
    withdraw ann
    district south
    school elm 1: bo cy
    applicant bo: oak elm
    district west
    school ash 1: cy dee eve
    applicant cy: elm ash
    applicant dee: ash
    applicant eve: ash
    """
  lines = """
    ann: oak -> has withdrawn
    bo: elm -> oak
    cy: ash -> elm
    dee: no seat -> ash
    eve: no seat
    """
  expect_placements(text, "", lines)
}

test "a late applicant can't displace a first offer, however well they're ranked" with scenarios {
  text = """
    district north
    school oak 1: gil hal ann
    late gil: oak elm
    applicant ann: oak elm
    district south
    school elm 1: ann gil hal
    late hal: oak elm
    """
  lines = """
    gil: applied late -> elm
    ann: oak
    hal: applied late -> no seat
    """
  expect_placements(text, "", lines)
}

test "lateness alone doesn't put anyone behind those who were waiting" with scenarios {
  text = """
    district north
    withdraw ann
    school oak 3: ann bo gil cy fay dee hal
    applicant ann: oak
    applicant bo: oak
    applicant cy: oak
    withdraw bo
    district south
    school elm 1: dee hal
    applicant dee: oak elm
    applicant fay: oak
    late gil: oak
    late hal: oak elm
    withdraw fay
    district west
    """
  lines = """
    ann: oak -> has withdrawn
    bo: oak -> has withdrawn
    cy: oak
    dee: elm -> oak
    fay: no seat -> has withdrawn
    gil: applied late -> oak
    hal: applied late -> elm
    """
  expect_placements(text, "--seed 7 --loss 60 --repeat 50 --crash 20 --calm-after 3000", lines)
}

test "two applicants can trade seats once the one who kept them apart has left" with scenarios {
  text = """
    district north
    school oak 1: bo cy ann
    applicant ann: oak elm
    district south
    school elm 1: ann bo
    applicant bo: elm oak
    applicant cy: oak
    withdraw cy
    """
  lines = """
    ann: elm -> oak
    bo: oak -> elm
    cy: no seat -> has withdrawn
    """
  expect_placements(text, "--seed 3 --delay 40 --repeat 80", lines)
}

test "late applicants share what's left by the schools' ordinary lists" with scenarios {
  text = """
    district north
    school oak 1: bo gil ann
    school pine 0: gil
    applicant bo: oak
    withdraw bo
    district south
    school elm 1: hal ann
    school ash 2: ann
    applicant ann: oak elm ash
    district west
    late gil: pine ash oak
    late hal: elm ash
    """
  lines = """
    bo: oak -> has withdrawn
    ann: elm
    gil: applied late -> oak
    hal: applied late -> no seat
    """
  expect_placements(text, "--seed 11 --crash 30", lines)
}

test "a bad withdrawal is refused, with its line's number" with scenarios {
  (text, problem) = each(
    (
      "district north\nschool oak 1: ann\napplicant ann: oak\ndistrict south\nwithdraw ann\n",
      "5: ann belongs to another district",
    ),
    (
      "district north\nschool oak 1: gil\nlate gil: oak\nwithdraw gil\n",
      "4: gil applies late, and so can't withdraw",
    ),
    (
      "district north\nschool oak 1: ann\nwithdraw ann\napplicant ann: oak\nwithdraw ann\n",
      "5: ann has already withdrawn, on line 3",
    ),
  )

  expect_refusal(text, problem)
}

fn expect_refusal(text: Str, problem: Str) {
  with_tool(() => {
    scenarios.write_file("market.txt", text)
    for command in ["run market.txt", "solve market.txt", "sweep market.txt --runs 3"] {
      expect run_command(command)
        == CommandResult { exit_code: 2, stderr: "matcher: market.txt:{problem}\n" }
    }
  })
}

test "a trace follows each district through both rounds, and the summary waits for the second"
    with scenarios {
  with_tool(() => {
    result = run_command("run second_round --trace --crash 20")
    expect result.stdout.ends_with(second_round_placements)
    lines = result.stdout.lines()
    for district in ["north", "south", "west"] {
      closings = lines.filter(line => line.contains(" {district} makes "))
      expect closings.map(line => copy line[6..])
        == ["{district} makes its offers final", "{district} makes its second offers final"]
    }

    for line in lines.filter(line => line.contains(" > ")) {
      expect line.contains(": [round 1] ") != line.contains(": [round 2] ")
      expect not (line.contains("[round 1]") and line.contains("gil"))
      expect not (line.contains("[round 2]") and line.contains("ann"))
    }

    last = lines.last_where(line => line.contains("offers final")) else panic("there are six")
    expect result.stderr.starts_with("seed 1: final by tick {last[..5].trim()}, and the same as ")
    expect run_command("sweep second_round --crash 20 --runs 1").stdout == result.stderr
  })
}

test "a changed list can name new schools, and free a seat for someone else" with scenarios {
  text = """
    district north
    school oak 1: ann bo
    school elm 1: bo ann
    applicant ann: oak elm
    applicant bo: oak
    change ann: ash elm oak

    district south
    school ash 1: cy ann
    school pine 1: cy dee
    applicant cy: pine
    applicant dee: pine
    change dee: elm pine
    """
  lines = """
    ann: oak -> ash
    bo: no seat -> oak
    cy: pine
    dee: no seat
    """
  expect_placements(text, "", lines)
}

test "a changed list can't displace someone else's first offer" with scenarios {
  text = """
    district north
    school oak 1: bo ann
    school elm 1: bo
    school ash 1: cy
    change bo: oak elm   # oak likes bo best, but ann holds its first offer
    applicant ann: oak
    applicant bo: elm
    applicant cy:
    change cy: elm ash
    """
  lines = """
    ann: oak
    bo: elm
    cy: no seat -> ash
    """
  expect_placements(text, "", lines)
}

test "two applicants who change their lists can trade seats" with scenarios {
  text = """
    district north
    school oak 1: ann bo
    applicant ann: oak elm
    change ann: elm oak

    district south
    school elm 1: bo ann
    applicant bo: elm oak
    change bo: oak elm
    """
  lines = """
    ann: oak -> elm
    bo: elm -> oak
    """
  expect_placements(text, "--seed 7 --loss 60 --repeat 60 --crash 30 --calm-after 3000", lines)
}

test "changed lists, withdrawals and late applicants share one second round" with scenarios {
  text = """
    district north
    school oak 1: ann bo gil
    applicant ann: oak
    applicant bo: elm
    withdraw ann
    change bo: oak elm

    district south
    school elm 1: bo cy gil dee
    school ash 1: dee cy
    applicant cy: elm
    applicant dee: elm
    change cy: ash

    district west
    late gil: oak elm
    """
  lines = """
    ann: oak -> has withdrawn
    bo: elm -> oak
    cy: no seat -> ash
    dee: no seat
    gil: applied late -> elm
    """
  expect_placements(text, "--seed 11 --crash 20", lines)
}

test "a first offer that's left off a changed list is kept, unless a school on it has room"
    with scenarios {
  text = """
    district north
    school oak 3: dee ann bo cy eve
    applicant ann: oak
    applicant bo: oak
    applicant cy: oak
    change ann: elm
    change bo: elm
    change cy:
    district south
    school elm 1: ann bo
    late dee: oak
    late eve: oak
    """
  lines = """
    ann: oak -> elm
    bo: oak
    cy: oak
    dee: applied late -> oak
    eve: applied late -> no seat
    """
  expect_placements(text, "--crash 20", lines)
}

test "a bad change is refused, with its line's number" with scenarios {
  (text, problem) = each(
    (
      "district north\nschool oak 1: ann\napplicant ann: oak\ndistrict south\nchange ann: oak\n",
      "5: ann belongs to another district",
    ),
    (
      "district north\nschool oak 1: gil\nlate gil:\nchange gil: oak\n",
      "4: gil applies late, and so can't change their list",
    ),
    (
      "district north\nschool oak 1: ann\nchange ann: oak\napplicant ann: oak\nwithdraw ann\n",
      "3: ann withdraws on line 5, and so can't change their list",
    ),
    (
      "district north\nschool oak 1: ann\nschool elm 1: ann\napplicant ann: oak\nchange ann: elm oak\nchange ann: oak elm\n",
      "6: ann has already changed their list, on line 5",
    ),
  )

  expect_refusal(text, problem)
}

test "solve, run and sweep agree on the README's changed lists" with scenarios {
  expect_placements(
    changed_lists,
    "",
    "ann: oak -> ash\nbo: no seat -> oak\ncy: no seat\ndee: pine",
  )
  with_tool(() => {
    scenarios.write_file("market.txt", changed_lists)
    result = run_command("sweep market.txt --runs 20 --loss 60 --crash 20")
    expect result.exit_code == 0 and result.stdout.count("the same as on one machine") == 20
  })
}

fn cut_warning(line_number: Int) -> Text {
  "matcher: market.txt:{line_number}: "
    + "the last line has no line ending, so the file may be cut short\n"
}

test "a file whose last line has no line ending is read as it stands, with a warning"
    with scenarios {
  (text, line_number, lines) = each(
    (
      "district north\nschool oak 1: ann anna bo\napplicant ann: oak\napplicant anna: oak\napplicant bo: oak\nwithdraw ann",
      6,
      "ann: oak -> has withdrawn\nanna: no seat -> oak\nbo: no seat\n",
    ),
    (
      "district north\nschool oak 1: ann\nschool elm 1: ann\napplicant ann: oak\nchange ann:",
      5,
      "ann: oak\n",
    ),
    (
      "district north\r\nschool oak 1: ann\r\napplicant ann: oak\r\n\r\n# withdrawals\r",
      5,
      "ann: oak\n",
    ),
  )

  with_tool(() => {
    scenarios.write_file("market.txt", text)
    warning = cut_warning(line_number)
    expect run_command("solve market.txt") == CommandResult { stdout: lines, stderr: warning }

    result = run_command("run market.txt")
    expect result.exit_code == 0 and result.stdout == lines
    expect result.stderr.starts_with("{warning}seed 1: final by tick ")
  })
}

// A file can be cut after any byte, even within a character, or between CR and LF.
test "wherever a file is cut, it's refused, or ends with a whole line, or gets the warning" (
  seed: u32,
  lost: u16,
) with scenarios {
  drawn = samples.with_everything(samples.random_market(seed, 3, 2), seed)
  ending = each("\n", "\r\n")
  whole = "{samples.file_text(drawn)}\n  # Zoë\n".replace("\n", ending)

  // Most early cuts are refused, so try one near the end too.
  kept = whole.bytes[..whole.size - Int(lost) % each(40, whole.size + 1)]
  with_tool(() => expect_warning_if_cut(kept))
}

test "a file with nothing in it gets no warning, but one with a single character does"
    with scenarios {
  text = each("", "\n", "\r", " ", "#", "\u{feff}")
  with_tool(() => expect_warning_if_cut(text.bytes))
}

// Each command has to do just what it does once the last line is ended, apart from the warning.
fn expect_warning_if_cut(contents: [u8]) {
  is_cut = contents.last() is some(last) and last != '\n'
  for command in ["solve", "run --calm-after 0", "sweep --calm-after 0 --runs 2"] {
    scenarios.write_file("market.txt", if is_cut { concat([contents, "\n"]) } else { contents })
    var expected = run_command("{command} market.txt")
    expect not expected.stderr.contains("cut short")
    if is_cut and expected.exit_code != bad_input {
      expected.stderr = cut_warning(contents.split('\n').count()) + expected.stderr
    }

    scenarios.write_file("market.txt", contents)
    expect run_command("{command} market.txt") == expected
  }
}
