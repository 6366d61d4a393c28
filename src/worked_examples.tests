// Small markets that show the matching rules, with the lines that the command has to print.
import server/scenarios { CommandResult, run_command }
import ./main { with_tool }

const changed_lists: Str = embed "../examples/changed_lists.txt"

// Both `solve` and `run` have to print these lines, and no warning. A text in triple quotes lacks
// its last line ending, so this adds one to the market and to the lines.
fn expect_placements(text: Str, options: Str, lines: Str) {
  with_tool(() => {
    scenarios.write_file("market.txt", "{text}\n")
    expect run_command("solve market.txt") == CommandResult { stdout: "{lines}\n" }

    result = run_command("run market.txt {options}")
    expect result.exit_code == 0 and result.stdout == "{lines}\n"
    expect result.stderr.lines() is [summary] and summary.contains("the same as on one machine")
  })
}

// One round.

test "of several stable placements, applicants get their best, with every fault at its worst"
    with scenarios {
  text = """
    district north
    school oak 1: bo cy ann
    applicant ann: oak elm ash
    district south
    school elm 1: cy ann bo
    applicant bo: elm ash oak
    district west
    school ash 1: ann bo cy
    applicant cy: ash oak elm
    district east
    """
  lines = """
    ann: oak
    bo: elm
    cy: ash
    """
  expect_placements(text, "--seed 5 --loss 100 --repeat 100 --crash 100 --calm-after 200", lines)
}

test "a name can be used for each kind of thing, or be a keyword, in a file from Windows"
    with scenarios {
  text = "\u{feff}district oak\r\nschool oak 2: oak late\r\nschool ps 0: late\r\n"
    + "school elm 1: late\r\napplicant oak: elm oak\r\napplicant late : ps#2 elm\r"
  expect_placements(text, "", "oak: oak\nlate: no seat")
}

// Withdrawals and late applicants.

test "a freed seat starts a chain of moves across districts" with scenarios {
  text = """
    district north
    school oak 1: ann bo
    applicant ann: oak
    withdraw ann
    district south
    school elm 1: bo cy
    applicant bo: oak elm
    district west
    school ash 1: cy dee eve
    applicant cy: elm ash
    applicant dee: ash
    applicant eve: ash
    """
  lines = """
    ann: oak -> has withdrawn
    bo: elm -> oak
    cy: ash -> elm
    dee: no seat -> ash
    eve: no seat
    """
  expect_placements(text, "", lines)
}

test "a late applicant can't displace a first offer, however well they're ranked" with scenarios {
  text = """
    district north
    school oak 1: gil hal ann
    late gil: oak elm
    applicant ann: oak elm
    district south
    school elm 1: ann gil hal
    late hal: oak elm
    """
  lines = """
    gil: applied late -> elm
    ann: oak
    hal: applied late -> no seat
    """
  expect_placements(text, "", lines)
}

test "lateness alone doesn't put anyone behind those who were waiting" with scenarios {
  text = """
    district north
    withdraw ann
    school oak 3: ann bo gil cy fay dee hal
    applicant ann: oak
    applicant bo: oak
    applicant cy: oak
    withdraw bo
    district south
    school elm 1: dee hal
    applicant dee: oak elm
    applicant fay: oak
    late gil: oak
    late hal: oak elm
    withdraw fay
    district west
    """
  lines = """
    ann: oak -> has withdrawn
    bo: oak -> has withdrawn
    cy: oak
    dee: elm -> oak
    fay: no seat -> has withdrawn
    gil: applied late -> oak
    hal: applied late -> elm
    """
  expect_placements(text, "--seed 7 --loss 60 --repeat 50 --crash 20 --calm-after 3000", lines)
}

test "two applicants can trade seats once the one who kept them apart has left" with scenarios {
  text = """
    district north
    school oak 1: bo cy ann
    applicant ann: oak elm
    district south
    school elm 1: ann bo
    applicant bo: elm oak
    applicant cy: oak
    withdraw cy
    """
  lines = """
    ann: elm -> oak
    bo: oak -> elm
    cy: no seat -> has withdrawn
    """
  expect_placements(text, "--seed 3 --delay 40 --repeat 80", lines)
}

test "late applicants share what's left by the schools' ordinary lists" with scenarios {
  text = """
    district north
    school oak 1: bo gil ann
    school pine 0: gil
    applicant bo: oak
    withdraw bo
    district south
    school elm 1: hal ann
    school ash 2: ann
    applicant ann: oak elm ash
    district west
    late gil: pine ash oak
    late hal: elm ash
    """
  lines = """
    bo: oak -> has withdrawn
    ann: elm
    gil: applied late -> oak
    hal: applied late -> no seat
    """
  expect_placements(text, "--seed 11 --crash 30", lines)
}

// Changed lists.

test "a changed list can name new schools, and free a seat for someone else" with scenarios {
  text = """
    district north
    school oak 1: ann bo
    school elm 1: bo ann
    applicant ann: oak elm
    applicant bo: oak
    change ann: ash elm oak

    district south
    school ash 1: cy ann
    school pine 1: cy dee
    applicant cy: pine
    applicant dee: pine
    change dee: elm pine
    """
  lines = """
    ann: oak -> ash
    bo: no seat -> oak
    cy: pine
    dee: no seat
    """
  expect_placements(text, "", lines)
}

test "a changed list can't displace someone else's first offer" with scenarios {
  text = """
    district north
    school oak 1: bo ann
    school elm 1: bo
    school ash 1: cy
    change bo: oak elm   # oak likes bo best, but ann holds its first offer
    applicant ann: oak
    applicant bo: elm
    applicant cy:
    change cy: elm ash
    """
  lines = """
    ann: oak
    bo: elm
    cy: no seat -> ash
    """
  expect_placements(text, "", lines)
}

test "two applicants who change their lists can trade seats" with scenarios {
  text = """
    district north
    school oak 1: ann bo
    applicant ann: oak elm
    change ann: elm oak

    district south
    school elm 1: bo ann
    applicant bo: elm oak
    change bo: oak elm
    """
  lines = """
    ann: oak -> elm
    bo: elm -> oak
    """
  expect_placements(text, "--seed 7 --loss 60 --repeat 60 --crash 30 --calm-after 3000", lines)
}

test "changed lists, withdrawals and late applicants share one second round" with scenarios {
  text = """
    district north
    school oak 1: ann bo gil
    applicant ann: oak
    applicant bo: elm
    withdraw ann
    change bo: oak elm

    district south
    school elm 1: bo cy gil dee
    school ash 1: dee cy
    applicant cy: elm
    applicant dee: elm
    change cy: ash

    district west
    late gil: oak elm
    """
  lines = """
    ann: oak -> has withdrawn
    bo: elm -> oak
    cy: no seat -> ash
    dee: no seat
    gil: applied late -> elm
    """
  expect_placements(text, "--seed 11 --crash 20", lines)
}

test "a first offer that's left off a changed list is kept, unless a school on it has room"
    with scenarios {
  text = """
    district north
    school oak 3: dee ann bo cy eve
    applicant ann: oak
    applicant bo: oak
    applicant cy: oak
    change ann: elm
    change bo: elm
    change cy:
    district south
    school elm 1: ann bo
    late dee: oak
    late eve: oak
    """
  lines = """
    ann: oak -> elm
    bo: oak
    cy: oak
    dee: applied late -> oak
    eve: applied late -> no seat
    """
  expect_placements(text, "--crash 20", lines)
}

test "solve, run and sweep agree on the README's changed lists" with scenarios {
  expect_placements(
    changed_lists,
    "",
    "ann: oak -> ash\nbo: no seat -> oak\ncy: no seat\ndee: pine",
  )
  with_tool(() => {
    scenarios.write_file("market.txt", changed_lists)
    result = run_command("sweep market.txt --runs 20 --loss 60 --crash 20")
    expect result.exit_code == 0 and result.stdout.count("the same as on one machine") == 20
  })
}
