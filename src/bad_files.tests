// What the command does with a file that it refuses, or that may be cut short. market_file.tests
// has every reason for a refusal.
import server/scenarios { CommandResult, run_command }
import ./main { valley, with_tool }
import ./samples

fn expect_refusal(text: Str, problem: Str) {
  with_tool(() => {
    scenarios.write_file("market.txt", text)
    for command in ["run market.txt", "solve market.txt", "sweep market.txt --runs 3"] {
      expect run_command(command)
        == CommandResult { exit_code: 2, stderr: "matcher: market.txt:{problem}\n" }
    }
  })
}

fn cut_warning(line_number: Int) -> Text {
  "matcher: market.txt:{line_number}: "
    + "the last line has no line ending, so the file may be cut short\n"
}

// Each command has to do just what it does once the last line is ended, apart from the warning.
fn expect_warning_if_cut(contents: [u8]) {
  is_cut = contents.last() is some(last) and last != '\n'
  for command in ["solve", "run --calm-after 0", "sweep --calm-after 0 --runs 2"] {
    scenarios.write_file("market.txt", if is_cut { concat([contents, "\n"]) } else { contents })
    var expected = run_command("{command} market.txt")
    expect not expected.stderr.contains("cut short")
    if is_cut and expected.exit_code != 2 {
      expected.stderr = cut_warning(contents.split('\n').count()) + expected.stderr
    }

    scenarios.write_file("market.txt", contents)
    expect run_command("{command} market.txt") == expected
  }
}

// Refusals.

test "a market that can't be read is reported" with scenarios {
  with_tool(() => {
    expect run_command("solve typo")
      == CommandResult { exit_code: 2, stderr: "matcher: typo:2: no school is named oka\n" }
    expect run_command("solve x")
      == CommandResult { exit_code: 2, stderr: "matcher: \"x\": no such file or folder\n" }
  })
}

test "a market whose lines end in CR alone isn't taken for one long comment" with scenarios {
  with_tool(() => {
    scenarios.write_file("old_mac", valley.replace("\n", "\r"))
    expect run_command("{each("solve", "run", "sweep")} old_mac") == CommandResult {
      exit_code: 2,
      stderr: "matcher: old_mac:1: a line has to end with LF or CR LF, not U+000D\n",
    }
  })
}

test "a name can't rewrite someone else's offer on the screen" with scenarios {
  // Up a line, past "ann: ", write "elm", and down again.
  name = "\u{1b}[A\u{1b}[5Celm\u{1b}[Eeve"
  with_tool(() => {
    forged = "district n\nschool oak 1: ann\napplicant ann: oak\napplicant {name}:\n"
    scenarios.write_file("forged", forged)
    expect run_command("{each("solve", "run")} forged") == CommandResult {
      exit_code: 2,
      stderr: "matcher: forged:4: a name can't contain the control character U+001B\n",
    }
  })
}

test "a bad withdrawal is refused, with its line's number" with scenarios {
  (text, problem) = each(
    (
      "district north\nschool oak 1: ann\napplicant ann: oak\ndistrict south\nwithdraw ann\n",
      "5: ann belongs to another district",
    ),
    (
      "district north\nschool oak 1: gil\nlate gil: oak\nwithdraw gil\n",
      "4: gil applies late, and so can't withdraw",
    ),
    (
      "district north\nschool oak 1: ann\nwithdraw ann\napplicant ann: oak\nwithdraw ann\n",
      "5: ann has already withdrawn, on line 3",
    ),
  )

  expect_refusal(text, problem)
}

test "a bad change is refused, with its line's number" with scenarios {
  (text, problem) = each(
    (
      "district north\nschool oak 1: ann\napplicant ann: oak\ndistrict south\nchange ann: oak\n",
      "5: ann belongs to another district",
    ),
    (
      "district north\nschool oak 1: gil\nlate gil:\nchange gil: oak\n",
      "4: gil applies late, and so can't change their list",
    ),
    (
      "district north\nschool oak 1: ann\nchange ann: oak\napplicant ann: oak\nwithdraw ann\n",
      "3: ann withdraws on line 5, and so can't change their list",
    ),
    (
      "district north\nschool oak 1: ann\nschool elm 1: ann\napplicant ann: oak\nchange ann: elm oak\nchange ann: oak elm\n",
      "6: ann has already changed their list, on line 5",
    ),
  )

  expect_refusal(text, problem)
}

test "a file with several mistakes is refused for just one" with scenarios {
  (text, problem) = each(
    (
      "district north\nchange ann: elm\nschool oak 1: ann bo\napplicant ann: oak\nwithdraw cy\n",
      "2: no school is named elm",
    ),
    (
      "district north\nwithdraw cy\nschool oak 1: ann\napplicant ann: oak\ndistrict south\nlate ann: oak\n",
      "6: another applicant is already named ann",
    ),
  )

  expect_refusal(text, problem)
}

// Files that are cut short.

test "a file whose last line has no line ending is read as it stands, with a warning"
    with scenarios {
  (text, line_number, lines) = each(
    (
      "district north\nschool oak 1: ann anna bo\napplicant ann: oak\napplicant anna: oak\napplicant bo: oak\nwithdraw ann",
      6,
      "ann: oak -> has withdrawn\nanna: no seat -> oak\nbo: no seat\n",
    ),
    (
      "district north\nschool oak 1: ann\nschool elm 1: ann\napplicant ann: oak\nchange ann:",
      5,
      "ann: oak\n",
    ),
    (
      "district north\r\nschool oak 1: ann\r\napplicant ann: oak\r\n\r\n# withdrawals\r",
      5,
      "ann: oak\n",
    ),
  )

  with_tool(() => {
    scenarios.write_file("market.txt", text)
    warning = cut_warning(line_number)
    expect run_command("solve market.txt") == CommandResult { stdout: lines, stderr: warning }

    result = run_command("run market.txt")
    expect result.exit_code == 0 and result.stdout == lines
    expect result.stderr.starts_with("{warning}seed 1: final by tick ")
  })
}

// A file can be cut after any byte, even within a character, or between CR and LF.
test "wherever a file is cut, it's refused, or ends with a whole line, or gets the warning" (
  seed: u32,
  lost: u16,
) with scenarios {
  drawn = samples.with_everything(samples.random_market(seed, 3, 2), seed)
  ending = each("\n", "\r\n")
  whole = "{samples.file_text(drawn)}\n  # Zoë\n".replace("\n", ending)

  // Most early cuts are refused, so try one near the end too.
  kept = whole.bytes[..whole.size - Int(lost) % each(40, whole.size + 1)]
  with_tool(() => expect_warning_if_cut(kept))
}

test "a file with nothing in it gets no warning, but one with a single character does"
    with scenarios {
  text = each("", "\n", "\r", " ", "#", "\u{feff}")
  with_tool(() => expect_warning_if_cut(text.bytes))
}
