// These tests run the real main on a simulated machine.
import server/scenarios { CommandResult, run_command, start_command }

const valley: Str = embed "../examples/valley.txt"
const valley_placement = "ann: oak\nbo: elm\ncy: oak\ndee: ash\neve: pine\nfay: no seat\n"

fn with_tool(scene: fn()) {
  typo = "district n\napplicant ann: oka\n"
  scenarios.run(main, autostart: false, files: [("valley", valley), ("typo", typo)], scene)
}

test "solve prints each applicant's school" with scenarios {
  with_tool(() => {
    expect run_command("solve valley") == CommandResult { stdout: valley_placement }
  })
}

test "a market that can't be read is reported" with scenarios {
  with_tool(() => {
    expect run_command("solve typo")
      == CommandResult { exit_code: 2, stderr: "matcher: typo:2: no school is named oka\n" }
    expect run_command("solve x")
      == CommandResult { exit_code: 2, stderr: "matcher: \"x\": no such file or folder\n" }
  })
}

test "a reader that goes away ends the tool with 141" with scenarios {
  with_tool(() => {
    process = start_command("solve valley")
    process.close_output()
    expect process.wait_for_exit(1m) == 141
  })
}
