// Runs the real main on a simulated machine. This file has the helpers for that, and the tests of
// input and exit codes. Each other topic has a file in command/.
import server/scenarios { CommandResult, run_command, start_command }
import ./testing/samples { file_of }

const three_way = "candidates: Ada, Bo, Cy\nAda > Bo\nBo > Ada\nCy > Ada\n"

// The machine has one file of ballots, which is named "three".
pub fn with_tool(scene: fn()) {
  scenarios.run(main, autostart: false, files: [("three", three_way)], scene)
}

// Takes ballots such as "A, B; 2: A > B; B", which begin with their candidates.
pub fn run_with(options: Str, ballots: Str) -> CommandResult {
  run_command("- {options}", input: file_of(ballots))
}

pub fn check_output(options: Str, ballots: Str, stdout: Str) {
  with_tool(() => {
    expect run_with(options, ballots) == CommandResult { stdout }
  })
}

pub fn check_refusal(options: Str, ballots: Str, message: Str) {
  with_tool(() => {
    expect run_with(options, ballots)
      == CommandResult { exit_code: 1, stderr: "tiefall: {message}\n" }
  })
}

test "reads a file or standard input" with scenarios {
  with_tool(() => {
    expect run_command("three --seats 1")
      == CommandResult { stdout: report.write(ballot_file.parse(three_way, 1)) }
    expect run_command("- -s 1", input: three_way) == run_command("three --seats 1")
  })
}

test "a mistake in the ballots exits with 1, and prints no result" with scenarios {
  with_tool(() => {
    expect run_command("- -s 1", input: "{three_way}Dee\n")
      == CommandResult { exit_code: 1, stderr: "tiefall: line 5: \"Dee\" isn't a candidate\n" }
  })
}

test "a wrong command line or a missing file exits with 2" with scenarios {
  with_tool(() => {
    expect run_command("x -s 1")
      == CommandResult { exit_code: 2, stderr: "tiefall: \"x\": no such file or folder\n" }
    expect run_command("three").exit_code == 2
    expect run_command("three --seats 0").exit_code == 2
    expect run_command("--help").stdout.contains("--seats N")
  })
}

test "a reader that goes away ends the tool with 141" with scenarios {
  with_tool(() => {
    process = start_command(each("three -s 1", "three -s 1 --rounds"))
    process.close_output()
    expect process.wait_for_exit(1m) == 141
  })
}
