// These tests run the real main on a simulated machine.
import server/scenarios { CommandResult, run_command, start_command }

const three_way = "candidates: Ada, Bo, Cy\nAda > Bo\nBo > Ada\nCy > Ada\n"
const board: [u8] = embed "../examples/board.txt"
const board_report: [u8] = embed "../examples/board.report"

fn with_tool(scene: fn()) {
  scenarios.run(main, autostart: false, files: [("three", three_way)], scene)
}

test "reads a file or standard input" with scenarios {
  with_tool(() => {
    expect run_command("three --seats 1")
      == CommandResult { stdout: report.write(ballot_file.parse(three_way, 1)) }
    expect run_command("- -s 1", input: three_way) == run_command("three --seats 1")
  })
}

test "the example of sixty ballots, in either order" with scenarios {
  lines = board.utf8_lossy().lines().map(line => "{line}\n")
  backward = (lines[..2] + lines[2..].reversed()).join("")
  with_tool(() => {
    expect run_command("- --seats 3", input: each(lines.join(""), backward))
      == CommandResult { stdout: board_report.utf8_lossy() }
  })
}

test "--rounds follows the lots that --lost names" with scenarios {
  with_tool(() => {
    expect run_command("three -s 1 --rounds --lost ada").stdout.ends_with("The board: Bo\n")
    expect run_command("three -s 1 --lost Ada").exit_code == 2
    expect run_command("three -s 1 --rounds --lost Dee") == CommandResult {
      exit_code: 2,
      stderr: "tiefall: \"Dee\" isn't in the tie between Ada, Bo, Cy\n",
    }
  })
}

test "a mistake in the ballots exits with 1, and prints no result" with scenarios {
  with_tool(() => {
    expect run_command("- -s 1", input: "{three_way}Dee\n")
      == CommandResult { exit_code: 1, stderr: "tiefall: line 5: \"Dee\" isn't a candidate\n" }
  })
}

test "a wrong command line or a missing file exits with 2" with scenarios {
  with_tool(() => {
    expect run_command("x -s 1")
      == CommandResult { exit_code: 2, stderr: "tiefall: \"x\": no such file or folder\n" }
    expect run_command("three").exit_code == 2
    expect run_command("three --seats 0").exit_code == 2
    expect run_command("--help").stdout.contains("--seats N")
  })
}

test "a reader that goes away ends the tool with 141" with scenarios {
  with_tool(() => {
    process = start_command("three -s 1")
    process.close_output()
    expect process.wait_for_exit(1m) == 141
  })
}
