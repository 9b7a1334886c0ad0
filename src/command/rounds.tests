// The command with `--rounds` and `--lost`.
import server/scenarios { CommandResult, run_command }
import ../main { with_tool }

test "--rounds follows the lots that --lost names" with scenarios {
  with_tool(() => {
    expect run_command("three -s 1 --rounds --lost ada").stdout.ends_with("The board: Bo\n")
    expect run_command("three -s 1 --lost Ada").exit_code == 2
    expect run_command("three -s 1 --rounds --lost Dee") == CommandResult {
      exit_code: 2,
      stderr: "tiefall: \"Dee\" isn't in the tie between Ada, Bo, Cy\n",
    }

    expect run_command("three -s 1 --rounds --lost Ada --lost Bo") == CommandResult {
      exit_code: 2,
      stderr: "tiefall: the count ends with no lot for \"Bo\" to lose\n",
    }
  })
}
