// The report that the command prints when every tie goes to a lot.
import server/scenarios { CommandResult, run_command }
import ../main { check_output, with_tool }
import ../testing/samples { pairings }

const board: [u8] = embed "../../examples/board.txt"
const board_report: [u8] = embed "../../examples/board.report"

test "the example of sixty ballots, in either order" with scenarios {
  lines = board.utf8_lossy().lines().map(line => "{line}\n")
  backward = (lines[..2] + lines[2..].reversed()).join("")
  with_tool(() => {
    expect run_command("- --seats 3", input: each(lines.join(""), backward))
      == CommandResult { stdout: board_report.utf8_lossy() }
  })
}

test "a draw to witness whose table has no chances says why it matters" with scenarios {
  check_output("--seats 2", pairings, """
    56 ballots, 6 candidates, 2 seats. The quota is 19.

    Chance of a seat
      A  1/2  50.0%
      B  1/2  50.0%
      C  1/2  50.0%
      D  1/2  50.0%
      X    0     0%
      Y    0     0%

    Possible boards
      Board 1  1/4  25.0%  A, C
      Board 2  1/4  25.0%  A, D
      Board 3  1/4  25.0%  B, C
      Board 4  1/4  25.0%  B, D

    Draws to witness: 3
    Each changes the odds. Its table gives the chances of a seat after the lot.

    Tie 1: X, Y, with 8 votes each
      Chance that it comes up: 1 (100%)
      Nobody's chance of a seat depends on this lot, but who sits with whom does.
      If out  Then
      X       tie 2
      Y       tie 3

    Tie 2: A, B, with 10 votes each
      Chance that it comes up: 1/2 (50.0%)
      Already out: X
      If out  Then     A  B  C  D
      A       board 3  0  1  1  0
      B       board 2  1  0  0  1

    Tie 3: C, D, with 10 votes each
      Chance that it comes up: 1/2 (50.0%)
      Already out: Y
      If out  Then     A  B  C  D
      C       board 4  0  1  0  1
      D       board 1  1  0  1  0

    Neutral ties: none

    Harmless ties: none

    """)
}
