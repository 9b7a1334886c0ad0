// The report that the command prints when every tie goes to a lot.
import server/scenarios { CommandResult, run_command }
import ../main { check_output, with_tool }
import ../testing/samples { pairings }

const board: [u8] = embed "../../examples/board.txt"
const board_report: [u8] = embed "../../examples/board.report"

test "the example of sixty ballots, in either order" with scenarios {
  lines = board.utf8_lossy().lines().map(line => "{line}\n")
  backward = (lines[..2] + lines[2..].reversed()).join("")
  with_tool(() => {
    expect run_command("- --seats 3", input: each(lines.join(""), backward))
      == CommandResult { stdout: board_report.utf8_lossy() }
  })
}

test "a draw to witness whose table has no chances says why it matters" with scenarios {
  check_output("--seats 2", pairings, """
    56 ballots, 6 candidates, 2 seats. The quota is 19.

    Chance of a seat
      A  1/2  50.0%
      B  1/2  50.0%
      C  1/2  50.0%
      D  1/2  50.0%
      X    0     0%
      Y    0     0%

    Possible boards
      Board 1  1/4  25.0%  A, C
      Board 2  1/4  25.0%  A, D
      Board 3  1/4  25.0%  B, C
      Board 4  1/4  25.0%  B, D

    Draws to witness: 3
    Each changes the odds. Its table gives the chances of a seat after the lot.

    Tie 1: X, Y, with 8 votes each
      Chance that it comes up: 1 (100%)
      Nobody's chance of a seat depends on this lot, but who sits with whom does.
      If out  Then
      X       tie 2
      Y       tie 3

    Tie 2: A, B, with 10 votes each
      Chance that it comes up: 1/2 (50.0%)
      Already out: X
      If out  Then     A  B  C  D
      A       board 3  0  1  1  0
      B       board 2  1  0  0  1

    Tie 3: C, D, with 10 votes each
      Chance that it comes up: 1/2 (50.0%)
      Already out: Y
      If out  Then     A  B  C  D
      C       board 4  0  1  0  1
      D       board 1  1  0  1  0

    Neutral ties: none

    Harmless ties: none

    """)
}

test "a neutral tie leads on to the next, even among candidates with no votes" with scenarios {
  ballots = "Ada, Bo, Cy, Di, Ed, Flo, Gus; 4: Ada > Di; 4: Ada > Ed; Ada; Bo; Cy; 3: Di; 3: Ed"
  check_output("--seats 2", ballots, """
    17 ballots, 7 candidates, 2 seats. The quota is 6.

    Chance of a seat
      Ada    1   100%
      Di   1/2  50.0%
      Ed   1/2  50.0%
      Bo     0     0%
      Cy     0     0%
      Flo    0     0%
      Gus    0     0%

    Possible boards
      Board 1  1/2  50.0%  Ada, Di
      Board 2  1/2  50.0%  Ada, Ed

    Draws to witness: 1
    Each changes the odds. Its table gives the chances of a seat after the lot.

    Tie 1: Di, Ed, with 4 1/3 votes each
      Chance that it comes up: 1 (100%)
      Already elected: Ada
      Already out: Bo, Cy, Flo, Gus
      If out  Then     Di  Ed
      Di      board 2  0   1
      Ed      board 1  1   0

    Neutral ties: 2
    These change no odds, though a later draw still decides the board.

    Tie 2: Flo, Gus, with 0 votes each
      Chance that it comes up: 1 (100%)
      Already elected: Ada
      All of them go out, in any order.
      Then: tie 3

    Tie 3: Bo, Cy, with 1 vote each
      Chance that it comes up: 1 (100%)
      Already elected: Ada
      Already out: Flo, Gus
      Then: tie 1

    Harmless ties: none

    """)
}
