// The command with `--ties`: first the option, then the report, and then `--rounds`.
import server/scenarios { CommandResult, run_command }
import ../main { check_output, run_with, with_tool }

// For two seats. Di is behind Ada in round 1, ahead in round 2, and level in round 3.
const overtaken = """
  Ada, Bo, Cy, Di
  4: Ada > Cy > Bo; 5: Bo > Di; 5: Bo > Cy > Ada; Cy > Di; Cy > Bo; 3: Di > Ada > Bo
  """

// For two seats. Bo and Di catch up with Cy in round 2.
const caught_up =
  "Ada, Bo, Cy, Di; Ada > Di; Ada > Bo; Bo > Cy; 3: Bo > Ada; 5: Cy > Di; 4: Di > Ada"

test "--ties is lot unless it's backward or forward" with scenarios {
  with_tool(() => {
    expect run_with("-s 2 --ties lot", overtaken) == run_with("-s 2", overtaken)
    expect run_with("-s 2 --rounds --ties lot", overtaken) == run_with("-s 2 --rounds", overtaken)
    for rule in ["", "back", "backwards", "Forward", "1"] {
      expect run_command("three -s 1 --ties {rule}")
        is CommandResult { exit_code: 2, stdout: "", .. }
    }
  })
}

test "a tie that the earlier rounds settle isn't listed" with scenarios {
  check_output("--seats 2 --ties backward", overtaken, """
    19 ballots, 4 candidates, 2 seats. The quota is 7.
    Ties are broken backward, then by lot.

    Chance of a seat
      Bo   1  100%
      Di   1  100%
      Ada  0    0%
      Cy   0    0%

    Possible boards
      Board 1  1  100%  Bo, Di

    Draws to witness: none

    Neutral ties: none

    Harmless ties: none

    """)
}

test "a tie names those whom the earlier rounds spared" with scenarios {
  check_output("--seats 2 --ties forward", caught_up, """
    15 ballots, 4 candidates, 2 seats. The quota is 6.
    Ties are broken forward, then by lot.

    Chance of a seat
      Cy     1   100%
      Bo   1/2  50.0%
      Di   1/2  50.0%
      Ada    0     0%

    Possible boards
      Board 1  1/2  50.0%  Bo, Cy
      Board 2  1/2  50.0%  Cy, Di

    Draws to witness: 1
    Each changes the odds. Its table gives the chances of a seat after the lot.

    Tie 1: Bo, Di, with 5 votes each
      Spared by earlier rounds: Cy
      Chance that it comes up: 1 (100%)
      Already out: Ada
      If out  Then     Bo  Di
      Bo      board 2  0   1
      Di      board 1  1   0

    Neutral ties: none

    Harmless ties: none

    """)
}

test "a lot needs witnesses if it decides how a later tie is broken" with scenarios {
  ballots = "Ada, Bo, Cy, Di; Ada > Cy; Bo > Di; 29: Cy; 29: Di"
  check_output("--seats 1 --ties backward", ballots, """
    60 ballots, 4 candidates, 1 seat. The quota is 31.
    Ties are broken backward, then by lot.

    Chance of a seat
      Cy   1/2  50.0%
      Di   1/2  50.0%
      Ada    0     0%
      Bo     0     0%

    Possible boards
      Board 1  1/2  50.0%  Cy
      Board 2  1/2  50.0%  Di

    Draws to witness: 1
    Each changes the odds. Its table gives the chances of a seat after the lot.

    Tie 1: Ada, Bo, with 1 vote each
      Chance that it comes up: 1 (100%)
      If out  Then     Cy  Di
      Ada     board 1  1   0
      Bo      board 2  0   1

    Neutral ties: none

    Harmless ties: none

    """)
}

test "ties are listed apart if the rounds before them give different orders" with scenarios {
  ballots =
    "Ada, Bo, Cy, Di, Ed, Flo; Ada > Flo; 3: Bo; Cy > Ed; Di; 2: Di > Cy; 5: Ed > Bo; 5: Flo > Ed"
  check_output("--seats 1 --ties backward", ballots, """
    18 ballots, 6 candidates, 1 seat. The quota is 10.
    Ties are broken backward, then by lot.

    Chance of a seat
      Ed   1/2  50.0%
      Flo  1/2  50.0%
      Ada    0     0%
      Bo     0     0%
      Cy     0     0%
      Di     0     0%

    Possible boards
      Board 1  1/2  50.0%  Ed
      Board 2  1/2  50.0%  Flo

    Draws to witness: 1
    Each changes the odds. Its table gives the chances of a seat after the lot.

    Tie 1: Ada, Cy, with 1 vote each
      Chance that it comes up: 1 (100%)
      If out  Then     Ed  Flo
      Ada     board 2  0   1
      Cy      board 1  1   0

    Neutral ties: none

    Harmless ties: 2
    Every way of settling one of these leads to the same board.

    Tie 2: Bo, Di, with 3 votes each
      Chance that it comes up: 1/2 (50.0%)
      Already out: Ada, Cy
      Comes straight after: tie 1 with Ada out
      Then: board 2

    Tie 3: Bo, Di, with 3 votes each
      Chance that it comes up: 1/2 (50.0%)
      Already out: Ada, Cy
      Comes straight after: tie 1 with Cy out
      Then: board 1

    """)
}

test "--rounds names the round that settles a tie" with scenarios {
  check_output("--seats 2 --ties forward --rounds", overtaken, """
    19 ballots, 4 candidates, 2 seats. The quota is 7.
    Ties are broken forward, then by lot.

    Round 1
      Ada  4
      Bo   10
      Cy   2
      Di   3
      Bo has a quota, and is elected.
      16 held + 3 transferred + 0 exhausted = 19

    Round 2
      Ada  4
      Bo   7      elected
      Cy   3 1/2
      Di   4 1/2
      Cy is last, and is out.
      15 1/2 held + 3 1/2 transferred + 0 exhausted = 19

    Round 3
      Ada  5 1/2
      Bo   7      elected
      Di   5 1/2
      Tied for last: Ada, Di.
      Fewest in round 1: Di.
      Di is out.
      12 1/2 held + 5 1/2 transferred + 1 exhausted = 19

    The board: Ada, Bo

    """)
}

test "--rounds names each round that narrows a tie, and takes no name for it" with scenarios {
  ballots = "Ada, Bo, Cy, Di, Ed, Flo; 6: Ada > Bo; 8: Bo > Cy > Di; 2: Cy > Di > Ed; 2: Cy > Ada > Di; 4: Di > Bo; Ed > Di; Flo > Di"
  check_output("--seats 1 --ties backward --rounds --lost Flo", ballots, """
    24 ballots, 6 candidates, 1 seat. The quota is 13.
    Ties are broken backward, then by lot.

    Round 1
      Ada  6
      Bo   8
      Cy   4
      Di   4
      Ed   1
      Flo  1
      Tied for last: Ed, Flo.
      Flo loses the lot, and is out.
      23 held + 1 transferred + 0 exhausted = 24

    Round 2
      Ada  6
      Bo   8
      Cy   4
      Di   5
      Ed   1
      Ed is last, and is out.
      23 held + 1 transferred + 0 exhausted = 24

    Round 3
      Ada  6
      Bo   8
      Cy   4
      Di   6
      Cy is last, and is out.
      20 held + 4 transferred + 0 exhausted = 24

    Round 4
      Ada  8
      Bo   8
      Di   8
      Tied for last: Ada, Bo, Di.
      Fewest in round 3: Ada, Di.
      Fewest in round 2: Di.
      Di is out.
      16 held + 8 transferred + 0 exhausted = 24

    Round 5
      Ada  8
      Bo   12
      Ada is last, and is out.
      12 held + 8 transferred + 4 exhausted = 24

    The board: Bo

    """)
}

test "--rounds stops at a lot among candidates who have always been level" with scenarios {
  ballots = "Ada, Bo, Cy, Di, Ed, Flo, Gus, Hal, Ida, Jo, Kit; 5: Ada; 5: Bo; 5: Cy; 5: Di; 5: Ed; 5: Flo; 5: Gus; 5: Hal; 5: Ida; 5: Jo; 5: Kit"
  check_output("--seats 1 --ties backward --rounds", ballots, """
    55 ballots, 11 candidates, 1 seat. The quota is 28.
    Ties are broken backward, then by lot.

    Round 1
      Ada  5
      Bo   5
      Cy   5
      Di   5
      Ed   5
      Flo  5
      Gus  5
      Hal  5
      Ida  5
      Jo   5
      Kit  5
      Tied for last: Ada, Bo, Cy, Di, Ed, Flo, Gus, Hal, Ida, Jo, Kit.
      55 held + 0 transferred + 0 exhausted = 55

    A lot is needed. It changes the odds, so members should witness it.

    """)
}

test "--lost can't name someone whom the earlier rounds spared" with scenarios {
  with_tool(() => {
    expect run_with("--seats 2 --ties backward --rounds --lost Cy", caught_up)
      == CommandResult { exit_code: 2, stderr: "tiefall: \"Cy\" isn't in the tie between Bo, Di\n" }
  })
}

test "--rounds stops at a harmless lot after the candidates with no votes are out" with scenarios {
  ballots = "Ada, Bo, Cy, Di, Ed, Flo, Gus; 7: Ada; 3: Bo; 2: Cy > Bo; Di > Cy; Ed > Ada"
  check_output("--seats 1 --ties backward --rounds", ballots, """
    14 ballots, 7 candidates, 1 seat. The quota is 8.
    Ties are broken backward, then by lot.

    Round 1
      Ada  7
      Bo   3
      Cy   2
      Di   1
      Ed   1
      Flo  0
      Gus  0
      Flo, Gus have no votes, and all go out in any order.
      14 held + 0 transferred + 0 exhausted = 14

    Round 2
      Ada  7
      Bo   3
      Cy   2
      Di   1
      Ed   1
      Tied for last: Di, Ed.
      14 held + 0 transferred + 0 exhausted = 14

    A lot is needed. It's harmless: the board is the same however it falls.

    """)
}
