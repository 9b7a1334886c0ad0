// The command with `--rounds` and `--lost`.
import server/scenarios { CommandResult, run_command }
import ../main { check_output, with_tool }

test "--rounds follows the lots that --lost names" with scenarios {
  with_tool(() => {
    expect run_command("three -s 1 --rounds --lost ada").stdout.ends_with("The board: Bo\n")
    expect run_command("three -s 1 --lost Ada").exit_code == 2
    expect run_command("three -s 1 --rounds --lost Dee") == CommandResult {
      exit_code: 2,
      stderr: "tiefall: \"Dee\" isn't in the tie between Ada, Bo, Cy\n",
    }

    expect run_command("three -s 1 --rounds --lost Ada --lost Bo") == CommandResult {
      exit_code: 2,
      stderr: "tiefall: the count ends with no lot for \"Bo\" to lose\n",
    }
  })
}

test "--lost names each loser, in any case, if someone with no votes is needed" with scenarios {
  ballots = "Ada, Bo, Cy, Di, Ed, Flo; 6: Ada > Bo; 4: Bo > Ada"
  check_output("--seats 3 --rounds --lost ed --lost Cy --lost FLO", ballots, """
    10 ballots, 6 candidates, 3 seats. The quota is 3.

    Round 1
      Ada  6
      Bo   4
      Cy   0
      Di   0
      Ed   0
      Flo  0
      Ada has a quota, and is elected.
      Bo has a quota, and is elected.
      6 held + 4 transferred + 0 exhausted = 10

    Round 2
      Ada  3  elected
      Bo   3  elected
      Cy   0
      Di   0
      Ed   0
      Flo  0
      Tied for last: Cy, Di, Ed, Flo.
      Ed loses the lot, and is out.
      6 held + 0 transferred + 4 exhausted = 10

    Round 3
      Ada  3  elected
      Bo   3  elected
      Cy   0
      Di   0
      Flo  0
      Tied for last: Cy, Di, Flo.
      Cy loses the lot, and is out.
      6 held + 0 transferred + 4 exhausted = 10

    Round 4
      Ada  3  elected
      Bo   3  elected
      Di   0
      Flo  0
      Tied for last: Di, Flo.
      Flo loses the lot, and is out.
      6 held + 0 transferred + 4 exhausted = 10

    The board: Ada, Bo, Di

    """)
}

test "--rounds reads standard input, and shows one round if there's nothing to count"
    with scenarios {
  input = "\u{feff}# first box\r\nCandidates: Ada, Bo\r\n\r\n2 : bo>ADA\r\nBo"
  stdout = """
    3 ballots, 2 candidates, 2 seats. The quota is 2.

    Round 1
      Ada  0
      Bo   3
      3 held + 0 transferred + 0 exhausted = 3

    The board: Ada, Bo

    """

  with_tool(() => {
    expect run_command("- -s 2 --rounds", input) == CommandResult { stdout }
  })
}
