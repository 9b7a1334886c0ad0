// The command with `--decimals`.
import server/scenarios { CommandResult }
import ../main { check_output, run_with, with_tool }

const seventeenths =
  "Ada, Bo, Cy, Di; 2: Ada > Bo; 9: Bo; 3: Bo > Cy; 5: Bo > Cy > Di; 3: Cy; 4: Cy > Bo; 2: Di > Cy"

test "--decimals needs --rounds, and a whole number from 1 to 6" with scenarios {
  with_tool(() => {
    alone = run_with("--seats 2 --decimals 2", seventeenths)
    expect alone is CommandResult { exit_code: 2, stdout: "", .. }
    expect alone.stderr.contains("--decimals needs --rounds")
    for places in ["0", "7", "-1", "2.5", "2.0", "two", ""] {
      refused = run_with("--seats 2 --rounds --decimals {places}", seventeenths)
      expect refused is CommandResult { exit_code: 2, stdout: "", .. }
      expect refused.stderr.contains("--decimals")
    }
  })
}

test "--decimals shows each round's votes to that many places, with the points lined up"
    with scenarios {
  check_output("--seats 2 --rounds --decimals 2", seventeenths, """
    28 ballots, 4 candidates, 2 seats. The quota is 10.

    Round 1
      Ada   2.00
      Bo   17.00
      Cy    7.00
      Di    2.00
      Bo has a quota, and is elected.
      21.00 held + 7.00 transferred + 0.00 exhausted = 28

    Round 2
      Ada   2.00
      Bo   10.00  elected
      Cy   10.29
      Di    2.00
      Cy has a quota, and is elected.
      24.00 held + 0.29 transferred + 3.71 exhausted = 28

    The board: Bo, Cy

    """)
}

test "--decimals rounds a half up" with scenarios {
  ballots = "Ada, Bo, Cy, Di; 5: Ada > Bo > Cy; 4: Ada > Cy > Di; 6: Cy; 5: Cy > Ada > Di; 6: Di; 7: Di > Bo; 3: Di > Cy > Bo"
  check_output("--seats 2 --rounds --decimals 2", ballots, """
    36 ballots, 4 candidates, 2 seats. The quota is 13.

    Round 1
      Ada   9.00
      Bo    0.00
      Cy   11.00
      Di   16.00
      Di has a quota, and is elected.
      33.00 held + 3.00 transferred + 0.00 exhausted = 36

    Round 2
      Ada   9.00
      Bo    1.31
      Cy   11.56
      Di   13.00  elected
      Bo is last, and is out.
      33.56 held + 1.31 transferred + 1.13 exhausted = 36

    Round 3
      Ada   9.00
      Cy   11.56
      Di   13.00  elected
      Ada is last, and is out.
      24.56 held + 9.00 transferred + 2.44 exhausted = 36

    The board: Cy, Di

    """)
}

test "a figure that's rounded down to make the sum is pointed out" with scenarios {
  ballots = "A, B, C, D; 3: B; B > D; 2: C; D"
  check_output("--seats 2 --rounds --decimals 1", ballots, """
    7 ballots, 4 candidates, 2 seats. The quota is 3.

    Round 1
      A  0.0
      B  4.0
      C  2.0
      D  1.0
      B has a quota, and is elected.
      6.0 held + 1.0 transferred + 0.0 exhausted = 7

    Round 2
      A  0.0
      B  3.0  elected
      C  2.0
      D  1.3
      A is last, and is out.
      6.2 held + 0.0 transferred + 0.8 exhausted = 7
      Held is rounded down so that the figures add up.

    Round 3
      B  3.0  elected
      C  2.0
      D  1.3
      D is last, and is out.
      5.0 held + 1.3 transferred + 0.7 exhausted = 7
      Exhausted is rounded down so that the figures add up.

    The board: B, C

    """)
}

test "a figure that's rounded up to make the sum is pointed out" with scenarios {
  ballots = "Ada, Bo, Cy, Di, Ed; 2: Ada; 2: Ada > Di; 2: Ada > Ed; 4: Bo; 3: Cy; Ed"
  check_output("--seats 2 --ties backward --rounds --decimals 2", ballots, """
    14 ballots, 5 candidates, 2 seats. The quota is 5.
    Ties are broken backward, then by lot.

    Round 1
      Ada  6.00
      Bo   4.00
      Cy   3.00
      Di   0.00
      Ed   1.00
      Ada has a quota, and is elected.
      13.00 held + 1.00 transferred + 0.00 exhausted = 14

    Round 2
      Ada  5.00  elected
      Bo   4.00
      Cy   3.00
      Di   0.33
      Ed   1.33
      Di is last, and is out.
      13.34 held + 0.33 transferred + 0.33 exhausted = 14
      Held is rounded up so that the figures add up.

    Round 3
      Ada  5.00  elected
      Bo   4.00
      Cy   3.00
      Ed   1.33
      Ed is last, and is out.
      12.00 held + 1.33 transferred + 0.67 exhausted = 14

    Round 4
      Ada  5.00  elected
      Bo   4.00
      Cy   3.00
      Cy is last, and is out.
      9.00 held + 3.00 transferred + 2.00 exhausted = 14

    The board: Ada, Bo

    """)
}

test "a candidate who is behind goes out, even if --decimals shows them level" with scenarios {
  ballots = "Ada, Bo, Cy, Di; 3: Ada; 9: Bo; 9: Cy; 5: Cy > Ada; 9: Cy > Bo; 5: Di > Bo"
  check_output("--seats 2 --rounds --decimals 1", ballots, """
    40 ballots, 4 candidates, 2 seats. The quota is 14.

    Round 1
      Ada   3.0
      Bo    9.0
      Cy   23.0
      Di    5.0
      Cy has a quota, and is elected.
      31.0 held + 9.0 transferred + 0.0 exhausted = 40

    Round 2
      Ada   5.0
      Bo   12.5
      Cy   14.0  elected
      Di    5.0
      Ada is last, and is out.
      31.5 held + 5.0 transferred + 3.5 exhausted = 40

    Round 3
      Bo  12.5
      Cy  14.0  elected
      Di   5.0
      Di is last, and is out.
      26.5 held + 5.0 transferred + 8.5 exhausted = 40

    The board: Bo, Cy

    """)
}

test "--decimals works with --ties and --lost" with scenarios {
  ballots = "Ada, Bo, Cy, Di, Ed; 4: Ada > Di; 4: Bo > Cy > Ed; 7: Bo > Ed; 4: Di > Cy"
  check_output("--seats 2 --ties backward --rounds --lost Di --decimals 3", ballots, """
    19 ballots, 5 candidates, 2 seats. The quota is 7.
    Ties are broken backward, then by lot.

    Round 1
      Ada   4.000
      Bo   11.000
      Cy    0.000
      Di    4.000
      Ed    0.000
      Bo has a quota, and is elected.
      15.000 held + 4.000 transferred + 0.000 exhausted = 19

    Round 2
      Ada  4.000
      Bo   7.000  elected
      Cy   1.455
      Di   4.000
      Ed   2.545
      Cy is last, and is out.
      17.545 held + 1.455 transferred + 0.000 exhausted = 19

    Round 3
      Ada  4.000
      Bo   7.000  elected
      Di   4.000
      Ed   4.000
      Tied for last: Ada, Di, Ed.
      Fewest in round 2: Ed.
      Ed is out.
      15.000 held + 4.000 transferred + 0.000 exhausted = 19

    Round 4
      Ada  4.000
      Bo   7.000  elected
      Di   4.000
      Tied for last: Ada, Di.
      Di loses the lot, and is out.
      11.000 held + 4.000 transferred + 4.000 exhausted = 19

    The board: Ada, Bo

    """)
}

test "--decimals stops at a lot with the same advice" with scenarios {
  ballots =
    "Ada, Bo, Cy, Di, Ed; 4: Bo; 9: Bo > Ed > Ada; 5: Cy > Di > Ada; 5: Di; 4: Ed; 2: Ed > Cy"
  check_output("--seats 2 --rounds --decimals 6", ballots, """
    29 ballots, 5 candidates, 2 seats. The quota is 10.

    Round 1
      Ada   0.000000
      Bo   13.000000
      Cy    5.000000
      Di    5.000000
      Ed    6.000000
      Bo has a quota, and is elected.
      26.000000 held + 3.000000 transferred + 0.000000 exhausted = 29

    Round 2
      Ada   0.000000
      Bo   10.000000  elected
      Cy    5.000000
      Di    5.000000
      Ed    8.076923
      Ada is last, and is out.
      28.076923 held + 0.000000 transferred + 0.923077 exhausted = 29

    Round 3
      Bo  10.000000  elected
      Cy   5.000000
      Di   5.000000
      Ed   8.076923
      Tied for last: Cy, Di.
      28.076923 held + 0.000000 transferred + 0.923077 exhausted = 29

    A lot is needed. It changes the odds, so members should witness it.

    """)
}
