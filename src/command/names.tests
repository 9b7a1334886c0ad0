// Which names of candidates the command accepts.
import server/scenarios
import ../main { check_output, check_refusal }

test "names that look different are accepted, and printed as they were declared" with scenarios {
  ballots =
    "Ann Lee, AnnLee, C#, Jo\u{a0}Wu; 4: Ann Lee; AnnLee > C#; 2: C# > Jo\u{a0}Wu; 5: Jo\u{a0}Wu"
  check_output("--seats 1 --rounds", ballots, """
    12 ballots, 4 candidates, 1 seat. The quota is 7.

    Round 1
      Ann Lee  4
      AnnLee   1
      C#       2
      Jo\u{a0}Wu    5
      AnnLee is last, and is out.
      11 held + 1 transferred + 0 exhausted = 12

    Round 2
      Ann Lee  4
      C#       3
      Jo\u{a0}Wu    5
      C# is last, and is out.
      9 held + 3 transferred + 0 exhausted = 12

    Round 3
      Ann Lee  4
      Jo\u{a0}Wu    7
      Jo\u{a0}Wu has a quota, and is elected.
      11 held + 0 transferred + 1 exhausted = 12

    The board: Jo\u{a0}Wu

    """)
}

test "Turkish capitals aren't paired, so they make a second candidate" with scenarios {
  ballots = "IŞIK, Işık, Bo; 3: IŞIK; 2: Işık > IŞIK; 4: Bo"
  check_output("--seats 1", ballots, """
    9 ballots, 3 candidates, 1 seat. The quota is 5.

    Chance of a seat
      IŞIK  1  100%
      Işık  0    0%
      Bo    0    0%

    Possible boards
      Board 1  1  100%  IŞIK

    Draws to witness: none

    Neutral ties: none

    Harmless ties: none

    """)
}

test "an invisible character doesn't make a second candidate" with scenarios {
  ballots = "Ann, An\u{200b}n, Bo; 3: Ann; 3: An\u{200b}n; 4: Bo"
  check_refusal("--seats 1", ballots, "line 1: \"An\u{200b}n\" is named twice")
}

test "other spaces in a gap don't make a second candidate" with scenarios {
  ballots = "Ann Lee, Bo, ann\u{a0} lee; 6: Ann Lee; 4: Bo"
  check_refusal("--seats 1 --rounds", ballots, "line 1: \"ann\u{a0} lee\" is named twice")
}

test "a name that a ballot couldn't tell from another isn't a second candidate" with scenarios {
  (one, other) = ("\u{3b1}\u{345}\u{200b}\u{301}", "\u{3b1}\u{3b9}\u{200b}\u{301}")
  check_refusal("--seats 1", "{one}, {other}, Bo; Bo", "line 1: \"{other}\" is named twice")
}

test "a name that can't be seen is missing" with scenarios {
  check_refusal("--seats 2", "Ann, Bo, \u{200b}; 3: Ann", "line 1: a name is missing")
}

test "a name can't have a > in it" with scenarios {
  check_refusal(
    "--seats 1",
    "Ada, Bo > Cy; Ada",
    "line 1: the name \"Bo > Cy\" can't begin with #, or have >, : or a control character",
  )
}

test "a remark after the candidates isn't read as names" with scenarios {
  check_refusal(
    "--seats 3",
    "Ada, Bo, Cy # Di withdrew, 3 Jan; 35: Ada; 25: Bo",
    "line 1: the name \"Cy # Di withdrew\" can't have a word that begins with #: a comment needs its own line",
  )
}
