import ./samples { election_of }

const fractional = "A, B, C; 4: A > B; 2: A > C; A; 2: B; 3: C"
const tied = "A, B, C, D, E; A > C; B > C; 2: C"

test "each round shows where the votes are" {
  expect write(election_of(2, fractional), []) == """
    12 ballots, 3 candidates, 2 seats. The quota is 5.

    Round 1
      A  7
      B  2
      C  3
      A has a quota, and is elected.
      10 held + 2 transferred + 0 exhausted = 12

    Round 2
      A  5      elected
      B  3 1/7
      C  3 4/7
      B is last, and is out.
      8 4/7 held + 3 1/7 transferred + 2/7 exhausted = 12

    The board: A, C

    """
}

test "the sheet stops at the first lot that isn't drawn yet" {
  sheet = write(election_of(1, tied), [])
  expect sheet.contains("  D, E have no votes, and all go out in any order.\n")
  expect sheet.contains(
    "  Tied for last: A, B.\n  4 held + 0 transferred + 0 exhausted = 4\n\nA lot"
  )
  expect write(election_of(1, tied), ["B"]).contains("  B loses the lot, and is out.\n")
}

test "it says whether that lot needs witnesses" {
  election = election_of(1, "A, B, C, D; A; B; 3: C; 3: D")
  expect write(election, []).ends_with("a later draw still decides the board.\n")
  expect write(election, ["A"]).ends_with("members should witness it.\n")
  expect write(election_of(1, tied), []).ends_with("the board is the same however it falls.\n")
}

test "a loser has to be in the tie" {
  expect write(election_of(1, tied), ["C"]) fails :not_tied("C", "A, B")
  expect write(election_of(1, tied), ["B", "A"]) fails :no_lot_left("A")
}
