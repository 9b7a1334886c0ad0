import ./samples { election_of }

test "the likeliest candidates and boards come first" {
  expect write(election_of(1, "Cy, Bo, Ada; Ada > Bo; Bo > Ada; Cy > Ada")).starts_with("""
    3 ballots, 3 candidates, 1 seat. The quota is 2.

    Chance of a seat
      Ada  2/3  66.7%
      Bo   1/3  33.3%
      Cy     0     0%

    Possible boards
      Board 1  2/3  66.7%  Ada
      Board 2  1/3  33.3%  Bo

    """)
}

test "a neutral tie points to the draw that decides" {
  expect write(election_of(2, "A, B, C, D, E; 6: A; B; C; 3: D; 3: E")).ends_with("""
    Draws to witness: 1
    Each changes the odds. Its table gives the chances of a seat after the lot.

    Tie 1: D, E, with 3 votes each
      Chance that it comes up: 1 (100%)
      Already elected: A
      Already out: B, C
      If out  Then     D  E
      D       board 2  0  1
      E       board 1  1  0

    Neutral ties: 1
    These change no odds, though a later draw still decides the board.

    Tie 2: B, C, with 1 vote each
      Chance that it comes up: 1 (100%)
      Already elected: A
      Then: tie 1

    Harmless ties: none

    """)
}

test "a report with no ties says so" {
  expect write(election_of(1, "A, B; 2: A; B"))
    .ends_with("\nDraws to witness: none\n\nNeutral ties: none\n\nHarmless ties: none\n")
}

test "a tie among candidates with no votes is listed once" {
  expect write(election_of(1, "A, B, C, D, E, F; 2: A; B; C")).contains("""
    Tie 1: D, E, F, with 0 votes each
      Chance that it comes up: 1 (100%)
      All of them go out, in any order.
      Then: board 1

    Tie 2: B, C, with 1 vote each
    """)
}
