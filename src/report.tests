import ./samples { election_of }

test "the likeliest candidates and boards come first" {
  expect write(election_of(1, "Cy, Bo, Ada; Ada > Bo; Bo > Ada; Cy > Ada")).starts_with("""
    3 ballots, 3 candidates, 1 seat. The quota is 2.

    Chance of a seat
      Ada  2/3  66.7%
      Bo   1/3  33.3%
      Cy     0     0%

    Possible boards
      Board 1  2/3  66.7%  Ada
      Board 2  1/3  33.3%  Bo

    """)
}
