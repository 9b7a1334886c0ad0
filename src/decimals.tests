import ./count { Count }
import ./testing/samples { election_of }
import ./testing/value

fn shown(votes: u64, scale: u64, places: Places) -> Text {
  "{nearest(Nat.from_u64(votes), Nat.from_u64(scale), places)}"
}

test "a figure is the nearest, with a half going up" {
  expect [shown(175, 17, 2), shown(9, 8, 2), shown(5, 17, 2), shown(7, 1, 2)]
    == ["10.29", "1.13", "0.29", "7.00"]
  expect [shown(1_124_999, 1_000_000, 2), shown(201, 200, 2), shown(1999, 200, 2)]
    == ["1.12", "1.01", "10.00"]
}

test "a figure has all its places, however small or large it is" {
  expect [shown(0, 3, 1), shown(1, 3000, 6), shown(1, 3000, 3)] == ["0.0", "0.000333", "0.000"]
  expect shown(u64.max_value(), 2, 6) == "9223372036854775807.500000"
}

test "a figure is what long division gives" (votes: u16, parts: u8, places: Places) {
  scale = Int(parts) + 1
  expect shown(votes, u64(scale), places)
    == value.ratio(votes, scale).rounded(places).decimal(places)
}

// For two seats. A is elected by these ballots, the surplus moves on, and then B goes out.
fn second_round(ballots: Str, places: Places) -> Text {
  var count = Count.start(election_of(2, "A, B, C, D; C; D; {ballots}"))
  count.elect(0)
  count.transfer()
  count.eliminate(1)
  figures = balance(count.totals(), places)
  "{figures.held} + {figures.transferred} + {figures.exhausted} = {count.cast}"
}

test "a balance has the nearest figures if they add up" {
  expect second_round("A > B; A > C; 5: A", 2) == "6.43 + 0.43 + 2.14 = 9"
  expect second_round("A > B; 2: A", 2) == "4.00 + 0.33 + 0.67 = 5"
}

test "held is rounded the other way if the nearest figures would lose or invent a vote" {
  expect second_round("A > B; A > C; A", 2) == "4.34 + 0.33 + 0.33 = 5"        // 4 1/3, 1/3 and 1/3
  expect second_round("A > B; 3: A > C; 3: A", 2) == "7.28 + 0.43 + 1.29 = 9"  // 7 2/7, 3/7, 1 2/7
}

test "exhausted gives way if held needs no rounding" {
  expect second_round("A > B; 3: A", 1) == "5.0 + 0.3 + 0.7 = 6"  // 5, 1/4 and 3/4
}
