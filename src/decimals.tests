import ./model

fn shown(votes: u64, scale: u64, places: Places) -> Text {
  "{nearest(Nat.from_u64(votes), Nat.from_u64(scale), places)}"
}

test "a figure is the nearest, with a half going up" {
  expect [shown(175, 17, 2), shown(9, 8, 2), shown(5, 17, 2), shown(7, 1, 2)]
    == ["10.29", "1.13", "0.29", "7.00"]
  expect [shown(1_124_999, 1_000_000, 2), shown(201, 200, 2), shown(1999, 200, 2)]
    == ["1.12", "1.01", "10.00"]
}

test "a figure has all its places, however small or large it is" {
  expect [shown(0, 3, 1), shown(1, 3000, 6), shown(1, 3000, 3)] == ["0.0", "0.000333", "0.000"]
  expect shown(u64.max_value(), 2, 6) == "9223372036854775807.500000"
}

test "a figure is what long division gives" (votes: u16, parts: u8, places: Places) {
  scale = Int(parts) + 1
  expect shown(votes, u64(scale), places)
    == model.ratio(votes, scale).rounded(places).decimal(places)
}
