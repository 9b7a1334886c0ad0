fn share(top: u64, bottom: Size) -> Fraction { Fraction.whole(top).divided_by(bottom) }

test "a fraction is written in lowest terms" {
  expect [share(0, 5), share(6, 2), share(4, 14), share(46, 14)].map(each => "{each}")
    == ["0", "3", "2/7", "3 2/7"]
}

test "sums and comparisons agree with whole numbers" (a: u8, b: u8, c: u8, d: u8) {
  (left, right) = (Int(b) + 1, Int(d) + 1)
  expect share(a, left).add(share(c, right)) == share(u64(a * right + c * left), left * right)
  expect share(a, left).exceeds(share(c, right)) == (a * right > c * left)
}

test "only the impossible is 0%, and only the certain is 100%" {
  expect [0, 1, 2, 1000, 2000, 2998, 2999, 3000].map(top => share(u64(top), 3000).percent())
    == ["0%", "<0.1%", "0.1%", "33.3%", "66.7%", "99.9%", ">99.9%", "100%"]
}
