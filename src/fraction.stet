// Exact fractions of any size, which are never negative.
import big { Nat }
import ./ratio { Ratio, ratio, ratio_over, ratio_plus, same_ratio }

// It's always in lowest terms, so `==` compares values.
pub type Fraction { top: Nat, bottom: Nat }
  claim @bottom.value() > 0

pub spec fn Fraction.exact(self) -> Ratio { ratio(@top.value(), @bottom.value()) }

Fraction is Shown {
  // Writes 3, 2/7 or 3 2/7.
  fn text(self) -> Text {
    division = divide(@top, @bottom)
    if division.remainder.is_zero() { return "{division.quotient}" }

    part = "{division.remainder}/{@bottom}"
    if division.quotient.is_zero() { part } else { "{division.quotient} {part}" }
  }
}

fn divide(number: Nat, divisor: Nat) -> big.NatDivision {
  number.div_rem(divisor) else panic("a fraction's bottom isn't zero")
}

// The library's gcd isn't proved, so what it returns is checked here each time.
pub fn divide_exactly(number: Nat, divisor: Nat) -> Nat {
  claim result.value() * divisor.value() == number.value()

  division = number.div_rem(divisor) else panic("a common divisor isn't zero")
  if not division.remainder.is_zero() { panic("a common divisor leaves no remainder") }
  division.quotient
}

pub fn Fraction.new(top: Nat, bottom: Nat) -> Fraction {
  require not bottom.is_zero()
  claim result.exact() == ratio(top.value(), bottom.value())

  common = top.gcd(bottom)
  lowest = Fraction { top: divide_exactly(top, common), bottom: divide_exactly(bottom, common) }
  proof same_ratio(lowest.top.value(), lowest.bottom.value(), top.value(), bottom.value())
  lowest
}

pub fn Fraction.whole(number: u64) -> Fraction {
  claim result.exact() == ratio(number, 1)

  Fraction { top: Nat.from_u64(number), bottom: Nat.from_u64(1) }
}

pub fn Fraction.add(self, other: Fraction) -> Fraction {
  claim result.exact() == @exact().plus(other.exact())

  proof ratio_plus(@top.value(), @bottom.value(), other.top.value(), other.bottom.value())
  Fraction(@top.mul(other.bottom).add(other.top.mul(@bottom)), @bottom.mul(other.bottom))
}

pub fn Fraction.divided_by(self, parts: Size) -> Fraction {
  require parts > 0
  claim result.exact() == @exact().over(parts)

  proof ratio_over(@top.value(), @bottom.value(), parts)
  Fraction(@top, @bottom.mul(Nat.from_u64(u64(parts))))
}

pub fn Fraction.exceeds(self, other: Fraction) -> Bool {
  @top.mul(other.bottom).compare(other.top.mul(@bottom)) > 0
}

// Writes a chance to the nearest tenth of a percent, but never rounds it to impossible or certain.
pub fn Fraction.percent(self) -> Text {
  require not @exceeds(Fraction.whole(1))

  if @top.is_zero() { return "0%" }
  if @top == @bottom { return "100%" }

  rounded = divide(@top.mul(Nat.from_u64(2000)).add(@bottom), @bottom.add(@bottom)).quotient
  match rounded.to_u64() else panic("a chance is at most 1") {
    0 => "<0.1%"
    1000 => ">99.9%"
    tenths => "{tenths / 10}.{tenths % 10}%"
  }
}
