// Exact fractions of any size, which are never negative.
import big { Nat }

// It's always in lowest terms, so `==` compares values.
pub type Fraction { top: Nat, bottom: Nat }

Fraction is Shown {
  // Writes 3, 2/7 or 3 2/7.
  fn text(self) -> Text {
    division = divide(@top, @bottom)
    if division.remainder.is_zero() { return "{division.quotient}" }

    part = "{division.remainder}/{@bottom}"
    if division.quotient.is_zero() { part } else { "{division.quotient} {part}" }
  }
}

fn divide(number: Nat, divisor: Nat) -> big.NatDivision {
  number.div_rem(divisor) else panic("a fraction's bottom isn't zero")
}

pub fn Fraction.new(top: Nat, bottom: Nat) -> Fraction {
  require not bottom.is_zero()

  common = top.gcd(bottom)
  Fraction { top: divide(top, common).quotient, bottom: divide(bottom, common).quotient }
}

pub fn Fraction.whole(number: u64) -> Fraction {
  Fraction { top: Nat.from_u64(number), bottom: Nat.from_u64(1) }
}

pub fn Fraction.add(self, other: Fraction) -> Fraction {
  Fraction(@top.mul(other.bottom).add(other.top.mul(@bottom)), @bottom.mul(other.bottom))
}

pub fn Fraction.divided_by(self, parts: Size) -> Fraction {
  Fraction(@top, @bottom.mul(Nat.from_u64(u64(parts))))
}

pub fn Fraction.exceeds(self, other: Fraction) -> Bool {
  @top.mul(other.bottom).compare(other.top.mul(@bottom)) > 0
}

// Writes a chance to the nearest tenth of a percent, but never rounds it to impossible or certain.
pub fn Fraction.percent(self) -> Text {
  require not @exceeds(Fraction.whole(1))

  if @top.is_zero() { return "0%" }
  if @top == @bottom { return "100%" }

  rounded = divide(@top.mul(Nat.from_u64(2000)).add(@bottom), @bottom.add(@bottom)).quotient
  match rounded.to_u64() else panic("a chance is at most 1") {
    0 => "<0.1%"
    1000 => ">99.9%"
    tenths => "{tenths / 10}.{tenths % 10}%"
  }
}
