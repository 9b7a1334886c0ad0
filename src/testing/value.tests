// The slow count's own arithmetic, which shares nothing with `Fraction` or `decimals`.
import big { Integer }

pub data Value { top: Integer, bottom: Integer }

fn divide(a: Integer, b: Integer) -> big.Division {
  a.div_rem_floor(b) else panic("division by zero")
}

fn gcd(a: Integer, b: Integer) -> Integer {
  var larger = copy a, smaller = copy b
  while not smaller.is_zero() {
    larger = replace(edit smaller, divide(larger, smaller).remainder)
  }

  larger
}

pub Value is Shown {
  fn text(self) -> Text {
    common = gcd(@top, @bottom)
    bottom = divide(@bottom, common).quotient
    division = divide(divide(@top, common).quotient, bottom)
    if division.remainder.is_zero() { return "{division.quotient}" }
    "{division.quotient} {division.remainder}/{bottom}".trim_prefix("0 ")
  }
}

pub fn ratio(top: Int, bottom: Int) -> Value {
  Value { top: Integer.from_int(top), bottom: Integer.from_int(bottom) }
}

pub fn whole(n: Int) -> Value { ratio(n, 1) }

pub fn Value.plus(self, other: Value) -> Value {
  if @bottom == other.bottom { return Value { top: @top.add(other.top), bottom: @bottom } }
  Value {
    top: @top.mul(other.bottom).add(other.top.mul(@bottom)),
    bottom: @bottom.mul(other.bottom),
  }
}

pub fn Value.times(self, other: Value) -> Value {
  Value { top: @top.mul(other.top), bottom: @bottom.mul(other.bottom) }
}

pub fn Value.inverse(self) -> Value { Value { top: @bottom, bottom: @top } }

pub fn Value.is_zero(self) -> Bool { @top.is_zero() }

pub fn Value.is_below(self, other: Value) -> Bool {
  @top.mul(other.bottom).compare(other.top.mul(@bottom)) < 0
}

pub fn Value.equals(self, other: Value) -> Bool {
  not @is_below(other) and not other.is_below(self)
}

pub fn Value.percent(self) -> Text {
  if @top.is_zero() { return "0%" }
  if not @is_below(whole(1)) { return "100%" }

  division = divide(@top.mul_int(1000), @bottom)
  var tenths = division.quotient.to_int() else panic("a chance is at most 1")
  if division.remainder.mul_int(2).compare(@bottom) >= 0 { tenths += 1 }
  if tenths == 0 { return "<0.1%" }
  if tenths == 1000 { ">99.9%" } else { "{tenths / 10}.{tenths % 10}%" }
}

// The nearest value with this many places. A half goes up.
pub fn Value.rounded(self, places: Int) -> Value {
  division = divide(@top.mul_int(10.pow(places)), @bottom)
  is_half_or_more = division.remainder.mul_int(2).compare(@bottom) >= 0
  top = division.quotient.add_int(if is_half_or_more { 1 } else { 0 })
  Value { top, bottom: Integer.from_int(10.pow(places)) }
}

// Writes this many places by long division, and drops the rest.
pub fn Value.decimal(self, places: Int) -> Text {
  var division = divide(@top, @bottom)
  var text = "{division.quotient}."
  for _ in 0..places {
    division = divide(division.remainder.mul_int(10), @bottom)
    text += "{division.quotient}"
  }

  text
}
