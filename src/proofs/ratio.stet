part of ratio

proof fn same_lowest_terms(a: Int, b: Int, c: Int, d: Int) {
  require a >= 0, b > 0, c >= 0, d > 0, a * d == c * b
  decreases b
  claim lowest_terms(a, b) == lowest_terms(c, d)

  division_is_unique(c, d, a / b, c - a / b * d)
  if a % b != 0 { same_lowest_terms(b, a % b, d, c % d) }
}

pub proof fn Ratio.is_ratio(self, top: Int, bottom: Int) {
  require top >= 0, bottom > 0, @top * bottom == top * @bottom
  claim self == ratio(top, bottom)

  same_lowest_terms(@top, @bottom, top, bottom)
}

pub proof fn same_ratio(a: Int, b: Int, c: Int, d: Int) {
  require a >= 0, b > 0, c >= 0, d > 0, a * d == c * b
  claim ratio(a, b) == ratio(c, d)

  same_lowest_terms(a, b, c, d)
}

pub proof fn ratio_plus(a: Int, b: Int, c: Int, d: Int) {
  require a >= 0, b > 0, c >= 0, d > 0
  claim ratio(a, b).plus(ratio(c, d)) == ratio(a * d + c * b, b * d)

  x = ratio(a, b)
  y = ratio(c, d)
  same_ratio(x.top * y.bottom + y.top * x.bottom, x.bottom * y.bottom, a * d + c * b, b * d)
}

pub proof fn ratio_over(a: Int, b: Int, parts: Int) {
  require a >= 0, b > 0, parts > 0
  claim ratio(a, b).over(parts) == ratio(a, b * parts)

  x = ratio(a, b)
  same_ratio(x.top, x.bottom * parts, a, b * parts)
}

pub proof fn zero_adds_nothing(a: Ratio) { claim a.plus(zero()) == a and zero().plus(a) == a }

pub proof fn zero_has_no_parts(parts: Int) {
  require parts > 0
  claim zero().over(parts) == zero()
}

pub proof fn plus_in_any_order(a: Ratio, b: Ratio, c: Ratio) {
  claim a.plus(b).plus(c) == a.plus(b.plus(c))
  claim a.plus(b).plus(c) == a.plus(c).plus(b)

  a.is_ratio(a.top, a.bottom)
  b.is_ratio(b.top, b.bottom)
  c.is_ratio(c.top, c.bottom)
  ratio_plus(a.top * b.bottom + b.top * a.bottom, a.bottom * b.bottom, c.top, c.bottom)
  ratio_plus(a.top * c.bottom + c.top * a.bottom, a.bottom * c.bottom, b.top, b.bottom)
  ratio_plus(a.top, a.bottom, b.top * c.bottom + c.top * b.bottom, b.bottom * c.bottom)
}

pub proof fn over_distributes(a: Ratio, b: Ratio, parts: Int) {
  require parts > 0
  claim a.plus(b).over(parts) == a.over(parts).plus(b.over(parts))

  top = a.top * b.bottom + b.top * a.bottom
  bottom = a.bottom * b.bottom
  ratio_over(top, bottom, parts)
  ratio_plus(a.top, a.bottom * parts, b.top, b.bottom * parts)
  same_ratio(top, bottom * parts, top * parts, bottom * parts * parts)
}

pub proof fn total_without(ratios: [Ratio], at: Int) {
  require 0 <= at < ratios.size
  decreases ratios.size
  claim total(ratios) == total(ratios.without(at)).plus(ratios[at])

  last = ratios.size - 1
  if at < last {
    total_without(ratios[..last], at)
    plus_in_any_order(total(ratios[..last].without(at)), ratios[at], ratios[last])
  }
}

// Adding to one of the ratios adds the same to their total.
pub proof fn total_grows(before: [Ratio], at: Int, extra: Ratio) {
  require 0 <= at < before.size
  claim total(before.with_item_at(at, before[at].plus(extra))) == total(before).plus(extra)

  after = before.with_item_at(at, before[at].plus(extra))
  total_without(after, at)
  plus_in_any_order(total(before.without(at)), before[at], extra)
}

pub proof fn total_in_any_order(a: [Ratio], b: [Ratio]) {
  require is_permutation(a, b)
  decreases a.size
  claim total(a) == total(b)

  if a.size > 0 and b.find(a[0]) is some(at) {
    total_without(a, 0)
    total_in_any_order(a.without(0), b.without(at))
  }
}

pub proof fn total_of_zeros(ratios: [Ratio]) {
  require every each in ratios { each == zero() }
  claim total(ratios) == zero()
}

proof fn total_of_equals(ratios: [Ratio], each: Ratio) {
  require every other in ratios { other == each }
  decreases ratios.size
  claim total(ratios) == ratio(each.top * ratios.size, each.bottom)

  if ratios.size > 0 {
    top = each.top * (ratios.size - 1)
    total_of_equals(ratios[..ratios.size - 1], each)
    each.is_ratio(each.top, each.bottom)
    ratio_plus(top, each.bottom, each.top, each.bottom)
    same_ratio(
      top * each.bottom + each.top * each.bottom,
      each.bottom * each.bottom,
      each.top * ratios.size,
      each.bottom,
    )
  }
}

pub proof fn average_of_equals(ratios: [Ratio], each: Ratio) {
  require ratios.size > 0, every other in ratios { other == each }
  claim average(ratios) == each

  total_of_equals(ratios, each)
  ratio_over(each.top * ratios.size, each.bottom, ratios.size)
  each.is_ratio(each.top * ratios.size, each.bottom * ratios.size)
}

pub proof fn average_is_positive(ratios: [Ratio], at: Int) {
  require 0 <= at < ratios.size, ratios[at].top > 0
  claim average(ratios).top > 0

  total_without(ratios, at)
}

pub proof fn one_is_positive(ratios: [Ratio]) {
  require average(ratios).top > 0
  claim any each in ratios { each.top > 0 }

  if ratios.size > 0 and every each in ratios { each.top == 0 } {
    average_of_equals(ratios, zero())
  }
}
