part of ratio

proof fn same_lowest_terms(a: Int, b: Int, c: Int, d: Int) {
  require a >= 0, b > 0, c >= 0, d > 0, a * d == c * b
  decreases b
  claim lowest_terms(a, b) == lowest_terms(c, d)

  prove a / b * d <= c
  prove c < (a / b + 1) * d

  division_is_unique(c, d, a / b, c - a / b * d)
  prove a % b * d == c % d * b
  unfold lowest_terms(a, b)
  unfold lowest_terms(c, d)
  if a % b != 0 { same_lowest_terms(b, a % b, d, c % d) }
}

pub proof fn Ratio.is_ratio(self, top: Int, bottom: Int) {
  require top >= 0, bottom > 0, @top * bottom == top * @bottom
  claim self == ratio(top, bottom)

  same_lowest_terms(@top, @bottom, top, bottom)
  unfold ratio(top, bottom)
}

pub proof fn same_ratio(a: Int, b: Int, c: Int, d: Int) {
  require a >= 0, b > 0, c >= 0, d > 0, a * d == c * b
  claim ratio(a, b) == ratio(c, d)

  same_lowest_terms(a, b, c, d)
  unfold ratio(a, b)
  unfold ratio(c, d)
}

pub proof fn ratio_plus(a: Int, b: Int, c: Int, d: Int) {
  require a >= 0, b > 0, c >= 0, d > 0
  claim ratio(a, b).plus(ratio(c, d)) == ratio(a * d + c * b, b * d)

  x = ratio(a, b)
  y = ratio(c, d)
  unfold x.plus(y)
  prove x.top * b * (y.bottom * d) == a * x.bottom * (y.bottom * d)
  prove y.top * d * (x.bottom * b) == c * y.bottom * (x.bottom * b)
  same_ratio(x.top * y.bottom + y.top * x.bottom, x.bottom * y.bottom, a * d + c * b, b * d)
}

pub proof fn ratio_over(a: Int, b: Int, parts: Int) {
  require a >= 0, b > 0, parts > 0
  claim ratio(a, b).over(parts) == ratio(a, b * parts)

  x = ratio(a, b)
  unfold x.over(parts)
  same_ratio(x.top, x.bottom * parts, a, b * parts)
}
