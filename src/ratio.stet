// Exact ratios, for claims about chances. Nothing here runs, and `Fraction` is held to it.
part proofs/ratio

// Euclid's algorithm, as a continued fraction.
spec fn lowest_terms(top: Int, bottom: Int) -> (Int, Int) {
  opaque

  require top >= 0, bottom > 0
  decreases bottom
  claim result.0 >= 0 and result.1 > 0 and result.0 * bottom == top * result.1

  if top % bottom == 0 { return (top / bottom, 1) }
  (rest_bottom, rest_top) = lowest_terms(bottom, top % bottom)
  (top / bottom * rest_bottom + rest_top, rest_bottom)
}

// It's always in lowest terms, so `==` compares values.
pub spec data Ratio { top: Int, bottom: Int }
  where top >= 0 and bottom > 0 and lowest_terms(top, bottom) == (top, bottom)

pub spec fn ratio(top: Int, bottom: Int) -> Ratio {
  opaque

  require top >= 0, bottom > 0
  claim result.top * bottom == top * result.bottom

  lowest = lowest_terms(top, bottom)
  proof same_lowest_terms(top, bottom, lowest.0, lowest.1)
  Ratio { top: lowest.0, bottom: lowest.1 }
}

pub spec fn zero() -> Ratio { ratio(0, 1) }
pub spec fn one() -> Ratio { ratio(1, 1) }

pub spec fn Ratio.plus(self, other: Ratio) -> Ratio {
  opaque
  ratio(@top * other.bottom + other.top * @bottom, @bottom * other.bottom)
}

pub spec fn Ratio.over(self, parts: Int) -> Ratio {
  opaque

  require parts > 0

  ratio(@top, @bottom * parts)
}

pub spec fn total(ratios: [Ratio]) -> Ratio {
  last = ratios.last() else return zero()
  total(ratios[..ratios.size - 1]).plus(last)
}

pub spec fn average(ratios: [Ratio]) -> Ratio {
  if ratios.size == 0 { zero() } else { total(ratios).over(ratios.size) }
}
