// Exact rational numbers for claims. None of this is built into the program.

// It isn't kept in lowest terms, so compare with `equals` and not `==`.
pub spec data Ratio { top: Int, bottom: Int } where bottom > 0

pub spec fn whole(number: Int) -> Ratio { Ratio { top: number, bottom: 1 } }

pub spec fn Ratio.equals(self, other: Ratio) -> Bool { @is_share(other.top, other.bottom) }

// The number is `top` ÷ `bottom`.
pub spec fn Ratio.is_share(self, top: Int, bottom: Int) -> Bool {
  opaque
  @top * bottom == top * @bottom
}

pub spec fn Ratio.plus(self, other: Ratio) -> Ratio {
  Ratio { top: @top * other.bottom + other.top * @bottom, bottom: @bottom * other.bottom }
}

pub spec fn Ratio.minus(self, other: Ratio) -> Ratio {
  Ratio { top: @top * other.bottom - other.top * @bottom, bottom: @bottom * other.bottom }
}

pub spec fn Ratio.times(self, other: Ratio) -> Ratio {
  Ratio { top: @top * other.top, bottom: @bottom * other.bottom }
}

pub spec fn Ratio.over(self, divisor: Ratio) -> Ratio {
  require divisor.top > 0

  Ratio { top: @top * divisor.bottom, bottom: @bottom * divisor.top }
}

pub spec fn sum_of(terms: [Ratio]) -> Ratio {
  last = terms.last() else return Ratio { top: 0, bottom: 1 }
  sum_of(terms[..terms.size - 1]).plus(last)
}

pub proof fn shares_add(a: Ratio, x: Int, b: Ratio, y: Int, bottom: Int) {
  require a.is_share(x, bottom), b.is_share(y, bottom)
  claim a.plus(b).is_share(x + y, bottom) and a.minus(b).is_share(x - y, bottom)
}

pub proof fn shares_multiply(a: Ratio, x: Int, below_x: Int, b: Ratio, y: Int, below_y: Int) {
  require a.is_share(x, below_x), b.is_share(y, below_y)
  claim a.times(b).is_share(x * y, below_x * below_y)
}

pub proof fn shares_chain(a: Ratio, b: Ratio, both: Ratio, x: Int, y: Int, z: Int) {
  require a.is_share(x, y), b.is_share(y, z), both.equals(a.times(b))
  claim both.is_share(x, z)
}

pub proof fn equals_share_alike(a: Ratio, b: Ratio, top: Int, bottom: Int) {
  require a.equals(b)
  claim a.is_share(top, bottom) == b.is_share(top, bottom)
}

pub proof fn same_share(a: Ratio, b: Ratio, top: Int, bottom: Int) {
  require bottom > 0, a.is_share(top, bottom)
  claim b.is_share(top, bottom) == a.equals(b)
}

pub proof fn share_rescales(a: Ratio, factor: Ratio, both: Ratio, x: Int, y: Int) {
  require factor.is_share(x, y), both.equals(a.times(factor))
  claim both.times(whole(y)).equals(a.times(whole(x)))

  equals_combine(both, a.times(factor), whole(y), whole(y))
}

pub proof fn equals_chain(a: Ratio, b: Ratio, c: Ratio) {
  require a.equals(b), b.equals(c)
  claim a.equals(c)
}

pub proof fn equals_combine(a: Ratio, x: Ratio, b: Ratio, y: Ratio) {
  require a.equals(x), b.equals(y)
  claim a.plus(b).equals(x.plus(y)) and a.times(b).equals(x.times(y))
}

pub proof fn sums_join(a: [Ratio], b: [Ratio]) {
  claim sum_of(a + b) == sum_of(a).plus(sum_of(b))

  if b.size > 0 { sums_join(a, b[..b.size - 1]) }
}

pub proof fn times_associates(a: Ratio, b: Ratio, c: Ratio) {
  claim a.times(b).times(c) == a.times(b.times(c))
}

pub proof fn times_distributes(a: Ratio, b: Ratio, sum: Ratio, unit: Ratio, x: Ratio, y: Ratio) {
  require a.times(unit).equals(x), b.times(unit).equals(y), sum.equals(a.plus(b))
  claim sum.times(unit).equals(x.plus(y))

  equals_combine(sum, a.plus(b), unit, unit)
}
