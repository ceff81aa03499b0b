// Fractions' arithmetic, for values that are known over other denominators.
part of fraction

pub proof fn Fraction.has_sign_of(self, x: Int, u: Int) {
  require @is_ratio(x, u)
  claim x >= 0 and (x > 0) == (@above() > 0)
}

pub proof fn Fraction.restate(self, x: Int, u: Int, y: Int, v: Int) {
  require @is_ratio(x, u), v > 0, x * v == y * u
  claim @is_ratio(y, v)
}

pub proof fn Fraction.adds(self, a: Fraction, x: Int, b: Fraction, y: Int, u: Int) {
  require @is_sum(a, b), a.is_ratio(x, u), b.is_ratio(y, u)
  claim @is_ratio(x + y, u)

  @restate(a.above() * b.below() + b.above() * a.below(), a.below() * b.below(), x + y, u)
}

pub proof fn Fraction.subtracts(self, a: Fraction, x: Int, b: Fraction, y: Int, u: Int) {
  require @is_difference(a, b), a.is_ratio(x, u), b.is_ratio(y, u)
  claim @is_ratio(x - y, u)

  @restate(a.above() * b.below() - b.above() * a.below(), a.below() * b.below(), x - y, u)
}

pub proof fn Fraction.multiplies(self, a: Fraction, x: Int, u: Int, b: Fraction, y: Int, v: Int) {
  require @is_product(a, b), a.is_ratio(x, u), b.is_ratio(y, v)
  claim @is_ratio(x * y, u * v)

  @restate(a.above() * b.above(), a.below() * b.below(), x * y, u * v)
}

pub proof fn Fraction.divides(self, a: Fraction, x: Int, u: Int, b: Fraction, y: Int, v: Int) {
  require @is_quotient(a, b), a.is_ratio(x, u), b.is_ratio(y, v)
  claim @is_ratio(x * v, u * y)

  @restate(a.above() * b.below(), a.below() * b.above(), x * v, u * y)
}

// Both are over the same denominator, which cancels out.
pub proof fn Fraction.divides_alike(self, a: Fraction, x: Int, b: Fraction, y: Int, u: Int) {
  require @is_quotient(a, b), a.is_ratio(x, u), b.is_ratio(y, u)
  claim @is_ratio(x, y)

  @divides(a, x, u, b, y, u)
}

pub proof fn compares(a: Fraction, x: Int, u: Int, b: Fraction, y: Int, v: Int) {
  require a.is_ratio(x, u), b.is_ratio(y, v)
  claim a.is_less(b) == (x * v < y * u)
  claim (a.above() * b.below() == b.above() * a.below()) == (x * v == y * u)
}

// A denominator that all of these can be written over.
pub spec fn product_of_denominators(fractions: [Fraction]) -> Int {
  claim result > 0

  last = fractions.last() else return 1
  product_of_denominators(fractions[..fractions.size - 1]) * last.below()
}

pub proof fn product_is_common(fractions: [Fraction], at: Int) {
  require 0 <= at < fractions.size
  claim divides(fractions[at].below(), product_of_denominators(fractions))
  decreases fractions.size

  (earlier, last) = (fractions[..fractions.size - 1], fractions[fractions.size - 1])
  if at < earlier.size {
    product_is_common(earlier, at)
    divisors.divides_multiple(fractions[at].below(), product_of_denominators(earlier), last.below())
  }
}
