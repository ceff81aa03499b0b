// Exact numbers of any size that are never negative.
import big { Nat }
import ./divisors { are_coprime, divides }

part proofs/fraction

pub type Positive = Nat where not it.is_zero()

pub type Fraction { pub readonly numerator: Nat, pub readonly denominator: Positive }
  // Every fraction is in lowest terms, so `==` compares values.
  claim are_coprime(@numerator.value(), @denominator.value())

// The numerator and the denominator, for claims.
pub spec fn Fraction.above(self) -> Int { @numerator.value() }
pub spec fn Fraction.below(self) -> Int { @denominator.value() }

// The fraction's value is `above / below`.
pub spec fn Fraction.is_ratio(self, above: Int, below: Int) -> Bool {
  below > 0 and @above() * below == above * @below()
}

pub spec fn Fraction.is_less(self, other: Fraction) -> Bool {
  @above() * other.below() < other.above() * @below()
}

pub spec fn Fraction.is_sum(self, a: Fraction, b: Fraction) -> Bool {
  @is_ratio(a.above() * b.below() + b.above() * a.below(), a.below() * b.below())
}

pub spec fn Fraction.is_difference(self, a: Fraction, b: Fraction) -> Bool {
  @is_ratio(a.above() * b.below() - b.above() * a.below(), a.below() * b.below())
}

pub spec fn Fraction.is_product(self, a: Fraction, b: Fraction) -> Bool {
  @is_ratio(a.above() * b.above(), a.below() * b.below())
}

pub spec fn Fraction.is_quotient(self, a: Fraction, b: Fraction) -> Bool {
  @is_ratio(a.above() * b.below(), a.below() * b.above())
}

pub proof fn equal_values_are_equal(a: Fraction, b: Fraction) {
  claim (a == b) == a.is_ratio(b.above(), b.below())

  if a.is_ratio(b.above(), b.below()) {
    divisors.lowest_terms_are_unique(a.above(), a.below(), b.above(), b.below())
    a.numerator.equals_by_value(b.numerator)
    a.denominator.equals_by_value(b.denominator)
  }
}

pub fn one() -> Positive { Nat.from_u64(1) }

// Divides a number by one of its factors.
fn divide_exactly(number: Nat, factor: Nat) -> Nat {
  proved require divides(factor.value(), number.value())
  claim factor.value() > 0 and result.value() * factor.value() == number.value()

  (number.div_rem(factor) else panic("a factor isn't 0")).quotient
}

// Returns `numerator / denominator`.
pub fn Fraction.new(numerator: Nat, denominator: Nat) -> Fraction {
  require not denominator.is_zero()
  claim result.is_ratio(numerator.value(), denominator.value())

  common = divisors.gcd(numerator, denominator)
  proof divisors.reduces_to_lowest_terms(numerator.value(), denominator.value(), common.value())
  Fraction {
    numerator: divide_exactly(numerator, common),
    denominator: divide_exactly(denominator, common),
  }
}

pub fn Fraction.whole(take number: Nat) -> Fraction {
  claim result.above() == old number.value() and result.below() == 1

  Fraction { numerator: number, denominator: one() }
}

pub fn Fraction.zero() -> Fraction { Fraction.whole(Nat.zero()) }

pub fn Fraction.is_zero(self) -> Bool { @numerator.is_zero() }

pub fn Fraction.is_below(self, other: Fraction) -> Bool {
  claim result == @is_less(other)

  @numerator.mul(other.denominator).compare(other.numerator.mul(@denominator)) < 0
}

pub fn least(a: Fraction, b: Fraction) -> Fraction {
  claim result == a or result == b
  claim not a.is_less(result) and not b.is_less(result)

  if b.is_below(a) { b } else { a }
}

pub fn Fraction.add(self, other: Fraction) -> Fraction {
  claim result.is_sum(self, other)

  sum = @numerator.mul(other.denominator).add(other.numerator.mul(@denominator))
  Fraction(sum, @denominator.mul(other.denominator))
}

pub fn Fraction.sub(self, other: Fraction) -> Fraction {
  proved require not @is_less(other)
  claim result.is_difference(self, other)

  difference = @numerator.mul(other.denominator).checked_sub(other.numerator.mul(@denominator))
    else panic("a fraction is never negative")
  Fraction(difference, @denominator.mul(other.denominator))
}

pub fn Fraction.mul(self, other: Fraction) -> Fraction {
  claim result.is_product(self, other)

  Fraction(@numerator.mul(other.numerator), @denominator.mul(other.denominator))
}

pub fn Fraction.div(self, other: Fraction) -> Fraction {
  require not other.is_zero()
  claim result.is_quotient(self, other)

  Fraction(@numerator.mul(other.denominator), @denominator.mul(other.numerator))
}

// Returns the least denominator that all of these can be written over.
pub fn common_denominator(fractions: [Fraction]) -> Positive {
  claim every fraction in fractions { divides(fraction.below(), result.value()) }

  var common: Nat = one()
  for at, fraction in fractions {
    invariant every earlier in fractions[..at] { divides(earlier.below(), common.value()) }

    shared = divisors.gcd(common, fraction.denominator)
    proof divisors.reduces_to_lowest_terms(common.value(), fraction.below(), shared.value())
    missing = divide_exactly(fraction.denominator, shared)
    prove every earlier in fractions[..at] {
      divides(earlier.below(), common.value() * missing.value())
    } by {
      divisors.divides_multiple(earlier.below(), common.value(), missing.value())
    }

    proof divisors.multiple_is_divided(
      fraction.below(),
      common.value() / shared.value(),
      common.value() * missing.value(),
    )
    common = common.mul(missing)
  }

  common
}

// Returns the numerator that this has when it's written over a multiple of its denominator.
pub fn Fraction.numerator_over(self, denominator: Nat) -> Nat {
  proved require divides(@below(), denominator.value())
  claim result.value() * @below() == @above() * denominator.value()

  proof divisors.divides_multiple(@below(), denominator.value(), @above())
  divide_exactly(denominator.mul(@numerator), @denominator)
}
