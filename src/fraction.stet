// Exact numbers of any size that are never negative.
import big { Nat }

pub type Positive = Nat where not it.is_zero()

// All that's made here is in lowest terms, so `==` compares values.
pub type Fraction { pub readonly numerator: Nat, pub readonly denominator: Positive }

pub fn one() -> Positive { Nat.from_u64(1) }

// Divides a number by one of its factors.
fn divide_exactly(number: Nat, factor: Nat) -> Nat {
  claim factor.value() > 0 and result.value() * factor.value() == number.value()

  division = number.div_rem(factor) else panic("a factor isn't 0")
  if not division.remainder.is_zero() { panic("a factor leaves no remainder") }
  division.quotient
}

// Returns `numerator / denominator`.
pub fn Fraction.new(numerator: Nat, denominator: Nat) -> Fraction {
  require not denominator.is_zero()
  claim result.numerator.value() * denominator.value()
    == numerator.value() * result.denominator.value()

  common = numerator.gcd(denominator)
  Fraction {
    numerator: divide_exactly(numerator, common),
    denominator: divide_exactly(denominator, common),
  }
}

pub fn Fraction.whole(take number: Nat) -> Fraction {
  Fraction { numerator: number, denominator: one() }
}

pub fn Fraction.zero() -> Fraction { Fraction.whole(Nat.zero()) }

pub fn Fraction.is_zero(self) -> Bool { @numerator.is_zero() }

pub fn Fraction.is_below(self, other: Fraction) -> Bool {
  @numerator.mul(other.denominator).compare(other.numerator.mul(@denominator)) < 0
}

pub fn least(a: Fraction, b: Fraction) -> Fraction {
  if b.is_below(a) { b } else { a }
}

pub fn Fraction.add(self, other: Fraction) -> Fraction {
  sum = @numerator.mul(other.denominator).add(other.numerator.mul(@denominator))
  Fraction(sum, @denominator.mul(other.denominator))
}

pub fn Fraction.sub(self, other: Fraction) -> Fraction {
  difference = @numerator.mul(other.denominator).checked_sub(other.numerator.mul(@denominator))
    else panic("a fraction is never negative")
  Fraction(difference, @denominator.mul(other.denominator))
}

pub fn Fraction.mul(self, other: Fraction) -> Fraction {
  Fraction(@numerator.mul(other.numerator), @denominator.mul(other.denominator))
}

pub fn Fraction.div(self, other: Fraction) -> Fraction {
  require not other.is_zero()

  Fraction(@numerator.mul(other.denominator), @denominator.mul(other.numerator))
}

// Returns the least denominator that all of these can be written over.
pub fn common_denominator(fractions: [Fraction]) -> Positive {
  var common: Nat = one()
  for fraction in fractions {
    common = common.mul(divide_exactly(fraction.denominator, common.gcd(fraction.denominator)))
  }

  common
}

// Returns the numerator that this has when it's written over a multiple of its denominator.
pub fn Fraction.numerator_over(self, denominator: Nat) -> Nat {
  claim result.value() * @denominator.value() == @numerator.value() * denominator.value()

  divide_exactly(@numerator.mul(denominator), @denominator)
}
