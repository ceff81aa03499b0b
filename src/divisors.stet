// Greatest common divisors. The library has a gcd too, but it isn't proved, and every fraction's
// lowest terms rest on it.
import big { Nat, limbs_value, place_value }

part proofs/divisors

// Lets `every` range over numbers of any size, where an Int would have only 64 bits.
pub spec data Factor { value: Int }

pub spec fn divides(factor: Int, number: Int) -> Bool {
  opaque
  factor > 0 and number == factor * (number / factor)
}

pub spec fn are_coprime(a: Int, b: Int) -> Bool {
  every factor: Factor {
    if divides(factor.value, a) and divides(factor.value, b) { factor.value == 1 }
  }
}

// The numbers that divide both `a` and `b` are just those that divide both `c` and `d`.
pub spec fn share_factors(a: Int, b: Int, c: Int, d: Int) -> Bool {
  every factor: Factor {
    (divides(factor.value, a) and divides(factor.value, b))
      == (divides(factor.value, c) and divides(factor.value, d))
  }
}

const leading_bits = 62

type Leading = Int where 0 <= it < 1 << leading_bits
type Weight = Int where -(1 << 31) <= it <= 1 << 31

// Several of Euclid's steps at once, which take `x` and `y` to `a * x + b * y` and `c * x + d * y`.
type Steps { a: Weight, b: Weight, c: Weight, d: Weight }

// Takes Euclid's steps on two numbers' leading bits, for as long as those tell what the steps on
// the whole numbers would be.
fn guess_steps(leading_x: Leading, leading_y: Leading) -> Steps {
  claim (result.a * result.d - result.b * result.c).abs() == 1

  var x = leading_x, y = leading_y, steps = Steps { a: 1, b: 0, c: 0, d: 1 }
  while y >= 1 << 32 and x % y >= 1 << 32 {
    // The steps can be undone in whole numbers, so even a wrong guess keeps the gcd.
    invariant (steps.a * steps.d - steps.b * steps.c).abs() == 1

    quotient = Weight.of(x / y) else break
    c = Weight.of(steps.a - quotient * steps.c) else break
    d = Weight.of(steps.b - quotient * steps.d) else break
    steps = Steps { a: steps.c, b: steps.d, c, d }
    (x, y) = (y, x % y)
  }

  steps
}

// Returns `a * x + b * y` in one pass, or none if that's negative or longer than `x`.
fn combine(a: Weight, x: [u64], b: Weight, y: [u64]) -> Nat? {
  require y.size <= x.size
  claim if result is some(sum) { sum.value() == a * limbs_value(x) + b * limbs_value(y) }

  var limbs = List<u64>(), carry: i128 = 0
  limbs.reserve(x.size)
  for at, limb in x {
    invariant limbs.size == at and -(1 << 33) <= carry <= 1 << 33

    // The limbs so far and the carry are the answer for the low parts of `x` and `y`.
    invariant limbs_value(limbs) + place_value(2 * at) * carry
      == a * limbs_value(x[..at]) + b * limbs_value(y[..min(at, y.size)])

    sum = carry + i128(a) * i128(limb) + i128(b) * i128(y.get(at) else 0)
    proof carries_on(a, x, b, y, limbs, carry, u64.wrap(sum), sum >> 64)
    limbs.push(u64.wrap(sum))
    carry = sum >> 64
  }

  if carry != 0 { return none }
  while limbs.last() == 0 {
    proof big.prefix_value_step(limbs, limbs.size - 1)
    _ = limbs.pop()
  }

  Nat { limbs }
}

// Returns `number >> shift` if that's small enough, without allocating.
fn leading(number: Nat, shift: Size) -> Leading? {
  (low, high) = (number.limbs.get(shift / 64) else 0, number.limbs.get(shift / 64 + 1) else 0)
  Leading.of((low >> (shift % 64)) | ((high <<% 1) <<% (63 - shift % 64)))
}

// Lehmer's shortcut, which does the work of some 17 long divisions.
fn skip_ahead(x: Nat, y: Nat) -> (Nat, Nat)? {
  claim if result is some((next_x, next_y)) {
    next_y.value() < y.value()
      and share_factors(x.value(), y.value(), next_x.value(), next_y.value())
  }

  if y.limbs.size > x.limbs.size { return none }
  shift = max(x.bit_length() - leading_bits, 0)
  steps = guess_steps(try leading(x, shift), try leading(y, shift))
  if steps.b == 0 { return none }
  next_x = try combine(steps.a, x.limbs, steps.b, y.limbs)
  next_y = try combine(steps.c, x.limbs, steps.d, y.limbs)
  if next_y.compare(y) >= 0 { return none }
  proof steps_keep_factors(x.value(), y.value(), steps.a, steps.b, steps.c, steps.d)
  (next_x, next_y)
}

fn small_gcd(x: Nat, y: Nat) -> Nat? {
  claim if result is some(common) { share_factors(x.value(), y.value(), common.value(), 0) }

  (a, b) = (try Int.of(try x.to_u64()), try Int.of(try y.to_u64()))
  if b == 0 { return none }
  common = a.gcd(b)
  proof small_gcd_keeps_factors(a, b, common)
  Nat.from_u64(u64(common))
}

pub fn gcd(first: Nat, second: Nat) -> Nat {
  // The numbers that divide it are just those that divide both.
  claim share_factors(first.value(), second.value(), result.value(), 0)

  var x = copy first, y = copy second
  while not y.is_zero() {
    invariant share_factors(first.value(), second.value(), x.value(), y.value())
    decreases y.value()

    if small_gcd(x, y) is some(common) { return common }
    (x, y) = skip_ahead(x, y) else {
      division = x.div_rem(y) else panic("y isn't 0")
      proof steps_keep_factors(x.value(), y.value(), 0, 1, 1, -division.quotient.value())
      (y, division.remainder)
    }
  }

  x
}
