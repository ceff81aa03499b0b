// Lemmas about factors.
part of divisors

pub proof fn multiple_is_divided(factor: Int, times: Int, number: Int) {
  require factor > 0, number == factor * times
  claim divides(factor, number)
}

pub proof fn divides_multiple(factor: Int, number: Int, times: Int) {
  require divides(factor, number)
  claim divides(factor, number * times)
}

proof fn divides_combination(factor: Int, x: Int, y: Int, a: Int, b: Int, sum: Int) {
  require divides(factor, x), divides(factor, y), sum == a * x + b * y
  claim divides(factor, sum)

  multiple_is_divided(factor, a * (x / factor) + b * (y / factor), sum)
}

// Steps whose determinant is 1 or -1 can be undone by others, so they lose and gain no factor.
proof fn steps_keep_factors(x: Int, y: Int, a: Int, b: Int, c: Int, d: Int) {
  require a * d - b * c == 1 or a * d - b * c == -1
  claim share_factors(x, y, a * x + b * y, c * x + d * y)

  (next_x, next_y) = (a * x + b * y, c * x + d * y)
  prove every factor: Factor {
    if divides(factor.value, x) and divides(factor.value, y) {
      divides(factor.value, next_x) and divides(factor.value, next_y)
    }
  } by {
    divides_combination(factor.value, x, y, a, b, next_x)
    divides_combination(factor.value, x, y, c, d, next_y)
  }

  prove every factor: Factor {
    if divides(factor.value, next_x) and divides(factor.value, next_y) {
      divides(factor.value, x) and divides(factor.value, y)
    }
  } by {
    if a * d - b * c == 1 {
      divides_combination(factor.value, next_x, next_y, d, -b, x)
      divides_combination(factor.value, next_x, next_y, -c, a, y)
    } else {
      divides_combination(factor.value, next_x, next_y, -d, b, x)
      divides_combination(factor.value, next_x, next_y, c, -a, y)
    }
  }
}

proof fn small_gcd_keeps_factors(a: Int, b: Int, common: Int) {
  require a >= 0, 0 < b <= Int.max_value(), common > 0, a % common == 0, b % common == 0
  require every d: Int {
    if d > 0 and a % d == 0 and b % d == 0 { common % d == 0 }
  }

  claim share_factors(a, b, common, 0)

  prove every factor: Factor {
    if divides(factor.value, common) { divides(factor.value, a) and divides(factor.value, b) }
  } by {
    divides_combination(factor.value, common, common, a / common, 0, a)
  }
}

pub proof fn reduces_to_lowest_terms(a: Int, b: Int, common: Int) {
  require a >= 0, b > 0, common >= 0, share_factors(a, b, common, 0)
  claim common > 0 and divides(common, a) and divides(common, b)
  claim a == common * (a / common) and b == common * (b / common)
  claim are_coprime(a / common, b / common)

  // If it were 0, every number would divide `b`.
  multiple_is_divided(Factor { value: b + 1 }.value, 0, 0)
  multiple_is_divided(common, 1, common)
  multiple_is_divided(common, 0, 0)
  prove every factor: Factor {
    if divides(factor.value, a / common) and divides(factor.value, b / common) { factor.value == 1 }
  } by {
    larger = common * factor.value
    multiple_is_divided(larger, a / common / factor.value, a)
    multiple_is_divided(larger, b / common / factor.value, b)
    is_shared(a, b, common, Factor { value: larger })
  }
}

proof fn is_shared(a: Int, b: Int, common: Int, factor: Factor) {
  require share_factors(a, b, common, 0)
  claim (divides(factor.value, a) and divides(factor.value, b))
    == (divides(factor.value, common) and divides(factor.value, 0))
}

pub proof fn lowest_terms_are_unique(a: Int, b: Int, c: Int, d: Int) {
  require a >= 0, b > 0, c >= 0, d > 0, are_coprime(a, b), are_coprime(c, d), a * d == c * b
  claim a == c and b == d

  coprimes_cancel(a, b, b, d)
  coprimes_cancel(c, d, d, b)
}

proof fn coprimes_cancel(a: Int, b: Int, factor: Int, number: Int) {
  require a >= 0,
    b >= 0,
    are_coprime(a, b),
    divides(factor, a * number),
    divides(factor, b * number)
  claim divides(factor, number)
  decreases b

  if b == 0 {
    shared = Factor { value: if a == 0 { 2 } else { a } }
    multiple_is_divided(shared.value, 0, b)
    multiple_is_divided(shared.value, if a == 0 { 0 } else { 1 }, a)
    prove shared.value == 1
  } else {
    steps_keep_factors(a, b, 0, 1, 1, -(a / b))
    divides_combination(factor, a * number, b * number, 1, -(a / b), (a % b) * number)
    coprimes_cancel(b, a % b, factor, number)
  }
}

// One limb of `combine`.
proof fn carries_on(
  a: Int,
  x: [u64],
  b: Int,
  y: [u64],
  limbs: [u64],
  carry: Int,
  limb: u64,
  next_carry: Int,
) {
  spec at = limbs.size

  require at < x.size
  require limbs_value(limbs) + place_value(2 * at) * carry
    == a * limbs_value(x[..at]) + b * limbs_value(y[..min(at, y.size)])
  require limb + (1 << 64) * next_carry == carry + a * x[at] + b * (y.get(at) else 0)

  claim limbs_value(limbs + [limb]) + place_value(2 * (at + 1)) * next_carry
    == a * limbs_value(x[..at + 1]) + b * limbs_value(y[..min(at + 1, y.size)])

  big.value_after_push(limbs, limb)
  if at < y.size { big.prefix_value_step(y, at) }
}
