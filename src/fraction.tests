type Divisor = u8 where it > 0

fn ratio(numerator: Int, denominator: Int) -> Fraction {
  Fraction(Nat.from_u64(u64(numerator)), Nat.from_u64(u64(denominator)))
}

test "a fraction is kept in lowest terms" {
  expect ratio(6, 4).numerator == Nat.from_u64(3) and ratio(6, 4).denominator == Nat.from_u64(2)
  expect ratio(0, 7) == Fraction.zero()
}

test "arithmetic agrees with the school rules" (a: u8, b: Divisor, c: u8, d: Divisor) {
  (left, right) = (ratio(a, b), ratio(c, d))
  expect left.add(right) == ratio(Int(a) * d + Int(c) * b, Int(b) * d)
  expect left.add(right).sub(right) == left
  expect left.mul(right) == ratio(Int(a) * c, Int(b) * d)
  expect left.is_below(right) == (Int(a) * d < Int(c) * b)
  if c > 0 { expect left.div(right) == ratio(Int(a) * d, Int(b) * c) }
}

test "fractions can be put over their least common denominator" {
  fractions = [ratio(1, 4), ratio(5, 6), ratio(0, 1)]
  common = common_denominator(fractions)
  expect common == Nat.from_u64(12)
  expect fractions.map(each => each.numerator_over(common).decimal()) == ["3", "10", "0"]
  expect common_denominator([]) == one()
}
