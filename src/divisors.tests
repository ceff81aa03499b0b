// The library's gcd shares no code with ours.
test "agrees with the library" (a: List<u64>, b: List<u64>, shared: List<u64>) {
  factor = Nat.from_limbs(shared)
  (x, y) = (Nat.from_limbs(a), Nat.from_limbs(b))
  expect gcd(x, y) == x.gcd(y)
  expect gcd(x.mul(factor), y.mul(factor)) == x.gcd(y).mul(factor)
}

// A wrong guess is only slow, so no claim would notice one.
test "the shortcut takes many steps at once" {
  (x, y) = (Nat.from_u64(3).pow(631), Nat.from_u64(7).pow(356))
  (_, next_y) = skip_ahead(x, y) else panic("the numbers are close in size")
  expect next_y.bit_length() <= y.bit_length() - 20
}
