// Small facts that several proofs share.
import ./clearing { Outcome, clears, is_as_good, price, rating, received }
import ./market { Market }

// If a/b >= c/d and c/d >= e/f, then a/b >= e/f.
pub proof fn ratios_are_ordered(a: Int, b: Int, c: Int, d: Int, e: Int, f: Int) {
  require b >= 0, d > 0, f >= 0, a * d >= c * b, c * f >= e * d
  claim a * f >= e * b
}

// If a/b == c/d and e/f == c/d, then a/b == e/f.
pub proof fn ratios_are_equal(a: Int, b: Int, c: Int, d: Int, e: Int, f: Int) {
  require b >= 0, d > 0, f >= 0, a * d == c * b, e * d == c * f
  claim a * f == e * b
}

pub proof fn sum_of_weighted_difference(
  xs: [Int],
  a: Int,
  f: fn(Int) -> Int,
  b: Int,
  g: fn(Int) -> Int,
  difference: fn(Int) -> Int,
) {
  require every x in xs { difference(x) == a * f(x) - b * g(x) }
  claim xs.sum(difference) == a * xs.sum(f) - b * xs.sum(g)

  sum_scaled(xs, a, f, x => a * f(x))
  sum_scaled(xs, b, g, x => b * g(x))
}

pub proof fn sums_in_proportion(xs: [Int], a: Int, f: fn(Int) -> Int, b: Int, g: fn(Int) -> Int) {
  require every x in xs { a * f(x) == b * g(x) }
  claim a * xs.sum(f) == b * xs.sum(g)

  sum_scaled(xs, a, f, x => a * f(x))
  sum_scaled(xs, b, g, x => a * f(x))
}

pub proof fn nothing_is_received_free(market: Market, outcome: Outcome, charity: Int, skill: Int) {
  require clears(market, outcome), received(outcome, charity, skill) > 0
  claim price(outcome, skill) > 0

  prove range_list(0, outcome.hours.size)[charity] == charity
}

pub proof fn nothing_useless_is_received(
  market: Market,
  outcome: Outcome,
  charity: Int,
  skill: Int,
) {
  require clears(market, outcome), received(outcome, charity, skill) > 0
  claim rating(market, charity, skill) > 0

  nothing_is_received_free(market, outcome, charity, skill)
  if market.charities[charity].ratings.find_where(each => each.value() > 0) is some(wanted) {
    prove is_as_good(market, outcome, charity, skill, wanted)
  }
}
