// Small facts that several proofs share.
import ./clearing { Outcome, clears, given_out, price, received }
import ./market { Market }

// If a/b >= c/d and c/d >= e/f, then a/b >= e/f.
pub proof fn ratios_are_ordered(a: Int, b: Int, c: Int, d: Int, e: Int, f: Int) {
  require b >= 0, d > 0, f >= 0, a * d >= c * b, c * f >= e * d
  claim a * f >= e * b

  mul_monotonic(c * b, a * d, f)
  mul_monotonic(e * d, c * f, b)
  prove (a * f) * d >= (e * b) * d
}

pub proof fn nothing_is_received_free(market: Market, outcome: Outcome, charity: Int, skill: Int) {
  require clears(market, outcome), received(outcome, charity, skill) > 0
  claim price(outcome, skill) > 0

  prove range_list(0, outcome.hours.size)[charity] == charity
  prove given_out(outcome, skill) >= received(outcome, charity, skill)
}
