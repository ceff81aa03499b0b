// Proves that no charity loses by letting the market choose its hours.
import big { Nat }
import ./clearing { Outcome, clears, is_as_good, price, rating, received, spends_budget, spent }
import ./fraction { Positive }
import ./lemmas
import ./market { Market }
import ./naturals { item }

// A bundle has some hours of each skill, as numerators over some denominator.
pub spec fn usefulness(market: Market, charity: Int, bundle: [Nat]) -> Int {
  range_list(0, market.skills.size)
    .sum(skill => item(bundle, skill) * rating(market, charity, skill))
}

pub spec fn cost(outcome: Outcome, bundle: [Nat]) -> Int {
  range_list(0, outcome.prices.size).sum(skill => item(bundle, skill) * price(outcome, skill))
}

pub spec fn can_afford(
  market: Market,
  outcome: Outcome,
  charity: Int,
  bundle: [Nat],
  denominator: Nat,
) -> Bool {
  0 <= charity < market.charities.size
    and cost(outcome, bundle) * market.charities[charity].budget.below()
      <= market.charities[charity].budget.above()
        * (outcome.denominator.value() * denominator.value())
}

// No hours that a charity could afford would be more useful to it than those that it receives.
pub proof fn no_better_buy(
  market: Market,
  outcome: Outcome,
  charity: Int,
  bundle: [Nat],
  denominator: Positive,
) {
  require clears(market, outcome), can_afford(market, outcome, charity, bundle, denominator)
  claim usefulness(market, charity, bundle) * outcome.denominator.value()
    <= usefulness(market, charity, outcome.hours[charity]) * denominator.value()

  own = outcome.hours[charity]
  budget = market.charities[charity].budget
  everyone_receives_something(market, outcome, charity)
  if own.find_where(hours => hours.value() > 0) is some(bought) {
    lemmas.nothing_is_received_free(market, outcome, charity, bought)
    best_value_is_the_limit(market, outcome, charity, bought, bundle)
    own_hours_reach_the_limit(market, outcome, charity, bought)
    prove spends_budget(budget, outcome, charity)
    cheaper_is_no_more_useful(
      usefulness(market, charity, bundle),
      cost(outcome, bundle),
      denominator.value(),
      usefulness(market, charity, own),
      spent(outcome, charity),
      outcome.denominator.value(),
      rating(market, charity, bought),
      price(outcome, bought),
      budget.above(),
      budget.below(),
    )
  }
}

// No charity would rather have the hours of one whose budget is no larger.
pub proof fn no_envy(market: Market, outcome: Outcome, charity: Size, other: Size) {
  require clears(market, outcome), charity < market.charities.size, other < market.charities.size
  require market.charities[other].budget.above() * market.charities[charity].budget.below()
    <= market.charities[charity].budget.above() * market.charities[other].budget.below()
  claim usefulness(market, charity, outcome.hours[other])
    <= usefulness(market, charity, outcome.hours[charity])

  (mine, theirs) = (market.charities[charity].budget, market.charities[other].budget)
  prove cost(outcome, outcome.hours[other]) == spent(outcome, other)
  lemmas.ratios_are_ordered(
    mine.above(),
    mine.below(),
    theirs.above(),
    theirs.below(),
    spent(outcome, other),
    outcome.denominator.value() * outcome.denominator.value(),
  )
  no_better_buy(market, outcome, charity, outcome.hours[other], outcome.denominator)
}

pub proof fn everyone_receives_something(market: Market, outcome: Outcome, charity: Int) {
  require clears(market, outcome), 0 <= charity < market.charities.size
  claim any hours in outcome.hours[charity] { hours.value() > 0 }

  prove spent(outcome, charity) > 0
}

// No bundle gives more usefulness per point than a skill that the charity receives.
proof fn best_value_is_the_limit(
  market: Market,
  outcome: Outcome,
  charity: Int,
  bought: Int,
  bundle: [Nat],
) {
  require clears(market, outcome), received(outcome, charity, bought) > 0
  claim price(outcome, bought) * usefulness(market, charity, bundle)
    <= rating(market, charity, bought) * cost(outcome, bundle)

  skills = range_list(0, market.skills.size)
  prove every skill in skills {
    shortfall(market, outcome, charity, bought, bundle, skill) >= 0
  } by {
    prove is_as_good(market, outcome, charity, bought, skill)
  }

  shortfalls_add_up(market, outcome, charity, bought, bundle)
}

proof fn own_hours_reach_the_limit(market: Market, outcome: Outcome, charity: Int, bought: Int) {
  require clears(market, outcome), received(outcome, charity, bought) > 0
  claim price(outcome, bought) * usefulness(market, charity, outcome.hours[charity])
    == rating(market, charity, bought) * spent(outcome, charity)

  own = outcome.hours[charity]
  prove every skill in range_list(0, market.skills.size) {
    shortfall(market, outcome, charity, bought, own, skill) == 0
  } by {
    prove is_as_good(market, outcome, charity, bought, skill)
    prove item(own, skill) == 0 or is_as_good(market, outcome, charity, skill, bought)
  }

  shortfalls_add_up(market, outcome, charity, bought, own)
  prove cost(outcome, own) == spent(outcome, charity)
}

// The usefulness that a bundle loses by spending on `skill` in place of `bought`, times the price
// of `bought`.
spec fn shortfall(
  market: Market,
  outcome: Outcome,
  charity: Int,
  bought: Int,
  bundle: [Nat],
  skill: Int,
) -> Int {
  rating(market, charity, bought) * (item(bundle, skill) * price(outcome, skill))
    - price(outcome, bought) * (item(bundle, skill) * rating(market, charity, skill))
}

proof fn shortfalls_add_up(
  market: Market,
  outcome: Outcome,
  charity: Int,
  bought: Int,
  bundle: [Nat],
) {
  require outcome.prices.size == market.skills.size
  claim range_list(0, market.skills.size)
      .sum(skill => shortfall(market, outcome, charity, bought, bundle, skill))
    == rating(market, charity, bought) * cost(outcome, bundle)
      - price(outcome, bought) * usefulness(market, charity, bundle)

  lemmas.sum_of_weighted_difference(
    range_list(0, market.skills.size),
    rating(market, charity, bought),
    skill => item(bundle, skill) * price(outcome, skill),
    price(outcome, bought),
    skill => item(bundle, skill) * rating(market, charity, skill),
    skill => shortfall(market, outcome, charity, bought, bundle, skill),
  )
}

// One bundle has the usefulness `u` and the cost `c`, over `e`, and the charity's own has `v` and
// `s`, over `d`. Its best value is `r / p`, and its budget is `above / below`.
proof fn cheaper_is_no_more_useful(
  u: Int,
  c: Int,
  e: Int,
  v: Int,
  s: Int,
  d: Int,
  r: Int,
  p: Int,
  above: Int,
  below: Int,
) {
  require e > 0, d > 0, r >= 0, p > 0, below > 0
  require p * u <= r * c, p * v == r * s, c * below <= above * (d * e), s * below == above * (d * d)
  claim u * d <= v * e

  mul_monotonic(c * below, above * (d * e), d)
  mul_monotonic(c * d, s * e, r)
}
