// Proves that only one set of prices clears a market, and so that the scale of a charity's ratings
// doesn't matter.
//
// Suppose that two outcomes clear it, and that some skills are dearer in the first. A charity that
// buys one of those in the first outcome buys only those in the second, where they're better value
// still. So no less is spent on them in the second. But they're fully taken in both, and cost less
// in the second, so less is spent on them there. Both can't be true.
import ./clearing {
  Outcome, buys_best_value, clears, given_out, is_as_good, is_settled, is_wanted, price, rating,
  received, spent,
}
import ./lemmas
import ./market { Market }
import ./numerals { Ratio }

pub spec fn same_prices(first: Outcome, second: Outcome) -> Bool {
  first.prices.size == second.prices.size and every skill in 0..first.prices.size {
    price(first, skill) * second.denominator.value()
      == price(second, skill) * first.denominator.value()
  }
}

pub spec fn is_scaled_by(before: Market, after: Market, charity: Int, factor: Ratio) -> Bool {
  factor.above > 0 and factor.below > 0 and every skill in 0..before.skills.size {
    rating(after, charity, skill) * factor.below == rating(before, charity, skill) * factor.above
  }
}

pub spec fn rates_alike(before: Market, after: Market, charity: Int) -> Bool {
  any factor: Ratio { is_scaled_by(before, after, charity, factor) }
}

// The markets differ only in their names, and in the scale of each charity's ratings.
pub spec fn are_alike(before: Market, after: Market) -> Bool {
  after.skills.size == before.skills.size
    and after.charities.size == before.charities.size
    and (every at, skill in before.skills { after.skills[at].hours == skill.hours })
    and every at, charity in before.charities {
      after.charities[at].budget == charity.budget and rates_alike(before, after, at)
    }
}

// The scale of a charity's ratings changes no price. scaled_sheets.stet says so of a sheet's row.
pub proof fn prices_follow_preferences(
  before: Market,
  after: Market,
  first: Outcome,
  second: Outcome,
) {
  require are_alike(before, after), clears(before, first), clears(after, second)
  claim same_prices(first, second)

  still_clears(before, after, first)
  prices_are_unique(after, first, second)
}

pub proof fn prices_are_unique(market: Market, first: Outcome, second: Outcome) {
  require clears(market, first), clears(market, second)
  claim same_prices(first, second)

  none_is_dearer(market, first, second)
  none_is_dearer(market, second, first)
}

proof fn still_clears(before: Market, after: Market, outcome: Outcome) {
  require are_alike(before, after), clears(before, outcome)
  claim clears(after, outcome)

  prove every charity in 0..before.charities.size {
    chooses_alike(before, after, outcome, charity)
  } by {
    prove every factor: Ratio {
      if is_scaled_by(before, after, charity, factor) {
        chooses_alike(before, after, outcome, charity)
      }
    } by {
      scale_changes_no_choice(before, after, outcome, charity, factor)
    }
  }

  prove every skill in 0..before.skills.size { is_wanted(after, skill) == is_wanted(before, skill) }
}

spec fn chooses_alike(before: Market, after: Market, outcome: Outcome, charity: Int) -> Bool {
  buys_best_value(after, outcome, charity) and every skill in 0..before.skills.size {
    (rating(after, charity, skill) > 0) == (rating(before, charity, skill) > 0)
  }
}

proof fn scale_changes_no_choice(
  before: Market,
  after: Market,
  outcome: Outcome,
  charity: Int,
  factor: Ratio,
) {
  require after.skills.size == before.skills.size, is_scaled_by(before, after, charity, factor)
  require buys_best_value(before, outcome, charity)
  claim chooses_alike(before, after, outcome, charity)
}

spec fn is_dearer(first: Outcome, second: Outcome, skill: Int) -> Bool {
  price(first, skill) * second.denominator.value()
    > price(second, skill) * first.denominator.value()
}

// Points are counted in units of one over this.
spec fn unit(outcome: Outcome) -> Int {
  claim result > 0

  outcome.denominator.value() * outcome.denominator.value()
}

// How much more a charity pays for a skill in the first outcome, over both outcomes' units.
spec fn extra(first: Outcome, second: Outcome, charity: Int, skill: Int) -> Int {
  unit(second) * (received(first, charity, skill) * price(first, skill))
    - unit(first) * (received(second, charity, skill) * price(second, skill))
}

spec fn extra_if_dearer(first: Outcome, second: Outcome, charity: Int, skill: Int) -> Int {
  if is_dearer(first, second, skill) { extra(first, second, charity, skill) } else { 0 }
}

spec fn extra_paid_by(first: Outcome, second: Outcome, charity: Int) -> Int {
  range_list(0, first.prices.size).sum(skill => extra_if_dearer(first, second, charity, skill))
}

spec fn extra_paid_for(first: Outcome, second: Outcome, skill: Int) -> Int {
  range_list(0, first.hours.size).sum(charity => extra_if_dearer(first, second, charity, skill))
}

proof fn none_is_dearer(market: Market, first: Outcome, second: Outcome) {
  require clears(market, first), clears(market, second)
  claim every skill in 0..market.skills.size { not is_dearer(first, second, skill) }

  charities = range_list(0, first.hours.size)
  skills = range_list(0, first.prices.size)
  prove every charity in charities { extra_paid_by(first, second, charity) <= 0 } by {
    nobody_pays_extra(market, first, second, charity)
  }

  prove every skill in skills {
    extra_paid_for(first, second, skill) >= if is_dearer(first, second, skill) { 1 } else { 0 }
  } by {
    dearer_skill_earns_extra(market, first, second, skill)
  }

  sum_by_rows_or_columns(
    charities,
    skills,
    (charity, skill) => extra_if_dearer(first, second, charity, skill),
    charity => extra_paid_by(first, second, charity),
    skill => extra_paid_for(first, second, skill),
  )
  prove every skill in 0..market.skills.size { extra_paid_for(first, second, skills[skill]) <= 0 }
}

proof fn dearer_skill_earns_extra(market: Market, first: Outcome, second: Outcome, skill: Int) {
  require clears(market, first), clears(market, second), 0 <= skill < market.skills.size
  claim extra_paid_for(first, second, skill) >= if is_dearer(first, second, skill) { 1 } else { 0 }

  if is_dearer(first, second, skill) {
    prove is_settled(market, first, skill) and is_settled(market, second, skill)
    lemmas.sum_of_weighted_difference(
      range_list(0, first.hours.size),
      unit(second) * price(first, skill),
      charity => received(first, charity, skill),
      unit(first) * price(second, skill),
      charity => received(second, charity, skill),
      charity => extra_if_dearer(first, second, charity, skill),
    )
    offered = market.skills[skill].hours
    same_hours_cost_more(
      price(first, skill),
      given_out(first, skill),
      first.denominator.value(),
      price(second, skill),
      given_out(second, skill),
      second.denominator.value(),
      offered.above(),
      offered.below(),
    )
  }
}

// The same hours, `above / below`, are `x / d` at the price `p / d`, and `y / e` at `q / e`.
proof fn same_hours_cost_more(
  p: Int,
  x: Int,
  d: Int,
  q: Int,
  y: Int,
  e: Int,
  above: Int,
  below: Int,
) {
  require d > 0, e > 0, above > 0, below > 0
  require x * below == above * d, y * below == above * e, p * e > q * d
  claim ((e * e) * p) * x > ((d * d) * q) * y
}

proof fn nobody_pays_extra(market: Market, first: Outcome, second: Outcome, charity: Int) {
  require clears(market, first), clears(market, second), 0 <= charity < market.charities.size
  claim extra_paid_by(first, second, charity) <= 0

  skills = range_list(0, first.prices.size)
  if skills.find_where(
    skill => is_dearer(first, second, skill) and received(first, charity, skill) > 0
  ) is some(bought) {
    prove every skill in skills {
      if not is_dearer(first, second, skill) { received(second, charity, skill) == 0 }
    } by {
      buys_only_dearer_skills(market, first, second, charity, bought, skill)
    }

    prove every skill in skills {
      extra_if_dearer(first, second, charity, skill) <= extra(first, second, charity, skill)
    }

    spends_the_same(market, first, second, charity)
  } else {
    prove every skill in skills { extra_if_dearer(first, second, charity, skill) <= 0 }
  }
}

proof fn spends_the_same(market: Market, first: Outcome, second: Outcome, charity: Int) {
  require clears(market, first), clears(market, second), 0 <= charity < market.charities.size
  claim range_list(0, first.prices.size).sum(skill => extra(first, second, charity, skill)) == 0

  lemmas.sum_of_weighted_difference(
    range_list(0, first.prices.size),
    unit(second),
    skill => received(first, charity, skill) * price(first, skill),
    unit(first),
    skill => received(second, charity, skill) * price(second, skill),
    skill => extra(first, second, charity, skill),
  )
  budget = market.charities[charity].budget
  lemmas.ratios_are_equal(
    spent(first, charity),
    unit(first),
    budget.above(),
    budget.below(),
    spent(second, charity),
    unit(second),
  )
}

proof fn buys_only_dearer_skills(
  market: Market,
  first: Outcome,
  second: Outcome,
  charity: Int,
  bought: Int,
  skill: Int,
) {
  require clears(market, first), clears(market, second), 0 <= skill < market.skills.size
  require is_dearer(first, second, bought), received(first, charity, bought) > 0
  require not is_dearer(first, second, skill)
  claim received(second, charity, skill) == 0

  if received(second, charity, skill) > 0 {
    lemmas.nothing_useless_is_received(market, first, charity, bought)
    prove is_as_good(market, first, charity, bought, skill)
    prove is_as_good(market, second, charity, skill, bought)
    preference_cannot_flip(
      rating(market, charity, bought),
      rating(market, charity, skill),
      price(first, bought),
      price(first, skill),
      first.denominator.value(),
      price(second, bought),
      price(second, skill),
      second.denominator.value(),
    )
  }
}

// Skills a and b are rated `u` and `v`. Their prices go from `pa / d` and `pb / d` to `qa / e` and
// `qb / e`. If a was as good as b, and only a gets cheaper, then it's better.
proof fn preference_cannot_flip(
  u: Int,
  v: Int,
  pa: Int,
  pb: Int,
  d: Int,
  qa: Int,
  qb: Int,
  e: Int,
) {
  require u > 0, v >= 0, d > 0, e > 0, qb > 0
  require u * pb >= v * pa, pa * e > qa * d, pb * e <= qb * d
  claim u * qb > v * qa
}
