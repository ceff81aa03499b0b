// What it means for prices and hours to clear a market, and a check that's proved to decide it.
// The spec functions compare fractions by multiplying out their denominators.
import big { Nat }
import ./fraction { Fraction, Positive }
import ./market { Market }
import ./naturals { item }

// An hour of a skill costs `prices[skill] / denominator` points, and a charity receives
// `hours[charity][skill] / denominator` hours of it.
pub data Outcome { denominator: Positive, prices: List<Nat>, hours: List<List<Nat>> }
  where every row in hours { row.size == prices.size }

pub fn Outcome.price(self, skill: Size) -> Fraction {
  claim result.is_ratio(price(self, skill), @denominator.value())

  Fraction(@prices[skill], @denominator)
}

pub fn Outcome.hours_of(self, charity: Size, skill: Size) -> Fraction {
  claim result.is_ratio(received(self, charity, skill), @denominator.value())

  Fraction(@hours[charity][skill], @denominator)
}

// What a charity pays for its hours of a skill, which is one term of `spent`.
pub fn Outcome.cost_of(self, charity: Size, skill: Size) -> Fraction {
  claim result.is_ratio(
    received(self, charity, skill) * price(self, skill),
    @denominator.value() * @denominator.value(),
  )

  Fraction(@hours[charity][skill].mul(@prices[skill]), @denominator.mul(@denominator))
}

// A spec function needs a value for every input, so these are 0 outside the market.
pub spec fn rating(market: Market, charity: Int, skill: Int) -> Int {
  claim result >= 0

  if 0 <= charity < market.charities.size {
    item(market.charities[charity].ratings, skill)
  } else {
    0
  }
}

pub spec fn price(outcome: Outcome, skill: Int) -> Int {
  claim result >= 0

  item(outcome.prices, skill)
}

pub spec fn received(outcome: Outcome, charity: Int, skill: Int) -> Int {
  claim result >= 0

  if 0 <= charity < outcome.hours.size { item(outcome.hours[charity], skill) } else { 0 }
}

// The points that a charity pays, times the square of the denominator.
pub spec fn spent(outcome: Outcome, charity: Int) -> Int {
  range_list(0, outcome.prices.size)
    .sum(skill => received(outcome, charity, skill) * price(outcome, skill))
}

// The hours of a skill that all the charities receive, times the denominator.
pub spec fn given_out(outcome: Outcome, skill: Int) -> Int {
  range_list(0, outcome.hours.size).sum(charity => received(outcome, charity, skill))
}

pub spec fn is_wanted(market: Market, skill: Int) -> Bool {
  any charity in 0..market.charities.size { rating(market, charity, skill) > 0 }
}

pub spec fn fits(market: Market, outcome: Outcome) -> Bool {
  outcome.prices.size == market.skills.size and outcome.hours.size == market.charities.size
}

// A charity spends exactly its budget.
pub spec fn spends_budget(budget: Fraction, outcome: Outcome, charity: Int) -> Bool {
  denominator = outcome.denominator.value()
  spent(outcome, charity) * budget.below() == budget.above() * (denominator * denominator)
}

// Every hour of a skill is given out exactly once.
pub spec fn is_fully_taken(offered: Fraction, outcome: Outcome, skill: Int) -> Bool {
  given_out(outcome, skill) * offered.below() == offered.above() * outcome.denominator.value()
}

// The first skill gives the charity at least as much usefulness per point as the other.
pub spec fn is_as_good(
  market: Market,
  outcome: Outcome,
  charity: Int,
  skill: Int,
  other: Int,
) -> Bool {
  rating(market, charity, skill) * price(outcome, other)
    >= rating(market, charity, other) * price(outcome, skill)
}

// Nobody receives a skill when another would give them more usefulness per point.
pub spec fn buys_best_value(market: Market, outcome: Outcome, charity: Int) -> Bool {
  every skill in 0..market.skills.size {
    if received(outcome, charity, skill) > 0 {
      every other in 0..market.skills.size { is_as_good(market, outcome, charity, skill, other) }
    }
  }
}

// A wanted skill costs something and is fully taken. Any other is free, and stays with the company.
pub spec fn is_settled(market: Market, outcome: Outcome, skill: Int) -> Bool {
  if is_wanted(market, skill) {
    0 <= skill < market.skills.size
      and price(outcome, skill) > 0
      and is_fully_taken(market.skills[skill].hours, outcome, skill)
  } else {
    price(outcome, skill) == 0 and given_out(outcome, skill) == 0
  }
}

pub spec fn clears(market: Market, outcome: Outcome) -> Bool {
  fits(market, outcome)
    and (every at, charity in market.charities { spends_budget(charity.budget, outcome, at) })
    and (every charity in 0..market.charities.size { buys_best_value(market, outcome, charity) })
    and (every skill in 0..market.skills.size { is_settled(market, outcome, skill) })
}

fn check_budget(budget: Fraction, outcome: Outcome, charity: Size) -> Bool {
  require charity < outcome.hours.size
  claim result == spends_budget(budget, outcome, charity)

  var points = Nat.zero()
  for at, hours in outcome.hours[charity] {
    invariant points.value()
      == range_list(0, at).sum(skill => received(outcome, charity, skill) * price(outcome, skill))

    points = points.add(hours.mul(outcome.prices[at]))
  }

  due = budget.numerator.mul(outcome.denominator.mul(outcome.denominator))
  points.mul(budget.denominator).compare(due) == 0
}

fn check_best_value(market: Market, outcome: Outcome, charity: Size) -> Bool {
  proved require fits(market, outcome) and charity < market.charities.size
  claim result == buys_best_value(market, outcome, charity)

  ratings = market.charities[charity].ratings
  for skill, hours in outcome.hours[charity] {
    if hours.is_zero() { continue }
    for other, other_price in outcome.prices {
      if ratings[skill].mul(other_price).compare(ratings[other].mul(outcome.prices[skill])) < 0 {
        return false
      }
    }
  }

  true
}

fn check_skill(market: Market, outcome: Outcome, skill: Size) -> Bool {
  proved require fits(market, outcome) and skill < market.skills.size
  claim result == is_settled(market, outcome, skill)

  var given = Nat.zero()
  for at, row in outcome.hours {
    invariant given.value() == range_list(0, at).sum(charity => received(outcome, charity, skill))

    given = given.add(row[skill])
  }

  is_free = outcome.prices[skill].is_zero()
  if market.charities.all(charity => charity.ratings[skill].is_zero()) {
    return is_free and given.is_zero()
  }

  offered = market.skills[skill].hours
  not is_free
    and given.mul(offered.denominator).compare(offered.numerator.mul(outcome.denominator)) == 0
}

pub fn check(market: Market, outcome: Outcome) -> Bool {
  claim result == clears(market, outcome)

  if outcome.prices.size != market.skills.size { return false }
  if outcome.hours.size != market.charities.size { return false }
  for at, charity in market.charities {
    if not check_budget(charity.budget, outcome, at) { return false }
    if not check_best_value(market, outcome, at) { return false }
  }

  for skill in 0..market.skills.size {
    if not check_skill(market, outcome, skill) { return false }
  }

  true
}
