// Why a charity receives none of a skill.
import ./clearing { Outcome, clears, is_as_good, price, rating, received }
import ./fraction { Fraction }
import ./lemmas
import ./market { Market }

pub type Reason =
  | no_use
  | worse_value(break_even_price: Fraction)  // At that price, it would tie with the best value.
  | tied

// Returns a skill that the charity receives, which is therefore one of its best values.
pub fn first_received(market: Market, outcome: Outcome, charity: Size) -> Size {
  proved require clears(market, outcome) and charity < market.charities.size
  claim result < market.skills.size and received(outcome, charity, result) > 0

  prove clearing.spent(outcome, charity) > 0
  outcome.hours[charity].find_where(hours => not hours.is_zero())
    else panic("a charity spends its budget on something")
}

pub fn usefulness_per_point(
  market: Market,
  outcome: Outcome,
  charity: Size,
  skill: Size,
) -> Fraction {
  require charity < market.charities.size, skill < market.skills.size, skill < outcome.prices.size
  require not outcome.prices[skill].is_zero()

  // The result times the price is the rating.
  claim result.above()
      * (price(outcome, skill) * market.charities[charity].rating_denominator.value())
    == rating(market, charity, skill) * outcome.denominator.value() * result.below()

  buyer = market.charities[charity]
  Fraction(
    buyer.ratings[skill].mul(outcome.denominator),
    outcome.prices[skill].mul(buyer.rating_denominator),
  )
}

// Compares a skill with `bought`, which is one that the charity receives.
pub fn why_not(
  market: Market,
  outcome: Outcome,
  charity: Size,
  skill: Size,
  bought: Size,
) -> Reason {
  proved require clears(market, outcome) and received(outcome, charity, bought) > 0
  proved require skill < market.skills.size
  claim (result is :no_use) == (rating(market, charity, skill) == 0)
  claim if result is :tied {
    every other in 0..market.skills.size { is_as_good(market, outcome, charity, skill, other) }
  }

  claim if result is :worse_value(break_even) {
    not is_as_good(market, outcome, charity, skill, bought)
      and break_even.above() * (rating(market, charity, bought) * outcome.denominator.value())
        == rating(market, charity, skill) * price(outcome, bought) * break_even.below()
  }

  ratings = market.charities[charity].ratings
  if ratings[skill].is_zero() { return :no_use }
  worth = ratings[skill].mul(outcome.prices[bought])
  if worth.compare(ratings[bought].mul(outcome.prices[skill])) >= 0 {
    proof ties_with_best(market, outcome, charity, skill, bought)
    return :tied
  }

  :worse_value(Fraction(worth, ratings[bought].mul(outcome.denominator)))
}

proof fn ties_with_best(market: Market, outcome: Outcome, charity: Int, skill: Int, bought: Int) {
  require clears(market, outcome), received(outcome, charity, bought) > 0
  require is_as_good(market, outcome, charity, skill, bought)
  claim every other in 0..market.skills.size {
    is_as_good(market, outcome, charity, skill, other)
  } by {
    lemmas.nothing_is_received_free(market, outcome, charity, bought)
  }
}
