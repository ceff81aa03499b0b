// What stays true of an auction's ledger, and why that clears the market. All of this is for
// proofs.
import ../clearing {
  Outcome, clears, given_out, is_settled, is_wanted, price, rating, received, spent,
}
import ./forest { is_forest, leads_away }
import ../fraction { Fraction }
import ./ledger { Ledger }
import ../lemmas
import ../links { Links }
import ../market { Market }

spec fn amounts(market: Market) -> [Fraction] {
  range_list(0, market.skills.size + market.charities.size).map(at => amount(market, at))
}

spec fn amount(market: Market, at: Int) -> Fraction {
  require 0 <= at < market.skills.size + market.charities.size

  if at < market.skills.size {
    market.skills[at].hours
  } else {
    market.charities[at - market.skills.size].budget
  }
}

// Every number of hours and every budget is a whole number over this.
pub spec fn unit(market: Market) -> Int {
  opaque

  claim result > 0

  fraction.product_of_denominators(amounts(market))
}

// The denominator of the ledger's points.
pub spec fn point(market: Market, ledger: Ledger) -> Int { ledger.scale * unit(market) }

spec fn in_units(market: Market, at: Int) -> Int {
  opaque

  claim result > 0
  claim if 0 <= at < market.skills.size + market.charities.size {
    amount(market, at).is_ratio(result, unit(market))
  }

  if not 0 <= at < market.skills.size + market.charities.size { return 1 }
  proof {
    fraction.product_is_common(amounts(market), at)
    unfold unit(market)
    prove amounts(market)[at] == amount(market, at) and amount(market, at).above() > 0
    prove unit(market) == amount(market, at).below() * (unit(market) / amount(market, at).below())
  }

  amount(market, at).above() * (unit(market) / amount(market, at).below())
}

pub spec fn hours(market: Market, skill: Int) -> Int {
  opaque

  claim result > 0
  claim if 0 <= skill < market.skills.size {
    market.skills[skill].hours.is_ratio(result, unit(market))
  }

  in_units(market, skill)
}

pub spec fn budget(market: Market, charity: Int) -> Int {
  opaque

  claim result > 0
  claim if 0 <= charity < market.charities.size {
    market.charities[charity].budget.is_ratio(result, unit(market))
  }

  in_units(market, market.skills.size + charity)
}

// The skill would still be as good for the charity as the other, if its price were multiplied by
// `times / over`.
pub spec fn stays_as_good(
  market: Market,
  ledger: Ledger,
  charity: Int,
  skill: Int,
  other: Int,
  times: Int,
  over: Int,
) -> Bool {
  rating(market, charity, other) * ledger.price(skill) * times
    <= rating(market, charity, skill) * ledger.price(other) * over
}

pub spec fn is_as_good(
  market: Market,
  ledger: Ledger,
  charity: Int,
  skill: Int,
  other: Int,
) -> Bool {
  rating(market, charity, other) * ledger.price(skill)
    <= rating(market, charity, skill) * ledger.price(other)
}

pub spec fn is_best(market: Market, ledger: Ledger, charity: Int, skill: Int) -> Bool {
  rating(market, charity, skill) > 0
    and ledger.price(skill) > 0
    and every other in 0..market.skills.size { is_as_good(market, ledger, charity, skill, other) }
}

pub spec fn is_paid_for(market: Market, ledger: Ledger, skill: Int) -> Bool {
  ledger.price(skill) >= 0 and ledger.takings(skill) == ledger.price(skill) * hours(market, skill)
}

// Points only go along links, and links only lead to best values.
pub spec fn is_fair(
  market: Market,
  links: Links,
  ledger: Ledger,
  charity: Int,
  skill: Int,
) -> Bool {
  if links.has(charity, skill) {
    ledger.paid(charity, skill) >= 0 and is_best(market, ledger, charity, skill)
  } else {
    ledger.paid(charity, skill) == 0
  }
}

// This holds after every step.
pub spec fn is_sound(market: Market, links: Links, ledger: Ledger) -> Bool {
  links.charities() == market.charities.size
    and links.skills() == market.skills.size
    and ledger.fits(links)
    and is_forest(links)
    and (every s in 0..links.skills() { is_paid_for(market, ledger, s) })
    and every c in 0..links.charities() {
      every s in 0..links.skills() { is_fair(market, links, ledger, c, s) }
    }
}

pub spec fn unspent(market: Market, ledger: Ledger, charity: Int) -> Int {
  budget(market, charity) * ledger.scale - ledger.outlay(charity)
}

pub spec fn have_spent_all(market: Market, ledger: Ledger, count: Int) -> Bool {
  every c in 0..count { unspent(market, ledger, c) == 0 }
}

pub spec fn only_first_have_joined(links: Links, count: Int) -> Bool {
  every c in 0..links.charities() {
    every s in 0..links.skills() {
      if links.has(c, s) { c < count }
    }
  }
}

pub spec fn all_links_are_used(links: Links, ledger: Ledger) -> Bool {
  every c in 0..links.charities() {
    every s in 0..links.skills() {
      if links.has(c, s) { ledger.paid(c, s) > 0 }
    }
  }
}

// The market is cleared for the first `count` charities.
pub spec fn is_cleared(market: Market, links: Links, ledger: Ledger, count: Int) -> Bool {
  is_sound(market, links, ledger)
    and have_spent_all(market, ledger, count)
    and only_first_have_joined(links, count)
    and all_links_are_used(links, ledger)
}

// The newcomer has joined. A link that holds no points yet is one that the next rise will add to.
pub spec fn is_bidding(market: Market, links: Links, ledger: Ledger, newcomer: Int) -> Bool {
  is_sound(market, links, ledger)
    and 0 <= newcomer < links.charities()
    and have_spent_all(market, ledger, newcomer)
    and only_first_have_joined(links, newcomer + 1)
    and (any s in 0..links.skills() { links.has(newcomer, s) })
    and (unspent(market, ledger, newcomer) > 0 or all_links_are_used(links, ledger))
    and every c in 0..links.charities() {
      every s in 0..links.skills() {
        if links.has(c, s) and ledger.paid(c, s) == 0 { leads_away(links, newcomer, c, s) }
      }
    }
}

pub spec fn empty_ledger(market: Market) -> Ledger {
  opaque

  claim result.scale == 1
    and result.prices.size == market.skills.size
    and result.spending.size == market.charities.size
  claim every s in 0..market.skills.size { result.price(s) == 0 }
  claim every c in 0..market.charities.size {
    every s in 0..market.skills.size { result.paid(c, s) == 0 }
  }

  zeros = range_list(0, market.skills.size).map(_ => 0)
  Ledger { scale: 1, prices: zeros, spending: range_list(0, market.charities.size).map(_ => zeros) }
}

pub proof fn starts_cleared(market: Market, links: Links) {
  require links.charities() == market.charities.size, links.skills() == market.skills.size
  require only_first_have_joined(links, 0)
  claim is_cleared(market, links, empty_ledger(market), 0)
}

spec fn buys_something(links: Links, charity: Int) -> Bool {
  any s in 0..links.skills() { links.has(charity, s) }
}

pub proof fn no_link_means_no_outlay(market: Market, links: Links, ledger: Ledger, charity: Int) {
  require is_sound(market, links, ledger), 0 <= charity < links.charities()
  claim buys_something(links, charity) or ledger.outlay(charity) == 0
}

// The outcome's numbers are the ledger's, with hours for points.
pub spec fn has_hours(
  market: Market,
  links: Links,
  ledger: Ledger,
  charity: Int,
  skill: Int,
  above: Int,
  below: Int,
) -> Bool {
  if links.has(charity, skill) {
    above * (ledger.price(skill) * unit(market)) == ledger.paid(charity, skill) * below
  } else {
    above == 0
  }
}

pub spec fn is_outcome_of(market: Market, links: Links, ledger: Ledger, outcome: Outcome) -> Bool {
  denominator = outcome.denominator.value()
  clearing.fits(market, outcome)
    and (every s in 0..links.skills() {
      price(outcome, s) * ledger.scale == ledger.price(s) * denominator
    })
    and every c in 0..links.charities() {
      every s in 0..links.skills() {
        has_hours(market, links, ledger, c, s, received(outcome, c, s), denominator)
      }
    }
}

pub proof fn outcome_clears(market: Market, links: Links, ledger: Ledger, outcome: Outcome) {
  require is_cleared(market, links, ledger, market.charities.size),
    is_outcome_of(market, links, ledger, outcome)
  claim clears(market, outcome)

  prove every at, charity in market.charities {
    clearing.spends_budget(charity.budget, outcome, at)
  } by {
    budget_is_spent(market, links, ledger, outcome, at)
  }

  prove every c in 0..market.charities.size {
    every s in 0..market.skills.size {
      every other in 0..market.skills.size {
        if received(outcome, c, s) > 0 { clearing.is_as_good(market, outcome, c, s, other) }
      }
    }
  } by {
    prove is_fair(market, links, ledger, c, s) and is_as_good(market, ledger, c, s, other)
  }

  prove every s in 0..market.skills.size { is_settled(market, outcome, s) } by {
    skill_is_settled(market, links, ledger, outcome, s)
  }
}

proof fn budget_is_spent(
  market: Market,
  links: Links,
  ledger: Ledger,
  outcome: Outcome,
  charity: Int,
) {
  require is_cleared(market, links, ledger, market.charities.size),
    is_outcome_of(market, links, ledger, outcome)
  require 0 <= charity < market.charities.size
  claim clearing.spends_budget(market.charities[charity].budget, outcome, charity)

  d = outcome.denominator.value()
  prove every s in 0..links.skills() {
    point(market, ledger) * (received(outcome, charity, s) * price(outcome, s))
      == (d * d) * ledger.paid(charity, s)
  } by {
    prove has_hours(market, links, ledger, charity, s, received(outcome, charity, s), d)
  }

  lemmas.sums_in_proportion(
    range_list(0, links.skills()),
    point(market, ledger),
    s => received(outcome, charity, s) * price(outcome, s),
    d * d,
    s => ledger.paid(charity, s),
  )
  prove unspent(market, ledger, charity) == 0
  prove (spent(outcome, charity) * unit(market)) * ledger.scale
    == (budget(market, charity) * (d * d)) * ledger.scale
}

proof fn skill_is_settled(
  market: Market,
  links: Links,
  ledger: Ledger,
  outcome: Outcome,
  skill: Int,
) {
  require is_cleared(market, links, ledger, market.charities.size),
    is_outcome_of(market, links, ledger, outcome)
  require 0 <= skill < market.skills.size
  claim is_settled(market, outcome, skill)

  d = outcome.denominator.value()
  prove is_paid_for(market, ledger, skill)
  prove price(outcome, skill) * ledger.scale == ledger.price(skill) * d

  if is_wanted(market, skill) {
    prove every c in 0..links.charities() {
      if rating(market, c, skill) > 0 { ledger.price(skill) > 0 }
    } by {
      no_link_means_no_outlay(market, links, ledger, c)
      prove every s in 0..links.skills() {
        if links.has(c, s) { ledger.price(skill) > 0 }
      } by {
        wanted_skill_has_a_price(market, links, ledger, c, s, skill)
      }
    }

    lemmas.sums_in_proportion(
      range_list(0, links.charities()),
      ledger.price(skill) * unit(market),
      c => received(outcome, c, skill),
      d,
      c => ledger.paid(c, skill),
    )
    prove (given_out(outcome, skill) * unit(market)) * ledger.price(skill)
      == (hours(market, skill) * d) * ledger.price(skill)
    market.skills[skill].hours.restate(
      hours(market, skill),
      unit(market),
      given_out(outcome, skill),
      d,
    )
  } else {
    prove every c in 0..links.charities() {
      ledger.paid(c, skill) == 0 and received(outcome, c, skill) == 0
    }
  }
}

pub proof fn wanted_skill_has_a_price(
  market: Market,
  links: Links,
  ledger: Ledger,
  charity: Int,
  bought: Int,
  skill: Int,
) {
  require is_sound(market, links, ledger),
    links.has(charity, bought),
    rating(market, charity, skill) > 0
  claim ledger.price(skill) > 0
}
