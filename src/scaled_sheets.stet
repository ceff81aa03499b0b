// Proves the rule on multiplying a charity's ratings for the sheets that a user writes.
import ./clearing { Outcome, clears, rating }
import ./fraction { Fraction }
import ./lemmas
import ./market { Market }
import ./numerals { Ratio, meaning, means }
import ./sheet { Row, first_charity_row, is_charity_of, is_market_of }
import ./unique_prices { is_scaled_by, rates_alike, same_prices }

// The second cell's number is the first's times the factor, however either is spelled.
spec fn is_multiple(before: [u8], after: [u8], factor: Ratio) -> Bool {
  meaning(before) is some(was)
    and meaning(after) is some(now)
    and now.above * (was.below * factor.below) == (was.above * factor.above) * now.below
}

spec fn is_same_number(before: [u8], after: [u8]) -> Bool {
  is_multiple(before, after, Ratio { above: 1, below: 1 })
}

spec fn is_rescaled_row(before: Row, after: Row, skills: Int, factor: Ratio) -> Bool {
  is_same_number(before.cell(1), after.cell(1)) and every skill in 0..skills {
    is_multiple(before.for_skill(skill), after.for_skill(skill), factor)
  }
}

// The sheets have the same numbers, except that the ratings in one row are multiplied by the
// factor.
pub spec fn is_rescaled(before: [Row], after: [Row], row: Int, factor: Ratio) -> Bool {
  if before.size != after.size or before.size < first_charity_row { return false }
  skills = before[0].cells.size - sheet.first_skill_column
  factor.above > 0
    and factor.below > 0
    and after[0].cells.size == before[0].cells.size
    and (every skill in 0..skills {
      is_same_number(before[1].for_skill(skill), after[1].for_skill(skill))
    })
    and every at in first_charity_row..before.size {
      is_rescaled_row(
        before[at],
        after[at],
        skills,
        if at == row { factor } else { Ratio { above: 1, below: 1 } },
      )
    }
}

// Multiplying all of one charity's ratings in a sheet by the same number changes no price.
// `sheet.read_market` and `auction.clear` claim what this requires of the markets and outcomes.
pub proof fn scaling_a_row_changes_no_price(
  before: [Row],
  after: [Row],
  row: Int,
  factor: Ratio,
  was: Market,
  now: Market,
  first: Outcome,
  second: Outcome,
) {
  require is_rescaled(before, after, row, factor)
  require is_market_of(before, was),
    is_market_of(after, now),
    clears(was, first),
    clears(now, second)
  claim same_prices(first, second)

  markets_are_alike(before, after, row, factor, was, now)
  unique_prices.prices_follow_preferences(was, now, first, second)
}

proof fn markets_are_alike(
  before: [Row],
  after: [Row],
  row: Int,
  factor: Ratio,
  was: Market,
  now: Market,
) {
  require is_rescaled(before, after, row, factor),
    is_market_of(before, was),
    is_market_of(after, now)
  claim unique_prices.are_alike(was, now)

  prove every at, skill in was.skills { now.skills[at].hours == skill.hours } by {
    read_alike(before[1].for_skill(at), after[1].for_skill(at), skill.hours, now.skills[at].hours)
  }

  prove every at, charity in was.charities {
    now.charities[at].budget == charity.budget and rates_alike(was, now, at)
  } by {
    line = first_charity_row + at
    own = if line == row { factor } else { Ratio { above: 1, below: 1 } }
    read_alike(before[line].cell(1), after[line].cell(1), charity.budget, now.charities[at].budget)
    rows_rate_alike(before[line], after[line], own, was, now, at)
  }
}

proof fn read_alike(before: [u8], after: [u8], was: Fraction, now: Fraction) {
  require is_same_number(before, after), means(before, was), means(after, now)
  claim now == was

  if meaning(before) is some(a) and meaning(after) is some(b) {
    lemmas.ratios_are_equal(now.above(), now.below(), a.above, a.below, was.above(), was.below())
  }

  fraction.equal_values_are_equal(now, was)
}

proof fn rows_rate_alike(
  before: Row,
  after: Row,
  factor: Ratio,
  was: Market,
  now: Market,
  charity: Int,
) {
  require 0 <= charity < was.charities.size,
    charity < now.charities.size,
    now.skills.size == was.skills.size
  require factor.above > 0,
    factor.below > 0,
    is_rescaled_row(before, after, was.skills.size, factor)
  require is_charity_of(before, was.charities[charity]),
    is_charity_of(after, now.charities[charity])
  claim rates_alike(was, now, charity)

  d = was.charities[charity].rating_denominator.value()
  e = now.charities[charity].rating_denominator.value()
  prove every skill in 0..was.skills.size {
    rating(now, charity, skill) * (d * factor.below)
      == rating(was, charity, skill) * (e * factor.above)
  } by {
    if meaning(before.for_skill(skill)) is some(a) and meaning(after.for_skill(skill)) is some(b) {
      (r, s) = (rating(was, charity, skill), rating(now, charity, skill))
      prove r * a.below == a.above * d and s * b.below == b.above * e
      lemmas.ratios_are_equal(
        s,
        e,
        b.above,
        b.below,
        a.above * factor.above,
        a.below * factor.below,
      )
    }
  }

  prove is_scaled_by(was, now, charity, Ratio { above: e * factor.above, below: d * factor.below })
}
