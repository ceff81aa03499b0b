// Writes an outcome for people to read.
import unicode
import ./clearing { Outcome }
import ./lemmas
import ./market { Market }
import ./numerals { show, with_unit }
import ./reasons { Reason }

fn price_table(market: Market, outcome: Outcome) -> Text {
  var rows: List<List<Text>> = [["Skill", "Hours", "Points an hour"]]
  for at, skill in market.skills {
    price = outcome.price(at)
    remark = if price.is_zero() {
      " (nobody wants it, so the company keeps these hours)"
    } else {
      ""
    }

    rows.push(["{skill.name}", show(skill.hours), "{show(price)}{remark}"])
  }

  unicode.format_table(rows, [])
}

fn purchase(market: Market, outcome: Outcome, charity: Size, skill: Size) -> Text {
  hours = outcome.hours_of(charity, skill)
  cost = outcome.cost_of(charity, skill)
  "{with_unit(hours, "hour")} of {market.skills[skill].name}, for {with_unit(cost, "point")}."
}

fn explanation(
  market: Market,
  outcome: Outcome,
  charity: Size,
  skill: Size,
  reason: Reason,
) -> Text {
  rated = "No {market.skills[skill].name}: rated {show(market.charities[charity].rating(skill))}"
  match reason {
    :no_use => "{rated}, so it's of no use at any price."
    :tied => "{rated}, it's just as good value, so a swap would gain nothing."
    :worse_value(break_even) => {
      value = reasons.usefulness_per_point(market, outcome, charity, skill)
      "{rated}, it gives only {show(value)} per point. Its price would have to fall to {show(break_even)}."
    }
  }
}

fn charity_lines(market: Market, outcome: Outcome, charity: Size) -> List<Text> {
  proved require clearing.clears(market, outcome) and charity < market.charities.size

  buyer = market.charities[charity]
  bought = reasons.first_received(market, outcome, charity)
  proof lemmas.nothing_is_received_free(market, outcome, charity, bought)
  best = show(reasons.usefulness_per_point(market, outcome, charity, bought))
  heading =
    "{buyer.name} spends {with_unit(buyer.budget, "point")}, at {best} usefulness per point."
  var purchases = List<Text>(), explanations = List<Text>()
  for skill, hours in outcome.hours[charity] {
    if hours.is_zero() {
      reason = reasons.why_not(market, outcome, charity, skill, bought)
      explanations.push("  {explanation(market, outcome, charity, skill, reason)}")
    } else {
      purchases.push("  {purchase(market, outcome, charity, skill)}")
    }
  }

  [heading] + purchases + explanations
}

pub fn write(market: Market, outcome: Outcome) -> Text {
  proved require clearing.clears(market, outcome)

  var report = price_table(market, outcome)
  for charity in 0..market.charities.size {
    report += "\n"
    for line in charity_lines(market, outcome, charity) { report += "{line}\n" }
  }

  report
}
