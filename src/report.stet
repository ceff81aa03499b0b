// Writes an outcome for people to read.
import printf
import unicode
import ./clearing { Outcome }
import ./fraction { Fraction }
import ./market { Market }
import ./numerals { show }

fn with_unit(number: Fraction, unit: Str) -> Text {
  is_one = number == Fraction.whole(fraction.one())
  "{show(number)} {unit}{if is_one { "" } else { "s" }}"
}

fn price_table(market: Market, outcome: Outcome) -> Text {
  var rows: List<List<Text>> = [["Skill", "Hours", "Points an hour"]]
  for at, skill in market.skills {
    price = outcome.price(at)
    remark = if price.is_zero() {
      " (nobody wants it, so the company keeps these hours)"
    } else {
      ""
    }

    rows.push([skill.name, show(skill.hours), "{show(price)}{remark}"])
  }

  unicode.format_table(rows, [])
}

fn charity_lines(market: Market, outcome: Outcome, at: Size) -> List<Text> {
  charity = market.charities[at]
  var lines: List<Text> = ["{charity.name} spends {with_unit(charity.budget, "point")}."]
  for position, skill in market.skills {
    hours = outcome.hours_of(at, position)
    if hours.is_zero() { continue }
    cost = hours.mul(outcome.price(position))
    lines.push("  {with_unit(hours, "hour")} of {skill.name}, for {with_unit(cost, "point")}.")
  }

  lines
}

pub fn write(market: Market, outcome: Outcome) -> Text {
  var report = price_table(market, outcome)
  for charity in 0..market.charities.size {
    report += "\n"
    for line in charity_lines(market, outcome, charity) {
      report += "{printf.replace_control_chars(line)}\n"  // A name could hold a terminal's escapes.
    }
  }

  report
}
