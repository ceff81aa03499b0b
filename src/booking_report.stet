// Writes the bookings for people to read, or as CSV.
import ./booking { Bookings }
import ./clearing { Outcome }
import ./fraction { Fraction }
import ./market { Amount, Market, Skill }
import ./naming { Name }
import ./numerals { show, with_unit }

fn skill_block(market: Market, outcome: Outcome, bookings: Bookings, skill: Size) -> Text {
  proved require clearing.fits(market, outcome) and bookings.fits(outcome)
  proved require skill < market.skills.size

  name = market.skills[skill].name
  if outcome.prices[skill].is_zero() { return "{name}: nobody wants it.\n" }
  slots = market.skills[skill].hours.div(bookings.slot)
  var block = "{name}, in {with_unit(slots, "slot")} of {with_unit(bookings.slot, "hour")}:\n"
  for at, charity in market.charities {
    if outcome.hours[at][skill].is_zero() { continue }
    hours = with_unit(bookings.hours_of(at, skill), "hour")
    share = show(outcome.hours_of(at, skill))
    block += "  {charity.name}: {hours}, for a share of {share}.\n"
  }

  block
}

fn against_budget(points: Fraction, budget: Fraction) -> Text {
  if points.is_below(budget) { return "{show(budget.sub(points))} under its budget" }
  if budget.is_below(points) { return "{show(points.sub(budget))} over its budget" }
  "exactly its budget"
}

fn charity_line(market: Market, outcome: Outcome, bookings: Bookings, charity: Size) -> Text {
  proved require clearing.fits(market, outcome) and bookings.fits(outcome)
  proved require charity < market.charities.size

  buyer = market.charities[charity]
  hours = with_unit(bookings.total_hours(charity), "hour")
  points = bookings.points(outcome, charity)
  cost = "{with_unit(points, "point")}: {against_budget(points, buyer.budget)}"
  "{buyer.name} books {hours}, for {cost}.\n"
}

pub fn write(market: Market, outcome: Outcome, bookings: Bookings) -> Text {
  proved require clearing.fits(market, outcome) and bookings.fits(outcome)

  var output = ""
  for skill in 0..market.skills.size {
    output += "{skill_block(market, outcome, bookings, skill)}\n"
  }

  for charity in 0..market.charities.size {
    output += charity_line(market, outcome, bookings, charity)
  }

  output
}

pub fn why_uneven(skill: Skill, slot: Amount) -> Text {
  (hours, length) = (with_unit(skill.hours, "hour"), with_unit(slot, "hour"))
  "{skill.name} has {hours}, which isn't a whole number of slots of {length}"
}

pub fn names_left_out(market: Market, bookings: Bookings) -> List<Name> {
  proved require bookings.slots.size == market.charities.size

  bookings.left_out().map(at => market.charities[at].name)
}

// A spreadsheet would run this CSV cell as a formula. Quotes around it don't stop that.
spec fn is_formula(cell: [u8]) -> Bool {
  first = if cell.first() == '"' { 1 } else { 0 }
  first < cell.size and cell[first] is '=' | '+' | '-' | '@'
}

// An apostrophe makes a spreadsheet take a name as text. A name such as '=1 gets another, or it
// would print just as =1 does.
fn needs_apostrophe(printed: Str) -> Bool {
  printed.get(printed.bytes.skip(0, "'")) is some('=' | '+' | '-' | '@')
}

fn csv_cell(name: Name) -> Text {
  claim not is_formula(result.bytes)

  printed = "{name}"
  cell = if needs_apostrophe(printed) { "'{printed}" } else { printed }
  if cell.has(',') or cell.has('"') { "\"{cell.replace("\"", "\"\"")}\"" } else { cell }
}

pub fn write_csv(market: Market, bookings: Bookings) -> Text {
  proved require bookings.slots.size == market.charities.size
  proved require every row in bookings.slots { row.size == market.skills.size }

  var output = "charity,skill,slots,hours\n"
  for charity, row in bookings.slots {
    for skill, slots in row {
      if slots.is_zero() { continue }
      names = "{csv_cell(market.charities[charity].name)},{csv_cell(market.skills[skill].name)}"
      hours = numerals.show_bare(bookings.hours_of(charity, skill))
      output += "{names},{slots.decimal()},{hours}\n"
    }
  }

  output
}
