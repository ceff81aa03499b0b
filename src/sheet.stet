// Reads a market from a CSV sheet such as this:
//
//     charity,   budget, design, carpentry
//     hours,     ,       40,     20
//     Food Bank, 100,    3,      1
import csv
import unicode
import ./fraction { Fraction }
import ./market { Amount, Charity, Market, Skill }
import ./naming { Name }
import ./numerals { meaning, means }

// Every row has a name and a budget before its cells for the skills.
pub const first_skill_column = 2

// The header and the hours come first.
pub const first_charity_row = 2

// What a spreadsheet calls a row or a column of totals.
const total_labels: List<Text> = ["Total", "Totals", "Subtotal", "Grand Total", "Sum"]

pub data Mistake { line: Size, message: Text }

pub data Row { line: Size, cells: List<Text> }

// A spec function needs a value for every input, so a cell that isn't there is empty.
pub spec fn Row.cell(self, column: Int) -> [u8] {
  if 0 <= column < @cells.size { @cells[column].bytes } else { [] }
}

pub spec fn Row.for_skill(self, skill: Int) -> [u8] { @cell(first_skill_column + skill) }

pub spec fn is_skill_of(header: Row, offer: Row, at: Int, skill: Skill) -> Bool {
  skill.name.typed == header.for_skill(at) and means(offer.for_skill(at), skill.hours)
}

pub spec fn is_charity_of(row: Row, charity: Charity) -> Bool {
  charity.name.typed == row.cell(0)
    and means(row.cell(1), charity.budget)
    and row.cells.size == first_skill_column + charity.ratings.size
    and every skill, rating in charity.ratings {
      meaning(row.for_skill(skill)) is some(written)
        and rating.value() * written.below == written.above * charity.rating_denominator.value()
    }
}

// The market has just the sheet's names and numbers, in the sheet's order.
pub spec fn is_market_of(rows: [Row], market: Market) -> Bool {
  rows.size == first_charity_row + market.charities.size
    and rows[0].cells.size == first_skill_column + market.skills.size
    and (every at, skill in market.skills { is_skill_of(rows[0], rows[1], at, skill) })
    and (every at, charity in market.charities {
      is_charity_of(rows[first_charity_row + at], charity)
    })
}

spec fn is_amount(cell: [u8]) -> Bool { meaning(cell) is some(ratio) and ratio.above > 0 }

spec fn Row.has_label(self, column: Int, label: [u8]) -> Bool {
  column < @cells.size and @cell(column).equals_no_case_ascii(label)
}

spec fn Row.name_key(self, column: Int) -> Text {
  if 0 <= column < @cells.size { naming.key(@cells[column]) } else { "" }
}

spec fn Row.has_name(self, column: Int) -> Bool {
  @cell(column) != "" and not naming.is_blank(@cells[column])
}

spec fn Row.is_total(self, column: Int) -> Bool {
  any label in total_labels { naming.key(label) == @name_key(column) }
}

spec fn are_valid_skills(header: Row, offer: Row) -> Bool {
  offer.has_label(0, "hours")
    and offer.has_label(1, "")
    and offer.cells.size == header.cells.size
    and every column in first_skill_column..header.cells.size {
      header.has_name(column)
        and not header.is_total(column)
        and is_amount(offer.cell(column))
        and every earlier in first_skill_column..column {
          header.name_key(earlier) != header.name_key(column)
        }
    }
}

spec fn is_valid_charity(row: Row) -> Bool {
  skills = row.cells.size - first_skill_column
  row.has_name(0)
    and not row.is_total(0)
    and (every byte in row.cell(0) { byte != '\n' and byte != '\r' })
    and is_amount(row.cell(1))
    and (every skill in 0..skills { meaning(row.for_skill(skill)) is not none })
    and (any skill in 0..skills { is_amount(row.for_skill(skill)) })
}

pub spec fn is_valid(rows: [Row]) -> Bool {
  rows.size > first_charity_row
    and rows[0].has_label(0, "charity")
    and rows[0].has_label(1, "budget")
    and rows[0].cells.size > first_skill_column
    and are_valid_skills(rows[0], rows[1])
    and every at in first_charity_row..rows.size {
      rows[at].cells.size == rows[0].cells.size
        and is_valid_charity(rows[at])
        and every earlier in first_charity_row..at {
          rows[earlier].name_key(0) != rows[at].name_key(0)
        }
    }
}

fn Row.mistake(self, message: Str) -> Mistake { Mistake { line: @line, message } }

// Leaves out rows of empty cells, which spreadsheets often add.
pub fn read_rows(text: Str) -> List<Row> {
  strict = csv.repair(text, ',', csv.Leniency { trim_around_quotes: true })
  var reader = csv.reader(strict, ','), rows = List<Row>()
  while reader.next() catch e { fail Mistake { line: e.line, message: "{e.kind.message()}" } } {
    cells = reader.row.map(cell => Text(unicode.trim(cell)))
    if cells.any(cell => not cell.is_empty()) { rows.push(Row { line: reader.line, cells }) }
  }

  rows
}

fn Row.starts_with(self, labels: [Str]) -> Bool {
  @cells.size >= labels.size
    and every column, label in labels { @cells[column].equals_no_case_ascii(label) }
}

fn Row.check_width(self, header: Row) {
  if @cells.size != header.cells.size {
    fail @mistake("expected {header.cells.size} cells, as in the header, but found {@cells.size}")
  }
}

fn Row.name(self, column: Size, kind: Str, edit taken: Set<Text>) -> Text {
  proved require column < @cells.size
  claim succeeds
    == (@has_name(column) and not @is_total(column) and not (old taken).has(@name_key(column)))
  claim if succeeds {
    result == @cell(column) and every key: Text {
      taken.has(key) == ((old taken).has(key) or key == @name_key(column))
    }
  }

  name = @cells[column]
  if naming.is_blank(name) { fail @mistake("a {kind} has no name") }
  name_key = naming.key(name)
  if total_labels.any(label => naming.key(label) == name_key) {
    advice = "delete the totals, or else use a fuller name"
    fail @mistake("the {kind} {name} looks like a total, so {advice}")
  }

  if not taken.add(name_key) { fail @mistake("the {kind} {name} is listed twice") }
  name
}

fn Row.number(self, column: Size, what: Str) -> Fraction {
  proved require column < @cells.size

  cell = @cells[column]
  numerals.parse(cell)
    else fail @mistake("{what} must be a number such as 0, 12, 7.5 or 25/3, not \"{cell}\"")
}

fn Row.amount(self, column: Size, what: Str) -> Amount {
  proved require column < @cells.size
  claim succeeds == is_amount(@cell(column))
  claim if succeeds { means(@cell(column), result) }

  number = @number(column, what)
  if number.is_zero() { fail @mistake("{what} must be more than 0") }
  number
}

fn read_skills(header: Row, offer: Row) -> List<Skill> {
  proved require header.cells.size >= first_skill_column
  claim succeeds == are_valid_skills(header, offer)
  claim if succeeds {
    header.cells.size == first_skill_column + result.size
      and every at, skill in result { is_skill_of(header, offer, at, skill) }
  }

  if not offer.starts_with(["hours", ""]) {
    fail offer.mistake("the second row must be \"hours\", an empty cell and each skill's hours")
  }

  offer.check_width(header)
  var skills = List<Skill>(), names = Set<Text>()
  for column in first_skill_column..header.cells.size {
    invariant every key: Text {
      names.has(key)
        == any earlier in first_skill_column..column { header.name_key(earlier) == key }
    }

    name = header.name(column, "skill", edit names)
    hours = offer.amount(column, "the hours of {name}")
    skills.push(Skill { name: Name { typed: name }, hours })
  }

  skills
}

fn read_charity(row: Row, skills: [Skill], edit names: Set<Text>) -> Charity {
  proved require row.cells.size == first_skill_column + skills.size
  claim succeeds == (is_valid_charity(row) and not (old names).has(row.name_key(0)))
  claim if succeeds { is_charity_of(row, result) }
  claim if succeeds {
    every key: Text {
      names.has(key) == ((old names).has(key) or key == row.name_key(0))
    }
  }

  // Two stray quotes make one name of all the rows between them.
  if row.cells[0].has('\n') or row.cells[0].has('\r') {
    fail row.mistake("a charity's name has a line break, so a quote may be misplaced")
  }

  name = row.name(0, "charity", edit names)
  budget = row.amount(1, "the budget of {name}")
  var ratings = List<Fraction>()
  for at, skill in skills {
    invariant ratings.size == at
    invariant every earlier, rating in ratings { means(row.for_skill(earlier), rating) }

    ratings.push(row.number(first_skill_column + at, "the rating of {skill.name.typed} by {name}"))
  }

  if ratings.all(rating => rating.is_zero()) {
    fail row.mistake("{name} rates every skill 0, so it has nothing to spend its budget on")
  }

  rating_denominator = fraction.common_denominator(ratings)
  numerators = ratings.map(rating => rating.numerator_over(rating_denominator))
  prove every skill, numerator in numerators {
    meaning(row.for_skill(skill)) is some(written)
      and numerator.value() * written.below == written.above * rating_denominator.value()
  } by {
    prove means(row.for_skill(skill), ratings[skill])
    prove numerator.value() * ratings[skill].below()
      == ratings[skill].above() * rating_denominator.value()
  }

  proof if ratings.find_where(rating => rating.above() > 0) is some(wanted) {
    ratings[wanted].has_sign_of(numerators[wanted].value(), rating_denominator.value())
  }

  Charity { name: Name { typed: name }, budget, ratings: numerators, rating_denominator }
}

fn market_of(rows: [Row]) -> Market {
  claim succeeds == is_valid(rows)
  claim if succeeds { is_market_of(rows, result) }

  header = rows.first() else fail Mistake { line: 1, message: "the sheet is empty" }
  if not header.starts_with(["charity", "budget"]) or header.cells.size == first_skill_column {
    fail header.mistake("the first row must be \"charity,budget,\" and then the skills' names")
  }

  offer = rows.get(1) else fail header.mistake("a row of hours must follow the header")
  skills = read_skills(header, offer)
  var charities = List<Charity>(), names = Set<Text>()
  for done, row in rows[first_charity_row..] {
    invariant charities.size == done

    invariant every key: Text {
      names.has(key) == any earlier in first_charity_row..first_charity_row + done {
        rows[earlier].name_key(0) == key
      }
    }

    row.check_width(header)
    charities.push(read_charity(row, skills, edit names))
  }

  if charities.is_empty() {
    fail offer.mistake("at least one charity must follow the hours")
  }

  Market { skills, charities }
}

pub fn read_market(text: Str) -> Market {
  claim succeeds == (read_rows(text) returns rows and is_valid(rows))
  claim if succeeds { is_market_of(read_rows(text), result) }

  market_of(read_rows(text))
}
