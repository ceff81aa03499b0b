// Reads a market from a CSV sheet such as this:
//
//     charity,   budget, design, carpentry
//     hours,     ,       40,     20
//     Food Bank, 100,    3,      1
import csv
import unicode
import ./fraction { Fraction }
import ./market { Amount, Charity, Market, Skill }
import ./numerals

// Every row has a name and a budget before its cells for the skills.
const first_skill_column = 2

pub data Mistake { line: Size, message: Text }

type Row { line: Size, cells: List<Text> }

fn Row.mistake(self, message: Str) -> Mistake { Mistake { line: @line, message } }

// Leaves out rows of empty cells, which spreadsheets often add.
fn read_rows(text: Str) -> List<Row> {
  var reader = csv.reader(text, ','), rows = List<Row>()
  while reader.next() catch e { fail Mistake { line: e.line, message: "{e.kind.message()}" } } {
    cells = reader.row.map(cell => Text(unicode.trim(cell)))
    if cells.any(cell => not cell.is_empty()) { rows.push(Row { line: reader.line, cells }) }
  }

  rows
}

fn Row.starts_with(self, labels: [Str]) -> Bool {
  @cells.size >= labels.size
    and every column, label in labels { @cells[column].equals_no_case_ascii(label) }
}

fn Row.check_width(self, header: Row) {
  if @cells.size != header.cells.size {
    fail @mistake("expected {header.cells.size} cells, as in the header, but found {@cells.size}")
  }
}

fn Row.name(self, column: Size, kind: Str, edit taken: Set<Text>) -> Text {
  name = @cells[column]
  if name.is_empty() { fail @mistake("a {kind} has no name") }
  if not taken.add(unicode.name_key(name)) { fail @mistake("the {kind} {name} is listed twice") }
  name
}

fn Row.number(self, column: Size, what: Str) -> Fraction {
  cell = @cells[column]
  numerals.parse(cell)
    else fail @mistake("{what} must be a number such as 0, 12, 7.5 or 25/3, not \"{cell}\"")
}

fn Row.amount(self, column: Size, what: Str) -> Amount {
  number = @number(column, what)
  if number.is_zero() { fail @mistake("{what} must be more than 0") }
  number
}

fn read_skills(header: Row, offer: Row) -> List<Skill> {
  if not offer.starts_with(["hours", ""]) {
    fail offer.mistake("the second row must be \"hours\", an empty cell and each skill's hours")
  }

  offer.check_width(header)
  var skills = List<Skill>(), names = Set<Text>()
  for column in first_skill_column..header.cells.size {
    name = header.name(column, "skill", edit names)
    skills.push(Skill { name, hours: offer.amount(column, "the hours of {name}") })
  }

  skills
}

fn read_charity(row: Row, skills: [Skill], edit names: Set<Text>) -> Charity {
  name = row.name(0, "charity", edit names)
  budget = row.amount(1, "the budget of {name}")
  var ratings = List<Fraction>()
  for at, skill in skills {
    ratings.push(row.number(first_skill_column + at, "the rating of {skill.name} by {name}"))
  }

  if ratings.all(rating => rating.is_zero()) {
    fail row.mistake("{name} rates every skill 0, so it has nothing to spend its budget on")
  }

  rating_denominator = fraction.common_denominator(ratings)
  numerators = ratings.map(rating => rating.numerator_over(rating_denominator))
  Charity { name, budget, ratings: numerators, rating_denominator }
}

pub fn read_market(text: Str) -> Market {
  rows = read_rows(text)
  header = rows.first() else fail Mistake { line: 1, message: "the sheet is empty" }
  if not header.starts_with(["charity", "budget"]) or header.cells.size == first_skill_column {
    fail header.mistake("the first row must be \"charity,budget,\" and then the skills' names")
  }

  offer = rows.get(1) else fail header.mistake("a row of hours must follow the header")
  skills = read_skills(header, offer)
  var charities = List<Charity>(), names = Set<Text>()
  for row in rows[2..] {
    row.check_width(header)
    charities.push(read_charity(row, skills, edit names))
  }

  if charities.is_empty() {
    fail offer.mistake("at least one charity must follow the hours")
  }

  Market { skills, charities }
}
