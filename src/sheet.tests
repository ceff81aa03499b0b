pub const top = "charity,budget,design,carpentry\nhours,,40,20\n"

pub fn mistake_in(text: Str) -> Text {
  _ = read_market(text) catch mistake { return "{mistake.line}: {mistake.message}" }
  "no mistake"
}

// Reading a valid sheet.

test "reads the skills, the budgets and the ratings" {
  found = read_market(top + "Food Bank,12.5,0.5,2/3\nShelter,100,0,7\n")
  expect found.skills.map(skill => "{skill.name} {numerals.show(skill.hours)}")
    == ["design 40", "carpentry 20"]
  expect found.charities.map(charity => "{charity.name} {numerals.show(charity.budget)}")
    == ["Food Bank 12.5", "Shelter 100"]
  expect found.charities.map(charity => numerals.show(charity.rating(0))) == ["0.5", "0"]
  expect found.charities.map(charity => numerals.show(charity.rating(1)))
    == ["2/3 (about 0.667)", "7"]
}

test "accepts what a spreadsheet saves, and columns lined up by hand" {
  plain = read_market(top + "\"Food, Inc\",1,2,3")
  saved =
    "\u{feff}Charity,Budget,design,carpentry\r\nHours,,40,20\r\n,,,\r\n\"Food, Inc\",1,2,3\r\n"
  lined_up = "charity, budget, design, carpentry\nhours, , 40, 20\n \n\"Food, Inc\", 1, 2, 3\n"
  expect read_market(each(saved, lined_up)) == plain
}

test "spaces around a quoted cell are ignored, as they are around any other" {
  plain = read_market("charity,budget,\"design, web\"\nhours,,40\n\"Food, Inc\",1,2")
  lined_up = """
    charity,     budget, "design, web"
    hours,       ,       40
    "Food, Inc"  , 1,    2
    """
  expect read_market(lined_up) == plain
}

type Cell = empty | blank | number | padded | with_comma | with_quote | with_break | padded_quotes

// How a cell is written, and what it holds.
table spelling(cell: Cell) -> (Str, Str) {
  :empty         => ("", "")
  :blank         => (" \u{a0}", "")
  :number        => ("7.5", "7.5")
  :padded        => ("\t25/3\u{a0} ", "25/3")
  :with_comma    => ("\" 1,5\"", "1,5")
  :with_quote    => ("\"a \"\"b\"\"\"", "a \"b\"")
  :with_break    => ("\"a\nb\"", "a\nb")
  :padded_quotes => (" \t\"a, \"\" ,b\" ", "a, \" ,b")
}

// The claims start from these rows, so nothing else would notice a cell that was lost or moved.
test "a sheet is split into its cells, on the lines where they start" (
  written: List<List<Cell>>,
  has_crlf: Bool,
) {
  var text = "", expected = List<Row>()
  for row in written {
    cells = row.map(cell => Text(spelling(cell).1))
    if not cells.join("").is_empty() { expected.push(Row { line: text.count("\n") + 1, cells }) }
    text += row.map(cell => spelling(cell).0).join(",") + if has_crlf { "\r\n" } else { "\n" }
  }

  expect read_rows(text) == expected
}

// Mistakes.

test "a mistake in the first two rows" {
  bad_header = `1: the first row must be "charity,budget," and then the skills' names`
  expect mistake_in("") == "1: the sheet is empty"
  expect mistake_in(each("charity", "charity,budget", "name,points,design")) == bad_header
  expect mistake_in("charity,budget,a") == "1: a row of hours must follow the header"
  expect mistake_in("charity,budget,a\n" + each("Shelter,5,1", "hours,5,1"))
    == `2: the second row must be "hours", an empty cell and each skill's hours`
  expect mistake_in("charity,budget,a\nhours,")
    == "2: expected 3 cells, as in the header, but found 2"
  expect mistake_in("charity,budget,a,\nhours,,1,1") == "1: a skill has no name"
  expect mistake_in("charity,budget,a,A\nhours,,1,1") == "1: the skill A is listed twice"
  expect mistake_in("charity,budget,a\nhours,,0") == "2: the hours of a must be more than 0"
  expect mistake_in(top) == "2: at least one charity must follow the hours"
}

test "a mistake in a charity's row" {
  not_number = "must be a number such as 0, 12, 7.5 or 25/3, not"
  expect mistake_in(top + "A,1,1,1,1") == "3: expected 4 cells, as in the header, but found 5"
  expect mistake_in(top + ",1,1,1") == "3: a charity has no name"
  expect mistake_in(top + "Café,1,1,1\n\nCAFÉ,1,1,1") == "5: the charity CAFÉ is listed twice"
  expect mistake_in(top + "A,0.0,1,1") == "3: the budget of A must be more than 0"
  expect mistake_in(top + "A,-5,1,1") == "3: the budget of A {not_number} \"-5\""
  expect mistake_in(top + "A,5,1,") == "3: the rating of carpentry by A {not_number} \"\""
  expect mistake_in(top + "A,5,0,0")
    == "3: A rates every skill 0, so it has nothing to spend its budget on"
  expect mistake_in(top + "\"A,5,1,1") == "3: a quote isn't closed"
}

// Types the name in capitals, or with a wider or an invisible character, wherever the slips say.
fn retyped(name: Str, slips: [u8]) -> Text {
  var typed = ""
  for at, char in name.char_list() {
    typed += match (slips.get(at) else 0) % 4 {
      0 => "{char}"
      1 => unicode.upper("{char}")
      2 => unicode.lower("{char}\u{200b}")
      else => if char == ' ' { "\u{a0} " } else { "\u{200f}{char}" }
    }
  }

  typed
}

test "a total is refused however it's typed and wherever it is, but not a fuller name" (
  slips: List<u8>,
) {
  label = retyped(each("Total", "Totals", "Subtotal", "Grand Total", "Sum"), slips)
  name = each(label, "{label} Sports", "In {label}", "{label}mit")
  (text, start) = each(
    (top + "{name},1,1,1\nA,1,1,1", "3: the charity"),
    (top + "A,1,1,1\n{name},1,1,1", "4: the charity"),
    ("charity,budget,{name},b\nhours,,1,1\nA,1,1,1", "1: the skill"),
    ("charity,budget,a,{name}\nhours,,1,1\nA,1,1,1", "1: the skill"),
  )

  if name == label {
    expect mistake_in(text).starts_with("{start} {name} looks like a total")
  } else {
    expect mistake_in(text) == "no mistake"
  }
}

// Stray quotes.

test "a stray quote is a mistake, and doesn't swallow the next charity" {
  expect mistake_in(top + "The \"Hub\",1,1,1") == "3: an unquoted cell contains a quote"
  expect mistake_in(top + "\"A,1,1,1\n\"B\",1,1,1")
    == "4: there's text after a cell's closing quote"
}

test "only a charity's name can't have a line break, and only once it's trimmed" {
  end = each("\n", "\r", "\r\n")
  expect mistake_in("charity,budget,\"a\nb\"\nhours,,1\n\n\"A{end}B\",1,1")
    == "5: a charity's name has a line break, so a quote may be misplaced"
  expect mistake_in("charity,budget,\"a{end}b\"\nhours,,1\n\"{end}A{end}\",1,1") == "no mistake"
}

type Strays = List<u16> where it.size <= 4

test "wherever stray quotes fall among the charities, none is lost without a word" (
  strays: Strays,
) {
  line_end = each("\n", "\r\n")
  var cells = List.filled_by(4, at => ["c{at}", "1", "1", "1"].map(cell => Text(cell)))
  for at, stray in strays {
    // The CSV reader refuses a quote inside a cell, so these go at its edges, most often a name's.
    edit cell = cells[Int(stray) % 4][max(Int(stray) / 4 % 8 - 4, 0)]
    cell = if at % 2 == 0 { "\"{cell}" } else { "{cell}\"" }
  }

  found = read_market(top + cells.map(row => row.join(",")).join(line_end)) catch _ { return }
  expect found.charities.size == 4
}
