import csv
import server/scenarios { CommandResult, run_command, write_file }
import ./auction
import ./command { spring, with_tool }
import ./sheet

// The bookings for people to read.

test "books the README's example" with scenarios {
  bookings = """
    design, in 20 slots of 2 hours:
      Youth Theatre: 18 hours, for a share of 18.4.
      Literacy Project: 22 hours, for a share of 21.6.

    bookkeeping, in 15 slots of 2 hours:
      Food Bank: 30 hours, for a share of 30.

    carpentry, in 10 slots of 2 hours:
      Youth Theatre: 2 hours, for a share of 2.
      Animal Shelter: 18 hours, for a share of 18.

    Food Bank books 30 hours, for 100 points: exactly its budget.
    Youth Theatre books 20 hours, for 530/9 (about 58.89) points: 10/9 (about 1.11) under its budget.
    Animal Shelter books 18 hours, for 80 points: exactly its budget.
    Literacy Project books 22 hours, for 550/9 (about 61.11) points: 10/9 (about 1.11) over its budget.

    """
  with_tool(() => {
    write_file("spring.csv", spring)
    expect run_command("--book {each("2", "2.0", "4/2")} spring.csv")
      == CommandResult { stdout: bookings }
  })
}

test "a charity's total is rounded up only once" with scenarios {
  input = """
    charity,budget,design,legal
    hours,,5,6
    Hospice,23,1,0
    Library,13,2,0
    Night Shelter,13,0,1
    City Farm,33,1,4
    Youth Club,28,3,3
    """
  bookings = """
    design, in 5 slots of 1 hour:
      Hospice: 2 hours, for a share of 2.3.
      Library: 1 hour, for a share of 1.3.
      Youth Club: 2 hours, for a share of 1.4.

    legal, in 6 slots of 1 hour:
      Night Shelter: 2 hours, for a share of 1.3.
      City Farm: 3 hours, for a share of 3.3.
      Youth Club: 1 hour, for a share of 1.4.

    Hospice books 2 hours, for 20 points: 3 under its budget.
    Library books 1 hour, for 10 points: 3 under its budget.
    Night Shelter books 2 hours, for 20 points: 7 over its budget.
    City Farm books 3 hours, for 30 points: 3 under its budget.
    Youth Club books 3 hours, for 30 points: 2 over its budget.

    """
  with_tool(() => {
    expect run_command("--book 1", input: input) == CommandResult { stdout: bookings }
  })
}

test "a charity with a share is listed even if it books nothing" with scenarios {
  input = """
    charity,budget,design,legal,carpentry
    hours,,8,12,8
    Library,32,1,0,0
    Hospice,108,0,1,0
    City Farm,170,0,0,1
    Youth Club,50,1,2,5
    """
  bookings = """
    design, in 2 slots of 4 hours:
      Library: 4 hours, for a share of 6.4.
      Youth Club: 4 hours, for a share of 1.6.

    legal, in 3 slots of 4 hours:
      Hospice: 12 hours, for a share of 10.8.
      Youth Club: 0 hours, for a share of 1.2.

    carpentry, in 2 slots of 4 hours:
      City Farm: 8 hours, for a share of 6.8.
      Youth Club: 0 hours, for a share of 1.2.

    Library books 4 hours, for 20 points: 12 under its budget.
    Hospice books 12 hours, for 120 points: 12 over its budget.
    City Farm books 8 hours, for 200 points: 30 over its budget.
    Youth Club books 4 hours, for 20 points: 30 under its budget.

    """
  with_tool(() => {
    expect run_command("--book 4", input: input) == CommandResult { stdout: bookings }
  })
}

test "books equal shares in the sheet's order, and leaves an unwanted skill out" with scenarios {
  input = """
    charity,budget,catering,legal,design
    hours,,2.5,2,1
    Hospice,1,0,1,0
    Library,1,0,3,0
    City Farm,1,0,7,0
    Youth Club,1,0,0,2
    """
  bookings = """
    catering: nobody wants it.

    legal, in 2 slots of 1 hour:
      Hospice: 1 hour, for a share of 2/3 (about 0.667).
      Library: 1 hour, for a share of 2/3 (about 0.667).
      City Farm: 0 hours, for a share of 2/3 (about 0.667).

    design, in 1 slot of 1 hour:
      Youth Club: 1 hour, for a share of 1.

    Hospice books 1 hour, for 1.5 points: 0.5 over its budget.
    Library books 1 hour, for 1.5 points: 0.5 over its budget.
    City Farm books 0 hours, for 0 points: 1 under its budget.
    Youth Club books 1 hour, for 1 point: exactly its budget.

    """
  with_tool(() => {
    expect run_command("--book 1", input: input) == CommandResult { stdout: bookings }
  })
}

test "the bookings spell names as the report does" with scenarios {
  input = "charity,budget,\"a\n\u{200f}\",b\u{1b}\nhours,,1,1\n\"B\u{2028}C\u{200f}\",1,1,0"
  with_tool(() => {
    expect run_command("--book 1 --csv", input: input).stdout.lines()[1..]
      == ["B\u{fffd}C,a\u{fffd},1,1"]
    expect run_command("--book 1", input: input).stdout.lines() == [
      "a\u{fffd}, in 1 slot of 1 hour:",
      "  B\u{fffd}C: 1 hour, for a share of 1.",
      "",
      "b\u{fffd}: nobody wants it.",
      "",
      "B\u{fffd}C books 1 hour, for 1 point: exactly its budget.",
    ]
  })
}

// The CSV.

const ark_sheet = [
  `charity,budget,"design, web",legal`,
  `hours,,2,1`,
  `"The ""Ark""",50,1,0`,
  `Library,2,1,0`,
  `"Mind, Body",38,1,1`,
].join("\n")

test "--csv prints each booking above 0, and quotes just the names that need it" with scenarios {
  rows = [
    `charity,skill,slots,hours`,
    `"The ""Ark""","design, web",5,5/3`,
    `"Mind, Body","design, web",1,1/3`,
    `"Mind, Body",legal,3,1`,
  ]
  with_tool(() => {
    expect run_command("--book 1/3 --csv", input: ark_sheet)
      == CommandResult { stdout: "{rows.join("\n")}\n" }
  })
}

test "--everyone goes with --csv" with scenarios {
  rows = [
    `charity,skill,slots,hours`,
    `"The ""Ark""","design, web",5,5/3`,
    `Library,"design, web",1,1/3`,
    `"Mind, Body",legal,3,1`,
  ]
  with_tool(() => {
    expect run_command("--book 1/3 --csv --everyone", input: ark_sheet)
      == CommandResult { stdout: "{rows.join("\n")}\n" }
  })
}

test "--csv puts an apostrophe before a name that could run as a formula" with scenarios {
  input = """
    charity,budget,-design
    hours,,12
    =1+1,1,1
    "=SUM(1,2)",1,1
    @Home,1,1
    +Plus,1,1
    '=1+1,1,1
    's Heeren Loo,1,1
    """
  rows = """
    charity,skill,slots,hours
    '=1+1,'-design,1,2
    "'=SUM(1,2)",'-design,1,2
    '@Home,'-design,1,2
    '+Plus,'-design,1,2
    ''=1+1,'-design,1,2
    's Heeren Loo,'-design,1,2

    """
  with_tool(() => {
    expect run_command("--book 2 --csv", input: input) == CommandResult { stdout: rows }
  })
}

test "--csv guards only the start of a printed name" with scenarios {
  input = """
    charity,budget,design
    hours,,6
    A;=1+1,1,1
    \u{200e}=1+1,1,1
    Sub-total,1,1
    """
  rows = """
    charity,skill,slots,hours
    A;=1+1,design,1,2
    '=1+1,design,1,2
    Sub-total,design,1,2

    """
  with_tool(() => {
    expect run_command("--book 2 --csv", input: input) == CommandResult { stdout: rows }
  })
}

test "only the CSV puts an apostrophe before a name" with scenarios {
  input = "charity,budget,design\nhours,,2\n@Home,10,1\n"
  bookings = """
    design, in 1 slot of 2 hours:
      @Home: 2 hours, for a share of 2.

    @Home books 2 hours, for 10 points: exactly its budget.

    """
  with_tool(() => {
    expect run_command("--book 2", input: input) == CommandResult { stdout: bookings }
    expect run_command("", input: input).stdout.contains("\n@Home spends 10 points")
  })
}

// A piece of a name as it's typed in a quoted cell, and as the report prints it.
table CellPiece  | typed: Str | printed: Str {
  equals         | "="        | "="
  plus           | "+"        | "+"
  minus          | "-"        | "-"
  at_sign        | "@"        | "@"
  apostrophe     | "'"        | "'"
  apostrophes    | "''"       | "''"
  curled         | "’"        | "’"
  comma          | ","        | ","
  quote          | "\"\""     | "\""
  digit          | "1"        | "1"
  direction_mark | "\u{200e}" | ""
  escape         | "\u{1b}"   | "\u{fffd}"
}

// Takes off the apostrophe that the CSV adds. If that gives each name back, no two print alike.
fn unmarked(cell: Str) -> Str {
  is_marked = cell.starts_with("'") and cell.trim_chars("'").first_bytes(1) is "=" | "+" | "-" | "@"
  if is_marked { cell[1..] } else { cell }
}

test "no cell of the CSV is a formula, and each name can be read back" (pieces: List<CellPiece>) {
  name = pieces.map(piece => piece.typed).join("")
  printed = pieces.map(piece => piece.printed).join("")
  if printed.is_empty() { return }
  market = sheet.read_market("charity,budget,\"{name}\"\nhours,,1\n\"{name}\",1,1")
  hour = Fraction.whole(fraction.one())
  bookings = booking.book(auction.clear(market), hour, is_for_everyone: false)
  cells = csv.rows(write_csv(market, bookings), ',')[1]
  for cell in cells { expect not "=+-@".bytes.has(cell[0]) }

  expect cells.map(cell => Text(unmarked(cell))) == [printed, printed, "1", "1"]
}
