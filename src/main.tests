// These tests run the real main on a simulated machine.
import csv
import tasks
import server/scenarios { CommandResult, run_command, start_command, write_file }
import ./command { failure, small_sheet, spring, with_tool }
import ./fraction

const small_report = """
  Skill      Hours  Points an hour
  design     3      7/3 (about 2.33)
  carpentry  1      3
  juggling   5      0 (nobody wants it, so the company keeps these hours)

  Library spends 7 points, at 6/7 (about 0.857) usefulness per point.
    3 hours of design, for 7 points.
    No carpentry: rated 1, it gives only 1/3 (about 0.333) per point. Its price would have to fall to 7/6 (about 1.17).
    No juggling: rated 0, so it's of no use at any price.

  Shelter spends 3 points, at 4/3 (about 1.33) usefulness per point.
    1 hour of carpentry, for 3 points.
    No design: rated 0, so it's of no use at any price.
    No juggling: rated 0, so it's of no use at any price.

  """

test "reads a file or standard input" with scenarios {
  with_tool(() => {
    expect run_command("in.csv") == CommandResult { stdout: small_report }
    expect run_command("", input: small_sheet) == CommandResult { stdout: small_report }
    expect run_command("-", input: small_sheet) == CommandResult { stdout: small_report }
  })
}

test "the README's example" with scenarios {
  beginning = """
    Skill        Hours  Points an hour
    design       40     25/9 (about 2.78)
    bookkeeping  30     10/3 (about 3.33)
    carpentry    20     40/9 (about 4.44)

    Food Bank spends 100 points, at 1.8 usefulness per point.
      30 hours of bookkeeping, for 100 points.
    """
  with_tool(() => {
    write_file("spring.csv", spring)
    expect run_command("spring.csv").stdout.starts_with(beginning)
  })
}

test "says what's wrong, and prints no prices" with scenarios {
  with_tool(() => {
    expect run_command("x") == failure(2, "\"x\": no such file or folder")
    expect run_command("", input: "{small_sheet}\nZoo,0,1,1,1")
      == failure(1, "line 5: the budget of Zoo must be more than 0")
    write_file("latin.csv", [0x43, 0xe9])
    expect run_command("latin.csv") == failure(1, "the sheet must be CSV text in UTF-8")
  })
}

test "the help shows a sheet" with scenarios {
  with_tool(() => {
    expect run_command("--help").stdout.contains("hours,,40,30,20\n")
  })
}

// Changes one byte of a valid sheet, or cuts the sheet off there.
test "a damaged sheet is refused or cleared" (position: u16, new_byte: u8?) {
  var input = copy small_sheet.bytes
  index = Int(position) % input.size
  if new_byte is some(byte) { input[index] = byte } else { input.truncate(index) }
  market = sheet.read_market(input.utf8_lossy()) catch mistake {
    expect 1 <= mistake.line <= 5
    return
  }

  output = tasks.isolated(
    limits: tasks.Limits { cpu: :total(1s), memory: 1 << 28 },
    () => report.write(market, auction.clear(market)),
  )

  expect output.count(" spends ") == market.charities.size
}

test "a reader that goes away ends the tool with 141" with scenarios {
  with_tool(() => {
    process = start_command("in.csv")
    process.close_output()
    expect process.wait_for_exit(1m) == 141
  })
}

// A test measures CPU time in steps, so the limit doesn't depend on the machine.
test "one long number doesn't stall the report, whatever its form and wherever it is" {
  (zeros, nines) = ("0".repeat(20_000), "9".repeat(20_000))
  long = each("1{zeros}", "0.{zeros}1", "1/3{zeros}", "1.{zeros}1", nines, "0.{nines}", "1/{nines}")
  (hours, budget, rating) = each((long, "5", "7"), ("3", long, "7"), ("3", "5", long))
  output = tasks.isolated(
    limits: tasks.Limits { cpu: :total(1s) },
    () => report_for("charity,budget,a\nhours,,{hours}\nA,{budget},{rating}"),
  )

  expect output.count(" spends ") == 1
}

test "books the README's example" with scenarios {
  bookings = """
    design, in 20 slots of 2 hours:
      Youth Theatre: 18 hours, for a share of 18.4.
      Literacy Project: 22 hours, for a share of 21.6.

    bookkeeping, in 15 slots of 2 hours:
      Food Bank: 30 hours, for a share of 30.

    carpentry, in 10 slots of 2 hours:
      Youth Theatre: 2 hours, for a share of 2.
      Animal Shelter: 18 hours, for a share of 18.

    Food Bank books 30 hours, for 100 points: exactly its budget.
    Youth Theatre books 20 hours, for 530/9 (about 58.89) points: 10/9 (about 1.11) under its budget.
    Animal Shelter books 18 hours, for 80 points: exactly its budget.
    Literacy Project books 22 hours, for 550/9 (about 61.11) points: 10/9 (about 1.11) over its budget.

    """
  with_tool(() => {
    write_file("spring.csv", spring)
    expect run_command("--book {each("2", "2.0", "4/2")} spring.csv")
      == CommandResult { stdout: bookings }
  })
}

test "a charity's total is rounded up only once" with scenarios {
  input = """
    charity,budget,design,legal
    hours,,5,6
    Hospice,23,1,0
    Library,13,2,0
    Night Shelter,13,0,1
    City Farm,33,1,4
    Youth Club,28,3,3
    """
  bookings = """
    design, in 5 slots of 1 hour:
      Hospice: 2 hours, for a share of 2.3.
      Library: 1 hour, for a share of 1.3.
      Youth Club: 2 hours, for a share of 1.4.

    legal, in 6 slots of 1 hour:
      Night Shelter: 2 hours, for a share of 1.3.
      City Farm: 3 hours, for a share of 3.3.
      Youth Club: 1 hour, for a share of 1.4.

    Hospice books 2 hours, for 20 points: 3 under its budget.
    Library books 1 hour, for 10 points: 3 under its budget.
    Night Shelter books 2 hours, for 20 points: 7 over its budget.
    City Farm books 3 hours, for 30 points: 3 under its budget.
    Youth Club books 3 hours, for 30 points: 2 over its budget.

    """
  with_tool(() => {
    expect run_command("--book 1", input: input) == CommandResult { stdout: bookings }
  })
}

test "a charity with a share is listed even if it books nothing" with scenarios {
  input = """
    charity,budget,design,legal,carpentry
    hours,,8,12,8
    Library,32,1,0,0
    Hospice,108,0,1,0
    City Farm,170,0,0,1
    Youth Club,50,1,2,5
    """
  bookings = """
    design, in 2 slots of 4 hours:
      Library: 4 hours, for a share of 6.4.
      Youth Club: 4 hours, for a share of 1.6.

    legal, in 3 slots of 4 hours:
      Hospice: 12 hours, for a share of 10.8.
      Youth Club: 0 hours, for a share of 1.2.

    carpentry, in 2 slots of 4 hours:
      City Farm: 8 hours, for a share of 6.8.
      Youth Club: 0 hours, for a share of 1.2.

    Library books 4 hours, for 20 points: 12 under its budget.
    Hospice books 12 hours, for 120 points: 12 over its budget.
    City Farm books 8 hours, for 200 points: 30 over its budget.
    Youth Club books 4 hours, for 20 points: 30 under its budget.

    """
  with_tool(() => {
    expect run_command("--book 4", input: input) == CommandResult { stdout: bookings }
  })
}

test "books equal shares in the sheet's order, and leaves an unwanted skill out" with scenarios {
  input = """
    charity,budget,catering,legal,design
    hours,,2.5,2,1
    Hospice,1,0,1,0
    Library,1,0,3,0
    City Farm,1,0,7,0
    Youth Club,1,0,0,2
    """
  bookings = """
    catering: nobody wants it.

    legal, in 2 slots of 1 hour:
      Hospice: 1 hour, for a share of 2/3 (about 0.667).
      Library: 1 hour, for a share of 2/3 (about 0.667).
      City Farm: 0 hours, for a share of 2/3 (about 0.667).

    design, in 1 slot of 1 hour:
      Youth Club: 1 hour, for a share of 1.

    Hospice books 1 hour, for 1.5 points: 0.5 over its budget.
    Library books 1 hour, for 1.5 points: 0.5 over its budget.
    City Farm books 0 hours, for 0 points: 1 under its budget.
    Youth Club books 1 hour, for 1 point: exactly its budget.

    """
  with_tool(() => {
    expect run_command("--book 1", input: input) == CommandResult { stdout: bookings }
  })
}

test "names the first skill that isn't whole slots, after any mistake in the sheet" with scenarios {
  with_tool(() => {
    write_file("spring.csv", spring)
    expect run_command("--book {each("4", "4.0")} spring.csv")
      == failure(1, "bookkeeping has 30 hours, which isn't a whole number of slots of 4 hours")
    expect run_command("--book 2 in.csv")
      == failure(1, "design has 3 hours, which isn't a whole number of slots of 2 hours")
    expect run_command("--book 2", input: "{small_sheet}\nZoo,0,1,1,1")
      == failure(1, "line 5: the budget of Zoo must be more than 0")
  })
}

test "a slot's length has to be a number above 0" with scenarios {
  with_tool(() => {
    hours = each("", "0", "0.0", "0/3", "1/0", "-1", "1e3", "two", "''")
    refusal = run_command("in.csv --book {hours}")
    expect refusal.exit_code == 2 and refusal.stdout == "" and refusal.stderr.contains("--book")
  })
}

test "the bookings spell names as the report does" {
  input = "charity,budget,\"a\n\u{200f}\",b\u{1b}\nhours,,1,1\n\"B\u{2028}C\u{200f}\",1,1,0"
  hour = fraction.Fraction.whole(fraction.one())
  expect bookings_for(input, hour, is_csv: true).text.lines()[1..] == ["B\u{fffd}C,a\u{fffd},1,1"]
  expect bookings_for(input, hour, is_csv: false).text.lines() == [
    "a\u{fffd}, in 1 slot of 1 hour:",
    "  B\u{fffd}C: 1 hour, for a share of 1.",
    "",
    "b\u{fffd}: nobody wants it.",
    "",
    "B\u{fffd}C books 1 hour, for 1 point: exactly its budget.",
  ]
}

test "--csv prints each booking above 0, and quotes just the names that need it" with scenarios {
  input = [
    `charity,budget,"design, web",legal`,
    `hours,,2,1`,
    `"The ""Ark""",50,1,0`,
    `Library,2,1,0`,
    `"Mind, Body",38,1,1`,
  ]
  rows = [
    `charity,skill,slots,hours`,
    `"The ""Ark""","design, web",5,5/3`,
    `"Mind, Body","design, web",1,1/3`,
    `"Mind, Body",legal,3,1`,
  ]
  with_tool(() => {
    expect run_command("--book 1/3 --csv", input: input.join("\n"))
      == CommandResult { stdout: "{rows.join("\n")}\n" }
  })
}

test "--csv prints no header if it fails" with scenarios {
  with_tool(() => {
    expect run_command("--csv in.csv") == failure(2, "--csv needs --book (see --help)")
    expect run_command("--csv --book 2 in.csv")
      == failure(1, "design has 3 hours, which isn't a whole number of slots of 2 hours")
  })
}

test "--everyone goes with --csv" with scenarios {
  input = [
    `charity,budget,"design, web",legal`,
    `hours,,2,1`,
    `"The ""Ark""",50,1,0`,
    `Library,2,1,0`,
    `"Mind, Body",38,1,1`,
  ]
  rows = [
    `charity,skill,slots,hours`,
    `"The ""Ark""","design, web",5,5/3`,
    `Library,"design, web",1,1/3`,
    `"Mind, Body",legal,3,1`,
  ]
  with_tool(() => {
    expect run_command("--book 1/3 --csv --everyone", input: input.join("\n"))
      == CommandResult { stdout: "{rows.join("\n")}\n" }
  })
}

test "--everyone needs --book" with scenarios {
  with_tool(() => {
    expect run_command(
      "--everyone",
      input: "charity,budget,design\nhours,,12\nHospice,90,1\nLibrary,10,1\n",
    ) == failure(2, "--everyone needs --book (see --help)")
  })
}

test "the help explains the options" with scenarios {
  with_tool(() => {
    expect run_command("--help").stdout
      .contains(each("--book HOURS  print bookings", "--csv  ", "--everyone  "))
  })
}

const delete_totals = "so delete the totals, or else use a fuller name"

test "a spreadsheet's totals are refused, whatever the options" with scenarios {
  row = "{spring.utf8_lossy()}Total,300,15,11,20\n"
  column = """
    charity,budget,design,legal,GRAND  total
    hours,,8,4,12
    Hospice,10,1,2,3
    Library,10,3,1,4
    """
  with_tool(() => {
    options = each("", "--book 2", "--book 2 --csv --everyone")
    expect run_command(options, input: row)
      == failure(1, "line 7: the charity Total looks like a total, {delete_totals}")
    expect run_command(options, input: column)
      == failure(1, "line 1: the skill GRAND  total looks like a total, {delete_totals}")
  })
}

test "two stray quotes don't merge charities, whatever the options" with scenarios {
  input = "charity,budget,design\nhours,,12\nFarm,10,1\n\"Hospice,10,1\nLibrary,10,1\nZoo\",10,1\n"
  with_tool(() => {
    expect run_command(each("", "--book 2", "--book 2 --csv"), input: input)
      == failure(1, "line 4: a charity's name has a line break, so a quote may be misplaced")
  })
}

test "--csv puts an apostrophe before a name that could run as a formula" with scenarios {
  input = """
    charity,budget,-design
    hours,,12
    =1+1,1,1
    "=SUM(1,2)",1,1
    @Home,1,1
    +Plus,1,1
    '=1+1,1,1
    's Heeren Loo,1,1
    """
  rows = """
    charity,skill,slots,hours
    '=1+1,'-design,1,2
    "'=SUM(1,2)",'-design,1,2
    '@Home,'-design,1,2
    '+Plus,'-design,1,2
    ''=1+1,'-design,1,2
    's Heeren Loo,'-design,1,2

    """
  with_tool(() => {
    expect run_command("--book 2 --csv", input: input) == CommandResult { stdout: rows }
  })
}

test "other output marks no name, and near misses are still accepted" with scenarios {
  input = """
    charity,budget,"web
    design"
    hours,,8
    Total Sports,10,1
    @Home,10,1
    Café,10,1
    Cafe,10,1
    """
  bookings = """
    web\u{fffd}design, in 4 slots of 2 hours:
      Total Sports: 2 hours, for a share of 2.
      @Home: 2 hours, for a share of 2.
      Café: 2 hours, for a share of 2.
      Cafe: 2 hours, for a share of 2.

    Total Sports books 2 hours, for 10 points: exactly its budget.
    @Home books 2 hours, for 10 points: exactly its budget.
    Café books 2 hours, for 10 points: exactly its budget.
    Cafe books 2 hours, for 10 points: exactly its budget.

    """
  with_tool(() => {
    expect run_command("--book 2", input: input) == CommandResult { stdout: bookings }
    expect run_command("", input: input).stdout.contains("\n@Home spends 10 points")
  })
}

// A piece of a name as it's typed in a quoted cell, and as the report prints it.
table Piece      | typed: Str | printed: Str {
  equals         | "="        | "="
  plus           | "+"        | "+"
  minus          | "-"        | "-"
  at_sign        | "@"        | "@"
  apostrophe     | "'"        | "'"
  apostrophes    | "''"       | "''"
  curled         | "’"        | "’"
  comma          | ","        | ","
  quote          | "\"\""     | "\""
  digit          | "1"        | "1"
  direction_mark | "\u{200e}" | ""
  escape         | "\u{1b}"   | "\u{fffd}"
}

// Takes off the apostrophe that the CSV adds. If that gives each name back, no two print alike.
fn unmarked(cell: Str) -> Str {
  is_marked = cell.starts_with("'") and cell.trim_chars("'").first_bytes(1) is "=" | "+" | "-" | "@"
  if is_marked { cell[1..] } else { cell }
}

test "no cell of the CSV is a formula, and each name can be read back" (pieces: List<Piece>) {
  name = pieces.map(piece => piece.typed).join("")
  printed = pieces.map(piece => piece.printed).join("")
  if printed.is_empty() { return }
  input = "charity,budget,\"{name}\"\nhours,,1\n\"{name}\",1,1"
  hour = fraction.Fraction.whole(fraction.one())
  cells = csv.rows(bookings_for(input, hour, is_csv: true).text, ',')[1]
  for cell in cells { expect not "=+-@".bytes.has(cell[0]) }

  expect cells.map(cell => Text(unmarked(cell))) == [printed, printed, "1", "1"]
}
