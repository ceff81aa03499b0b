// These tests run the real main on a simulated machine.
import tasks
import server/scenarios { CommandResult, run_command, start_command, write_file }
import ./command { failure, small_sheet, spring, with_tool }

// The command line.

test "the help shows a sheet" with scenarios {
  with_tool(() => {
    expect run_command("--help").stdout.contains("hours,,40,30,20\n")
  })
}

test "the help explains the options" with scenarios {
  with_tool(() => {
    expect run_command("--help").stdout
      .contains(each("--book HOURS  print bookings", "--csv  ", "--everyone  "))
  })
}

test "a slot's length has to be a number above 0" with scenarios {
  with_tool(() => {
    hours = each("", "0", "0.0", "0/3", "1/0", "-1", "1e3", "two", "''")
    refusal = run_command("in.csv --book {hours}")
    expect refusal.exit_code == 2 and refusal.stdout == "" and refusal.stderr.contains("--book")
  })
}

test "--everyone needs --book" with scenarios {
  with_tool(() => {
    expect run_command(
      "--everyone",
      input: "charity,budget,design\nhours,,12\nHospice,90,1\nLibrary,10,1\n",
    ) == failure(2, "--everyone needs --book (see --help)")
  })
}

test "--csv prints no header if it fails" with scenarios {
  with_tool(() => {
    expect run_command("--csv in.csv") == failure(2, "--csv needs --book (see --help)")
    expect run_command("--csv --book 2 in.csv")
      == failure(1, "design has 3 hours, which isn't a whole number of slots of 2 hours")
  })
}

// Reading a sheet and printing its report.

const small_report = """
  Skill      Hours  Points an hour
  design     3      7/3 (about 2.33)
  carpentry  1      3
  juggling   5      0 (nobody wants it, so the company keeps these hours)

  Library spends 7 points, at 6/7 (about 0.857) usefulness per point.
    3 hours of design, for 7 points.
    No carpentry: rated 1, it gives only 1/3 (about 0.333) per point. Its price would have to fall to 7/6 (about 1.17).
    No juggling: rated 0, so it's of no use at any price.

  Shelter spends 3 points, at 4/3 (about 1.33) usefulness per point.
    1 hour of carpentry, for 3 points.
    No design: rated 0, so it's of no use at any price.
    No juggling: rated 0, so it's of no use at any price.

  """

test "reads a file or standard input" with scenarios {
  with_tool(() => {
    expect run_command("in.csv") == CommandResult { stdout: small_report }
    expect run_command("", input: small_sheet) == CommandResult { stdout: small_report }
    expect run_command("-", input: small_sheet) == CommandResult { stdout: small_report }
  })
}

test "the README's example" with scenarios {
  spring_report = """
    Skill        Hours  Points an hour
    design       40     25/9 (about 2.78)
    bookkeeping  30     10/3 (about 3.33)
    carpentry    20     40/9 (about 4.44)

    Food Bank spends 100 points, at 1.8 usefulness per point.
      30 hours of bookkeeping, for 100 points.
      No design: rated 2, it gives only 0.72 per point. Its price would have to fall to 10/9 (about 1.11).
      No carpentry: rated 3, it gives only 0.675 per point. Its price would have to fall to 5/3 (about 1.67).

    Youth Theatre spends 60 points, at 1.8 usefulness per point.
      18.4 hours of design, for 460/9 (about 51.11) points.
      2 hours of carpentry, for 80/9 (about 8.89) points.
      No bookkeeping: rated 1, it gives only 0.3 per point. Its price would have to fall to 5/9 (about 0.556).

    Animal Shelter spends 80 points, at 2.025 usefulness per point.
      18 hours of carpentry, for 80 points.
      No design: rated 1, it gives only 0.36 per point. Its price would have to fall to 40/81 (about 0.494).
      No bookkeeping: rated 0, so it's of no use at any price.

    Literacy Project spends 60 points, at 2.52 usefulness per point.
      21.6 hours of design, for 60 points.
      No bookkeeping: rated 4, it gives only 1.2 per point. Its price would have to fall to 100/63 (about 1.59).
      No carpentry: rated 0, so it's of no use at any price.

    """
  with_tool(() => {
    write_file("spring.csv", spring)
    expect run_command("spring.csv") == CommandResult { stdout: spring_report }
  })
}

test "reports a tie, and a skill that nobody wants" with scenarios {
  input = """
    charity,budget,design,legal,catering
    hours,,6,3,2.5
    Hospice,20,0.5,1,0
    Library,20,1/3,0,0
    """
  printed = """
    Skill     Hours  Points an hour
    design    6      10/3 (about 3.33)
    legal     3      20/3 (about 6.67)
    catering  2.5    0 (nobody wants it, so the company keeps these hours)

    Hospice spends 20 points, at 0.15 usefulness per point.
      3 hours of legal, for 20 points.
      No design: rated 0.5, it's just as good value, so a swap would gain nothing.
      No catering: rated 0, so it's of no use at any price.

    Library spends 20 points, at 0.1 usefulness per point.
      6 hours of design, for 20 points.
      No legal: rated 0, so it's of no use at any price.
      No catering: rated 0, so it's of no use at any price.

    """
  with_tool(() => {
    expect run_command("", input: input) == CommandResult { stdout: printed }
  })
}

test "reports on a sheet as a spreadsheet saves it" with scenarios {
  input = [
    "\u{feff}Charity, Budget, \"design, web\", legal",
    "Hours, , 7.50, 4",
    ",,,",
    "\"Mind, Body\" , 25/3, 3, 1",
    "Zoo, 10, .5, 2",
    "",
  ].join("\r\n")
  printed = """
    Skill        Hours  Points an hour
    design, web  7.5    10/9 (about 1.11)
    legal        4      2.5

    Mind, Body spends 25/3 (about 8.33) points, at 2.7 usefulness per point.
      7.5 hours of design, web, for 25/3 (about 8.33) points.
      No legal: rated 1, it gives only 0.4 per point. Its price would have to fall to 10/27 (about 0.370).

    Zoo spends 10 points, at 0.8 usefulness per point.
      4 hours of legal, for 10 points.
      No design, web: rated 0.5, it gives only 0.45 per point. Its price would have to fall to 0.625.

    """
  with_tool(() => {
    expect run_command("-", input: input) == CommandResult { stdout: printed }
  })
}

test "a reader that goes away ends the tool with 141" with scenarios {
  with_tool(() => {
    process = start_command("in.csv")
    process.close_output()
    expect process.wait_for_exit(1m) == 141
  })
}

// A test measures CPU time in steps, so the limit doesn't depend on the machine.
test "one long number doesn't stall the report, whatever its form and wherever it is" {
  (zeros, nines) = ("0".repeat(20_000), "9".repeat(20_000))
  long = each("1{zeros}", "0.{zeros}1", "1/3{zeros}", "1.{zeros}1", nines, "0.{nines}", "1/{nines}")
  (hours, budget, rating) = each((long, "5", "7"), ("3", long, "7"), ("3", "5", long))
  output = tasks.isolated(
    limits: tasks.Limits { cpu: :total(1s) },
    () => report_for("charity,budget,a\nhours,,{hours}\nA,{budget},{rating}"),
  )

  expect output.count(" spends ") == 1
}

// Sheets that are refused.

test "says what's wrong, and prints no prices" with scenarios {
  with_tool(() => {
    missing = each("x", "missing.csv")
    expect run_command(missing) == failure(2, "\"{missing}\": no such file or folder")
    expect run_command("", input: "{small_sheet}\nZoo,0,1,1,1")
      == failure(1, "line 5: the budget of Zoo must be more than 0")
    write_file("latin.csv", [0x43, 0xe9])
    expect run_command("latin.csv") == failure(1, "the sheet must be CSV text in UTF-8")
  })
}

test "names the first skill that isn't whole slots, after any mistake in the sheet" with scenarios {
  with_tool(() => {
    write_file("spring.csv", spring)
    expect run_command("--book {each("4", "4.0")} spring.csv")
      == failure(1, "bookkeeping has 30 hours, which isn't a whole number of slots of 4 hours")
    expect run_command("--book 2 in.csv")
      == failure(1, "design has 3 hours, which isn't a whole number of slots of 2 hours")
    expect run_command("--book 2", input: "{small_sheet}\nZoo,0,1,1,1")
      == failure(1, "line 5: the budget of Zoo must be more than 0")

    no_rating = "charity,budget,design,legal\nhours,,8,4\nHospice,10,1,2\nLibrary,10,3,\n"
    not_number = `must be a number such as 0, 12, 7.5 or 25/3, not ""`
    expect run_command("--book 5", input: no_rating)
      == failure(1, "line 4: the rating of legal by Library {not_number}")
  })
}

const delete_totals = "so delete the totals, or else use a fuller name"

test "a spreadsheet's totals are refused, whatever the options" with scenarios {
  row = "{spring.utf8_lossy()}Total,300,15,11,20\n"
  column = """
    charity,budget,design,legal,GRAND  total
    hours,,8,4,12
    Hospice,10,1,2,3
    Library,10,3,1,4
    """
  with_tool(() => {
    options = each("", "--book 2", "--book 2 --csv --everyone")
    expect run_command(options, input: row)
      == failure(1, "line 7: the charity Total looks like a total, {delete_totals}")
    expect run_command(options, input: column)
      == failure(1, "line 1: the skill GRAND  total looks like a total, {delete_totals}")
  })
}

test "two stray quotes don't merge charities, whatever the options" with scenarios {
  input = "charity,budget,design\nhours,,12\nFarm,10,1\n\"Hospice,10,1\nLibrary,10,1\nZoo\",10,1\n"
  with_tool(() => {
    expect run_command(each("", "--book 2", "--book 2 --csv"), input: input)
      == failure(1, "line 4: a charity's name has a line break, so a quote may be misplaced")
  })
}

// Changes one byte of a valid sheet, or cuts the sheet off there.
test "a damaged sheet is refused or cleared" (position: u16, new_byte: u8?) {
  var input = copy small_sheet.bytes
  index = Int(position) % input.size
  if new_byte is some(byte) { input[index] = byte } else { input.truncate(index) }
  market = sheet.read_market(input.utf8_lossy()) catch mistake {
    expect 1 <= mistake.line <= 5
    return
  }

  output = tasks.isolated(
    limits: tasks.Limits { cpu: :total(1s), memory: 1 << 28 },
    () => report.write(market, auction.clear(market)),
  )

  expect output.count(" spends ") == market.charities.size
}
