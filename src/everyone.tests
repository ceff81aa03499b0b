// Tests --everyone through the whole command: what it books, and whom it warns of.
import server/scenarios { CommandResult, run_command, write_file }
import ./command { with_tool }

// The bookings.

test "--everyone rounds a larger charity down to make room for a small one" with scenarios {
  input = """
    charity,budget,design
    hours,,12
    Hospice,90,1
    Library,10,1
    """
  bookings = """
    design, in 3 slots of 4 hours:
      Hospice: 8 hours, for a share of 10.8.
      Library: 4 hours, for a share of 1.2.

    Hospice books 8 hours, for 200/3 (about 66.67) points: 70/3 (about 23.33) under its budget.
    Library books 4 hours, for 100/3 (about 33.33) points: 70/3 (about 23.33) over its budget.

    """
  with_tool(() => {
    expect run_command("--book 4 --everyone", input: input) == CommandResult { stdout: bookings }
  })
}

test "--everyone still rounds the largest leftover up" with scenarios {
  input = """
    charity,budget,legal
    hours,,6
    Hospice,27,1
    Library,18,1
    City Farm,14,1
    Youth Club,1,1
    """
  bookings = """
    legal, in 6 slots of 1 hour:
      Hospice: 2 hours, for a share of 2.7.
      Library: 2 hours, for a share of 1.8.
      City Farm: 1 hour, for a share of 1.4.
      Youth Club: 1 hour, for a share of 0.1.

    Hospice books 2 hours, for 20 points: 7 under its budget.
    Library books 2 hours, for 20 points: 2 over its budget.
    City Farm books 1 hour, for 10 points: 4 under its budget.
    Youth Club books 1 hour, for 10 points: 9 over its budget.

    """
  with_tool(() => {
    expect run_command("--book 1 --everyone", input: input) == CommandResult { stdout: bookings }
  })
}

test "a small charity needn't get the skill of its largest share" with scenarios {
  input = """
    charity,budget,design,legal
    hours,,4,4
    Hospice,13,1,0
    Library,18,0,1
    City Farm,6,1,1
    Youth Club,3,1,0
    """
  bookings = """
    design, in 2 slots of 2 hours:
      Hospice: 2 hours, for a share of 2.6.
      City Farm: 0 hours, for a share of 0.8.
      Youth Club: 2 hours, for a share of 0.6.

    legal, in 2 slots of 2 hours:
      Library: 2 hours, for a share of 3.6.
      City Farm: 2 hours, for a share of 0.4.

    Hospice books 2 hours, for 10 points: 3 under its budget.
    Library books 2 hours, for 10 points: 8 under its budget.
    City Farm books 2 hours, for 10 points: 4 over its budget.
    Youth Club books 2 hours, for 10 points: 7 over its budget.

    """
  with_tool(() => {
    expect run_command("--everyone --book 2", input: input) == CommandResult { stdout: bookings }
  })
}

test "a charity that makes room in one skill can be rounded up in another" with scenarios {
  input = """
    charity,budget,design,catering,legal
    hours,,1,2.5,3
    Hospice,20,1,0,1
    Library,17,0,0,1
    Youth Club,3,1,0,0
    """
  bookings = """
    design, in 1 slot of 1 hour:
      Hospice: 0 hours, for a share of 0.7.
      Youth Club: 1 hour, for a share of 0.3.

    catering: nobody wants it.

    legal, in 3 slots of 1 hour:
      Hospice: 2 hours, for a share of 1.3.
      Library: 1 hour, for a share of 1.7.

    Hospice books 2 hours, for 20 points: exactly its budget.
    Library books 1 hour, for 10 points: 7 under its budget.
    Youth Club books 1 hour, for 10 points: 7 over its budget.

    """
  with_tool(() => {
    expect run_command("--book 1 --everyone", input: input) == CommandResult { stdout: bookings }
  })
}

test "--everyone changes nothing if every charity books something" with scenarios {
  input = """
    charity,budget,design,legal
    hours,,2,3
    Hospice,14,1,0
    Library,27,0,1
    Youth Club,9,1,1
    """
  bookings = """
    design, in 2 slots of 1 hour:
      Hospice: 1 hour, for a share of 1.4.
      Youth Club: 1 hour, for a share of 0.6.

    legal, in 3 slots of 1 hour:
      Library: 3 hours, for a share of 2.7.
      Youth Club: 0 hours, for a share of 0.3.

    Hospice books 1 hour, for 10 points: 4 under its budget.
    Library books 3 hours, for 30 points: 3 over its budget.
    Youth Club books 1 hour, for 10 points: 1 over its budget.

    """
  with_tool(() => {
    expect run_command(each("--book 1", "--book 1 --everyone"), input: input)
      == CommandResult { stdout: bookings }
  })
}

const autumn: [u8] = embed "../examples/autumn.csv"

test "the README's example" with scenarios {
  header = "charity,skill,slots,hours\n"
  with_tool(() => {
    write_file("autumn.csv", autumn)
    expect run_command("--book 1 --csv autumn.csv").stdout
      == "{header}Hospice,design,6,6\nCity Farm,design,5,5\nLibrary,design,1,1\n"
    expect run_command("--book 1 --everyone --csv autumn.csv").stdout
      == "{header}Hospice,design,5,5\nCity Farm,design,5,5\nLibrary,design,1,1\nZoo,design,1,1\n"
    expect run_command("--book 4 --everyone --csv autumn.csv") == CommandResult {
      stdout: "{header}Hospice,design,1,4\nCity Farm,design,1,4\nLibrary,design,1,4\n",
      stderr: no_slot_for("Zoo"),
    }
  })
}

// The warnings.

fn no_slot_for(name: Str) -> Text { "volunteer-market: no slot is left for {name}\n" }

test "--everyone still books a sheet that has no room for every small charity" with scenarios {
  input = """
    charity,budget,design
    hours,,3
    Hospice,27,1
    Library,1,1
    Youth Club,2,1
    """
  bookings = """
    design, in 3 slots of 1 hour:
      Hospice: 2 hours, for a share of 2.7.
      Library: 0 hours, for a share of 0.1.
      Youth Club: 1 hour, for a share of 0.2.

    Hospice books 2 hours, for 20 points: 7 under its budget.
    Library books 0 hours, for 0 points: 1 under its budget.
    Youth Club books 1 hour, for 10 points: 8 over its budget.

    """
  with_tool(() => {
    expect run_command("--book 1 --everyone", input: input)
      == CommandResult { stdout: bookings, stderr: no_slot_for("Library") }
  })
}

test "the warnings come in the sheet's order" with scenarios {
  input = """
    charity,budget,design
    hours,,12
    Zoo,1,1
    Hospice,54,1
    City Farm,3,1
    Library,2,1
    """
  bookings = """
    design, in 3 slots of 4 hours:
      Zoo: 0 hours, for a share of 0.2.
      Hospice: 8 hours, for a share of 10.8.
      City Farm: 4 hours, for a share of 0.6.
      Library: 0 hours, for a share of 0.4.

    Zoo books 0 hours, for 0 points: 1 under its budget.
    Hospice books 8 hours, for 40 points: 14 under its budget.
    City Farm books 4 hours, for 20 points: 17 over its budget.
    Library books 0 hours, for 0 points: 2 under its budget.

    """
  with_tool(() => {
    expect run_command("--book 4 --everyone", input: input)
      == CommandResult { stdout: bookings, stderr: no_slot_for("Zoo") + no_slot_for("Library") }
  })
}

test "--everyone warns of a charity that has no row in the CSV" with scenarios {
  input = "charity,budget,design\nhours,,12\nHospice,27,1\nLibrary,1,1\nZoo,2,1\n"
  with_tool(() => {
    expect run_command("--book 4 --everyone --csv", input: input) == CommandResult {
      stdout: "charity,skill,slots,hours\nHospice,design,2,8\nZoo,design,1,4\n",
      stderr: no_slot_for("Library"),
    }
  })
}

// NOTES.md asks whether this should change.
test "a warning escapes the brace of a name that begins like JSON" with scenarios {
  input = "charity,budget,design\nhours,,1\nHospice,9,1\n\"\{\"\"a\",1,1\n"
  with_tool(() => {
    expect run_command("--book 1 --everyone", input: input).stderr == no_slot_for(`\x7b"a`)
  })
}

type Budget = Int where 1 <= it <= 30
type Applicant { budget: Budget, wants_legal: Bool }
type Applicants = List<Applicant> where 1 <= it.size <= 8

// The last charity's name is too long for a line of a log.
test "the warnings name just those who book nothing, in order and as the report does" (
  applicants: Applicants,
) with scenarios {
  var input = "charity,budget,design,legal\nhours,,2,1\n"
  for at, applicant in applicants {
    ratings = if applicant.wants_legal { "1,2" } else { "1,0" }
    input += "\"{9 - at}, \"\"é\"\"\\\u{1b}\u{200f}\",{applicant.budget},{ratings}\n"
  }

  input += "={"long ".repeat(300)}name,1,1,0\n"
  with_tool(() => {
    totals = run_command("--book 1 --everyone", input: input).stdout.lines().map(line => Text(line))
    left_out = totals.filter(line => line.contains(" books 0 hours"))
    warnings = left_out.map(line => no_slot_for(line.cut_text(" books ").0)).join("")
    form = each("", "--csv")
    for_everyone = run_command("--book 1 --everyone {form}", input: input)
    expect (for_everyone.exit_code, for_everyone.stderr) == (0, warnings)
    expect run_command("--book 1 {form}", input: input).stderr == ""
  })
}
