// The command: reads a sheet, clears its market and prints the report or the bookings.
import cli
import io
import system
import ./auction
import ./booking { Bookings }
import ./booking_report
import ./clearing { Outcome }
import ./market { Amount, Market }
import ./naming { Name }
import ./numerals
import ./report
import ./sheet

const command_name = "volunteer-market"

// Finds the exact prices at which charities share a company's volunteer hours.
//
// It reads a CSV sheet from FILE, or else from standard input. The second row has the hours on
// offer. Each later row has a charity's budget in points, and how useful an hour of each skill is:
//
//     charity,budget,design,bookkeeping,carpentry
//     hours,,40,30,20
//     Food Bank,100,2,6,3
//     Animal Shelter,80,1,0,9
//
// With --book, it rounds each charity's hours up or down to whole slots, so that every wanted hour
// is still booked once. A slot's length is written as in the sheet, such as 2, 1.5 or 1/3.
//
// With --everyone too, a charity whose shares add up to less than one slot books one, and a larger
// charity is rounded down to make room. If rounding can't free enough slots, as few charities as
// possible go without, and each of them is named on standard error.
data Options {
  file: cli.FileOrDash?,
  book: Slot?,     // print bookings in slots of this many hours, in place of the report
  csv: Bool,       // with --book, print only a CSV row for each booking: charity,skill,slots,hours
  everyone: Bool,  // with --book, give each small charity a slot before anybody else is rounded up
}
  where book is not none or not csv, "--csv needs --book",
    book is not none or not everyone, "--everyone needs --book"

Options is cli.Cli { file as "FILE", book as "--book HOURS" }

data Slot { hours: Amount }

Slot is Shown {
  fn text(self) -> Text { "{@hours.numerator}/{@hours.denominator}" }
}

Slot is FromText {
  misfit = "must be a number above 0, such as 2, 1.5 or 1/3"

  fn read(text: Str) -> Slot? { Slot { hours: try Amount.of(try numerals.parse(text)) } }
}

// What the options ask for.
type Job = report | bookings(Request)

data Request { slot: Amount, is_csv: Bool, is_for_everyone: Bool }

fn Options.job(self) -> Job {
  claim if result is :bookings(request) { @book?.hours == request.slot } else { @book is none }

  slot = @book else return :report
  :bookings(Request { slot: slot.hours, is_csv: @csv, is_for_everyone: @everyone })
}

// What to print, and the names of the charities to warn about.
data Output { text: Text, names_left_out: List<Name> = [] }

// A wanted skill's hours aren't a whole number of slots.
data Uneven { message: Text }

table Failure | exit_code: u8 {
  bad_sheet   | 1
  unreadable  | 2
  lost_output | 3
}

fn with_command_name(line: LogLine) -> LogLine { "{system.unquoted_line(command_name)}: {line}" }

fn Failure.report(self, message: Str) -> u8 {
  io.report(@exit_code, with_command_name(system.unquoted_line(message)))
}

fn warn_of(names: [Name]) {
  for name in names {
    Log.line(with_command_name("no slot is left for {system.unquoted_line("{name}")}"))
  }
}

fn read_input(file: cli.FileOrDash?) -> List<u8> { io.reader_or_stdin(file?.path()).read_all() }

fn report_for(text: Str) -> Text uses nothing {
  // Every valid sheet gets a report. The recursion is the library's, which halves a long number.
  claim terminates
  claim never panics except ["deep recursion"]
  claim succeeds == (sheet.read_rows(text) returns rows and sheet.is_valid(rows))

  // It's the whole report, on just the market that the sheet describes.
  claim if succeeds {
    any report.write(market, _) returned written {
      written == result and sheet.is_market_of(sheet.read_rows(text), market)
    }
  }

  market = sheet.read_market(text)
  report.write(market, auction.clear(market))
}

fn check_whole_slots(market: Market, slot: Amount) {
  claim succeeds
    == every skill in 0..market.skills.size { not booking.is_uneven(market, slot, skill) }

  if booking.first_uneven_skill(market, slot) is some(at) {
    fail Uneven { message: booking_report.why_uneven(market.skills[at], slot) }
  }
}

fn Request.output(self, market: Market, outcome: Outcome, bookings: Bookings) -> Output {
  proved require clearing.fits(market, outcome) and bookings.fits(outcome)
  claim if @is_csv {
    result.text == booking_report.write_csv(market, bookings)
  } else {
    result.text == booking_report.write(market, outcome, bookings)
  }

  // With --everyone, the warnings are for those who are left out. Otherwise there are none.
  claim if @is_for_everyone {
    result.names_left_out == bookings.left_out().map(at => market.charities[at].name)
  } else {
    result.names_left_out.is_empty()
  }

  Output {
    text: if @is_csv {
      booking_report.write_csv(market, bookings)
    } else {
      booking_report.write(market, outcome, bookings)
    },
    names_left_out: if @is_for_everyone {
      booking_report.names_left_out(market, bookings)
    } else {
      []
    },
  }
}

fn bookings_for(text: Str, request: Request) -> Output uses nothing {
  // Every valid sheet gets its bookings, unless a wanted skill's hours aren't whole slots.
  claim terminates
  claim never panics except ["deep recursion"]
  claim succeeds
    == (sheet.read_market(text) returns market and every skill in 0..market.skills.size {
      not booking.is_uneven(market, request.slot, skill)
    })

  // They're for the sheet's market, round the shares that its report has, and cover every wanted
  // hour.
  claim if succeeds {
    market = sheet.read_market(text)
    outcome = auction.clear(market)
    bookings = booking.book(outcome, request.slot, request.is_for_everyone)
    sheet.is_market_of(sheet.read_rows(text), market)
      and bookings.books_every_hour(market, outcome)
      and result == request.output(market, outcome, bookings)
  }

  market = sheet.read_market(text)
  check_whole_slots(market, request.slot)
  outcome = auction.clear(market)
  proof booking.shares_are_whole_slots(market, outcome, request.slot)
  bookings = booking.book(outcome, request.slot, request.is_for_everyone)
  proof bookings.leaves_no_hour(market, outcome)
  request.output(market, outcome, bookings)
}

fn output_for(text: Str, job: Job) -> Output uses nothing {
  // It passes on the job's own answer or failure.
  claim match job {
    :report => if fails {
      report_for(text) fails
    } else {
      result == Output { text: report_for(text) }
    }
    :bookings(request) => if fails {
      bookings_for(text, request) fails
    } else {
      result == bookings_for(text, request)
    }
  }

  match job {
    :report => Output { text: report_for(text) }
    :bookings(request) => bookings_for(text, request)
  }
}

// Reads the sheet, prints the job's output and any warnings, and returns the exit code.
fn run(file: cli.FileOrDash?, job: Job) -> u8 {
  // What's printed depends on nothing but the sheet and the options, so a tie is always settled in
  // the same way.
  claim if result == 0 {
    any read_input(from) returned input {
      from == file
        and input.utf8() is some(text)
        and io.printed() == output_for(text, job).text
        and any warn_of(names) returned _ { names == output_for(text, job).names_left_out }
    }
  }

  // The warnings come once, and only with the whole output.
  claim warn_of.calls.size == if result == 0 { 1 } else { 0 }

  // Any other exit code has its own cause, so a valid sheet is never turned away.
  claim match result {
    0 => true
    1 => any read_input(_) returned input {
      input.utf8() is none or (input.utf8() is some(text) and output_for(text, job) fails)
    }
    2 => read_input failed _
    else => result == 3 and io.with_stdout failed _
  }

  // Nothing is printed for a sheet that's refused.
  claim result == 0 or result == Failure.lost_output.exit_code or io.printed() == ""

  input = read_input(file) catch e { return Failure.unreadable.report("{e}") }
  text = input.utf8() else return Failure.bad_sheet.report("the sheet must be CSV text in UTF-8")
  output = output_for(text, job) catch e {
    return match e {
      sheet.Mistake(mistake) => Failure.bad_sheet.report("line {mistake.line}: {mistake.message}")
      Uneven(uneven) => Failure.bad_sheet.report(uneven.message)
    }
  }

  io.with_stdout(add => add(output.text)) catch e {
    return Failure.lost_output.report("the output is incomplete: {e}")
  }

  warn_of(output.names_left_out)
  0
}

fn main() -> u8 {
  options = cli.read<Options>(command_name) catch e { return cli.report(e) }
  run(options.file, options.job())
}
