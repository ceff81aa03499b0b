// The command: reads a sheet, clears its market and prints the report or the bookings.
import cli
import io
import system
import ./auction
import ./booking
import ./booking_report
import ./market { Amount }
import ./naming { Name }
import ./numerals
import ./report
import ./sheet

// Finds the exact prices at which charities share a company's volunteer hours.
//
// It reads a CSV sheet from FILE, or else from standard input. The second row has the hours on
// offer. Each later row has a charity's budget in points, and how useful an hour of each skill is:
//
//     charity,budget,design,bookkeeping,carpentry
//     hours,,40,30,20
//     Food Bank,100,2,6,3
//     Animal Shelter,80,1,0,9
//
// With --book, it rounds each charity's hours up or down to whole slots, so that every wanted hour
// is still booked once. A slot's length is written as in the sheet, such as 2, 1.5 or 1/3.
//
// With --everyone too, a charity whose shares add up to less than one slot books one, and a larger
// charity is rounded down to make room. If rounding can't free enough slots, as few charities as
// possible go without, and each of them is named on standard error.
data Options {
  file: cli.FileOrDash?,
  book: Slot?,     // print bookings in slots of this many hours, in place of the report
  csv: Bool,       // with --book, print only a CSV row for each booking: charity,skill,slots,hours
  everyone: Bool,  // with --book, give each small charity a slot before anybody else is rounded up
}
  where book is not none or not csv, "--csv needs --book",
    book is not none or not everyone, "--everyone needs --book"

Options is cli.Cli { file as "FILE", book as "--book HOURS" }

data Slot { hours: Amount }

Slot is Shown {
  fn text(self) -> Text { "{@hours.numerator}/{@hours.denominator}" }
}

Slot is FromText {
  misfit = "must be a number above 0, such as 2, 1.5 or 1/3"

  fn read(text: Str) -> Slot? { Slot { hours: try Amount.of(try numerals.parse(text)) } }
}

// A wanted skill's hours aren't a whole number of slots.
data Uneven { message: Text }

// What to print, and the names of the charities to warn about.
data Output { text: Text, left_out: List<Name> = [] }

table Failure | exit_code: u8 {
  bad_sheet   | 1
  unreadable  | 2
  lost_output | 3
}

fn Failure.report(self, message: Str) -> u8 {
  io.report(@exit_code, "volunteer-market: {system.unquoted_line(message)}")
}

fn warn_of(left_out: [Name]) {
  for name in left_out {
    Log.line("volunteer-market: no slot is left for {system.unquoted_line("{name}")}")
  }
}

fn read_input(file: cli.FileOrDash?) -> List<u8> { io.reader_or_stdin(file?.path()).read_all() }

fn report_for(text: Str) -> Text uses nothing {
  // Every valid sheet gets a report. The recursion is the library's, which halves a long number.
  claim terminates
  claim never panics except ["deep recursion"]
  claim succeeds == (sheet.read_rows(text) returns rows and sheet.is_valid(rows))

  // It's the whole report, on just the market that the sheet describes.
  claim if succeeds {
    any report.write(market, _) returned written {
      written == result and sheet.is_market_of(sheet.read_rows(text), market)
    }
  }

  market = sheet.read_market(text)
  report.write(market, auction.clear(market))
}

fn bookings_for(text: Str, slot: Amount, is_csv: Bool, is_for_everyone: Bool = false) -> Output
    uses nothing {
  // Every valid sheet gets its bookings, unless a wanted skill's hours aren't whole slots.
  claim terminates
  claim never panics except ["deep recursion"]
  claim succeeds
    == (sheet.read_market(text) returns market
      and every skill in 0..market.skills.size { not booking.is_uneven(market, slot, skill) })

  // The bookings are for the sheet's market, with the shares that its report has.
  claim before booking.book(shares, length, everyone) {
    length == slot and everyone == is_for_everyone and any auction.clear(market) returned outcome {
      outcome == shares and sheet.is_market_of(sheet.read_rows(text), market)
    }
  }

  // They're what is written, and they cover every wanted hour.
  claim if succeeds {
    any booking.book(outcome, _, _) returned bookings {
      any auction.clear(market) returned _ {
        bookings.books_every_hour(market, outcome)
          and if is_csv {
            any booking_report.write_csv(m, b) returned written {
              m == market and b == bookings and written == result.text
            }
          } else {
            any booking_report.write(m, o, b) returned written {
              m == market and o == outcome and b == bookings and written == result.text
            }
          }
      }
    }
  }

  // With --everyone, the warnings are for those who book nothing in them. Otherwise there are none.
  claim if succeeds and is_for_everyone {
    any booking.book(_, _, _) returned bookings {
      any auction.clear(market) returned _ {
        result.left_out == bookings.with_nothing().map(at => market.charities[at].name)
      }
    }
  }

  claim if succeeds and not is_for_everyone { result.left_out.is_empty() }

  market = sheet.read_market(text)
  if booking.first_uneven_skill(market, slot) is some(at) {
    name = market.skills[at].name
    hours = numerals.with_unit(market.skills[at].hours, "hour")
    length = numerals.with_unit(slot, "hour")
    fail Uneven { message: "{name} has {hours}, which isn't a whole number of slots of {length}" }
  }

  outcome = auction.clear(market)
  proof booking.shares_are_whole_slots(market, outcome, slot)
  bookings = booking.book(outcome, slot, is_for_everyone)
  proof bookings.leaves_no_hour(market, outcome)
  Output {
    text: if is_csv {
      booking_report.write_csv(market, bookings)
    } else {
      booking_report.write(market, outcome, bookings)
    },
    left_out: if is_for_everyone { booking_report.names_left_out(market, bookings) } else { [] },
  }
}

fn output_for(text: Str, book: Slot?, is_csv: Bool, is_for_everyone: Bool) -> Output uses nothing {
  claim fails
    == if book is some(slot) {
      bookings_for(text, slot.hours, is_csv, is_for_everyone) fails
    } else {
      report_for(text) fails
    }

  claim if succeeds {
    result
      == if book is some(slot) {
        bookings_for(text, slot.hours, is_csv, is_for_everyone)
      } else {
        Output { text: report_for(text) }
      }
  }

  if book is some(slot) {
    bookings_for(text, slot.hours, is_csv, is_for_everyone)
  } else {
    Output { text: report_for(text) }
  }
}

fn print_report(file: cli.FileOrDash?, book: Slot?, is_csv: Bool, is_for_everyone: Bool) -> u8 {
  // What's printed depends on nothing but the sheet and the options, so a tie is always settled in
  // the same way.
  claim if result == 0 {
    any read_input(from) returned input {
      from == file
        and input.utf8() is some(text)
        and io.printed() == output_for(text, book, is_csv, is_for_everyone).text
        and any warn_of(names) returned _ {
          names == output_for(text, book, is_csv, is_for_everyone).left_out
        }
    }
  }

  // The warnings come once, and only with the whole output.
  claim warn_of.calls.size == if result == 0 { 1 } else { 0 }

  // Any other exit code has its own cause, so a valid sheet is never turned away.
  claim match result {
    0 => true
    1 => any read_input(_) returned input {
      input.utf8() is none
        or (input.utf8() is some(text) and output_for(text, book, is_csv, is_for_everyone) fails)
    }
    2 => read_input failed _
    else => result == 3 and io.with_stdout failed _
  }

  // No report is printed for a sheet that's refused.
  claim result == 0 or result == Failure.lost_output.exit_code or io.printed() == ""

  input = read_input(file) catch e { return Failure.unreadable.report("{e}") }
  text = input.utf8() else return Failure.bad_sheet.report("the sheet must be CSV text in UTF-8")
  output = output_for(text, book, is_csv, is_for_everyone) catch e {
    return match e {
      sheet.Mistake(mistake) => Failure.bad_sheet.report("line {mistake.line}: {mistake.message}")
      Uneven(uneven) => Failure.bad_sheet.report(uneven.message)
    }
  }

  io.with_stdout(add => add(output.text)) catch e {
    return Failure.lost_output.report("the output is incomplete: {e}")
  }

  warn_of(output.left_out)
  0
}

fn main() -> u8 {
  options = cli.read<Options>("volunteer-market") catch e { return cli.report(e) }
  print_report(options.file, options.book, options.csv, options.everyone)
}
