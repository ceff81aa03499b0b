import server/scenarios { CommandResult, run_command }
import ./auction
import ./command { failure, with_tool }
import ./report
import ./sheet { mistake_in, top }

// How a name is printed.

test "a name can't control the terminal or forge a line" with scenarios {
  with_tool(() => {
    input = "charity,budget,\"a\u{1b}[2J\nb\"\nhours,,1\nB\u{2028}C,1,1"
    printed = run_command("", input: input).stdout
    expect not printed.contains("\u{1b}") and printed.contains("B\u{fffd}C spends 1 point")
    expect printed.contains("1 hour of a\u{fffd}[2J\u{fffd}b, for 1 point")
  })
}

test "the report replaces a name's controls, and drops its direction marks" with scenarios {
  input = """
    charity,budget,"web
    design",legal\u{200f}
    hours,,4,2
    Hos\u{1b}pice,10,1,0
    \u{200e}Library,10,1,3
    """
  printed = """
    Skill       Hours  Points an hour
    web\u{fffd}design  4      2.5
    legal       2      5

    Hos\u{fffd}pice spends 10 points, at 0.4 usefulness per point.
      4 hours of web\u{fffd}design, for 10 points.
      No legal: rated 0, so it's of no use at any price.

    Library spends 10 points, at 0.6 usefulness per point.
      2 hours of legal, for 10 points.
      No web\u{fffd}design: rated 1, it gives only 0.4 per point. Its price would have to fall to 5/3 (about 1.67).

    """
  with_tool(() => {
    expect run_command("", input: input) == CommandResult { stdout: printed }
  })
}

test "a name can't control the terminal through an error either" with scenarios {
  with_tool(() => {
    expect run_command("", input: "charity,budget,a\u{1b}\nhours,,1\nB\u{200f},1,") == failure(
      1,
      `line 3: the rating of a\x1b by B\xe2\x80\x8f must be a number such as 0, 12, 7.5 or 25/3, not ""`,
    )
    expect run_command("--book 2", input: "charity,budget,a\u{1b}\nhours,,1\nB,1,1")
      == failure(1, "a\u{fffd} has 1 hour, which isn't a whole number of slots of 2 hours")
  })
}

fn report_on(text: Str) -> Text {
  market = sheet.read_market(text)
  report.write(market, auction.clear(market))
}

// Hebrew and Arabic text often ends with an invisible mark of its direction.
test "a direction mark doesn't garble a name" {
  expect report_on("charity,budget,עיצוב\u{200f}\nhours,,1\nלתת\u{200f},1,1")
    == report_on("charity,budget,עיצוב\nhours,,1\nלתת,1,1")
}

// The characters that a terminal obeys, hides or shows as a gap.
fn odd_chars() -> List<Char> {
  var found = List<Char>()
  for code in 0..0xe1000 {
    char = Char.of(u32(code)) else continue
    if char.is_unsafe_to_print() or char.is_space() or unicode.is_default_ignorable(char) {
      found.push(char)
    }
  }

  found
}

test "a name is spelled in one way all through the report, and is safe to print" {
  for char in odd_chars() {
    name = "\"<{char}>\""

    // Only a skill's name may have a line break, so the charity gets a tab, which prints alike.
    charity = if char is '\n' | '\r' { "<\t>" } else { name }
    printed = report_on("charity,budget,{name},b\nhours,,1,1\n{charity},1,1,0\nB,1,0,1")
    spellings = printed.split('<').list()[1..].map(rest => Text(rest.cut('>').0))

    // It's in the table, a heading, a purchase and an explanation.
    expect spellings == List.filled(4, spellings[0])
    expect printed.lines().size == 11
    expect not printed.replace("\n", "").char_list().any(shown => shown.is_unsafe_to_print())
  }
}

// Which names count as blank, or as the same.

test "a name that can't be seen is no name" {
  expect mistake_in(top + "\u{200b},1,1,1") == "3: a charity has no name"
  expect mistake_in("charity,budget,\u{200e}\nhours,,1\nA,1,1") == "1: a skill has no name"
}

test "names that would look the same in the report are refused" {
  again = each("Food\u{a0}Bank", "Food Bank\u{200b}", "\u{feff}Food Bank", "Food Bank\u{200e}")
  expect mistake_in(top + "Food Bank,1,1,1\n{again},1,1,1")
    == "4: the charity {again} is listed twice"
  expect mistake_in("charity,budget,\"a\nb\",a\tb\nhours,,1,1\nA,1,1,0")
    == "1: the skill a\tb is listed twice"
}

test "a charity can't be listed again in Turkish capitals, or with another apostrophe"
    with scenarios {
  (first, again) = each(
    ("Kızılay", "KIZILAY"),
    ("Kızılay Derneği", "KIZILAY DERNEĞİ"),
    ("Deniz Feneri", "DENİZ FENERİ"),
    ("St Mary’s", "St Mary's"),
  )
  input = "charity,budget,design\nhours,,12\n{first},10,1\nLibrary,10,1\n{again},10,1\n"
  with_tool(() => {
    expect run_command(each("", "--book 2 --csv"), input: input)
      == failure(1, "line 5: the charity {again} is listed twice")
  })
}

test "a name that's only close to a refused one is accepted" with scenarios {
  input = """
    charity,budget,"web
    design"
    hours,,6
    Total Sports,10,1
    Café,10,1
    Cafe,10,1
    """
  bookings = """
    web\u{fffd}design, in 3 slots of 2 hours:
      Total Sports: 2 hours, for a share of 2.
      Café: 2 hours, for a share of 2.
      Cafe: 2 hours, for a share of 2.

    Total Sports books 2 hours, for 10 points: exactly its budget.
    Café books 2 hours, for 10 points: exactly its budget.
    Cafe books 2 hours, for 10 points: exactly its budget.

    """
  with_tool(() => {
    expect run_command("--book 2", input: input) == CommandResult { stdout: bookings }
  })
}

test "no letter's other case makes a new name" {
  for code in 0..0x20000 {
    char = Char.of(u32(code)) else continue
    for other in [unicode.upper_char(char), unicode.lower_char(char), unicode.title_char(char)] {
      if other != char { expect key("{other}") == key("{char}") }
    }
  }
}

// A piece of a name as it's typed, and what a reader makes of it in the report.
table NamePiece  | typed: Str      | seen: Str {
  small_e        | "e"             | "e"
  capital_e      | "E"             | "e"
  accented       | "\u{e9}"        | "\u{e9}"
  accent_apart   | "E\u{301}"      | "\u{e9}"
  small_i        | "i"             | "i"
  capital_i      | "I"             | "i"
  dotless_i      | "ı"             | "i"
  dotted_i       | "İ"             | "i"
  dot_apart      | "I\u{307}"      | "i"
  lowered_dot    | "i\u{307}"      | "i"
  two_dots       | "İ\u{307}"      | "i"
  acute_i        | "\u{ed}"        | "\u{ed}"
  acute_dotless  | "ı\u{301}"      | "\u{ed}"
  acute_dotted   | "İ\u{301}"      | "\u{ed}"
  dot_over_acute | "\u{ed}\u{307}" | "\u{ed}\u{307}"
  ogonek_i       | "\u{12f}"       | "\u{12f}"
  ogonek_dotted  | "İ\u{328}"      | "\u{12f}"
  dotted_e       | "\u{117}"       | "\u{117}"
  apostrophe     | "'"             | "'"
  left_quote     | "‘"             | "'"
  right_quote    | "’"             | "'"
  backtick       | "`"             | "`"
  hyphen         | "-"             | "-"
  space          | " "             | " "
  no_break_space | "\u{a0}"        | " "
  wide_space     | "\u{3000}"      | " "
  zero_width     | "\u{200b}"      | ""
  soft_hyphen    | "\u{ad}"        | ""
  direction_mark | "\u{200f}"      | ""
  escape         | "\u{1b}"        | "\u{fffd}"
  override       | "\u{202e}"      | "\u{fffd}"
}

fn as_typed(name: [NamePiece]) -> Text { name.map(piece => piece.typed).join("") }

fn as_seen(name: [NamePiece]) -> Text {
  name.map(piece => piece.seen).join("").words().list().join(" ")
}

test "two names are accepted just when a reader can see both, and tell them apart" (
  first: List<NamePiece>,
  second: List<NamePiece>,
) {
  // Two drawn names seldom look the same, so the first is also tried beside its own plain spelling.
  (other, other_seen) = each((as_typed(second), as_seen(second)), (as_seen(first), as_seen(first)))
  text = each(
    top + "{as_typed(first)},1,1,1\n{other},1,1,1",
    "charity,budget,{as_typed(first)},{other}\nhours,,1,1\nA,1,1,1",
  )

  ending = if as_seen(first) == "" or other_seen == "" {
    "has no name"
  } else if as_seen(first) == other_seen {
    "is listed twice"
  } else {
    "no mistake"
  }

  expect mistake_in(text).ends_with(ending)
}

test "any two pieces make the same name just when a reader takes them for the same" {
  for first in NamePiece.all {
    for second in NamePiece.all {
      found = mistake_in(top + "i{first.typed}i,1,1,1\ni{second.typed}i,1,1,1")
      expect found.ends_with(if first.seen == second.seen { "listed twice" } else { "no mistake" })
    }
  }
}
