import tasks

fn number_in(text: Str) -> Fraction { parse(text) else panic("that's a number") }

fn shown(text: Str) -> Text { show(number_in(text)) }

test "a number whose decimals end is written as a decimal" {
  expect ["0", "100", "007", "7.50", ".5", "3.", "30/4", "1/1024"].map(text => shown(text))
    == ["0", "100", "7", "7.5", "0.5", "3", "7.5", "0.0009765625"]
}

test "any other is written as a fraction, and then rounded" {
  expect shown("50/6") == "25/3 (about 8.33)"
  expect shown("2000/3") == "2000/3 (about 666.67)"
  expect shown("2/3") == "2/3 (about 0.667)"
  expect shown("1/30000") == "1/30000 (about 0.0000333)"
  expect shown("29999/30000") == "29999/30000 (about 1.00)"
}

test "a number can be of any length" {
  long = "{"9".repeat(6000)}.{"0".repeat(50)}1"
  expect shown(long) == long
}

test "anything else isn't a number" {
  text = each("", ".", "-1", "+1", "1e3", "1,000", "1 0", "1.2.3", "1/0", "1/", "/2", "1.5/2", "x")
  expect parse(text) is none
}

test "what's written reads back as the same number" (numerator: u64, denominator: u16) {
  number = Fraction(Nat.from_u64(numerator), Nat.from_u64(u64(denominator) + 1))
  expect parse(show(number).cut(' ').0) == number
  expect show_bare(number) == show(number).cut(' ').0
}

test "a tiny number is rounded promptly" {
  zeros = "0".repeat(100_000)
  text = tasks.isolated(limits: tasks.Limits { cpu: :total(5s) }, () => shown("1/3{zeros}"))
  expect text == "1/3{zeros} (about 0.{zeros}333)"
}

test "a unit is singular only for exactly 1" {
  expect ["1", "2/2", "0", "0.5", "2"].map(text => with_unit(number_in(text), "hour"))
    == ["1 hour", "1 hour", "0 hours", "0.5 hours", "2 hours"]
}
