// Reads and writes fractions as people do.
import big { Nat, power }
import ./divisors { divides }
import ./fraction { Fraction }

part proofs/numerals

const rounded_places = 2
const significant_digits = 3

// What a numeral says, which needn't be in lowest terms. So "7.50" is 750 / 100.
pub spec data Ratio { above: Int, below: Int }

spec fn are_digits(text: [u8]) -> Bool {
  every byte in text { '0' <= byte <= '9' }
}

spec fn decimal_meaning(text: [u8]) -> Ratio? {
  (whole, after_point) = text.cut('.')
  places = after_point else []
  if not (are_digits(whole) and are_digits(places)) or whole.size + places.size == 0 { return none }
  below = power(10, places.size)
  Ratio { above: value_of_digits(whole, 10) * below + value_of_digits(places, 10), below }
}

// It's none if the text isn't a number.
pub spec fn meaning(text: [u8]) -> Ratio? {
  claim if result is some(ratio) { ratio.above >= 0 and ratio.below > 0 }

  (top, some(bottom)) = text.cut('/') else return decimal_meaning(text)
  ratio = Ratio { above: value_of_digits(top, 10), below: value_of_digits(bottom, 10) }
  if top.size > 0 and are_digits(top) and are_digits(bottom) and ratio.below > 0 {
    ratio
  } else {
    none
  }
}

pub spec fn means(text: [u8], number: Fraction) -> Bool {
  meaning(text) is some(ratio) and number.is_ratio(ratio.above, ratio.below)
}

spec fn is_exact_decimal(text: [u8], number: Fraction) -> Bool {
  decimal_meaning(text) is some(ratio) and number.is_ratio(ratio.above, ratio.below)
}

// It has at least two places and three significant digits, and is off by no more than half of its
// last place.
spec fn is_rounded_decimal(text: [u8], number: Fraction) -> Bool {
  decimal_meaning(text) is some(ratio)
    and ratio.below >= 100
    and ratio.above >= 100
    and -number.below()
      <= 2 * (ratio.above * number.below() - number.above() * ratio.below)
      <= number.below()
}

spec data Places { count: Int }

spec fn decimals_end(number: Fraction) -> Bool {
  any places: Places {
    divides(number.below(), number.above() * power(10, places.count))
  }
}

// The text is a fraction in lowest terms, with a rounded value beside it.
spec fn is_fraction_and_rounding(text: [u8], number: Fraction) -> Bool {
  start = decimal(number.above()) + "/" + decimal(number.below()) + " (about "
  text.size > start.size
    and text == start + text[start.size..text.size - 1] + ")"
    and is_rounded_decimal(text[start.size..text.size - 1], number)
}

fn power_of_ten(exponent: Size) -> Nat {
  claim result.value() == power(10, exponent)

  Nat.from_u64(10).pow(exponent)
}

fn parse_digits(digits: Str) -> Nat? { Nat.parse_decimal(digits, max_digits: digits.size) }

// Reads a number such as 12, 7.5 or 25/3.
pub fn parse(text: Str) -> Fraction? {
  claim if result is some(number) { means(text, number) } else { meaning(text) is none }

  if text.cut('/') is (above, some(below)) {
    denominator = try parse_digits(below)
    if denominator.is_zero() { return none }
    return Fraction(try parse_digits(above), denominator)
  }

  (whole, after_point) = text.cut('.')
  places = after_point else ""
  proof joined_digits(whole, places)
  Fraction(try parse_digits("{whole}{places}"), power_of_ten(places.size))
}

// Writes `units / 10^places` with that many decimal places.
fn with_point(units: Nat, places: Size) -> Text {
  claim decimal_meaning(result) == Ratio { above: units.value(), below: power(10, places) }
  claim has_point(result)

  digits = units.decimal().pad_start(places + 1, '0')
  point = digits.size - places
  proof point_goes_in(units.value(), digits, point)
  "{digits[..point]}.{digits[point..]}"
}

// Returns none if the number's decimals never end.
fn exact_decimal(number: Fraction) -> Text? {
  claim if result is some(text) { is_exact_decimal(text, number) } else { not decimals_end(number) }

  // The denominator has fewer factors of 2 or 5 than it has bits, so this many places are enough.
  places = number.denominator.bit_length()
  division = number.numerator.mul(power_of_ten(places)).div_rem(number.denominator)
    else panic("a denominator isn't 0")
  if not division.remainder.is_zero() {
    proof never_ends(number, places)
    return none
  }

  var text = with_point(division.quotient, places)
  while text.ends_with("0") {
    // The point is still there, so the zero comes after it.
    invariant has_point(text) and is_exact_decimal(text, number)
    decreases text.size

    proof last_zero_adds_nothing(text, number)
    text.truncate(text.size - 1)
  }

  proof last_point_adds_nothing(text)
  text.trim_suffix(".")
}

// A small number gets more places, so that it never looks like 0.
fn rounded_decimal(number: Fraction) -> Text {
  require not number.is_zero()
  claim is_rounded_decimal(result, number)

  denominator = number.denominator.to_integer()

  // At least this many places are needed, and counting up to it is very slow for a tiny number.
  extra_digits = number.denominator.decimal().size - number.numerator.decimal().size
  var places: Size = max(rounded_places, extra_digits)
  loop {
    invariant places >= 2 and power(10, places) >= 100
    decreases max(100 * number.below() - power(10, places), 0)

    scaled = number.numerator.mul(power_of_ten(places)).to_integer()
    units = scaled.div_rounded(denominator, :half_up) else panic("a denominator isn't 0")
    proof three_digits(units.value())
    if units.decimal().size >= significant_digits { return with_point(units.magnitude, places) }
    proof mul_monotonic(units.value(), 99, number.below())
    proof more_digits_are_more_bits(places - 2, number.below())
    prove places <= number.denominator.bit_length() + 2
    places += 1
  }
}

// Writes a number exactly, as in "12", "7.5" or "25/3 (about 8.33)".
pub fn show(number: Fraction) -> Text {
  claim if decimals_end(number) {
    is_exact_decimal(result, number)
  } else {
    is_fraction_and_rounding(result, number)
  }

  if exact_decimal(number) is some(exact) { return exact }

  "{number.numerator.decimal()}/{number.denominator.decimal()} (about {rounded_decimal(number)})"
}

// Writes a number with no rounded value beside it, as in "12", "7.5" or "25/3".
pub fn show_bare(number: Fraction) -> Text {
  claim if decimals_end(number) {
    is_exact_decimal(result, number)
  } else {
    result == decimal(number.above()) + "/" + decimal(number.below())
  }

  exact_decimal(number) else "{number.numerator.decimal()}/{number.denominator.decimal()}"
}

// Writes a number of things, as in "1 hour" or "2.5 hours".
pub fn with_unit(number: Fraction, unit: Str) -> Text {
  is_one = number == Fraction.whole(fraction.one())
  "{show(number)} {unit}{if is_one { "" } else { "s" }}"
}
