// Reads and writes fractions as people do.
import big { Nat }
import ./fraction { Fraction }

const rounded_places = 2
const significant_digits = 3

fn power_of_ten(exponent: Size) -> Nat { Nat.from_u64(10).pow(exponent) }

fn parse_digits(digits: Str) -> Nat? { Nat.parse_decimal(digits, max_digits: digits.size) }

// Reads a number such as 12, 7.5 or 25/3.
pub fn parse(text: Str) -> Fraction? {
  if text.cut('/') is (above, some(below)) {
    denominator = try parse_digits(below)
    if denominator.is_zero() { return none }
    return Fraction(try parse_digits(above), denominator)
  }

  (whole, after_point) = text.cut('.')
  places = after_point else ""
  Fraction(try parse_digits("{whole}{places}"), power_of_ten(places.size))
}

// Writes `units / 10^places` with that many decimal places.
fn with_point(units: Nat, places: Size) -> Text {
  digits = units.decimal().pad_start(places + 1, '0')
  point = digits.size - places
  "{digits[..point]}.{digits[point..]}"
}

// Returns none if the number's decimals never end.
fn exact_decimal(number: Fraction) -> Text? {
  // The denominator has fewer factors of 2 or 5 than it has bits, so this many places are enough.
  places = number.denominator.bit_length()
  division = number.numerator.mul(power_of_ten(places)).div_rem(number.denominator)
    else panic("a denominator isn't 0")
  if not division.remainder.is_zero() { return none }

  var text = with_point(division.quotient, places)
  while text.ends_with("0") { _ = text.pop() }
  text.trim_suffix(".")
}

// A small number gets more places, so that it never looks like 0.
fn rounded_decimal(number: Fraction) -> Text {
  require not number.is_zero()

  denominator = number.denominator.to_integer()
  var places: Size = rounded_places
  loop {
    scaled = number.numerator.mul(power_of_ten(places)).to_integer()
    units = scaled.div_rounded(denominator, :half_up) else panic("a denominator isn't 0")
    if units.decimal().size >= significant_digits { return with_point(units.magnitude, places) }
    places += 1
  }
}

// Writes a number exactly, as in "12", "7.5" or "25/3 (about 8.33)".
pub fn show(number: Fraction) -> Text {
  if exact_decimal(number) is some(decimal) { return decimal }
  "{number.numerator}/{number.denominator} (about {rounded_decimal(number)})"
}
