// Lemmas about digits.
part of numerals

// The text starts with a digit, and has a decimal point.
spec fn has_point(text: [u8]) -> Bool { text.find('.') is some(point) and point > 0 }

proof fn joined_digits(whole: [u8], places: [u8]) {
  claim value_of_digits(whole + places, 10)
    == value_of_digits(whole, 10) * power(10, places.size) + value_of_digits(places, 10)
  claim are_digits(whole + places) == (are_digits(whole) and are_digits(places))
  decreases places.size

  if places.size > 0 { joined_digits(whole, places[..places.size - 1]) }
}

proof fn zeros_are_nothing(count: Int) { claim value_of_digits(repeated_byte('0', count), 10) == 0 }

proof fn point_goes_in(units: Int, digits: [u8], point: Int) {
  require units >= 0, 0 < point <= digits.size
  require digits == repeated_byte('0', digits.size - decimal(units).size) + decimal(units)

  spec text = digits[..point] + "." + digits[point..]
  claim decimal_meaning(text) == Ratio { above: units, below: power(10, digits.size - point) }
  claim has_point(text)

  zeros_are_nothing(digits.size - decimal(units).size)
  decimal_back(units)
  joined_digits(repeated_byte('0', digits.size - decimal(units).size), decimal(units))
  joined_digits(digits[..point], digits[point..])
}

proof fn last_zero_adds_nothing(text: [u8], number: Fraction) {
  require has_point(text), is_exact_decimal(text, number), text.last() == '0'
  claim has_point(text[..text.size - 1]) and is_exact_decimal(text[..text.size - 1], number)

  shorter = text[..text.size - 1]
  if text.find('.') is some(point) {
    prove decimal_meaning(text) is some(long)
      and decimal_meaning(shorter) is some(short)
      and long.above == 10 * short.above
      and long.below == 10 * short.below
  }
}

proof fn last_point_adds_nothing(text: [u8]) {
  require has_point(text), decimal_meaning(text) is not none
  claim if text.last() == '.' {
    decimal_meaning(text[..text.size - 1]) == decimal_meaning(text)
  }
}

proof fn three_digits(number: Int) {
  require number >= 0
  claim (decimal(number).size >= 3) == (number >= 100)
}

proof fn more_digits_are_more_bits(places: Int, number: Int) {
  require places >= 0, power(10, places) <= number
  claim places <= big.bit_size(number)
  decreases places

  if places > 0 { more_digits_are_more_bits(places - 1, number / 2) }
}

proof fn never_ends(number: Fraction, enough: Int) {
  require number.below() < power(2, enough),
    (number.above() * power(10, enough)) % number.below() != 0
  claim not decimals_end(number)

  prove every places: Places {
    not divides(number.below(), number.above() * power(10, places.count))
  } by {
    few_places_are_enough(number.above(), number.below(), places.count, enough)
  }
}

// Each place that's needed takes a factor of 2 or 5 out of `below`.
proof fn few_places_are_enough(above: Int, below: Int, places: Int, enough: Int) {
  require above >= 0, 0 < below < power(2, enough), divides(below, above * power(10, places))
  claim divides(below, above * power(10, enough))
  decreases below + max(places, 0)

  times = above * power(10, places) / below
  if places <= 0 { return }
  if below % 2 == 0 or below % 5 == 0 {
    (factor, other) = if below % 2 == 0 { (2, 5) } else { (5, 2) }
    (next_above, next_below) = (above * other, below / factor)
    few_places_are_enough(next_above, next_below, places - 1, enough - 1)
  } else {
    tens_are_in_the_other(below, times, above * power(10, places - 1))
    few_places_are_enough(above, below, places - 1, enough)
  }
}

proof fn tens_are_in_the_other(a: Int, b: Int, tens: Int) {
  require a > 0, b >= 0, a % 2 != 0, a % 5 != 0, a * b == 10 * tens
  claim b % 10 == 0

  prove a * b == 10 * (a / 10 * b + a % 10 * (b / 10)) + a % 10 * (b % 10)
  prove b % 10 == 0 by { cases a % 10 }
}
