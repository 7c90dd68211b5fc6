// Reading, printing and rounding fractions.

part of fraction

// Reads a decimal such as "12.5" or "-3e-2", or a ratio of whole numbers such as "1/3". Returns
// none for anything else, for more than `max_digits` digits in a number, or if the last digit is
// more places than that from the units, since "1e999999999" would otherwise fill the memory.
pub fn Fraction.parse(text: Str, max_digits: Size = big.max_decimal_digits) -> Fraction? {
  (before, after) = text.cut('/')
  bottom = after else return parse_decimal(text, max_digits)
  numerator = try Integer.parse_decimal(before, max_digits)
  denominator = try big.Nat.parse_decimal(bottom, max_digits)
  if denominator.is_zero() { return none }
  Fraction.from_big(numerator, denominator.to_integer())
}

fn parse_decimal(text: Str, max_digits: Size) -> Fraction? {
  written = try decimal.split(text)
  scale = written.scale()
  if scale.abs() > max_digits { return none }
  magnitude = try big.Nat.parse_decimal(written.digits(), max_digits)
  digits = Integer.from_sign_and_magnitude(written.is_negative, magnitude)
  Fraction.from_big(digits.mul(power_of_ten(max(scale, 0))), power_of_ten(max(-scale, 0)))
}

// Rounds to this many decimal places. Rounded amounts may no longer add up exactly.
pub fn Fraction.to_fixed(self, places: Size, rounding: Round = :half_even) -> Text {
  units = @numerator.mul(power_of_ten(places)).div_rounded(@denominator, rounding) else never
  with_point(units, places)
}

// The nearest float, or none if the fraction is too large for one.
pub fn Fraction.to_float(self) -> F64? { @numerator.divide_to_float(@denominator) }

pub Fraction is Shown, FromText {
  is_number = true

  misfit = "must be a number such as 12.5 or 1/3, written out in full if its last digit is more "
    + "than {big.max_decimal_digits.with_commas()} places from the units"

  // A printed fraction has no exponent, so this lets any of them through, but not a huge exponent.
  fn read(text: Str) -> Fraction? {
    Fraction.parse(text, max_digits: max(text.size, big.max_decimal_digits))
  }

  // The exact value, as a decimal if it has one that ends, such as "0.25", and otherwise as "1/3".
  fn text(self) -> Text {
    // If a decimal ends, it does so within one place for each bit of its denominator.
    places = @denominator.magnitude.bit_length()
    scaled = @numerator.mul(power_of_ten(places)).div_rem_truncated(@denominator) else never
    if not scaled.remainder.is_zero() { return "{@numerator}/{@denominator}" }
    with_point(scaled.quotient, places).without_trailing_zeros()
  }
}

fn power_of_ten(exponent: Size) -> Integer { Integer.from_int(10).pow(exponent) }

// Writes units / 10^places.
fn with_point(units: Integer, places: Size) -> Text {
  var text = units.magnitude.decimal().pad_start(places + 1, '0')
  if places > 0 { text.insert(text.size - places, ".") }
  if units.negative { "-{text}" } else { text }
}
