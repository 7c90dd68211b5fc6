import big { Integer }
import json

type Denominator = Int where 1 <= it <= 30_000

fn has_lowest_terms(x: Fraction, top: Int, bottom: Int) -> Bool {
  factor = Int(top.gcd(bottom)) * bottom.sign()
  x.numerator.to_int() == top / factor and x.denominator.to_int() == bottom / factor
}

test "arithmetic agrees with Ints, in lowest terms" (
  top: i16,
  b: Denominator,
  other_top: i16,
  d: Denominator,
) {
  a = Int(top)
  c = Int(other_top)
  x = Fraction(a, b)
  y = Fraction(c, d)
  expect has_lowest_terms(x, a, b)
  expect has_lowest_terms(x.add(y), a * d + c * b, b * d)
  expect has_lowest_terms(x.sub(y), a * d - c * b, b * d)
  expect has_lowest_terms(x.mul(y), a * c, b * d)
  expect x.compare(y) == (a * d - c * b).sign()
  if x.div(y) is some(quotient) {
    expect has_lowest_terms(quotient, a * d, b * c)
  } else {
    expect c == 0
  }
}

// Products of a few of these are far longer than an Int, and often have long factors in common.
type Factor = two | five | short | long | longer
type Factors = List<Factor> where it.size <= 8
data Long { is_negative: Bool, top: Factors, bottom: Factors }

fn product(factors: Factors) -> Integer {
  var all = Integer.from_int(1)
  for factor in factors {
    all = all.mul(match factor {
      :two => Integer.from_int(2).pow(37)
      :five => Integer.from_int(5).pow(23)
      :short => Integer.from_int(21)
      :long => Integer.from_int(Int.max_value())
      :longer => Integer.from_int(2).pow(127).sub_int(1)
    })
  }

  all
}

fn Long.fraction(self) -> Fraction {
  Fraction.from_big(product(@top).mul_int(if @is_negative { -1 } else { 1 }), product(@bottom))
}

// Euclid's algorithm, in place of the gcd that the code uses.
fn is_reduced(x: Fraction) -> Bool {
  var a = x.numerator.abs(), b = copy x.denominator
  while a.div_rem_floor(b) is some(division) { a = replace(edit b, division.remainder) }
  a.to_int() == 1
}

test "long fractions are in lowest terms too" (first: Long, second: Long) {
  x = first.fraction()
  y = second.fraction()
  expect [x, x.add(y), x.sub(y), x.mul(y), x.div(y) else panic("y isn't zero")].all(is_reduced)
  expect x.add(y).sub(y) == x
}

test "are_equal agrees with `==`, even for fractions that are a hair apart" (
  first: Long,
  second: Long,
) {
  x = first.fraction()
  y = second.fraction()
  hair = Fraction.parse("1e-400") else panic("a number")
  expect are_equal(x, y) == (x == y)
  expect are_equal(x, x.add(y).sub(y)) and not are_equal(x, x.add(hair))
}

test "zero has one form" {
  expect Fraction(1, 6).sub(Fraction(1, 6)) == Fraction.zero()
  expect Fraction(1, 6).mul(Fraction(0, 5)) == Fraction.zero()
}

test "nothing overflows" {
  step = Fraction(Int.max_value(), Int.max_value() - 1)
  var x = Fraction.from_int(Int.min_value())
  for _ in 0..20 { x = x.mul(step) }
  for _ in 0..20 { x = x.div(step) else panic("step isn't zero") }
  expect x == Fraction.from_int(Int.min_value())
}

test "decimals and ratios are read exactly" {
  expect Fraction.parse("12.5") == Fraction(25, 2)
  expect Fraction.parse("-.1") == Fraction(-1, 10)
  expect Fraction.parse("+1.5e3") == Fraction.from_int(1500)
  expect Fraction.parse("25E-3") == Fraction(1, 40)
  expect Fraction.parse("-2/6") == Fraction(-1, 3)
  expect Fraction.parse("-0.0") == Fraction.zero()
}

test "anything else is refused" {
  text = each("", ".", " 1", "1,000", "nan", "1/0", "1/", "/2", "1/-2", "1.5/2", "1/2/3")
  expect Fraction.parse(text) is none
}

test "a fraction prints as a decimal when that's exact" {
  expect "{Fraction(-1, 8)} {Fraction(1, 3)} {Fraction(7, 30)}" == "-0.125 1/3 7/30"
  expect "{Fraction.from_int(100)} {Fraction.zero()} {Fraction(1, 1024)}" == "100 0 0.0009765625"
}

fn reads_back(x: Fraction) -> Bool {
  Fraction.parse("{x}") == x and json.decode<Fraction>(json.encode(x)) == x
}

test "what's printed reads back the same" (top: Int, bottom: Denominator, long: Long) {
  expect reads_back(Fraction(top, bottom)) and reads_back(long.fraction())
}

test "a long fraction is a decimal if it can be" (long: Long) {
  x = long.fraction()

  // No denominator here has more than 296 twos or fives.
  ends = x.mul(Fraction.parse("1e300") else panic("a number")).denominator.to_int() == 1
  expect "{x}".has('/') != ends
}

test "a JSON number is read without passing through a float" {
  expect json.decode<Fraction>("0.1") == Fraction(1, 10)
}

fn json_complaint(text: Str) -> Text {
  _ = json.decode<Fraction>(text) catch e { return e.reason }
  "accepted"
}

test "JSON reads back what it writes, however long" {
  text = each("1e-5000", "1e6000", "1e-6000", "-1e100000", "1e-100000")
  long = Fraction.parse(text, max_digits: 100_000) else panic("a number")
  expect json.decode<Fraction>(json.encode(long)) == long
  expect json.decode<Fraction>("{long}") == long
}

test "a short text can't ask for a huge number, and JSON says why" {
  text = each("1e5001", "1e-5001", "1.5e-5000", "1e999999999", "1e-999999999", "1e99999999999")
  expect Fraction.parse(text) is none
  expect json_complaint(each(text, "\"{text}\""))
    == "must be a number such as 12.5 or 1/3, written out in full if its last digit is more than "
      + "5,000 places from the units"
}

// Each way in which a number can be long, with `size` as what the limit counts.
fn long_numbers(size: Size) -> List<Text> {
  digits = "7".repeat(size)
  [digits, "-{digits}/3", "1/{digits}", ".{digits}", "1e{size}", "1e-{size}", "1.5e-{size - 1}"]
}

test "a number is read up to the limit, and past it JSON reads those written out in full" {
  size = each(4999, 5000, 5001)
  text = long_numbers(size)[each(0..7)]
  expect Fraction.parse(text, max_digits: size) is not none
  expect Fraction.parse(text, max_digits: size - 1) is none
  expect (Fraction.parse(text) is not none) == (size <= 5000)
  expect json_complaint("\"{text}\"")
    .contains(if size <= 5000 or not text.has('e') { "accepted" } else { "5,000" })
}

test "rounding" {
  expect Fraction(2, 3).to_fixed(2) == "0.67"
  expect Fraction(2, 3).to_fixed(2, :down) == "0.66"
  expect Fraction(-1, 8).to_fixed(2) == "-0.12"
  expect Fraction(-1, 1000).to_fixed(2) == "0.00"
  expect Fraction(5, 2).to_fixed(0) == "2"
  expect Fraction(7, 2).to_fixed(0) == "4"
  expect Fraction(1, 4).to_float() == 0.25
  expect Fraction.parse("1e400")?.to_float() is none
}

test "a share has a float, though its two parts are too long for one" {
  hair = Fraction.parse("1e-400") else panic("a number")
  expect Fraction(1, 4).add(hair).to_float() == 0.25
}

// Small numbers often share factors, and the powers make them longer than an Int.
test "fractions over one denominator are each in lowest terms" (tops: List<i8>, bottom: u8) {
  power = each(1, 30)
  numerators = tops.map(top => Integer.from_int(top).pow(power))
  denominator = Integer.from_int(Int(bottom) + 1).pow(power)
  expect Fraction.all_over(numerators, denominator)
    == numerators.map(numerator => Fraction.from_big(numerator, denominator))
}
