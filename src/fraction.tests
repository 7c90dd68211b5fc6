type Denominator = Int where 1 <= it <= 30_000

fn has_lowest_terms(x: Fraction, top: Int, bottom: Int) -> Bool {
  factor = Int(top.gcd(bottom)) * bottom.sign()
  x.numerator.to_int() == top / factor and x.denominator.to_int() == bottom / factor
}

test "arithmetic agrees with Ints, in lowest terms" (
  top: i16,
  b: Denominator,
  other_top: i16,
  d: Denominator,
) {
  a = Int(top)
  c = Int(other_top)
  x = Fraction(a, b)
  y = Fraction(c, d)
  expect has_lowest_terms(x, a, b)
  expect has_lowest_terms(x.add(y), a * d + c * b, b * d)
  expect has_lowest_terms(x.sub(y), a * d - c * b, b * d)
  expect has_lowest_terms(x.mul(y), a * c, b * d)
  expect x.compare(y) == (a * d - c * b).sign()
  if x.div(y) is some(quotient) {
    expect has_lowest_terms(quotient, a * d, b * c)
  } else {
    expect c == 0
  }
}

test "zero has one form" {
  expect Fraction(1, 6).sub(Fraction(1, 6)) == Fraction.zero()
  expect Fraction(1, 6).mul(Fraction(0, 5)) == Fraction.zero()
}

test "nothing overflows" {
  step = Fraction(Int.max_value(), Int.max_value() - 1)
  var x = Fraction.from_int(Int.min_value())
  for _ in 0..20 { x = x.mul(step) }
  for _ in 0..20 { x = x.div(step) else panic("step isn't zero") }
  expect x == Fraction.from_int(Int.min_value())
}
