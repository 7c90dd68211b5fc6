// Common factors of big whole numbers.

import big { Integer }

// Two numbers, each divided by `factor`.
pub data Canceled { left: Integer, right: Integer, factor: Integer }

// Divides two numbers by their greatest common divisor.
pub fn cancel(left: Integer, right: Integer) -> Canceled {
  require right.sign() > 0
  claim result.left.value() * result.factor.value() == left.value()
  claim result.right.value() * result.factor.value() == right.value()
  claim result.factor.value() > 0 and result.right.value() > 0

  factor = gcd(left, right)
  Canceled { left: divide_exactly(left, factor), right: divide_exactly(right, factor), factor }
}

pub fn gcd(a: Integer, b: Integer) -> Integer {
  claim result.value() >= 0

  a.magnitude.gcd(b.magnitude).to_integer()
}

// The caller must know that `factor` divides `number`.
pub fn divide_exactly(number: Integer, factor: Integer) -> Integer {
  claim result.value() * factor.value() == number.value()

  division = number.div_rem_truncated(factor) else panic("a factor is never zero")
  if not division.remainder.is_zero() { panic("a factor leaves no remainder") }
  division.quotient
}

// The least common multiple of two positive numbers.
pub fn lcm(a: Integer, b: Integer) -> Integer {
  require a.sign() > 0, b.sign() > 0
  claim result.value() > 0

  a.mul(divide_exactly(b, gcd(a, b)))
}

// A factor of `base` that has all that `base` has in common with any one of the numbers. It's
// usually short, and finding it takes one long gcd, however many numbers there are.
pub fn shared_factor(numbers: [Integer], base: Integer) -> Integer {
  require base.sign() > 0

  var product = Integer.from_int(1)
  for number in numbers {
    product = (product.mul(number).div_rem_floor(base) else never).remainder
  }

  gcd(base, product)
}
