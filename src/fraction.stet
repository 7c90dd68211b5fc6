// Exact fractions of any size. A share's denominator grows at each node that mixes, so a fixed
// width would overflow after a handful of them.

part fraction_text

import big { Integer }
import decimal
import ./ratio { Ratio }
import ./whole

// A fraction is kept in lowest terms, so `==` compares values. Use `compare` in place of `<`.
pub type Fraction { pub readonly numerator: Integer, pub readonly denominator: Integer }
  claim @denominator.value() > 0

Fraction is Equal

pub spec fn Fraction.value(self) -> Ratio { Ratio(@numerator.value(), @denominator.value()) }

pub fn Fraction.from_int(n: Int) -> Fraction {
  claim result.value() == ratio.of(n)

  Fraction { numerator: Integer.from_int(n), denominator: Integer.from_int(1) }
}

pub fn Fraction.zero() -> Fraction { Fraction.from_int(0) }

pub fn Fraction.new(numerator: Int, denominator: Int) -> Fraction {
  require denominator > 0
  claim result.value() == Ratio(numerator, denominator)

  Fraction.from_big(Integer.from_int(numerator), Integer.from_int(denominator))
}

pub fn Fraction.from_big(numerator: Integer, denominator: Integer) -> Fraction {
  require denominator.sign() > 0
  claim result.value() == Ratio(numerator.value(), denominator.value())

  common = whole.cancel(numerator, denominator)
  proof ratio.equal_by_crossing(
    common.left.value(),
    common.right.value(),
    numerator.value(),
    denominator.value(),
  )
  Fraction { numerator: common.left, denominator: common.right }
}

// The same as `from_big` on each numerator, but several times faster if the numbers are long.
pub fn Fraction.all_over(numerators: [Integer], denominator: Integer) -> List<Fraction> {
  require denominator.sign() > 0

  claim result.size == numerators.size and every at, found in result {
    found.value() == Ratio(numerators[at].value(), denominator.value())
  }

  shared = whole.shared_factor(numerators, denominator)
  numerators.map(numerator => canceled(numerator, denominator, whole.gcd(numerator, shared)))
}

fn canceled(numerator: Integer, denominator: Integer, factor: Integer) -> Fraction {
  proved require denominator.value() > 0, factor.value() >= 0
  claim result.value() == Ratio(numerator.value(), denominator.value())

  top = whole.divide_exactly(numerator, factor)
  bottom = whole.divide_exactly(denominator, factor)
  proof ratio.equal_by_crossing(top.value(), bottom.value(), numerator.value(), denominator.value())
  Fraction { numerator: top, denominator: bottom }
}

// Returns -1, 0 or 1, as the fraction is negative, zero or positive.
pub fn Fraction.sign(self) -> Int {
  claim result == @numerator.value().sign()

  @numerator.sign()
}

pub fn Fraction.is_zero(self) -> Bool { @sign() == 0 }

// Returns -1, 0 or 1, as this fraction is less than, equal to or greater than the other.
pub fn Fraction.compare(self, other: Fraction) -> Int {
  claim result == @value().minus(other.value()).top.sign()
  claim (result == 0) == (@value() == other.value())

  spec (a, b) = (@numerator.value(), @denominator.value())
  spec (c, d) = (other.numerator.value(), other.denominator.value())
  proof ratio.product_of_quotients(c, d, -1, 1)
  proof ratio.sum_of_quotients(a, b, -c, d)
  proof ratio.equal_by_crossing(a, b, c, d)
  @numerator.mul(other.denominator).compare(other.numerator.mul(@denominator))
}

// Gives the same answer as `==`, in a way that a proof can rely on. `==` is right only because
// fractions are in lowest terms, which is tested but not proved. `compare` is proved, but it
// multiplies long numbers, so it's left for fractions that agree to 60 binary places.
pub fn are_equal(a: Fraction, b: Fraction) -> Bool {
  claim result == (a.value() == b.value())

  if a == b { return true }
  spec (top, bottom) = (a.numerator.value(), a.denominator.value())
  spec (other_top, other_bottom) = (b.numerator.value(), b.denominator.value())
  proof ratio.equal_by_crossing(top, bottom, other_top, other_bottom)
  proof floors_agree(top * rough_scale, bottom, other_top * rough_scale, other_bottom)
  roughly(a).compare(roughly(b)) == 0 and a.compare(b) == 0
}

const rough_scale = 1 << 60

fn roughly(x: Fraction) -> Integer {
  claim result.value() == (x.numerator.value() * rough_scale).floor_div(x.denominator.value())

  (x.numerator.mul_int(rough_scale).div_rem_floor(x.denominator) else never).quotient
}

proof fn floors_agree(a: Int, b: Int, c: Int, d: Int) {
  require b > 0, d > 0
  claim if a * d == c * b { a.floor_div(b) == c.floor_div(d) }

  spec floor = a.floor_div(b)
  if a * d == c * b { prove floor * d <= c < (floor + 1) * d }
}

pub fn Fraction.neg(self) -> Fraction {
  claim result.value() == @value().negated()

  proof ratio.product_of_quotients(@numerator.value(), @denominator.value(), -1, 1)
  Fraction { numerator: @numerator.neg(), denominator: @denominator }
}

pub fn Fraction.add(self, other: Fraction) -> Fraction {
  claim result.value() == @value().plus(other.value()) by {
    spec (a, b) = (@numerator.value(), @denominator.value())
    spec (c, d) = (other.numerator.value(), other.denominator.value())
    ratio.sum_of_quotients(a, b, c, d)
    ratio.equal_by_crossing(
      result.numerator.value(),
      result.denominator.value(),
      a * d + c * b,
      b * d,
    )
  }

  // Only a factor that the denominators share can cancel from the sum. Looking there alone keeps
  // it cheap to add a short fraction to a very long one.
  bottoms = whole.cancel(@denominator, other.denominator)
  top = @numerator.mul(bottoms.right).add(other.numerator.mul(bottoms.left))
  rest = whole.cancel(top, bottoms.factor)
  Fraction { numerator: rest.left, denominator: bottoms.left.mul(bottoms.right).mul(rest.right) }
}

// Adds to a running total.
pub fn Fraction.increase(edit self, amount: Fraction) {
  claim @value() == (old self).value().plus(amount.value())

  self = @add(amount)
}

pub fn Fraction.sub(self, other: Fraction) -> Fraction {
  claim result.value() == @value().minus(other.value())

  @add(other.neg())
}

pub fn Fraction.mul(self, other: Fraction) -> Fraction {
  claim result.value() == @value().times(other.value()) by {
    spec (a, b) = (@numerator.value(), @denominator.value())
    spec (c, d) = (other.numerator.value(), other.denominator.value())
    ratio.product_of_quotients(a, b, c, d)
    ratio.equal_by_crossing(result.numerator.value(), result.denominator.value(), a * c, b * d)
  }

  mine = whole.cancel(@numerator, other.denominator)
  theirs = whole.cancel(other.numerator, @denominator)
  Fraction { numerator: mine.left.mul(theirs.left), denominator: mine.right.mul(theirs.right) }
}

// Returns none if the divisor is zero.
pub fn Fraction.div(self, divisor: Fraction) -> Fraction? {
  claim (result is none) == (divisor.value().top == 0)
  claim if result is some(quotient) { quotient.value().times(divisor.value()) == @value() }

  if divisor.is_zero() { return none }
  top = if divisor.sign() < 0 { divisor.denominator.neg() } else { divisor.denominator }
  inverse = Fraction { numerator: top, denominator: divisor.numerator.abs() }
  prove inverse.value().times(divisor.value()) == ratio.of(1) by {
    spec (a, b) = (top.value(), inverse.denominator.value())
    spec (c, d) = (divisor.numerator.value(), divisor.denominator.value())
    ratio.product_of_quotients(a, b, c, d)
    ratio.equal_by_crossing(a * c, b * d, 1, 1)
  }

  proof ratio.times_regroups(@value(), inverse.value(), divisor.value())
  proof ratio.identities(@value())
  @mul(inverse)
}

pub spec fn total(amounts: [Fraction]) -> Ratio { ratio.sum(amounts, amount => amount.value()) }
