// Rational numbers as a textbook defines them, for claims to be stated in. None of this is built.

part proofs/algebra, proofs/lowest_terms, proofs/sums

// A Ratio is in lowest terms, so `==` compares values.
pub spec data Ratio { top: Int, bottom: Int }
  where bottom > 0, top != 0 or bottom == 1, gcd(top, bottom) == 1

pub spec fn Ratio.new(top: Int, bottom: Int) -> Ratio {
  opaque

  require bottom > 0
  claim result.top.sign() == top.sign()

  factor = gcd(top, bottom)
  proof gcd_cancels(top, bottom)
  Ratio { top: top / factor, bottom: bottom / factor }
}

pub spec fn of(n: Int) -> Ratio { Ratio(n, 1) }

pub spec fn Ratio.negated(self) -> Ratio { @times(of(-1)) }

pub spec fn Ratio.plus(self, other: Ratio) -> Ratio {
  opaque

  Ratio(@top * other.bottom + other.top * @bottom, @bottom * other.bottom)
}

pub spec fn Ratio.minus(self, other: Ratio) -> Ratio { @plus(other.negated()) }

pub spec fn Ratio.times(self, other: Ratio) -> Ratio {
  opaque

  Ratio(@top * other.top, @bottom * other.bottom)
}

pub spec fn sum<T: Exact>(items: [T], term: fn(T) -> Ratio) -> Ratio {
  if items.is_empty() { return of(0) }
  sum(items[..items.size - 1], term).plus(term(items[items.size - 1]))
}

pub spec fn total(amounts: [Ratio]) -> Ratio { sum(amounts, amount => amount) }

spec fn gcd(a: Int, b: Int) -> Int {
  opaque

  require b >= 0
  decreases b

  if b == 0 { a } else { gcd(b, a.floor_mod(b)) }
}
