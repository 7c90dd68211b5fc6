// Rational numbers as a textbook defines them, for claims to be stated in. None of this is built.

pub spec data Ratio { top: Int, bottom: Int } where bottom > 0

pub spec fn of(n: Int) -> Ratio { Ratio { top: n, bottom: 1 } }

// A Ratio needn't be in lowest terms, so this is what compares values.
pub spec fn Ratio.equals(self, other: Ratio) -> Bool { @top * other.bottom == other.top * @bottom }

pub spec fn Ratio.negated(self) -> Ratio { Ratio { top: -@top, bottom: @bottom } }

pub spec fn Ratio.plus(self, other: Ratio) -> Ratio {
  Ratio { top: @top * other.bottom + other.top * @bottom, bottom: @bottom * other.bottom }
}

pub spec fn Ratio.minus(self, other: Ratio) -> Ratio { @plus(other.negated()) }

pub spec fn Ratio.times(self, other: Ratio) -> Ratio {
  Ratio { top: @top * other.top, bottom: @bottom * other.bottom }
}
