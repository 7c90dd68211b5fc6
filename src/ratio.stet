// Rational numbers as a textbook defines them, for claims to be stated in. None of this is built.

pub spec data Ratio { top: Int, bottom: Int } where bottom > 0

pub spec fn of(n: Int) -> Ratio { Ratio { top: n, bottom: 1 } }

// A Ratio needn't be in lowest terms, so this is what compares values.
pub spec fn Ratio.equals(self, other: Ratio) -> Bool { @top * other.bottom == other.top * @bottom }

pub spec fn Ratio.negated(self) -> Ratio { Ratio { top: -@top, bottom: @bottom } }

pub spec fn Ratio.plus(self, other: Ratio) -> Ratio {
  Ratio { top: @top * other.bottom + other.top * @bottom, bottom: @bottom * other.bottom }
}

pub spec fn Ratio.minus(self, other: Ratio) -> Ratio { @plus(other.negated()) }

pub spec fn Ratio.times(self, other: Ratio) -> Ratio {
  Ratio { top: @top * other.top, bottom: @bottom * other.bottom }
}

pub proof fn equality_is_transitive(a: Ratio, b: Ratio, c: Ratio) {
  require a.equals(b), b.equals(c)
  claim a.equals(c)
}

// A running total stays right when it's reduced to lowest terms along the way.
pub proof fn total_stays_equal(kept: Ratio, exact: Ratio, added: Ratio, next: Ratio) {
  require kept.equals(exact), next.equals(kept.plus(added))
  claim next.equals(exact.plus(added))
}

// Stand-ins for two values are equal exactly when those values are.
pub proof fn equals_through(a: Ratio, b: Ratio, exact_a: Ratio, exact_b: Ratio) {
  require a.equals(exact_a), b.equals(exact_b)
  claim a.equals(b) == exact_a.equals(exact_b)
}

pub proof fn tops_add(a: Ratio, b: Ratio, a_top: Int, b_top: Int, bottom: Int) {
  require bottom > 0, a.equals(Ratio { top: a_top, bottom }), b.equals(Ratio { top: b_top, bottom })
  claim a.plus(b).equals(Ratio { top: a_top + b_top, bottom })
}
