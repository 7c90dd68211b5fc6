// Why rounded figures are near to the exact ones, and can always be made to add up.

part of rounding

// Moving all the counts that can go one way takes their total at least as far as the exact one.
proof fn moves_are_enough(counts: [Count], direction: Int) {
  require direction == 1 or direction == -1

  spec exact = ratio.sum(counts, count => count.value())
  claim direction * exact.top <= reach(counts, direction) * exact.bottom

  if counts.last() is some(last) {
    spec before = counts[..counts.size - 1]
    spec own = direction * last.nearest.value() + Int(last.rest.value().sign() == direction)
    moves_are_enough(before, direction)
    spec top = last.nearest.value() * last.unit.value() + last.rest.value()
    bound_is_kept(top, last.unit.value(), direction, own)
    bounds_add(
      ratio.sum(before, count => count.value()),
      last.value(),
      direction,
      reach(before, direction),
      own,
    )
  }
}

spec fn reach(counts: [Count], direction: Int) -> Int {
  direction * counts.sum(count => count.nearest.value())
    + counts.count(count => count.rest.value().sign() == direction)
}

proof fn bound_is_kept(top: Int, bottom: Int, direction: Int, bound: Int) {
  require bottom > 0, direction * top <= bound * bottom
  claim direction * Ratio(top, bottom).top <= bound * Ratio(top, bottom).bottom

  ratio.keeps_value(top, bottom)
}

proof fn bounds_add(a: Ratio, b: Ratio, direction: Int, m: Int, n: Int) {
  require direction * a.top <= m * a.bottom, direction * b.top <= n * b.bottom
  claim direction * a.plus(b).top <= (m + n) * a.plus(b).bottom

  bound_is_kept(a.top * b.bottom + b.top * a.bottom, a.bottom * b.bottom, direction, m + n)
}

proof fn difference_of_quotients(a: Int, b: Int, c: Int, d: Int) {
  require b > 0, d > 0
  claim Ratio(a, b).minus(Ratio(c, d)) == Ratio(a * d - c * b, b * d)

  ratio.product_of_quotients(c, d, -1, 1)
  ratio.sum_of_quotients(a, b, -c, d)
}

// The figure is a / b, and the step is c / d.
proof fn near_is_rounded(steps: Int, a: Int, b: Int, c: Int, d: Int) {
  require b > 0, c > 0, d > 0, -(b * c) < steps * (b * c) - a * d < b * c
  claim is_rounded(ratio.of(steps).times(Ratio(c, d)), Ratio(a, b), Ratio(c, d))

  multiples_are_known(steps, Ratio(c, d))
  ratio.product_of_quotients(steps, 1, c, d)
  difference_of_quotients(steps * c, d, a, b)
  difference_of_quotients(a, b, steps * c, d)
  difference_of_quotients(steps * c * b - a * d, d * b, c, d)
  difference_of_quotients(a * d - steps * c * b, b * d, c, d)
}

// Whether its signed amount is this many steps.
spec fn Figure.has_steps(self, steps: Int, step: Fraction) -> Bool {
  @amount.value() == ratio.of(@slot.signed_steps(steps)).times(step.value())
}

proof fn neighbor_is_rounded(count: Count, whole: Int, figure: Figure, step: Fraction) {
  spec steps = figure.slot.signed_steps(whole)

  require step.numerator.value() > 0, count.is_of(figure, step), count.is_next_to(whole)

  claim is_rounded(ratio.of(steps).times(step.value()), figure.amount.value(), step.value())

  spec (a, b) = (figure.amount.numerator.value(), figure.amount.denominator.value())
  spec (c, d) = (step.numerator.value(), step.denominator.value())
  if figure.turn == :unchanged_stock {
    nearest_is_rounded(figure.amount, step)
  } else {
    near_is_rounded(steps, a, b, c, d)
  }
}

proof fn multiples_take_signs(slot: Slot, steps: Int, step: Ratio) {
  claim slot.signed(ratio.of(steps).times(step)) == ratio.of(slot.signed_steps(steps)).times(step)

  ratio.factors_swap(ratio.of(steps), step, ratio.of(-1))
  ratio.product_of_quotients(steps, 1, -1, 1)
}

proof fn count_is_exact(count: Count, figure: Figure, step: Fraction) {
  require step.numerator.value() > 0, count.is_of(figure, step)
  claim count.value().times(step.value()) == figure.slot.signed(figure.counted(step))

  if figure.turn == :unchanged_stock {
    spec (whole, unit) = (count.nearest.value(), count.unit.value())
    ratio.equal_by_crossing(whole * unit, unit, whole, 1)
    multiples_take_signs(figure.slot, nearest_steps(figure.amount, step), step.value())
  } else {
    spec a = figure.slot.signed_steps(figure.amount.numerator.value())
    spec b = figure.amount.denominator.value()
    spec (c, d) = (step.numerator.value(), step.denominator.value())
    prove count.value() == Ratio(a * d, b * c)
    ratio.product_of_quotients(a * d, b * c, c, d)
    ratio.equal_by_crossing(a * d * c, b * c * d, a, b)
    ratio.product_of_quotients(figure.amount.numerator.value(), b, -1, 1)
  }
}

proof fn counts_add_up(counts: [Count], figures: [Figure], step: Fraction) {
  require step.numerator.value() > 0, counts.size == figures.size
  require every at, count in counts { count.is_of(figures[at], step) }
  claim ratio.sum(counts, count => count.value()).times(step.value())
    == ratio.sum(figures, figure => figure.slot.signed(figure.counted(step)))
  claim counts.sum(count => count.nearest.value()) == excess_steps(figures, step)

  if counts.last() is some(last) {
    spec before = counts[..counts.size - 1]
    counts_add_up(before, figures[..before.size], step)
    count_is_exact(last, figures[before.size], step)
    ratio.distributes(step.value(), ratio.sum(before, count => count.value()), last.value())
  }
}

proof fn multiples_add_up(wholes: [Integer], figures: [Figure], step: Fraction) {
  require wholes.size == figures.size
  require every at, figure in figures { figure.has_steps(wholes[at].value(), step) }
  claim ratio.sum(figures, figure => figure.slot.signed(figure.amount.value()))
    == ratio.of(wholes.sum(whole => whole.value())).times(step.value())

  if wholes.last() is some(last) {
    spec before = wholes[..wholes.size - 1]
    spec (so_far, slot) = (before.sum(whole => whole.value()), figures[before.size].slot)
    multiples_add_up(before, figures[..before.size], step)
    multiples_take_signs(slot, slot.signed_steps(last.value()), step.value())
    ratio.tops_add(so_far, last.value(), 1)
    ratio.distributes(step.value(), ratio.of(so_far), ratio.of(last.value()))
  }
}

// A whole number that's within half of a quotient, and is even at a tie, is the only such one.
proof fn nearest_is_unique(steps: Int, top: Int, unit: Int) {
  require unit > 0

  spec twice_off = 2 * (top - steps * unit)
  claim (steps == half_even(top, unit))
    == (-unit <= twice_off <= unit and (-unit < twice_off < unit or steps % 2 == 0))
}

// A credit is rounded in the same way as a charge.
proof fn nearest_is_opposite(top: Int, unit: Int) {
  require unit > 0
  claim half_even(-top, unit) == -half_even(top, unit)
}

proof fn multiples_are_known(steps: Int, step: Ratio) {
  require step.top > 0
  claim is_multiple(ratio.of(steps).times(step), step)

  spec found = Ratio(steps * step.top, step.bottom)
  ratio.product_of_quotients(steps, 1, step.top, step.bottom)
  ratio.keeps_value(steps * step.top, step.bottom)
  prove (found.top * step.bottom) / (found.bottom * step.top) == steps
}

proof fn nearest_is_rounded(figure: Fraction, step: Fraction) {
  require step.numerator.value() > 0
  claim is_rounded(nearest(figure, step), figure.value(), step.value())

  spec (a, b) = (figure.numerator.value(), figure.denominator.value())
  spec (c, d) = (step.numerator.value(), step.denominator.value())
  near_is_rounded(nearest_steps(figure, step), a, b, c, d)
}

proof fn half_even_is_by_value(a: Int, b: Int, c: Int, d: Int) {
  require b > 0, d > 0, a * d == c * b
  claim half_even(a, b) == half_even(c, d)

  spec steps = half_even(a, b)
  nearest_is_unique(steps, a, b)
  nearest_is_unique(steps, c, d)
}

pub proof fn nearest_is_by_value(one: Fraction, other: Fraction, step: Fraction) {
  require step.numerator.value() > 0
  claim if one.value() == other.value() { nearest_steps(one, step) == nearest_steps(other, step) }

  spec (a, b) = (one.numerator.value(), one.denominator.value())
  spec (c, d) = (other.numerator.value(), other.denominator.value())
  spec (e, f) = (step.numerator.value(), step.denominator.value())
  ratio.equal_by_crossing(a, b, c, d)
  if a * d == c * b { half_even_is_by_value(a * f, b * e, c * f, d * e) }
}

pub proof fn zero_is_nearest(figure: Fraction, step: Fraction) {
  require step.numerator.value() > 0
  claim if figure.value().top == 0 { nearest(figure, step) == ratio.of(0) }
}
