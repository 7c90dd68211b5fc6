// Why rounded figures are near to the exact ones, and can always be made to add up.

part of rounding

// Moving all the counts that can go one way takes their total at least as far as the exact one.
proof fn moves_are_enough(counts: [Count], direction: Int) {
  require direction == 1 or direction == -1

  spec exact = ratio.sum(counts, count => count.value())
  claim direction * exact.top <= reach(counts, direction) * exact.bottom

  if counts.last() is some(last) {
    spec before = counts[..counts.size - 1]
    spec own = direction * last.nearest.value() + Int(last.rest.value().sign() == direction)
    moves_are_enough(before, direction)
    spec top = last.nearest.value() * last.unit.value() + last.rest.value()
    bound_is_kept(top, last.unit.value(), direction, own)
    bounds_add(
      ratio.sum(before, count => count.value()),
      last.value(),
      direction,
      reach(before, direction),
      own,
    )
  }
}

spec fn reach(counts: [Count], direction: Int) -> Int {
  direction * counts.sum(count => count.nearest.value())
    + counts.count(count => count.rest.value().sign() == direction)
}

proof fn bound_is_kept(top: Int, bottom: Int, direction: Int, bound: Int) {
  require bottom > 0, direction * top <= bound * bottom
  claim direction * Ratio(top, bottom).top <= bound * Ratio(top, bottom).bottom

  ratio.keeps_value(top, bottom)
}

proof fn bounds_add(a: Ratio, b: Ratio, direction: Int, m: Int, n: Int) {
  require direction * a.top <= m * a.bottom, direction * b.top <= n * b.bottom
  claim direction * a.plus(b).top <= (m + n) * a.plus(b).bottom

  bound_is_kept(a.top * b.bottom + b.top * a.bottom, a.bottom * b.bottom, direction, m + n)
}

proof fn difference_of_quotients(a: Int, b: Int, c: Int, d: Int) {
  require b > 0, d > 0
  claim Ratio(a, b).minus(Ratio(c, d)) == Ratio(a * d - c * b, b * d)

  ratio.product_of_quotients(c, d, -1, 1)
  ratio.sum_of_quotients(a, b, -c, d)
}

// The figure is a / b, and the step is c / d.
proof fn near_is_rounded(steps: Int, a: Int, b: Int, c: Int, d: Int) {
  require b > 0, c > 0, d > 0, -(b * c) < steps * (b * c) - a * d < b * c
  claim is_rounded(ratio.of(steps).times(Ratio(c, d)), Ratio(a, b), Ratio(c, d))

  multiples_are_known(steps, Ratio(c, d))
  ratio.product_of_quotients(steps, 1, c, d)
  difference_of_quotients(steps * c, d, a, b)
  difference_of_quotients(a, b, steps * c, d)
  difference_of_quotients(steps * c * b - a * d, d * b, c, d)
  difference_of_quotients(a * d - steps * c * b, b * d, c, d)
}

proof fn neighbor_is_rounded(count: Count, steps: Int, figure: Fraction, step: Fraction) {
  require step.numerator.value() > 0, count.is_of(figure, step), count.is_next_to(steps)
  claim is_rounded(ratio.of(steps).times(step.value()), figure.value(), step.value())

  near_is_rounded(
    steps,
    figure.numerator.value(),
    figure.denominator.value(),
    step.numerator.value(),
    step.denominator.value(),
  )
}

proof fn count_is_exact(count: Count, figure: Fraction, step: Fraction) {
  require step.numerator.value() > 0, count.is_of(figure, step)
  claim count.value().times(step.value()) == figure.value()

  spec (a, b) = (figure.numerator.value(), figure.denominator.value())
  spec (c, d) = (step.numerator.value(), step.denominator.value())
  ratio.product_of_quotients(a * d, b * c, c, d)
  ratio.equal_by_crossing(a * d * c, b * c * d, a, b)
}

proof fn counts_add_up(counts: [Count], figures: [Fraction], step: Fraction) {
  require step.numerator.value() > 0, counts.size == figures.size
  require every at, count in counts { count.is_of(figures[at], step) }
  claim ratio.sum(counts, count => count.value()).times(step.value()) == fraction.total(figures)
  claim counts.sum(count => count.nearest.value()) == figures.sum(one => nearest_steps(one, step))

  if counts.last() is some(last) {
    spec before = counts[..counts.size - 1]
    counts_add_up(before, figures[..before.size], step)
    count_is_exact(last, figures[before.size], step)
    ratio.distributes(step.value(), ratio.sum(before, count => count.value()), last.value())
  }
}

proof fn multiples_add_up(wholes: [Integer], figures: [Fraction], step: Ratio) {
  require wholes.size == figures.size
  require every at, figure in figures { figure.value() == ratio.of(wholes[at].value()).times(step) }
  claim fraction.total(figures) == ratio.of(wholes.sum(whole => whole.value())).times(step)

  if wholes.last() is some(last) {
    spec before = wholes[..wholes.size - 1]
    multiples_add_up(before, figures[..before.size], step)
    ratio.tops_add(before.sum(whole => whole.value()), last.value(), 1)
    ratio.distributes(step, ratio.of(before.sum(whole => whole.value())), ratio.of(last.value()))
  }
}

// A whole number that's within half of a quotient, and is even at a tie, is the only such one.
proof fn nearest_is_unique(steps: Int, top: Int, unit: Int) {
  require unit > 0

  spec twice_off = 2 * (top - steps * unit)
  claim (steps == half_even(top, unit))
    == (-unit <= twice_off <= unit and (-unit < twice_off < unit or steps % 2 == 0))
}

spec fn are_opposite(a: Fraction, b: Fraction) -> Bool {
  a.numerator.value() == -b.numerator.value() and a.denominator.value() == b.denominator.value()
}

proof fn nearest_is_opposite(a: Fraction, b: Fraction, step: Fraction) {
  require are_opposite(a, b), step.numerator.value() > 0
  claim nearest_steps(a, step) == -nearest_steps(b, step)

  spec top = b.numerator.value() * step.denominator.value()
  spec unit = b.denominator.value() * step.numerator.value()
  nearest_is_unique(-half_even(top, unit), -top, unit)
}

proof fn opposites_add_up(left: [Fraction], right: [Fraction], step: Fraction) {
  require left.size == right.size, step.numerator.value() > 0
  require every at, figure in left { are_opposite(figure, right[at]) }
  claim fraction.total(left).plus(fraction.total(right)) == ratio.of(0)
  claim left.sum(one => nearest_steps(one, step)) == -right.sum(one => nearest_steps(one, step))

  if left.last() is some(last) {
    spec at = left.size - 1
    opposites_add_up(left[..at], right[..at], step)
    nearest_is_opposite(last, right[at], step)
    ratio.tops_add(last.numerator.value(), right[at].numerator.value(), last.denominator.value())
    ratio.pairs_regroup(
      fraction.total(left[..at]),
      last.value(),
      fraction.total(right[..at]),
      right[at].value(),
    )
  }
}

// A credit is rounded in the same way as a charge.
proof fn opposites_round(
  found: Fraction,
  exact: Fraction,
  found_opposite: Fraction,
  exact_opposite: Fraction,
  step: Fraction,
  is_plain: Bool,
) {
  require are_opposite(found, found_opposite), are_opposite(exact, exact_opposite)
  require step.numerator.value() > 0, rounds(found_opposite.value(), exact_opposite, step, is_plain)
  claim rounds(found.value(), exact, step, is_plain)

  spec (a, b) = (found.numerator.value(), found.denominator.value())
  spec (c, d) = (exact.numerator.value(), exact.denominator.value())
  prove is_rounded(found.value(), exact.value(), step.value()) by {
    difference_of_quotients(a, b, c, d)
    difference_of_quotients(c, d, a, b)
    difference_of_quotients(-a, b, -c, d)
    difference_of_quotients(-c, d, -a, b)
    multiples_negate(a, b, step.value())
  }

  if is_plain {
    spec steps = nearest_steps(exact, step)
    spec (e, f) = (step.numerator.value(), step.denominator.value())
    nearest_is_opposite(exact, exact_opposite, step)
    ratio.product_of_quotients(steps, 1, e, f)
    ratio.product_of_quotients(-steps, 1, e, f)
    ratio.equal_by_crossing(a, b, steps * e, f)
    ratio.equal_by_crossing(-a, b, -steps * e, f)
  }
}

proof fn multiples_are_known(steps: Int, step: Ratio) {
  require step.top > 0
  claim is_multiple(ratio.of(steps).times(step), step)

  spec found = Ratio(steps * step.top, step.bottom)
  ratio.product_of_quotients(steps, 1, step.top, step.bottom)
  ratio.keeps_value(steps * step.top, step.bottom)
  prove (found.top * step.bottom) / (found.bottom * step.top) == steps
}

proof fn multiples_negate(a: Int, b: Int, step: Ratio) {
  require b > 0, is_multiple(Ratio(-a, b), step)
  claim is_multiple(Ratio(a, b), step)

  spec other = Ratio(-a, b)
  spec steps = (other.top * step.bottom) / (other.bottom * step.top)
  ratio.is_its_own_quotient(step)
  ratio.product_of_quotients(steps, 1, step.top, step.bottom)
  ratio.product_of_quotients(-steps, 1, step.top, step.bottom)
  ratio.equal_by_crossing(-a, b, steps * step.top, step.bottom)
  ratio.equal_by_crossing(a, b, -steps * step.top, step.bottom)
  multiples_are_known(-steps, step)
}

// Two sides agree just when one of them and the opposite of the other add up to zero.
proof fn sides_join(sides: Sides, negated: [Fraction], all: [Fraction], step: Fraction) {
  require identical(all, sides.went + negated), step.numerator.value() > 0
  require negated.size == sides.came.size
  require every at, figure in negated { are_opposite(figure, sides.came[at]) }
  claim sides.adds_up() == (fraction.total(all) == ratio.of(0))
  claim sides.nearest_add_up(step) == (all.sum(figure => nearest_steps(figure, step)) == 0)

  opposites_add_up(negated, sides.came, step)
  ratio.sums_join(sides.went, negated, figure => figure.value())
  ratio.plus_cancels(
    fraction.total(negated),
    fraction.total(sides.went),
    fraction.total(sides.came),
  )
}

// Whether each of the names in `exact` has its item of `figures`, and nobody else has anything.
pub spec fn have_figures(
  found: Map<Text, Fraction>,
  exact: Map<Text, Fraction>,
  figures: [Fraction],
) -> Bool {
  figures.size == exact.size
    and (every at, name in exact.keys() { has_just(found, name, figures[at].value()) })
    and every name, _ in found { exact.has(name) }
}

pub proof fn names_keep_figures(
  found: Map<Text, Fraction>,
  exact: Map<Text, Fraction>,
  figures: [Fraction],
  step: Fraction,
  is_plain: Bool,
) {
  require have_figures(found, exact, figures), round_each(figures, exact.values(), step, is_plain)
  claim round_amounts(found, exact, step, is_plain)
  claim fraction.total(found.values()) == fraction.total(figures)

  values_add_up(found, exact.keys())
  ratio.sums_match(exact.keys(), name => amount_in(found, name), figures, figure => figure.value())
}

pub proof fn totals_split(all: [Fraction], at: Int) {
  require 0 <= at <= all.size
  claim fraction.total(all) == fraction.total(all[..at]).plus(fraction.total(all[at..]))

  ratio.sums_join(all[..at], all[at..], figure => figure.value())
}

pub proof fn nearest_is_rounded(figure: Fraction, step: Fraction) {
  require step.numerator.value() > 0
  claim is_rounded(nearest(figure, step), figure.value(), step.value())

  spec (a, b) = (figure.numerator.value(), figure.denominator.value())
  spec (c, d) = (step.numerator.value(), step.denominator.value())
  near_is_rounded(nearest_steps(figure, step), a, b, c, d)
}

proof fn half_even_is_by_value(a: Int, b: Int, c: Int, d: Int) {
  require b > 0, d > 0, a * d == c * b
  claim half_even(a, b) == half_even(c, d)

  spec steps = half_even(a, b)
  nearest_is_unique(steps, a, b)
  nearest_is_unique(steps, c, d)
}

pub proof fn nearest_is_by_value(one: Fraction, other: Fraction, step: Fraction) {
  require step.numerator.value() > 0
  claim if one.value() == other.value() { nearest_steps(one, step) == nearest_steps(other, step) }

  spec (a, b) = (one.numerator.value(), one.denominator.value())
  spec (c, d) = (other.numerator.value(), other.denominator.value())
  spec (e, f) = (step.numerator.value(), step.denominator.value())
  ratio.equal_by_crossing(a, b, c, d)
  if a * d == c * b { half_even_is_by_value(a * f, b * e, c * f, d * e) }
}

pub proof fn multiple_is_nearest(figure: Fraction, steps: Int, step: Fraction) {
  require step.numerator.value() > 0
  claim if figure.value() == ratio.of(steps).times(step.value()) {
    nearest_steps(figure, step) == steps
  }

  spec (a, b) = (figure.numerator.value(), figure.denominator.value())
  spec (c, d) = (step.numerator.value(), step.denominator.value())
  ratio.product_of_quotients(steps, 1, c, d)
  ratio.equal_by_crossing(a, b, steps * c, d)
  nearest_is_unique(steps, a * d, b * c)
}

// No other multiple is less than a step from a multiple.
pub proof fn multiple_stays(found: Ratio, steps: Int, step: Ratio) {
  spec exact = ratio.of(steps).times(step)
  claim if is_rounded(found, exact, step) { found == exact }

  if is_rounded(found, exact, step) {
    spec own = (found.top * step.bottom) / (found.bottom * step.top)
    multiples_are_apart(own, steps, step)
    multiples_are_apart(steps, own, step)
  }
}

proof fn multiples_are_apart(m: Int, n: Int, step: Ratio) {
  require step.top > 0
  claim if m > n {
    ratio.of(m).times(step).minus(ratio.of(n).times(step)).minus(step).top >= 0
  }

  spec (c, d) = (step.top, step.bottom)
  ratio.is_its_own_quotient(step)
  ratio.product_of_quotients(m, 1, c, d)
  ratio.product_of_quotients(n, 1, c, d)
  difference_of_quotients(m * c, d, n * c, d)
  difference_of_quotients(m * c * d - n * c * d, d * d, c, d)
}

pub proof fn steps_agree(left: [Fraction], right: [Fraction], step: Fraction) {
  require left.size == right.size
  require every at, figure in left {
    nearest_steps(figure, step) == nearest_steps(right[at], step)
  }

  claim left.sum(one => nearest_steps(one, step)) == right.sum(one => nearest_steps(one, step))

  if not left.is_empty() {
    steps_agree(left[..left.size - 1], right[..right.size - 1], step)
  }
}
