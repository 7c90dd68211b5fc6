// Rounds a row's figures to multiples of a step, so that they still add up.

part proofs/multiples

import big { Integer }
import ./amounts { amount_in, has_just, values_add_up }
import ./fraction { Fraction }
import ./ratio { Ratio }

// The two sides of a row: where an amount went, and where it came from.
pub data Sides { went: List<Fraction>, came: List<Fraction> }

// Figures move in this order. What a destination or a loss received goes first.
pub type Turn = received | added | stock

pub spec fn Sides.adds_up(self) -> Bool { fraction.total(@went) == fraction.total(@came) }

// Whether it's a whole multiple of the step, and less than one step from the exact figure.
pub spec fn is_rounded(found: Ratio, exact: Ratio, step: Ratio) -> Bool {
  opaque

  is_multiple(found, step)
    and found.minus(exact).minus(step).top < 0
    and exact.minus(found).minus(step).top < 0
}

spec fn is_multiple(found: Ratio, step: Ratio) -> Bool {
  opaque

  step.top > 0
    and found == ratio.of((found.top * step.bottom) / (found.bottom * step.top)).times(step)
}

// The whole number that's nearest to a quotient, or the even one if two are as near.
spec fn half_even(top: Int, bottom: Int) -> Int {
  opaque

  if bottom <= 0 { return 0 }
  below = top.floor_div(bottom)
  twice_over = 2 * top.floor_mod(bottom)
  if twice_over < bottom or (twice_over == bottom and below % 2 == 0) { below } else { below + 1 }
}

pub spec fn nearest_steps(figure: Fraction, step: Fraction) -> Int {
  half_even(
    figure.numerator.value() * step.denominator.value(),
    figure.denominator.value() * step.numerator.value(),
  )
}

pub spec fn nearest(figure: Fraction, step: Fraction) -> Ratio {
  ratio.of(nearest_steps(figure, step)).times(step.value())
}

pub spec fn steps_in(amounts: Map<Text, Fraction>, step: Fraction) -> Int {
  amounts.values().sum(amount => nearest_steps(amount, step))
}

// Whether the sides would agree if every figure went to its nearest multiple.
pub spec fn Sides.nearest_add_up(self, step: Fraction) -> Bool {
  @went.sum(figure => nearest_steps(figure, step))
    == @came.sum(figure => nearest_steps(figure, step))
}

// Whether `found` is a rounding of `exact`, which has to be the nearest if `is_plain`.
pub spec fn rounds(found: Ratio, exact: Fraction, step: Fraction, is_plain: Bool) -> Bool {
  is_rounded(found, exact.value(), step.value()) and (not is_plain or found == nearest(exact, step))
}

pub spec fn round_each(
  found: [Fraction],
  exact: [Fraction],
  step: Fraction,
  is_plain: Bool,
) -> Bool {
  found.size == exact.size
    and every at, figure in found { rounds(figure.value(), exact[at], step, is_plain) }
}

// Whether each name's figure is rounded, with those that come to zero left out and no name added.
pub spec fn round_amounts(
  found: Map<Text, Fraction>,
  exact: Map<Text, Fraction>,
  step: Fraction,
  is_plain: Bool,
) -> Bool {
  (every name, amount in exact { rounds(amount_in(found, name), amount, step, is_plain) })
    and every name, amount in found { exact.has(name) and amount.value().top != 0 }
}

// Takes each figure to its nearest multiple of the step. If the sides then differ, moves figures to
// the multiple on their other side until they agree. `turns` has an item for each of `went` and
// then of `came`, and within a turn, those that were nearest to halfway move first.
pub fn Sides.rounded(self, turns: [Turn], step: Fraction) -> Sides {
  require step.sign() > 0, turns.size == @went.size + @came.size
  claim round_each(result.went, @went, step, @nearest_add_up(step))
  claim round_each(result.came, @came, step, @nearest_add_up(step))
  claim if @adds_up() { result.adds_up() }

  exact = @went + opposites(@came)
  proof sides_join(self, exact[@went.size..], exact, step)
  figures = round_together(exact, turns, step)
  found = Sides { went: figures[..@went.size], came: opposites(figures[@went.size..]) }
  proof sides_join(found, figures[@went.size..], figures, step)
  prove every at, figure in found.came {
    rounds(figure.value(), @came[at], step, @nearest_add_up(step))
  } by {
    spec joined = @went.size + at
    opposites_round(figure, @came[at], figures[joined], exact[joined], step, @nearest_add_up(step))
  }

  found
}

fn opposites(figures: [Fraction]) -> List<Fraction> {
  claim result.size == figures.size
  claim every at, figure in result { are_opposite(figure, figures[at]) }

  figures.map(figure => figure.neg())
}

// Rounds figures that add up to zero, so that they still do.
fn round_together(figures: [Fraction], turns: [Turn], step: Fraction) -> List<Fraction> {
  require step.sign() > 0, turns.size == figures.size
  claim round_each(result, figures, step, figures.sum(figure => nearest_steps(figure, step)) == 0)
  claim if fraction.total(figures) == ratio.of(0) { fraction.total(result) == ratio.of(0) }

  counts = figures.map(figure => Count.of(figure, step))
  wholes = settled(counts, turns)
  multiples = wholes.map(steps => multiple(steps, step))
  proof counts_add_up(counts, figures, step)
  proof multiples_add_up(wholes, multiples, step.value())
  prove every at, found in multiples {
    is_rounded(found.value(), figures[at].value(), step.value())
  } by {
    neighbor_is_rounded(counts[at], wholes[at].value(), figures[at], step)
  }

  multiples
}

pub fn nearest_multiple(figure: Fraction, step: Fraction) -> Fraction {
  require step.sign() > 0
  claim result.value() == nearest(figure, step)

  multiple(Count.of(figure, step).nearest, step)
}

fn multiple(steps: Integer, step: Fraction) -> Fraction {
  claim result.value() == ratio.of(steps.value()).times(step.value())

  proof ratio.product_of_quotients(
    steps.value(),
    1,
    step.numerator.value(),
    step.denominator.value(),
  )
  Fraction.from_big(steps.mul(step.numerator), step.denominator)
}

// A figure, counted in steps. It's exactly `nearest + rest / unit` of them.
type Count { nearest: Integer, rest: Integer, unit: Integer }
  claim @unit.value() > 0 and -@unit.value() <= 2 * @rest.value() <= @unit.value()

spec fn Count.value(self) -> Ratio {
  Ratio(@nearest.value() * @unit.value() + @rest.value(), @unit.value())
}

// Whether this is the whole number on one side of it or the other.
spec fn Count.is_next_to(self, whole: Int) -> Bool {
  whole == @nearest.value() or whole == @nearest.value() + @rest.value().sign()
}

spec fn Count.is_of(self, figure: Fraction, step: Fraction) -> Bool {
  @unit.value() == figure.denominator.value() * step.numerator.value()
    and @nearest.value() * @unit.value() + @rest.value()
      == figure.numerator.value() * step.denominator.value()
    and @nearest.value() == nearest_steps(figure, step)
}

fn Count.of(figure: Fraction, step: Fraction) -> Count {
  require step.sign() > 0
  claim result.is_of(figure, step)

  top = figure.numerator.mul(step.denominator)
  unit = figure.denominator.mul(step.numerator)
  nearest = top.div_rounded(unit, :half_even) else never
  proof nearest_is_unique(nearest.value(), top.value(), unit.value())
  Count { nearest, rest: top.sub(nearest.mul(unit)), unit }
}

// A whole number for each count. If the counts add up to zero, so do these.
fn settled(counts: [Count], turns: [Turn]) -> List<Integer> {
  require turns.size == counts.size
  claim result.size == counts.size
  claim every at, whole in result { counts[at].is_next_to(whole.value()) }
  claim if counts.sum(count => count.nearest.value()) == 0 {
    every at, whole in result { whole.value() == counts[at].nearest.value() }
  }

  claim if ratio.sum(counts, count => count.value()) == ratio.of(0) {
    result.sum(whole => whole.value()) == 0
  }

  var wholes = counts.map(count => count.nearest), excess = Integer.from_int(0)
  for at, count in counts {
    invariant excess.value() == counts[..at].sum(done => done.nearest.value())

    excess = excess.add(count.nearest)
  }

  if excess.is_zero() { return wholes }
  direction = -excess.sign()
  queue = movable(counts, turns, direction)

  // There are too few moves only if the counts don't add up to zero, as in an edited Account.
  proof moves_are_enough(counts, direction)
  wanted = excess.abs().to_int() else return wholes
  if wanted > queue.size { return wholes }
  for done, move in queue[..wanted] {
    invariant wholes.sum(whole => whole.value()) == excess.value() + done * direction
    invariant every later in done..queue.size {
      wholes[queue[later].at].value() == counts[queue[later].at].nearest.value()
    }

    wholes[move.at] = wholes[move.at].add_int(direction)
  }

  wholes
}

// A count that can move, and roughly how near it is to its nearest whole number.
data Move { at: Int, turn: Turn, nearness: Integer }

// The counts that lie in this direction from their nearest whole numbers, in the order that they
// move.
fn movable(counts: [Count], turns: [Turn], direction: Int) -> List<Move> {
  require turns.size == counts.size, direction != 0
  claim result.size == counts.count(count => count.rest.value().sign() == direction)
  claim every move in result {
    0 <= move.at < counts.size and counts[move.at].rest.value().sign() == direction
  }

  claim result.all_distinct(move => move.at)

  var queue = List<Move>()
  for at, count in counts {
    invariant queue.size == counts[..at].count(done => done.rest.value().sign() == direction)
    invariant every move in queue {
      0 <= move.at < at and counts[move.at].rest.value().sign() == direction
    }

    invariant queue.all_distinct(move => move.at)

    if count.rest.sign() == direction {
      queue.push(Move { at, turn: turns[at], nearness: count.nearness() })
    }
  }

  // Comparing long fractions is slow, so it only settles what the rough figures can't.
  queue.sort_with((a, b) => {
    if a.turn != b.turn { return Int(a.turn) < Int(b.turn) }
    if a.nearness != b.nearness { return a.nearness.compare(b.nearness) < 0 }
    counts[a.at].is_further_than(counts[b.at])
  })

  queue
}

// One over its distance from its nearest whole number, to 60 binary places. The distance itself
// wouldn't tell tiny ones apart.
fn Count.nearness(self) -> Integer {
  require @rest.sign() != 0

  (@unit.mul_int(1 << 60).div_rem_floor(@rest.abs()) else never).quotient
}

fn Count.is_further_than(self, other: Count) -> Bool {
  if @unit == other.unit { return @rest.magnitude.compare(other.rest.magnitude) > 0 }
  @rest.mul(other.unit).magnitude.compare(other.rest.mul(@unit).magnitude) > 0
}

// Gives each name its item of `figures`, and leaves out those whose figure is zero.
pub fn with_figures(amounts: Map<Text, Fraction>, figures: [Fraction]) -> Map<Text, Fraction> {
  proved require figures.size == amounts.size
  claim have_figures(result, amounts, figures)

  var named = Map<Text, Fraction>()
  names = amounts.keys()
  for at, name in names {
    invariant every done in 0..at { has_just(named, names[done], figures[done].value()) }
    invariant every other, _ in named { names[..at].has(other) }

    if not figures[at].is_zero() { named[name] = figures[at] }
  }

  named
}
