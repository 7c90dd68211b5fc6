// Rounds a row's figures to multiples of a step, so that they still add up.

part proofs/multiples

import big { Integer }
import ./amounts { amount_in }
import ./fraction { Fraction }
import ./ratio { Ratio }

// Where a figure stands in its row, and whose it is.
pub type Slot = delivered(Text) | lost(Text) | closing(Text) | opening(Text) | added

// Whether it says where an amount came from. The others say where it went.
pub fn Slot.is_incoming(self) -> Bool { self is :opening(_) | :added }

// Figures move in this order, except that unchanged stock never does.
pub type Turn = received | added | stock | unchanged_stock

pub data Figure { slot: Slot, amount: Fraction, turn: Turn }

// Whether it's a whole multiple of the step, and less than one step from the exact figure.
pub spec fn is_rounded(found: Ratio, exact: Ratio, step: Ratio) -> Bool {
  opaque

  is_multiple(found, step)
    and found.minus(exact).minus(step).top < 0
    and exact.minus(found).minus(step).top < 0
}

spec fn is_multiple(found: Ratio, step: Ratio) -> Bool {
  opaque

  step.top > 0
    and found == ratio.of((found.top * step.bottom) / (found.bottom * step.top)).times(step)
}

// The whole number that's nearest to a quotient, or the even one if two are as near.
spec fn half_even(top: Int, bottom: Int) -> Int {
  opaque

  if bottom <= 0 { return 0 }
  below = top.floor_div(bottom)
  twice_over = 2 * top.floor_mod(bottom)
  if twice_over < bottom or (twice_over == bottom and below % 2 == 0) { below } else { below + 1 }
}

pub spec fn nearest_steps(figure: Fraction, step: Fraction) -> Int {
  half_even(
    figure.numerator.value() * step.denominator.value(),
    figure.denominator.value() * step.numerator.value(),
  )
}

pub spec fn nearest(figure: Fraction, step: Fraction) -> Ratio {
  ratio.of(nearest_steps(figure, step)).times(step.value())
}

pub spec fn steps_in(amounts: Map<Text, Fraction>, step: Fraction) -> Int {
  amounts.values().sum(amount => nearest_steps(amount, step))
}

// What came in counts against what went out, so a row adds up if its signed amounts come to zero.
pub spec fn Slot.signed(self, amount: Ratio) -> Ratio {
  if @is_incoming() { amount.negated() } else { amount }
}

pub spec fn Slot.signed_steps(self, steps: Int) -> Int {
  if @is_incoming() { -steps } else { steps }
}

// By how many steps the row would be out, if every figure went to its nearest multiple.
pub spec fn excess_steps(figures: [Figure], step: Fraction) -> Int {
  figures.sum(figure => figure.slot.signed_steps(nearest_steps(figure.amount, step)))
}

// What it counts for when the row is made to add up. One that can't move counts as rounded already.
pub spec fn Figure.counted(self, step: Fraction) -> Ratio {
  if @turn == :unchanged_stock { nearest(@amount, step) } else { @amount.value() }
}

// Whether `found` is a rounding of `exact`, which has to be the nearest if `is_plain`.
pub spec fn rounds(found: Ratio, exact: Fraction, step: Fraction, is_plain: Bool) -> Bool {
  is_rounded(found, exact.value(), step.value()) and (not is_plain or found == nearest(exact, step))
}

// Whether it's the same figure rounded, to the nearest multiple if `is_plain` or if it can't move.
pub spec fn Figure.is_rounding_of(self, exact: Figure, step: Fraction, is_plain: Bool) -> Bool {
  @slot == exact.slot
    and rounds(@amount.value(), exact.amount, step, is_plain or exact.turn == :unchanged_stock)
}

// Whether each name's figure is rounded, with those that come to zero left out and no name added.
pub spec fn round_amounts(
  found: Map<Text, Fraction>,
  exact: Map<Text, Fraction>,
  step: Fraction,
  is_plain: Bool,
) -> Bool {
  (every name, amount in exact { rounds(amount_in(found, name), amount, step, is_plain) })
    and every name, amount in found { exact.has(name) and amount.value().top != 0 }
}

// Takes each figure to its nearest multiple of the step. If the row then doesn't add up, moves
// figures to the multiple on their other side until it does. Within a turn, those that were nearest
// to halfway move first, and the first of equals.
pub fn round_together(edit figures: [Figure], step: Fraction) {
  spec exact = old figures

  require step.sign() > 0
  claim every at, figure in figures {
    figure.is_rounding_of(exact[at], step, excess_steps(exact, step) == 0)
  }

  claim if ratio.sum(exact, figure => figure.slot.signed(figure.counted(step))) == ratio.of(0) {
    ratio.sum(figures, figure => figure.slot.signed(figure.amount.value())) == ratio.of(0)
  }

  counts = figures.map(figure => Count.of(figure, step))
  wholes = settled(counts)
  for at, whole in wholes {
    invariant every other, figure in figures {
      if other < at {
        figure.slot == exact[other].slot and figure.has_steps(wholes[other].value(), step)
      } else {
        identical(figure, exact[other])
      }
    }

    edit figure = figures[at]
    figure.amount = multiple(signed(whole, figure.slot), step)
  }

  proof counts_add_up(counts, exact, step)
  proof multiples_add_up(wholes, figures, step)
  prove every at, figure in figures {
    is_rounded(figure.amount.value(), exact[at].amount.value(), step.value())
  } by {
    neighbor_is_rounded(counts[at], wholes[at].value(), exact[at], step)
  }
}

fn signed(take number: Integer, slot: Slot) -> Integer {
  claim result.value() == slot.signed_steps((old number).value())

  if slot.is_incoming() { number.neg() } else { number }
}

fn multiple(steps: Integer, step: Fraction) -> Fraction {
  claim result.value() == ratio.of(steps.value()).times(step.value())

  proof ratio.product_of_quotients(
    steps.value(),
    1,
    step.numerator.value(),
    step.denominator.value(),
  )
  Fraction.from_big(steps.mul(step.numerator), step.denominator)
}

// A figure, signed and counted in steps. It counts for exactly `nearest + rest / unit` of them, and
// can move only in the direction of its rest.
type Count { nearest: Integer, rest: Integer, unit: Integer, turn: Turn }
  claim @unit.value() > 0 and -@unit.value() <= 2 * @rest.value() <= @unit.value()

spec fn Count.value(self) -> Ratio {
  Ratio(@nearest.value() * @unit.value() + @rest.value(), @unit.value())
}

// Whether this is the whole number on one side of it or the other.
spec fn Count.is_next_to(self, whole: Int) -> Bool {
  whole == @nearest.value() or whole == @nearest.value() + @rest.value().sign()
}

spec fn Count.is_of(self, figure: Figure, step: Fraction) -> Bool {
  top = figure.slot.signed_steps(figure.amount.numerator.value() * step.denominator.value())
  @unit.value() == figure.amount.denominator.value() * step.numerator.value()
    and @nearest.value() == figure.slot.signed_steps(nearest_steps(figure.amount, step))
    and @rest.value()
      == if figure.turn == :unchanged_stock { 0 } else { top - @nearest.value() * @unit.value() }
}

fn Count.of(figure: Figure, step: Fraction) -> Count {
  require step.sign() > 0
  claim result.is_of(figure, step)

  top = signed(figure.amount.numerator.mul(step.denominator), figure.slot)
  unit = figure.amount.denominator.mul(step.numerator)
  nearest = top.div_rounded(unit, :half_even) else never
  proof nearest_is_unique(nearest.value(), top.value(), unit.value())
  proof nearest_is_opposite(top.value(), unit.value())
  rest = if figure.turn == :unchanged_stock {
    Integer.from_int(0)
  } else {
    top.sub(nearest.mul(unit))
  }

  Count { nearest, rest, unit, turn: figure.turn }
}

// A whole number for each count. If the counts add up to zero, so do these.
fn settled(counts: [Count]) -> List<Integer> {
  claim result.size == counts.size
  claim every at, whole in result { counts[at].is_next_to(whole.value()) }
  claim if counts.sum(count => count.nearest.value()) == 0 {
    every at, whole in result { whole.value() == counts[at].nearest.value() }
  }

  claim if ratio.sum(counts, count => count.value()) == ratio.of(0) {
    result.sum(whole => whole.value()) == 0
  }

  var wholes = counts.map(count => count.nearest), excess = Integer.from_int(0)
  for at, count in counts {
    invariant excess.value() == counts[..at].sum(done => done.nearest.value())

    excess = excess.add(count.nearest)
  }

  if excess.is_zero() { return wholes }
  direction = -excess.sign()
  queue = movable(counts, direction)

  // There are too few moves only if the counts don't add up to zero, as in an edited Account.
  proof moves_are_enough(counts, direction)
  wanted = excess.abs().to_int() else return wholes
  if wanted > queue.size { return wholes }
  for done, move in queue[..wanted] {
    invariant wholes.sum(whole => whole.value()) == excess.value() + done * direction
    invariant every later in done..queue.size {
      wholes[queue[later].at].value() == counts[queue[later].at].nearest.value()
    }

    wholes[move.at] = wholes[move.at].add_int(direction)
  }

  wholes
}

// A count that can move, and roughly how near it is to its nearest whole number.
data Move { at: Int, turn: Turn, nearness: Integer }

// The counts that lie in this direction from their nearest whole numbers, in the order that they
// move.
fn movable(counts: [Count], direction: Int) -> List<Move> {
  require direction != 0
  claim result.size == counts.count(count => count.rest.value().sign() == direction)
  claim every move in result {
    0 <= move.at < counts.size and counts[move.at].rest.value().sign() == direction
  }

  claim result.all_distinct(move => move.at)

  var queue = List<Move>()
  for at, count in counts {
    invariant queue.size == counts[..at].count(done => done.rest.value().sign() == direction)
    invariant every move in queue {
      0 <= move.at < at and counts[move.at].rest.value().sign() == direction
    }

    invariant queue.all_distinct(move => move.at)

    if count.rest.sign() == direction {
      queue.push(Move { at, turn: count.turn, nearness: count.nearness() })
    }
  }

  // Comparing long fractions is slow, so it only settles what the rough figures can't.
  queue.sort_with((a, b) => {
    if a.turn != b.turn { return Int(a.turn) < Int(b.turn) }
    if a.nearness != b.nearness { return a.nearness.compare(b.nearness) < 0 }
    counts[a.at].is_further_than(counts[b.at])
  })

  queue
}

// One over its distance from its nearest whole number, to 60 binary places. The distance itself
// wouldn't tell tiny ones apart.
fn Count.nearness(self) -> Integer {
  require @rest.sign() != 0

  (@unit.mul_int(1 << 60).div_rem_floor(@rest.abs()) else never).quotient
}

fn Count.is_further_than(self, other: Count) -> Bool {
  if @unit == other.unit { return @rest.magnitude.compare(other.rest.magnitude) > 0 }
  @rest.mul(other.unit).magnitude.compare(other.rest.mul(@unit).magnitude) > 0
}
