// Rounds a row's figures to multiples of a step, so that they still add up.

import big { Integer }
import ./fraction { Fraction }

// The two sides of a row: where an amount went, and where it came from.
pub data Sides { went: List<Fraction>, came: List<Fraction> }

// Takes each figure to its nearest multiple of the step. If the sides then differ, moves those that
// were nearest to halfway to the multiple on their other side, until they agree.
pub fn Sides.rounded(self, step: Fraction) -> Sides {
  proved require step.sign() > 0

  figures = round_together(@went + @came.map(figure => figure.neg()), step)
  Sides { went: figures[..@went.size], came: figures[@went.size..].map(figure => figure.neg()) }
}

// Rounds figures that add up to zero, so that they still do.
fn round_together(figures: [Fraction], step: Fraction) -> List<Fraction> {
  proved require step.sign() > 0

  counts = figures.map(figure => Count.of(figure, step))
  settled(counts).map(steps => Fraction.from_big(steps.mul(step.numerator), step.denominator))
}

// A figure, counted in steps. It's exactly `nearest + rest / unit` of them.
type Count { nearest: Integer, rest: Integer, unit: Integer }

fn Count.of(figure: Fraction, step: Fraction) -> Count {
  proved require step.sign() > 0

  top = figure.numerator.mul(step.denominator)
  unit = figure.denominator.mul(step.numerator)
  nearest = top.div_rounded(unit, :half_even) else never
  Count { nearest, rest: top.sub(nearest.mul(unit)), unit }
}

// A whole number for each count. If the counts add up to zero, so do these.
fn settled(counts: [Count]) -> List<Integer> {
  var wholes = counts.map(count => count.nearest), excess = Integer.from_int(0)
  for whole in wholes { excess = excess.add(whole) }

  if excess.is_zero() { return wholes }
  direction = -excess.sign()
  queue = movable(counts, direction)

  // Only counts that don't add up to zero can be further out than the moves can make up.
  wanted = excess.abs().to_int() else return wholes
  if wanted > queue.size { return wholes }
  for move in queue[..wanted] { wholes[move.at] = wholes[move.at].add_int(direction) }

  wholes
}

// A count that can move, and roughly how far it is from its nearest whole number.
data Move { at: Int, distance: Int }

// The counts that lie in this direction from their nearest whole numbers, furthest first.
fn movable(counts: [Count], direction: Int) -> List<Move> {
  var queue = List<Move>()
  for at, count in counts {
    if count.rest.sign() == direction { queue.push(Move { at, distance: count.rough_distance() }) }
  }

  // Comparing long fractions is slow, so it only settles what the rough distances can't. It isn't
  // needed where they're zero, since no list is long enough for those to make up a step.
  queue.sort_with((a, b) => {
    if a.distance != b.distance { return a.distance > b.distance }
    a.distance > 0 and counts[a.at].is_further_than(counts[b.at])
  })

  queue
}

// The first 60 binary places of its distance from its nearest whole number.
fn Count.rough_distance(self) -> Int {
  (@rest.abs().mul_int(1 << 60).div_rem_floor(@unit) else never).quotient.to_int() else never
}

fn Count.is_further_than(self, other: Count) -> Bool {
  if @unit == other.unit { return @rest.magnitude.compare(other.rest.magnitude) > 0 }
  @rest.mul(other.unit).magnitude.compare(other.rest.mul(@unit).magnitude) > 0
}

// Gives each name its item of `figures`, and leaves out those whose figure is zero.
pub fn with_figures(amounts: Map<Text, Fraction>, figures: [Fraction]) -> Map<Text, Fraction> {
  proved require figures.size == amounts.size

  var named = Map<Text, Fraction>()
  for at, name in amounts.keys() {
    if not figures[at].is_zero() { named[name] = figures[at] }
  }

  named
}
