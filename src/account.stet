// What became of a source's flow, or of the charges, over a span of periods.

part proofs/figures

import ./amounts { amount_in, has_just, values_add_up }
import ./combination { Combination, parts_in }
import ./fraction { Fraction }
import ./journal { Course }
import ./network { Levels }
import ./ratio { Ratio }
import ./rounding { Figure, Slot, Turn, nearest_steps, round_amounts, rounds, steps_in }
import ./schedule { Schedule }
import ./whole

// The maps are in the order declared, and leave out those who have none of it.
pub data Account {
  // What each store held at the span's start.
  opening: Map<Text, Fraction>,
  // What the source supplied, or what was charged.
  added: Fraction,
  delivered: Map<Text, Fraction>,
  lost: Map<Text, Fraction>,
  // What each store held at the span's end.
  closing: Map<Text, Fraction>,
}

// The opening stock and what was added is exactly what was delivered, lost and left in store.
pub spec fn Account.adds_up(self) -> Bool {
  total(@opening).plus(@added.value()) == total(@delivered).plus(total(@lost)).plus(total(@closing))
}

spec fn total(amounts: Map<Text, Fraction>) -> Ratio { fraction.total(amounts.values()) }

// Whether a store has the same figure at both ends of the span.
pub spec fn Account.is_unchanged(self, store: Text) -> Bool {
  amount_in(@opening, store) == amount_in(@closing, store)
}

// Whether it has the course's figures for the periods `first..=last`, and leaves out the zeros.
pub spec fn Account.follows(self, course: Course, first: Int, last: Int) -> Bool {
  run = course.run()
  0 <= first <= last < run.periods.size
    and @added.value() == course.added(first, last + 1)
    and every name: Text {
      received = course.received(first, last + 1, name)
      has_just(@opening, name, course.at(first).held(name))
        and has_just(
          @delivered,
          name,
          if run.destinations.has(name) { received } else { ratio.of(0) },
        )
        and has_just(@lost, name, if run.losses.has(name) { received } else { ratio.of(0) })
        and has_just(@closing, name, course.at(last).kept(name))
    }
}

// The row with every figure rounded to a multiple of the step, or none if that isn't positive. Each
// goes to the nearest multiple, unless some have to go the other way for the row to add up.
pub fn Account.rounded(self, step: Fraction) -> Account? {
  claim (result is not none) == (step.value().top > 0)
  claim if result is some(found) { found.is_rounding_of(self, step) }
  claim if result is some(found) and @adds_up() { found.adds_up() }
  claim if result is some(found) {
    every store: Text {
      if @is_unchanged(store) { found.is_unchanged(store) }
    }
  }

  claim never panics except [whole.divide_exactly, "deep recursion"]
  claim terminates

  if step.sign() <= 0 { return none }
  var figures = @figures()
  spec before = figures
  rounding.round_together(edit figures, step)
  spec after = figures
  found = assembled(figures)
  proof figures_are_rounded(self, before, after, found, step)
  proof figures_add_up(self, before, after, found, step)
  found
}

// Of figures that have the same turn and are equally near to halfway, the earlier here moves first.
fn Account.figures(self) -> List<Figure> {
  claim @has_figures(result)

  @delivered.map((name, amount) => Figure { slot: :delivered(name), amount, turn: :received })
    + @lost.map((name, amount) => Figure { slot: :lost(name), amount, turn: :received })
    + @closing.map((name, amount) => Figure { slot: :closing(name), amount, turn: @turn_of(name) })
    + @opening.map((name, amount) => Figure { slot: :opening(name), amount, turn: @turn_of(name) })
    + [Figure { slot: :added, amount: @added, turn: :added }]
}

// Decides whether a store's figures may move.
fn Account.turn_of(self, store: Text) -> Turn {
  claim (result == :unchanged_stock) == @is_unchanged(store)

  zero = Fraction.zero()
  is_unchanged = fraction.are_equal(@opening.get(store) else zero, @closing.get(store) else zero)
  if is_unchanged { :unchanged_stock } else { :stock }
}

// Puts each figure in its slot, and leaves out the zeros.
fn assembled(take figures: List<Figure>) -> Account {
  proved require figures.all_distinct(figure => figure.slot)
  claim result.is_made_of(old figures)

  var row = Account {
    opening: Map(),
    added: Fraction.zero(),
    delivered: Map(),
    lost: Map(),
    closing: Map(),
  }

  for at, figure in take figures {
    invariant row.is_made_of((old figures)[..at])

    Figure { slot, amount, .. } = take figure
    if not amount.is_zero() { row.put(slot, amount) }
  }

  row
}

fn Account.put(edit self, take slot: Slot, take amount: Fraction) {
  claim identical(@get(old slot), some(old amount))
  claim every other: Slot {
    other == old slot or identical(@get(other), (old self).get(other))
  }

  match take slot {
    :delivered(name) => @delivered[name] = amount
    :lost(name) => @lost[name] = amount
    :closing(name) => @closing[name] = amount
    :opening(name) => @opening[name] = amount
    :added => @added = amount
  }
}

// Whether every figure is rounded, and is at its nearest multiple if those add up.
pub spec fn Account.is_rounding_of(self, exact: Account, step: Fraction) -> Bool {
  is_plain = exact.nearest_add_up(step)
  round_amounts(@opening, exact.opening, step, is_plain)
    and rounds(@added.value(), exact.added, step, is_plain)
    and round_amounts(@delivered, exact.delivered, step, is_plain)
    and round_amounts(@lost, exact.lost, step, is_plain)
    and round_amounts(@closing, exact.closing, step, is_plain)
}

pub spec fn Account.nearest_add_up(self, step: Fraction) -> Bool {
  steps_in(@opening, step) + nearest_steps(@added, step)
    == steps_in(@delivered, step) + steps_in(@lost, step) + steps_in(@closing, step)
}

// Whether each of the names has its item of `values`, and nobody else has anything.
pub spec fn are_amounts(amounts: Map<Text, Fraction>, names: [Text], values: [Ratio]) -> Bool {
  (every name: Text {
    has_just(amounts, name, Levels { nodes: names, values }.at(name))
  }) and every at, name in names { values.get(at) == amount_in(amounts, name) }
}

// Given what each name has, returns who has how much of each of `count` things.
pub fn by_thing(
  names: [Text],
  values: [Combination],
  schedule: Schedule,
  count: Size,
) -> List<Map<Text, Fraction>> {
  proved require values.size == names.size, ratio.are_distinct(names)
  proved require every value in values {
    value.is_within(schedule.origin(0), schedule.origin(count))
  }

  claim result.size == count
  claim every thing, found in result {
    are_amounts(found, names, parts_in(values, schedule.origin(thing)))
  }

  var amounts = List.filled(count, Map<Text, Fraction>())
  for at, name in names {
    invariant amounts.size == count and every thing, found in amounts {
      are_amounts(found, names[..at], parts_in(values, schedule.origin(thing)))
    }

    enter(edit amounts, name, values[at], schedule)
  }

  amounts
}

// Records what one name has of each thing.
fn enter(edit amounts: [Map<Text, Fraction>], name: Text, value: Combination, schedule: Schedule) {
  proved require value.is_within(schedule.origin(0), schedule.origin(amounts.size))
  proved require every found in amounts { not found.has(name) }
  claim every thing, found in amounts {
    has_just(found, name, value.any_part(schedule.origin(thing)))
  }

  claim every thing, found in amounts {
    every other: Text {
      other == name or identical(found.get(other), (old amounts)[thing].get(other))
    }
  }

  parts = value.parts()
  for at, (origin, amount) in parts {
    invariant every thing, found in amounts {
      is_done = parts[..at].any(item => item.0 == schedule.origin(thing))
      has_just(
        found,
        name,
        if is_done { value.any_part(schedule.origin(thing)) } else { ratio.of(0) },
      )
    }

    amounts[schedule.thing_of(origin)][name] = amount
  }
}

pub proof fn amounts_add_up(amounts: Map<Text, Fraction>, names: [Text], values: [Ratio]) {
  require are_amounts(amounts, names, values), ratio.are_distinct(names), names.size == values.size
  claim total(amounts) == ratio.total(values)

  values_add_up(amounts, names)
  ratio.sums_match(names, name => amount_in(amounts, name), values, amount => amount)
}
