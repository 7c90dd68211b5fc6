// Why an account is true to its course, and adds up.

part of ledger

spec fn are_checkpoints(checkpoints: [List<Combination>], journal: Journal) -> Bool {
  every at, held in checkpoints { is_checkpoint(held, at * checkpoint_interval, journal) }
}

spec fn is_checkpoint(held: [Combination], period: Int, journal: Journal) -> Bool {
  held.size == journal.schedule.stores.size
    and (every value in held { value.is_within(held.size, journal.limit()) })
    and every thing in 0..journal.count {
      parts_in(held, journal.course(thing).origin) == journal.course(thing).amounts(period)
    }
}

// Whether it has as much of each thing as the value is worth in its period, and nothing else.
pub spec fn is_resolved(
  found: Combination,
  value: Combination,
  period: Int,
  journal: Journal,
) -> Bool {
  found.is_within(journal.schedule.stores.size, journal.limit())
    and every thing in 0..journal.count {
      course = journal.course(thing)
      found.part(course.origin) == value.worth(course.amounts(period), course.origin)
    }
}

// Whether it's worth the same at the start of period `at` as the value is in its own.
spec fn is_restated(
  found: Combination,
  at: Int,
  value: Combination,
  period: Int,
  journal: Journal,
) -> Bool {
  found.is_within(0, journal.limit()) and every thing in 0..journal.count {
    course = journal.course(thing)
    found.worth(course.amounts(at), course.origin)
      == value.worth(course.amounts(period), course.origin)
  }
}

proof fn expanding_restates(
  earlier: Combination,
  later: Combination,
  at: Int,
  value: Combination,
  period: Int,
  journal: Journal,
) {
  require 0 <= at < journal.steps.size, is_restated(later, at + 1, value, period, journal)
  require earlier.is_expansion_of(later, journal.steps[at].transfer.kept)
  claim is_restated(earlier, at, value, period, journal)

  spec kept = journal.steps[at].transfer.kept
  combination.expansion_is_within(earlier, later, kept, 0, journal.limit())
  prove every thing in 0..journal.count {
    course = journal.course(thing)
    earlier.worth(course.amounts(at), course.origin)
      == later.worth(course.amounts(at + 1), course.origin)
  } by {
    spec course = journal.course(thing)
    combination.expansion_is_worth(earlier, later, kept, course.amounts(at), course.origin)
  }
}

spec fn are_units(values: [Combination]) -> Bool {
  every at, value in values {
    value.is_within(at, at + 1) and value.any_part(at) == ratio.of(1)
  }
}

proof fn unit_draws(value: Combination, at: Int, held: [Ratio]) {
  require at >= 0, value.is_within(at, at + 1), value.any_part(at) == ratio.of(1)
  claim value.drawn(held) == (held.get(at) else ratio.of(0))

  if held.last() is some(last) {
    unit_draws(value, at, held[..held.size - 1])
    ratio.identities(last)
  }
}

proof fn stores_are_held(units: [Combination], held: [Ratio], origin: Int) {
  require are_units(units), units.size == held.size, origin >= held.size
  claim worths(units, held, origin) == held

  prove every at, value in units { value.worth(held, origin) == held[at] } by {
    unit_draws(value, at, held)
  }
}

// Whether each of these ends has what it received in the periods `first..end`, and nobody else has.
spec fn are_received(
  amounts: Map<Text, Fraction>,
  ends: [Text],
  course: Course,
  first: Int,
  end: Int,
) -> Bool {
  every name: Text {
    has_just(
      amounts,
      name,
      if ends.has(name) { course.received(first, end, name) } else { ratio.of(0) },
    )
  }
}

proof fn receipts_add_up(row: Account, course: Course, first: Int, end: Int) {
  require are_received(row.delivered, course.run().destinations, course, first, end)
  require are_received(row.lost, course.run().losses, course, first, end)
  claim course.all_received(first, end)
    == fraction.total(row.delivered.values()).plus(fraction.total(row.lost.values()))

  allocation.values_add_up(row.delivered, course.ends())
  allocation.values_add_up(row.lost, course.ends())
  ratio.sums_add(
    course.ends(),
    name => amount_in(row.delivered, name),
    name => amount_in(row.lost, name),
    name => course.received(first, end, name),
  )
}

proof fn account_is_true(row: Account, course: Course, first: Int, last: Int) {
  spec schedule = course.journal.schedule
  spec end = last + 1

  require 0 <= first <= last < course.journal.steps.size
  require are_amounts(row.opening, schedule.stores, course.amounts(first))
  require row.added.value() == course.added(first, end)
  require are_received(row.delivered, course.run().destinations, course, first, end)
  require are_received(row.lost, course.run().losses, course, first, end)
  require are_amounts(row.closing, schedule.stores, course.amounts(end))

  claim row.adds_up() and row.follows(course, first, last)

  account.amounts_add_up(row.opening, schedule.stores, course.amounts(first))
  account.amounts_add_up(row.closing, schedule.stores, course.amounts(end))
  receipts_add_up(row, course, first, end)
  span_adds_up(course, first, end)
  stock_carries(course, last)
}
