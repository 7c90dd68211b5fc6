// Why an account is true to its course, and adds up.

part of ledger

spec fn are_checkpoints(checkpoints: [Frozen<Checkpoint>], journal: Journal) -> Bool {
  every period, latest in checkpoints {
    0 <= latest.period <= period and is_stock(latest.held, latest.period, journal)
  }
}

// Whether it mentions only the things that are followed, and no store.
spec fn is_of_things(value: Combination, journal: Journal) -> Bool {
  value.is_within(journal.schedule.origin(0), journal.limit())
}

spec fn is_stock(held: [Combination], period: Int, journal: Journal) -> Bool {
  held.size == journal.schedule.stores.size
    and (every value in held { is_of_things(value, journal) })
    and every thing in 0..journal.count {
      parts_in(held, journal.course(thing).origin) == journal.course(thing).amounts(period)
    }
}

// Whether it has as much of each thing as the value is worth in its period, and nothing else.
pub spec fn is_resolved(
  found: Combination,
  value: Combination,
  period: Int,
  journal: Journal,
) -> Bool {
  is_of_things(found, journal) and every thing in 0..journal.count {
    course = journal.course(thing)
    found.part(course.origin) == value.worth(course.amounts(period), course.origin)
  }
}

// Whether it's worth the same at the start of period `at` as the value is in its own.
spec fn is_restated(
  found: Combination,
  at: Int,
  value: Combination,
  period: Int,
  journal: Journal,
) -> Bool {
  found.is_within(0, journal.limit()) and every thing in 0..journal.count {
    course = journal.course(thing)
    found.worth(course.amounts(at), course.origin)
      == value.worth(course.amounts(period), course.origin)
  }
}

proof fn expanding_restates(
  earlier: Combination,
  later: Combination,
  at: Int,
  value: Combination,
  period: Int,
  journal: Journal,
) {
  require 0 <= at < journal.solutions.size, is_restated(later, at + 1, value, period, journal)
  require earlier.is_expansion_of(later, journal.solutions[at].transfer.kept)
  claim is_restated(earlier, at, value, period, journal)

  spec kept = journal.solutions[at].transfer.kept
  combination.expansion_is_within(earlier, later, kept, 0, journal.limit())
  prove every thing in 0..journal.count {
    course = journal.course(thing)
    earlier.worth(course.amounts(at), course.origin)
      == later.worth(course.amounts(at + 1), course.origin)
  } by {
    spec course = journal.course(thing)
    combination.expansion_is_worth(earlier, later, kept, course.amounts(at), course.origin)
  }
}

// Putting the stock into a value gives what it's worth.
proof fn stock_resolves(
  found: Combination,
  value: Combination,
  held: [Combination],
  period: Int,
  journal: Journal,
) {
  require is_stock(held, period, journal), value.is_within(0, journal.limit())
  require found.is_expansion_of(value, held)
  claim is_resolved(found, value, period, journal)

  combination.expansion_is_within(found, value, held, held.size, journal.limit())
}

spec fn part_of(received: Receipts, end: Text, origin: Int) -> Ratio {
  if received.get(end) is some(value) { value.any_part(origin) } else { ratio.of(0) }
}

spec fn are_receipts(received: Receipts, first: Int, stop: Int, journal: Journal) -> Bool {
  (every _, value in received { is_of_things(value, journal) })
    and every thing in 0..journal.count {
      course = journal.course(thing)
      every name in course.ends() {
        part_of(received, name, course.origin) == course.received(first, stop, name)
      }
    }
}

proof fn receipts_grow(
  after: Receipts,
  before: Receipts,
  stride: Stride,
  held: [Combination],
  first: Int,
  at: Int,
  journal: Journal,
) {
  spec more = stride.transfer.received

  require 0 <= first <= at < stride.stop <= journal.solutions.size
  require is_stock(held, at, journal), are_receipts(before, first, at, journal)
  require journal.has_transfer(stride.transfer, at, stride.stop)
  require every end: Text {
    transfer.is_sum(after.get(end), before.get(end), more.get(end), held)
  }

  claim are_receipts(after, first, stride.stop, journal)

  prove every end, value in after { is_of_things(value, journal) } by {
    transfer.sum_is_within(value, before.get(end), more.get(end), held, held.size, journal.limit())
  }

  prove every thing in 0..journal.count {
    course = journal.course(thing)
    every name in course.ends() {
      part_of(after, name, course.origin) == course.received(first, stride.stop, name)
    }
  } by {
    spec course = journal.course(thing)
    prove every name in course.ends() {
      part_of(after, name, course.origin) == course.received(first, stride.stop, name)
    } by {
      receipts_join(course, first, at, stride.stop, name)
      sum_has_parts(after, before, more, name, held, course.origin)
    }
  }
}

proof fn sum_has_parts(
  after: Receipts,
  before: Receipts,
  more: Receipts,
  end: Text,
  held: [Combination],
  origin: Int,
) {
  require transfer.is_sum(after.get(end), before.get(end), more.get(end), held)
  require held.size <= origin <= Int.max_value()
  claim part_of(after, end, origin)
    == part_of(before, end, origin).plus(receipt_of(more, end, parts_in(held, origin), origin))
}

// Whether each of these ends has what it received in the periods `first..stop`, and nobody else
// has.
spec fn are_received(
  amounts: Map<Text, Fraction>,
  ends: [Text],
  course: Course,
  first: Int,
  stop: Int,
) -> Bool {
  every name: Text {
    has_just(
      amounts,
      name,
      if ends.has(name) { course.received(first, stop, name) } else { ratio.of(0) },
    )
  }
}

proof fn receipts_add_up(row: Account, course: Course, first: Int, stop: Int) {
  require are_received(row.delivered, course.run().destinations, course, first, stop)
  require are_received(row.lost, course.run().losses, course, first, stop)
  claim course.all_received(first, stop)
    == fraction.total(row.delivered.values()).plus(fraction.total(row.lost.values()))

  values_add_up(row.delivered, course.ends())
  values_add_up(row.lost, course.ends())
  ratio.sums_add(
    course.ends(),
    name => amount_in(row.delivered, name),
    name => amount_in(row.lost, name),
    name => course.received(first, stop, name),
  )
}

proof fn account_is_true(row: Account, course: Course, first: Int, last: Int) {
  spec schedule = course.journal.schedule
  spec stop = last + 1

  require 0 <= first <= last < course.journal.solutions.size
  require are_amounts(row.opening, schedule.stores, course.amounts(first))
  require row.added.value() == course.added(first, stop)
  require are_received(row.delivered, course.run().destinations, course, first, stop)
  require are_received(row.lost, course.run().losses, course, first, stop)
  require are_amounts(row.closing, schedule.stores, course.amounts(stop))

  claim row.adds_up() and row.follows(course, first, last)

  account.amounts_add_up(row.opening, schedule.stores, course.amounts(first))
  account.amounts_add_up(row.closing, schedule.stores, course.amounts(stop))
  receipts_add_up(row, course, first, stop)
  span_adds_up(course, first, stop)
  stock_carries(course, last)
}
