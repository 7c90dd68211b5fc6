// Why the periods of a span can be joined, and lose nothing between them.

part of journal

// How much of it each store holds at the start of a period.
internal spec fn Course.amounts(self, period: Int) -> [Ratio] {
  decreases period
  claim result.size == @journal.schedule.stores.size

  if not (0 < period <= @journal.solutions.size) { return parts_in(@journal.opening, @origin) }
  worths(@journal.solutions[period - 1].transfer.kept, @amounts(period - 1), @origin)
}

internal spec fn Course.ends(self) -> [Text] { @journal.schedule.ends() }

internal spec fn Course.has_transfer(self, transfer: Transfer, first: Int, stop: Int) -> Bool {
  worths(transfer.kept, @amounts(first), @origin) == @amounts(stop)
    and @has_receipts(transfer.received, first, stop)
}

internal spec fn Course.has_receipts(self, received: Receipts, first: Int, stop: Int) -> Bool {
  every name in @ends() {
    receipt_of(received, name, @amounts(first), @origin) == @received(first, stop, name)
  }
}

pub spec fn Journal.has_transfer(self, transfer: Transfer, first: Int, stop: Int) -> Bool {
  transfer.fits(@schedule, @count)
    and every thing in 0..@count { @course(thing).has_transfer(transfer, first, stop) }
}

// Whether it's what the stores hold at `stop`, in terms of what they held at `first`.
pub spec fn Journal.keeps(self, kept: [Combination], first: Int, stop: Int) -> Bool {
  kept.size == @schedule.stores.size
    and (every value in kept { value.is_within(0, @limit()) })
    and every thing in 0..@count {
      course = @course(thing)
      worths(kept, course.amounts(first), course.origin) == course.amounts(stop)
    }
}

pub proof fn passages_are_valid(course: Course, period: Int) {
  require 0 <= period < course.journal.solutions.size
  decreases period
  claim course.at(period).is_valid()

  spec schedule = course.journal.schedule
  if period > 0 {
    passages_are_valid(course, period - 1)
    transfer_is_true(course.at(period - 1))
  }

  prove every at, amount in course.amounts(period) {
    amount.top == 0 or schedule.run.stock(period, schedule.stores[at]).top != 0
  }

  unfold course.at(period).is_valid()
}

// What a period keeps is what the next one holds.
pub proof fn stock_carries(course: Course, period: Int) {
  require 0 <= period < course.journal.solutions.size

  spec after = Levels { nodes: course.journal.schedule.stores, values: course.amounts(period + 1) }
  claim every store: Text { after.at(store) == course.at(period).kept(store) }

  passages_are_valid(course, period)
  transfer_is_true(course.at(period))

  // The prover needs a long search unless the stores and the other names are taken apart.
  prove every at, store in after.nodes { after.values[at] == course.at(period).kept(store) }
  prove every name: Text {
    after.nodes.has(name) or course.at(period).kept(name).top == 0
  }
}

pub proof fn course_mixes_evenly(course: Course) {
  claim course.is_even_mix()

  prove every period in 0..course.journal.solutions.size { course.at(period).is_even_mix() } by {
    passages_are_valid(course, period)
    passage_mixes(course.at(period))
  }

  prove every period in 1..course.journal.solutions.size {
    every store: Text {
      course.at(period).held(store) == course.at(period - 1).kept(store)
    }
  } by {
    stock_carries(course, period - 1)
  }
}

proof fn solution_transfers(course: Course, period: Int) {
  require 0 <= period < course.journal.solutions.size
  claim course.has_transfer(course.journal.solutions[period].transfer, period, period + 1)

  passages_are_valid(course, period)
  transfer_is_true(course.at(period))
}

proof fn period_transfers(journal: Journal, period: Int) {
  require 0 <= period < journal.solutions.size

  spec own = journal.solutions[period].transfer
  claim journal.has_transfer(own, period, period + 1)
    and journal.keeps(own.kept, period, period + 1)

  prove every thing in 0..journal.count {
    journal.course(thing).has_transfer(own, period, period + 1)
  } by {
    solution_transfers(journal.course(thing), period)
  }
}

pub proof fn kept_joins(
  journal: Journal,
  earlier: [Combination],
  later: [Combination],
  joined: [Combination],
  first: Int,
  middle: Int,
  stop: Int,
) {
  require journal.keeps(earlier, first, middle), journal.keeps(later, middle, stop)
  require transfer.are_expansions(joined, later, earlier)
  claim journal.keeps(joined, first, stop)

  prove every at, value in joined { value.is_within(0, journal.limit()) } by {
    combination.expansion_is_within(value, later[at], earlier, 0, journal.limit())
  }

  prove every thing in 0..journal.count {
    course = journal.course(thing)
    worths(joined, course.amounts(first), course.origin) == course.amounts(stop)
  } by {
    spec course = journal.course(thing)
    transfer.expansions_are_worth(joined, later, earlier, course.amounts(first), course.origin)
  }
}

pub proof fn receipts_join(course: Course, first: Int, middle: Int, stop: Int, name: Text) {
  require 0 <= first <= middle <= stop <= course.journal.solutions.size
  decreases stop
  claim course.received(first, stop, name)
    == course.received(first, middle, name).plus(course.received(middle, stop, name))

  if middle < stop {
    receipts_join(course, first, middle, stop - 1, name)
    ratio.plus_regroups(
      course.received(first, middle, name),
      course.received(middle, stop - 1, name),
      course.at(stop - 1).received(name),
    )
  }
}

proof fn transfers_join(
  course: Course,
  earlier: Transfer,
  later: Transfer,
  joined: Transfer,
  first: Int,
  middle: Int,
  stop: Int,
) {
  require 0 <= first < middle < stop <= course.journal.solutions.size
  require course.has_transfer(earlier, first, middle), course.has_transfer(later, middle, stop)
  require joined.is_join_of(earlier, later)
  claim course.has_transfer(joined, first, stop)

  transfer.join_is_worth(joined, earlier, later, course.amounts(first), course.origin)
  prove every name in course.ends() {
    course.received(first, stop, name)
      == course.received(first, middle, name).plus(course.received(middle, stop, name))
  } by {
    receipts_join(course, first, middle, stop, name)
  }
}

pub proof fn spans_join(
  journal: Journal,
  earlier: Transfer,
  later: Transfer,
  joined: Transfer,
  first: Int,
  middle: Int,
  stop: Int,
) {
  require 0 <= first < middle < stop <= journal.solutions.size, joined.is_join_of(earlier, later)
  require journal.has_transfer(earlier, first, middle)
  require journal.has_transfer(later, middle, stop)
  claim journal.has_transfer(joined, first, stop)

  transfer.join_fits(joined, earlier, later, journal.schedule, journal.count)
  prove every thing in 0..journal.count {
    journal.course(thing).has_transfer(joined, first, stop)
  } by {
    transfers_join(journal.course(thing), earlier, later, joined, first, middle, stop)
  }
}

internal spec fn Course.all_received(self, first: Int, stop: Int) -> Ratio {
  ratio.sum(@ends(), name => @received(first, stop, name))
}

proof fn balances_chain(
  held: Ratio,
  added: Ratio,
  received: Ratio,
  kept: Ratio,
  more: Ratio,
  out: Ratio,
  left: Ratio,
) {
  require held.plus(added) == received.plus(kept), kept.plus(more) == out.plus(left)
  claim held.plus(added.plus(more)) == received.plus(out).plus(left)

  ratio.plus_regroups(received, kept, more)
}

// What the stores held and what was added is what was received and what they still hold.
pub proof fn span_adds_up(course: Course, first: Int, stop: Int) {
  require 0 <= first <= stop <= course.journal.solutions.size
  decreases stop
  claim ratio.total(course.amounts(first)).plus(course.added(first, stop))
    == course.all_received(first, stop).plus(ratio.total(course.amounts(stop)))

  if first == stop {
    ratio.sign_of_total(course.ends(), name => course.received(first, stop, name))
  } else {
    spec last = stop - 1
    spec passage = course.at(last)
    span_adds_up(course, first, last)
    passages_are_valid(course, last)
    passage_adds_up(passage)
    ratio.sums_add(
      course.ends(),
      name => course.received(first, last, name),
      name => passage.received(name),
      name => course.received(first, stop, name),
    )
    balances_chain(
      ratio.total(course.amounts(first)),
      course.added(first, last),
      course.all_received(first, last),
      ratio.total(course.amounts(last)),
      passage.total_added(),
      ratio.sum(course.ends(), name => passage.received(name)),
      ratio.total(course.amounts(stop)),
    )
  }
}

internal spec fn Course.has_no_credit(self) -> Bool {
  (every store: Text { @at(0).held(store).top >= 0 })
    and every period in 0..@journal.solutions.size {
      every node: Text { @at(period).added(node).top >= 0 }
    }
}

proof fn period_is_never_negative(course: Course, period: Int) {
  require course.has_no_credit(), 0 <= period < course.journal.solutions.size
  decreases period

  spec passage = course.at(period)
  claim every node: Text { passage.level(node).top >= 0 and passage.held(node).top >= 0 }

  if period > 0 {
    period_is_never_negative(course, period - 1)
    stock_carries(course, period - 1)
  }

  prove every node: Text { passage.held(node).top >= 0 }
  passages_are_valid(course, period)
  passage_is_never_negative(passage)
}

pub proof fn course_is_never_negative(course: Course) {
  require course.has_no_credit()
  claim course.is_never_negative()

  prove every period in 0..course.journal.solutions.size {
    every node: Text {
      course.at(period).level(node).top >= 0 and course.at(period).held(node).top >= 0
    }
  } by {
    period_is_never_negative(course, period)
  }
}
