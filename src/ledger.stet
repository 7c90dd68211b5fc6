// Works out what a journal's periods come to, for a node or for a span.
//
// What a store holds gets longer to write with each period. So each period is a Step, which is
// solved in short numbers without knowing that. The long numbers come in here, when someone asks.

part proofs/accounting

import ./account { Account, are_amounts }
import ./allocation { amount_in, has_just }
import ./combination { Combination, parts_in, worths }
import ./fraction { Fraction }
import ./journal { Course, Journal, span_adds_up, stock_carries }
import ./network { Levels }
import ./ratio { Ratio }
import ./terminals
import ./transfer { Receipts, receipt_of }

// How many periods apart the stores' contents are worked out in advance. To do that for every
// period would take longer than all the rest of a year's tracing.
const checkpoint_interval = 16

pub type Ledger {
  pub readonly journal: Journal,
  // What each store holds at the start of period 0, and of each interval after it.
  checkpoints: List<List<Combination>>,
}
  claim @checkpoints.size * checkpoint_interval >= @journal.steps.size
  claim are_checkpoints(@checkpoints, @journal)

pub fn Ledger.of(take journal: Journal) -> Ledger {
  claim identical(result.journal, old journal)

  var checkpoints: List<List<Combination>> = [journal.opening]
  for done in 0..(journal.steps.size - 1) / checkpoint_interval {
    invariant checkpoints.size == done + 1 and are_checkpoints(checkpoints, journal)

    last = (done + 1) * checkpoint_interval - 1
    checkpoints.push(resolve_all(journal.steps[last].transfer.kept, last, journal, checkpoints))
  }

  Ledger { journal, checkpoints }
}

// Puts what the stores hold at the start of a period into a value that's in terms of that.
fn resolve(
  value: Combination,
  period: Int,
  journal: Journal,
  checkpoints: [List<Combination>],
) -> Combination {
  proved require 0 <= period < journal.steps.size, period < checkpoints.size * checkpoint_interval
  proved require are_checkpoints(checkpoints, journal), value.is_within(0, journal.limit())
  claim is_resolved(result, value, period, journal)

  latest = period / checkpoint_interval
  var earlier = copy value
  for at in reverse latest * checkpoint_interval..period {
    // Each step back puts the value in terms of the stock of one period earlier.
    invariant is_restated(earlier, at, value, period, journal)

    spec later = earlier
    earlier = earlier.expanded(journal.steps[at].transfer.kept)
    proof expanding_restates(earlier, later, at, value, period, journal)
  }

  earlier.expanded(checkpoints[latest])
}

fn resolve_all(
  values: [Combination],
  period: Int,
  journal: Journal,
  checkpoints: [List<Combination>],
) -> List<Combination> {
  proved require 0 <= period < journal.steps.size, period < checkpoints.size * checkpoint_interval
  proved require are_checkpoints(checkpoints, journal)
  proved require every value in values { value.is_within(0, journal.limit()) }
  claim every value in result {
    value.is_within(journal.schedule.stores.size, journal.limit())
  }

  claim result.size == values.size and every thing in 0..journal.count {
    course = journal.course(thing)
    parts_in(result, course.origin) == worths(values, course.amounts(period), course.origin)
  }

  values.map(value => resolve(value, period, journal, checkpoints))
}

// What a unit of a node's flow holds in a period.
pub fn Ledger.level(self, period: Int, node: Int) -> Combination {
  proved require 0 <= period < @journal.steps.size, 0 <= node < @journal.steps[period].levels.size
  claim is_resolved(result, @journal.steps[period].levels[node], period, @journal)

  resolve(@journal.steps[period].levels[node], period, @journal, @checkpoints)
}

// An account of each thing from the start of one period to the end of another, or none if those
// aren't a span of the run.
pub fn Ledger.accounts(self, first: Int, last: Int) -> List<Account>? {
  claim (result is not none) == (0 <= first <= last < @journal.steps.size)
  claim if result is some(found) {
    found.size == @journal.count and every thing, row in found {
      row.adds_up() and row.follows(@journal.course(thing), first, last)
    }
  }

  if not (0 <= first <= last < @journal.steps.size) { return none }

  schedule = @journal.schedule
  span = @journal.across(first, last + 1)
  held = each_store(schedule.stores.size)

  opening = @amounts(schedule.stores, held, first)
  added = @journal.added(first, last + 1)
  delivered = @receipts(schedule.terminals.destinations, span.received, first)
  lost = @receipts(schedule.terminals.losses, span.received, first)
  closing = @amounts(schedule.stores, span.kept, first)
  rows = List.filled_by(@journal.count, thing => {
    Account {
      opening: opening[thing],
      added: added[thing],
      delivered: delivered[thing],
      lost: lost[thing],
      closing: closing[thing],
    }
  })

  prove every thing, row in rows {
    row.adds_up() and row.follows(@journal.course(thing), first, last)
  } by {
    spec course = @journal.course(thing)
    stores_are_held(held, course.amounts(first), course.origin)
    account_is_true(row, course, first, last)
  }

  rows
}

// What each store holds, in terms of that.
fn each_store(count: Size) -> List<Combination> {
  claim result.size == count and are_units(result)

  List.filled_by(count, store => Combination.single(store, Fraction.from_int(1)))
}

// How much of each thing these ends received.
fn Ledger.receipts(
  self,
  ends: Set<Text>,
  received: Receipts,
  period: Int,
) -> List<Map<Text, Fraction>> {
  proved require 0 <= period < @journal.steps.size
  proved require every _, value in received { value.is_within(0, @journal.limit()) }
  claim result.size == @journal.count and every thing, amounts in result {
    course = @journal.course(thing)
    every name: Text {
      has_just(
        amounts,
        name,
        if ends.has(name) {
          receipt_of(received, name, course.amounts(period), course.origin)
        } else {
          ratio.of(0)
        },
      )
    }
  }

  names = terminals.in_order(received.keys(), ends)
  @amounts(names, names.map(name => received[name]), period)
}

// Who has how much of each thing. The values are in terms of the stores at the period's start.
fn Ledger.amounts(
  self,
  names: [Text],
  values: [Combination],
  period: Int,
) -> List<Map<Text, Fraction>> {
  proved require 0 <= period < @journal.steps.size, names.size == values.size
  proved require ratio.are_distinct(names)
  proved require every value in values { value.is_within(0, @journal.limit()) }
  claim result.size == @journal.count and every thing, amounts in result {
    course = @journal.course(thing)
    are_amounts(amounts, names, worths(values, course.amounts(period), course.origin))
  }

  resolved = resolve_all(values, period, @journal, @checkpoints)
  account.by_origin(names, resolved, @journal.schedule.stores.size, @journal.count)
}
