// Works out what a journal's periods come to, for a node or for a span.
//
// What a store holds gets longer to write with each period. So each period has a Solution, which
// is in short numbers, and was found without knowing that. The long numbers come in here, when
// someone asks.

part proofs/accounting

import ./account { Account, are_amounts }
import ./amounts { amount_in, has_just, values_add_up }
import ./combination { Combination, parts_in, worths }
import ./fraction { Fraction }
import ./journal { Course, Journal, receipts_join, span_adds_up, stock_carries }
import ./network { Levels }
import ./ratio { Ratio }
import ./strides { Stride }
import ./terminals
import ./transfer { Receipts, receipt_of }

// What each store holds at the start of a period.
data Checkpoint { period: Int, held: List<Combination> }

pub type Ledger {
  pub readonly journal: Journal,
  // For the start of each period, and for the run's end, the last checkpoint that isn't after it.
  checkpoints: List<Frozen<Checkpoint>>,
}
  claim @checkpoints.size == @journal.solutions.size + 1 and are_checkpoints(@checkpoints, @journal)

pub fn Ledger.of(take journal: Journal) -> Ledger {
  claim identical(result.journal, old journal)

  var latest = Frozen.of(Checkpoint { period: 0, held: journal.opening })
  var checkpoints: List<Frozen<Checkpoint>> = [latest]
  while latest.period < journal.solutions.size {
    invariant checkpoints.size == latest.period + 1 and latest.period <= journal.solutions.size
    invariant is_stock(latest.held, latest.period, journal)
      and are_checkpoints(checkpoints, journal)
    decreases journal.solutions.size - latest.period

    stride = strides.to_next_checkpoint(journal, latest.period, latest.held)
    checkpoints.grow_to(stride.stop, latest)
    held = advanced(latest.value, stride.kept, proof_only(stride.stop), proof_only(journal))
    latest = Frozen.of(Checkpoint { period: stride.stop, held })
    checkpoints.push(latest)
  }

  Ledger { journal, checkpoints }
}

// What each store holds at `stop`, given what the periods since the checkpoint keep.
fn advanced(
  start: Checkpoint,
  kept: [Combination],
  stop: ProofOnly<Int>,
  journal: ProofOnly<Journal>,
) -> List<Combination> {
  proved require is_stock(start.held, start.period, journal),
    journal.keeps(kept, start.period, stop)
  claim is_stock(result, stop, journal)

  held = transfer.all_expanded(kept, start.held)
  prove every at, value in held { is_resolved(value, kept[at], start.period, journal) } by {
    stock_resolves(value, kept[at], start.held, start.period, journal)
  }

  held
}

// What each store holds at the start of a period, or at the run's end.
fn Ledger.stock(self, period: Int) -> List<Combination> {
  proved require 0 <= period <= @journal.solutions.size
  claim is_stock(result, period, @journal)

  latest = @checkpoints[period]
  if latest.period == period { return latest.held }
  kept = @journal.kept_across(latest.period, period)
  advanced(latest.value, kept, proof_only(period), proof_only(@journal))
}

// What a unit of a node's flow holds in a period.
pub fn Ledger.level(self, period: Int, node: Int) -> Combination {
  proved require 0 <= period < @journal.solutions.size,
    0 <= node < @journal.solutions[period].levels.size
  claim is_resolved(result, @journal.solutions[period].levels[node], period, @journal)

  level = @journal.solutions[period].levels[node]
  latest = @checkpoints[period]
  var earlier = copy level
  for at in reverse latest.period..period {
    // Each pass puts the level in terms of the stock of one period earlier.
    invariant is_restated(earlier, at, level, period, @journal)

    spec later = earlier
    earlier = earlier.expanded(@journal.solutions[at].transfer.kept)
    proof expanding_restates(earlier, later, at, level, period, @journal)
  }

  earlier.expanded(latest.held)
}

// An account of each thing from the start of one period to the end of another, or none if those
// aren't a span of the run.
pub fn Ledger.accounts(self, first: Int, last: Int) -> List<Account>? {
  claim (result is not none) == (0 <= first <= last < @journal.solutions.size)
  claim if result is some(found) {
    found.size == @journal.count and every thing, row in found {
      row.adds_up() and row.follows(@journal.course(thing), first, last)
    }
  }

  if not (0 <= first <= last < @journal.solutions.size) { return none }

  schedule = @journal.schedule
  held = @stock(first)
  outcome = @outcome(held, first, last + 1)
  opening = @amounts(schedule.stores, held)
  added = @journal.added(first, last + 1)
  delivered = @receipts(schedule.terminals.destinations, outcome.received)
  lost = @receipts(schedule.terminals.losses, outcome.received)
  closing = @amounts(schedule.stores, outcome.closing)
  rows = List.filled_by(@journal.count, thing => {
    Account {
      opening: opening[thing],
      added: added[thing],
      delivered: delivered[thing],
      lost: lost[thing],
      closing: closing[thing],
    }
  })

  prove every thing, row in rows {
    row.adds_up() and row.follows(@journal.course(thing), first, last)
  } by {
    account_is_true(row, @journal.course(thing), first, last)
  }

  rows
}

// Where each thing is at the end of a span. Unlike a Transfer, it has finished amounts, which
// mention no store's origin.
data Outcome { received: Receipts, closing: List<Combination> }

// The outcome of the periods `first..stop`, given what the stores hold at their start.
fn Ledger.outcome(self, opening: [Combination], first: Int, stop: Int) -> Outcome {
  proved require 0 <= first <= stop <= @journal.solutions.size, is_stock(opening, first, @journal)
  claim is_stock(result.closing, stop, @journal)
    and are_receipts(result.received, first, stop, @journal)

  var at = first, held = copy opening, received = Receipts()
  while at < stop {
    invariant is_stock(held, at, @journal) and are_receipts(received, first, at, @journal)
    decreases stop - at

    stride = strides.through_span(@journal, at, stop, held, received)
    spec before = received
    transfer.add_receipts(edit received, stride.transfer.received, held)
    proof receipts_grow(received, before, stride, held, first, at, @journal)
    at = stride.stop
    held = @stock(at)
  }

  Outcome { received, closing: held }
}

// How much of each thing these ends received.
fn Ledger.receipts(self, ends: Set<Text>, received: Receipts) -> List<Map<Text, Fraction>> {
  proved require every _, value in received { is_of_things(value, @journal) }
  claim result.size == @journal.count and every thing, amounts in result {
    every name: Text {
      has_just(
        amounts,
        name,
        if ends.has(name) {
          part_of(received, name, @journal.course(thing).origin)
        } else {
          ratio.of(0)
        },
      )
    }
  }

  names = terminals.in_order(received.keys(), ends)
  @amounts(names, names.map(name => received[name]))
}

// Who has how much of each thing.
fn Ledger.amounts(self, names: [Text], values: [Combination]) -> List<Map<Text, Fraction>> {
  proved require names.size == values.size, ratio.are_distinct(names)
  proved require every value in values { is_of_things(value, @journal) }
  claim result.size == @journal.count and every thing, amounts in result {
    are_amounts(amounts, names, parts_in(values, @journal.course(thing).origin))
  }

  account.by_thing(names, values, @journal.schedule, @journal.count)
}
