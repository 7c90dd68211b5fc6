// Works out what a journal's periods come to, for a node or for a span.
//
// What a store holds gets longer to write with each period. So each period has a Solution, which
// is in short numbers, and was found without knowing that. The long numbers come in here, when
// someone asks.

part proofs/accounting

import ./account { Account, are_amounts }
import ./amounts { amount_in, has_just, values_add_up }
import ./combination { Combination, parts_in, total_bulk, worths }
import ./fraction { Fraction }
import ./journal { Course, Journal, Stride, receipts_join, span_adds_up, stock_carries }
import ./network { Levels }
import ./ratio { Ratio }
import ./terminals
import ./transfer { Receipts, Transfer, receipt_of }

// What each store holds at the start of a period.
data Checkpoint { period: Int, held: List<Combination> }

pub type Ledger {
  pub readonly journal: Journal,
  // For the start of each period, and for the run's end, the last checkpoint that isn't after it.
  checkpoints: List<Frozen<Checkpoint>>,
}
  claim @checkpoints.size == @journal.solutions.size + 1 and are_checkpoints(@checkpoints, @journal)

pub fn Ledger.of(take journal: Journal) -> Ledger {
  claim identical(result.journal, old journal)

  var latest = Frozen.of(Checkpoint { period: 0, held: journal.opening })
  var checkpoints: List<Frozen<Checkpoint>> = [latest]
  while latest.period < journal.solutions.size {
    invariant checkpoints.size == latest.period + 1 and latest.period <= journal.solutions.size
    invariant is_stock(latest.held, latest.period, journal)
      and are_checkpoints(checkpoints, journal)
    decreases journal.solutions.size - latest.period

    bulk = total_bulk(latest.held)
    stride = journal.stride(latest.period, journal.solutions.size, :stock, so_far => {
      is_checkpoint_due(so_far.transfer.kept, so_far.stop - latest.period, bulk)
    })

    checkpoints.grow_to(stride.stop, latest)
    held = advanced(latest.value, stride, proof_only(journal))
    latest = Frozen.of(Checkpoint { period: stride.stop, held })
    checkpoints.push(latest)
  }

  Ledger { journal, checkpoints }
}

// Whether a stride would be bulkier than the amounts that it's applied to, if it were doubled.
// Where n stores supply each other, joining two strides takes n³ products, and applying one takes
// only n² for each thing. So joining pays only while a stride's numbers are much the shorter.
fn outweighs(stride_bulk: F64, amounts_bulk: F64) -> Bool { 2.0 * stride_bulk > amounts_bulk }

// Decides when to work out the stock again, given what's kept over some periods since a checkpoint
// of this bulk. It changes only how long things take.
fn is_checkpoint_due(kept: [Combination], periods: Int, stock_bulk: F64) -> Bool {
  bulk = total_bulk(kept)
  if outweighs(bulk, stock_bulk) { return true }

  // A checkpoint takes long gcds, but a blend has to go back to one through every period between.
  // So they're as close as they can be while that costs less than the blend's own long gcd.
  periods >= 16 and 16.0 * (bulk + 32.0 * F64(periods) * F64(kept.size)) > stock_bulk
}

// What each store holds at the end of a stride that begins at the checkpoint.
fn advanced(start: Checkpoint, stride: Stride, journal: ProofOnly<Journal>) -> List<Combination> {
  proved require is_stock(start.held, start.period, journal)
  proved require journal.has_transfer(stride.transfer, start.period, stride.stop, :stock)
  claim is_stock(result, stride.stop, journal)

  held = stride.transfer.kept.map(value => value.expanded(start.held))
  prove every at, value in held {
    is_resolved(value, stride.transfer.kept[at], start.period, journal)
  } by {
    stock_resolves(value, stride.transfer.kept[at], start.held, start.period, journal)
  }

  held
}

// What each store holds at the start of a period, or at the run's end.
fn Ledger.stock(self, period: Int) -> List<Combination> {
  proved require 0 <= period <= @journal.solutions.size
  claim is_stock(result, period, @journal)

  latest = @checkpoints[period]
  if latest.period == period { return latest.held }
  stride = Stride { transfer: @journal.across(latest.period, period, :stock), stop: period }
  advanced(latest.value, stride, proof_only(@journal))
}

// What a unit of a node's flow holds in a period.
pub fn Ledger.level(self, period: Int, node: Int) -> Combination {
  proved require 0 <= period < @journal.solutions.size,
    0 <= node < @journal.solutions[period].levels.size
  claim is_resolved(result, @journal.solutions[period].levels[node], period, @journal)

  level = @journal.solutions[period].levels[node]
  latest = @checkpoints[period]
  var earlier = copy level
  for at in reverse latest.period..period {
    // Each pass puts the level in terms of the stock of one period earlier.
    invariant is_restated(earlier, at, level, period, @journal)

    spec later = earlier
    earlier = earlier.expanded(@journal.solutions[at].transfer.kept)
    proof expanding_restates(earlier, later, at, level, period, @journal)
  }

  earlier.expanded(latest.held)
}

// An account of each thing from the start of one period to the end of another, or none if those
// aren't a span of the run.
pub fn Ledger.accounts(self, first: Int, last: Int) -> List<Account>? {
  claim (result is not none) == (0 <= first <= last < @journal.solutions.size)
  claim if result is some(found) {
    found.size == @journal.count and every thing, row in found {
      row.adds_up() and row.follows(@journal.course(thing), first, last)
    }
  }

  if not (0 <= first <= last < @journal.solutions.size) { return none }

  schedule = @journal.schedule
  held = @stock(first)
  span = @span(held, first, last + 1)
  opening = @amounts(schedule.stores, held)
  added = @journal.added(first, last + 1)
  delivered = @receipts(schedule.terminals.destinations, span.received)
  lost = @receipts(schedule.terminals.losses, span.received)
  closing = @amounts(schedule.stores, span.kept)
  rows = List.filled_by(@journal.count, thing => {
    Account {
      opening: opening[thing],
      added: added[thing],
      delivered: delivered[thing],
      lost: lost[thing],
      closing: closing[thing],
    }
  })

  prove every thing, row in rows {
    row.adds_up() and row.follows(@journal.course(thing), first, last)
  } by {
    account_is_true(row, @journal.course(thing), first, last)
  }

  rows
}

// Where the periods `first..stop` send each thing, given what the stores hold at their start.
fn Ledger.span(self, opening: [Combination], first: Int, stop: Int) -> Transfer {
  proved require 0 <= first <= stop <= @journal.solutions.size, is_stock(opening, first, @journal)
  claim is_stock(result.kept, stop, @journal)
    and are_receipts(result.received, first, stop, @journal)

  var at = first, held = copy opening, received = Receipts()
  while at < stop {
    invariant is_stock(held, at, @journal) and are_receipts(received, first, at, @journal)
    decreases stop - at

    bulk = total_bulk(held)
    per_store = bulk / F64(max(held.size, 1))
    stride = @journal.stride(at, stop, :stock_and_receipts, so_far => {
      outweighs(
        so_far.transfer.bulk(),
        bulk + bulk_of_totals(received, so_far.transfer.received, per_store),
      )
    })

    spec before = received
    transfer.add_receipts(edit received, stride.transfer.received, held)
    proof receipts_grow(received, before, stride, held, first, at, @journal)
    at = stride.stop
    held = @stock(at)
  }

  Transfer { kept: held, received }
}

// The bulk of the totals that more receipts would be added to. An end that has none yet will get
// one that's about as bulky as a store's stock.
fn bulk_of_totals(totals: Receipts, more: Receipts, per_store: F64) -> F64 {
  var bulk = 0.0
  for end, _ in more { bulk += totals.get(end)?.bulk() else per_store }

  bulk
}

// How much of each thing these ends received.
fn Ledger.receipts(self, ends: Set<Text>, received: Receipts) -> List<Map<Text, Fraction>> {
  proved require every _, value in received { is_of_things(value, @journal) }
  claim result.size == @journal.count and every thing, amounts in result {
    every name: Text {
      has_just(
        amounts,
        name,
        if ends.has(name) {
          part_of(received, name, @journal.course(thing).origin)
        } else {
          ratio.of(0)
        },
      )
    }
  }

  names = terminals.in_order(received.keys(), ends)
  @amounts(names, names.map(name => received[name]))
}

// Who has how much of each thing.
fn Ledger.amounts(self, names: [Text], values: [Combination]) -> List<Map<Text, Fraction>> {
  proved require names.size == values.size, ratio.are_distinct(names)
  proved require every value in values { is_of_things(value, @journal) }
  claim result.size == @journal.count and every thing, amounts in result {
    are_amounts(amounts, names, parts_in(values, @journal.course(thing).origin))
  }

  account.by_thing(names, values, @journal.schedule, @journal.count)
}
