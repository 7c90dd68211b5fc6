// Guesses how many periods are cheapest to take at once. The guesses change only how long things
// take, since each stride is claimed to be true to the journal wherever it stops.
//
// A stride begins with one period, and doubles for as long as that seems to pay. Costs are judged
// by bulk, which is roughly how many bits some numbers take to write.

import ./combination { Combination, total_bulk }
import ./journal { Journal, kept_joins, spans_join }
import ./transfer { Receipts, Transfer }

// The transfer over some consecutive periods, up to but not including `stop`.
pub data Stride { transfer: Transfer, stop: Int }

// The same, where only what the stores keep is wanted.
pub data StockStride { kept: List<Combination>, stop: Int }

// The periods from a checkpoint that has this stock to the next checkpoint.
pub fn to_next_checkpoint(journal: Journal, first: Int, held: [Combination]) -> StockStride {
  require 0 <= first < journal.solutions.size
  claim first < result.stop <= journal.solutions.size
  claim journal.keeps(result.kept, first, result.stop)

  stock_bulk = total_bulk(held)
  var kept = journal.kept_across(first, first + 1), reached = first + 1
  while reached < journal.solutions.size
      and not is_checkpoint_due(kept, reached - first, stock_bulk) {
    // However it was split, it's what all of its periods keep.
    invariant first < reached <= journal.solutions.size and journal.keeps(kept, first, reached)
    decreases journal.solutions.size - reached

    next = min(2 * reached - first, journal.solutions.size)
    later = journal.kept_across(reached, next)
    joined = transfer.all_expanded(later, kept)
    proof kept_joins(journal, kept, later, joined, first, reached, next)
    kept = joined
    reached = next
  }

  StockStride { kept, stop: reached }
}

// The next of the periods `first..stop` to apply to this stock, and to add to these totals.
pub fn through_span(
  journal: Journal,
  first: Int,
  stop: Int,
  held: [Combination],
  totals: Receipts,
) -> Stride {
  require 0 <= first < stop <= journal.solutions.size
  claim first < result.stop <= stop
  claim journal.has_transfer(result.transfer, first, result.stop)

  stock_bulk = total_bulk(held)
  var so_far = journal.across(first, first + 1), reached = first + 1
  while reached < stop and not is_ready_to_apply(so_far, totals, stock_bulk) {
    // However it was split, it's the transfer over all of its periods.
    invariant first < reached <= stop and journal.has_transfer(so_far, first, reached)
    decreases stop - reached

    next = min(2 * reached - first, stop)
    later = journal.across(reached, next)
    joined = so_far.then(later)
    proof spans_join(journal, so_far, later, joined, first, reached, next)
    so_far = joined
    reached = next
  }

  Stride { transfer: so_far, stop: reached }
}

// Whether a stride would be bulkier than the amounts that it's applied to, if it were doubled.
// Where n stores supply each other, joining two strides takes n³ products, and applying one takes
// only n² for each thing. So joining pays only while a stride's numbers are much the shorter.
fn outweighs(stride_bulk: F64, amounts_bulk: F64) -> Bool { 2.0 * stride_bulk > amounts_bulk }

// A stride in a span is applied to the stock, and to the total of each end that it reaches. An end
// that has no total yet will get one that's about as bulky as a store's stock.
fn is_ready_to_apply(stride: Transfer, totals: Receipts, stock_bulk: F64) -> Bool {
  per_store = stock_bulk / F64(max(stride.kept.size, 1))
  var stride_bulk = total_bulk(stride.kept), totals_bulk = 0.0
  for end, value in stride.received {
    stride_bulk += value.bulk()
    totals_bulk += totals.get(end)?.bulk() else per_store
  }

  outweighs(stride_bulk, stock_bulk + totals_bulk)
}

// A checkpoint takes long gcds, but a blend has to go back to one through every period between. So
// they're as close as they can be while going back costs less than the blend's own long gcd. The
// three numbers below are rules of thumb, and aren't derived from anything. If you change one, time
// test/readings.stet, test/stores.stet and slow/readings.stet, and some blends late in a long run.

// Going back through this many periods is cheap enough, however short the stock is. With five
// stores, a checkpoint in every period took longer than all the rest of a year's tracing.
const cheap_period_count = 16

// Going back through a period costs something for each store, even if the stride gets no bulkier.
const bulk_per_store_and_period = 32.0

// Going back may cost up to this part of the stock's bulk, which stands for the cost of its gcd.
const affordable_part = 1.0 / 16.0

fn is_checkpoint_due(kept: [Combination], period_count: Int, stock_bulk: F64) -> Bool {
  bulk = total_bulk(kept)
  going_back = bulk + bulk_per_store_and_period * F64(period_count) * F64(kept.size)
  outweighs(bulk, stock_bulk)
    or (period_count >= cheap_period_count and going_back > affordable_part * stock_bulk)
}
