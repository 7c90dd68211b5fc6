// One period, solved without knowing what the stores hold at its start. Origin n stands for what
// store n holds then. The origins after those are the things that are followed, such as the
// sources.

part proofs/passing

import ./combination { Combination }
import ./fraction { Fraction }
import ./mixing { Injection, level_at }
import ./network { Levels }
import ./period {
  Period, closing_adds_up, is_as_booked, mixes_as_given, nothing_is_lost, stock_feeds,
  unused_has_no_flow,
}
import ./ratio { Ratio }
import ./schedule { Schedule }
import ./transfer { Receipts, Transfer, receipt_of }

pub data Solution {
  added: List<Injection>,
  // What a unit of each node's flow holds.
  levels: List<Combination>,
  transfer: Transfer,
}

// Whether they're of the origins in `low..high`, and each has flow to carry it.
pub spec fn are_additions(added: [Injection], period: Period, low: Int, high: Int) -> Bool {
  every injection in added {
    low <= injection.origin < high
      and period.layout.nodes.get(injection.node) is some(node)
      and node.is_fed
      and period.run.has_node(period.number, node.name)
  }
}

pub fn Solution.of(
  schedule: Schedule,
  at: Size,
  take added: List<Injection>,
  count: Size,
) -> Solution {
  require at < schedule.periods.size
  proved require are_additions(
    added,
    schedule.periods[at],
    schedule.origin(0),
    schedule.origin(count),
  )
  claim identical(result.added, old added) and result.solves(schedule, schedule.periods[at], count)

  period = schedule.periods[at]
  injections = with_stock(added, period, schedule.stores)
  levels = mixing.levels(period.layout, injections)
  proof levels_are_solved(period, schedule.stores, added, injections, levels)
  proof levels_are_within(period, schedule.stores, added, levels, schedule.origin(count))

  spec limit = schedule.origin(count)
  kept = kept_in(schedule.stores, period, levels, proof_only(limit))
  received = received_in(period, levels, proof_only(limit))
  Solution { added, levels, transfer: Transfer { kept, received } }
}

fn kept_in(
  stores: [Text],
  period: Period,
  levels: [Combination],
  limit: ProofOnly<Int>,
) -> List<Combination> {
  proved require levels.size == period.layout.nodes.size,
    every level in levels { level.is_within(0, limit) }
  proved require every store in stores { period.run.has_store(store) }
  claim result.size == stores.size and every value in result { value.is_within(0, limit) }
  claim every at, store in stores {
    is_scaled(result[at], levels, period, store, period.run.stock(period.number + 1, store))
  }

  stores.map(store => levels[period.number_of(store)].scaled(period.closing[store]))
}

fn received_in(period: Period, levels: [Combination], limit: ProofOnly<Int>) -> Receipts {
  proved require levels.size == period.layout.nodes.size,
    every level in levels { level.is_within(0, limit) }
  claim every _, value in result { value.is_within(0, limit) }
  claim ends_get_their_flow(result, levels, period)

  var received = Receipts()
  ends = period.ends()
  for at, end in ends {
    invariant every name: Text { received.has(name) == ends[..at].has(name) }
    invariant every name, value in received {
      value.is_within(0, limit)
        and is_scaled(value, levels, period, name, period.run.throughput(period.number, name))
    }

    node = period.number_of(end)
    received[end] = levels[node].scaled(period.layout.nodes[node].throughput)
  }

  received
}

// Adds one unit of each store's own origin, unless it opens empty.
fn with_stock(added: [Injection], period: Period, stores: [Text]) -> List<Injection> {
  proved require are_additions(added, period, stores.size, Int.max_value())
  proved require every store in stores { period.run.has_store(store) }
  claim mixing.are_at_fed_nodes(result, period.layout)
  claim are_injections(result, period, stores, added)

  var injections = copy added
  for origin, store in stores {
    invariant mixing.are_at_fed_nodes(injections, period.layout)
    invariant are_injections(injections, period, stores[..origin], added)

    prove every name: Text { mixing.added_at(period.layout, added, origin, name).top == 0 } by {
      mixing.nothing_is_injected(added, period.layout.numbers.get(name) else 0, origin)
    }

    if period.opening[store].is_zero() { continue }
    proof stock_feeds(period, store)
    node = period.number_of(store)
    proof mixing.nothing_is_injected(added, node, origin)
    injections.push(Injection { node, origin, quantity: Fraction.from_int(1) })
  }

  injections
}

// The way of one thing through one period. `amounts` is how much of it each store holds at the
// start. This is for use in claims.
pub spec type Passage {
  internal schedule: Schedule,
  internal period: Period,
  internal solution: Solution,
  internal count: Int,
  internal amounts: List<Ratio>,
  internal origin: Int,
}

// How much of it a store holds at the period's start.
pub spec fn Passage.held(self, store: Text) -> Ratio {
  Levels { nodes: @schedule.stores, values: @amounts }.at(store)
}

// How much of it is supplied or charged at a node.
pub spec fn Passage.added(self, node: Text) -> Ratio {
  mixing.added_at(@period.layout, @solution.added, @origin, node)
}

// How much of it there is in a unit of a node's flow.
pub spec fn Passage.level(self, node: Text) -> Ratio {
  if @period.run.has_node(@period.number, node) { @booked_level(node) } else { ratio.of(0) }
}

// How much of it a destination or a loss receives.
pub spec fn Passage.received(self, end: Text) -> Ratio {
  @level(end).times(@period.run.throughput(@period.number, end))
}

// How much of it a store holds at the period's end.
pub spec fn Passage.kept(self, store: Text) -> Ratio {
  @level(store).times(@period.run.stock(@period.number + 1, store))
}

pub spec fn Passage.total_added(self) -> Ratio { added_in_all(@solution.added, @origin) }

pub spec fn added_in_all(added: [Injection], origin: Int) -> Ratio {
  ratio.sum(added, one => if one.origin == origin { one.quantity.value() } else { ratio.of(0) })
}

// Whether each node spreads what it held, what's added and what the edges bring evenly over its
// throughput.
pub spec fn Passage.is_even_mix(self) -> Bool {
  @period.run.mixes_evenly(
    @period.number,
    node => @held(node).plus(@added(node)),
    node => @level(node),
  )
}
