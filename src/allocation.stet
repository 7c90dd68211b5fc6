// An amount, divided among the destinations and losses that received it.

part proofs/allocating

import ./account { Account }
import ./amounts { amount_in, has_just, values_add_up }
import ./combination { Combination }
import ./fraction { Fraction }
import ./layout { Layout }
import ./mixing { level_at }
import ./network { Network }
import ./ratio { Ratio }
import ./rounding { nearest_steps, round_amounts, rounds, steps_in }
import ./whole

// The maps are in the order declared, and leave out those who received nothing.
pub type Allocation {
  pub readonly total: Fraction,
  pub readonly delivered: Map<Text, Fraction>,
  pub readonly lost: Map<Text, Fraction>,
  recipients: Frozen<Set<Text>>,
}
  claim @total.value() == fraction.total(@delivered.values() + @lost.values())

// Whether each destination and loss has all that its flow holds, given how much a unit of it does.
pub spec fn Allocation.follows(self, network: Network, level: fn(Text) -> Ratio) -> Bool {
  every name: Text {
    @has_recipient(name) == network.is_end(name)
      and @amount(name) == network.receipt(name, level(name))
      and @delivered.has(name) == (network.destinations.has(name) and @amount(name).top != 0)
      and @lost.has(name) == (network.losses.has(name) and @amount(name).top != 0)
  }
}

pub spec fn Allocation.has_recipient(self, name: Text) -> Bool { @recipients.has(name) }

pub spec fn Allocation.amount(self, name: Text) -> Ratio {
  amount_in(if @delivered.has(name) { @delivered } else { @lost }, name)
}

// Returns none if the network has no destination or loss of this name.
pub fn Allocation.received_by(self, name: Str) -> Fraction? {
  claim (result is not none) == @has_recipient(name)
  claim if result is some(found) { found.value() == @amount(name) }

  if not @recipients.has(name) { return none }
  if @delivered.get(name) is some(amount) { return amount }
  @lost.get(name) else Fraction.zero()
}

// The part of the total that went to a destination or a loss. Returns none if the network has none
// of this name, or if the total is zero.
pub fn Allocation.share_of(self, name: Str) -> Fraction? {
  claim (result is not none) == (@has_recipient(name) and @total.value().top != 0)
  claim if result is some(share) { share.value().times(@total.value()) == @amount(name) }

  (try @received_by(name)).div(@total)
}

// The row with every figure rounded to a multiple of the step, or none if that isn't positive. Each
// goes to the nearest multiple, unless some have to go the other way for the row to add up.
pub fn Allocation.rounded(self, step: Fraction) -> Allocation? {
  claim (result is not none) == (step.value().top > 0)
  claim if result is some(found) { found.is_rounding_of(self, step) }
  claim if result is some(found) {
    every name: Text { found.has_recipient(name) == @has_recipient(name) }
  }

  claim never panics except [whole.divide_exactly, "deep recursion"]
  claim terminates

  // It's rounded as an account that has no stock.
  exact = Account {
    opening: Map(),
    added: @total,
    delivered: @delivered,
    lost: @lost,
    closing: Map(),
  }

  found = try exact.rounded(step)
  proof rounds_without_stock(self, exact, found, step)
  Account { added, delivered, lost, .. } = take found
  Allocation { total: added, delivered, lost, recipients: @recipients }
}

// Whether every figure is rounded, and is at its nearest multiple if those add up.
pub spec fn Allocation.is_rounding_of(self, exact: Allocation, step: Fraction) -> Bool {
  is_plain = exact.nearest_add_up(step)
  rounds(@total.value(), exact.total, step, is_plain)
    and round_amounts(@delivered, exact.delivered, step, is_plain)
    and round_amounts(@lost, exact.lost, step, is_plain)
}

pub spec fn Allocation.nearest_add_up(self, step: Fraction) -> Bool {
  nearest_steps(@total, step) == steps_in(@delivered, step) + steps_in(@lost, step)
}

// An Allocation's maps, while they're being filled in.
data Tally { delivered: Map<Text, Fraction> = Map(), lost: Map<Text, Fraction> = Map() }

// Returns where each origin ended up. `totals` says how much of each entered the network, and
// `levels` how much of each is in a unit of flow at each node.
pub fn by_origin(layout: Layout, levels: [Combination], totals: [Fraction]) -> List<Allocation> {
  proved require levels.size == layout.nodes.size
  proved require are_totals(totals, layout, levels)
  claim result.size == totals.size
  claim every origin, allocated in result {
    identical(allocated.total, totals[origin])
      and allocated.follows(layout.network, name => level_at(layout, levels, origin, name))
  }

  var tallies = List.filled(totals.size, Tally {}), names = Set<Text>()
  for number, node in layout.nodes {
    invariant tallies.size == totals.size
    invariant every origin, tally in tallies { tally.is_filled(layout, levels, origin, number) }

    invariant every name: Text {
      names.has(name) == (layout.network.is_end(name) and is_before(layout, name, number))
    }

    if node.role is :source | :junction { continue }
    names.add(node.name)
    add_to_tallies(edit tallies, layout, levels, number)
  }

  recipients = Frozen.of(names)
  prove every name: Text { recipients.has(name) == layout.network.is_end(name) }
  spec all = tallies
  var allocations = List<Allocation>()
  for origin, tally in take tallies {
    invariant allocations.size == origin
    invariant every done, allocated in allocations {
      identical(allocated.total, totals[done])
        and allocated.follows(layout.network, name => level_at(layout, levels, done, name))
    }

    proof tally_adds_up(all[origin], layout, levels, origin)
    Tally { delivered, lost } = take tally
    allocations.push(Allocation { total: totals[origin], delivered, lost, recipients })
  }

  allocations
}

// Whether these are the only origins, and the destinations and losses have this much of each.
pub spec fn are_totals(totals: [Fraction], layout: Layout, levels: [Combination]) -> Bool {
  (every origin, total in totals {
    total.value() == ratio.sum(
      layout.names(),
      name => layout.network.receipt(name, level_at(layout, levels, origin, name)),
    )
  })
    and every value in levels {
      every origin: Int {
        value.weight(:origin(origin)) == 0 or 0 <= origin < totals.size
      }
    }
}

// Records what one destination or loss received of each origin.
fn add_to_tallies(edit tallies: [Tally], layout: Layout, levels: [Combination], number: Int) {
  proved require 0 <= number < layout.nodes.size, levels.size == layout.nodes.size
  proved require layout.nodes[number].role is :destination | :loss
  proved require every origin: Int {
    levels[number].weight(:origin(origin)) == 0 or 0 <= origin < tallies.size
  }

  proved require every origin, tally in tallies { tally.is_filled(layout, levels, origin, number) }

  claim every origin, tally in tallies { tally.is_filled(layout, levels, origin, number + 1) }

  node = layout.nodes[number]
  if node.throughput.is_zero() { return }
  origins = levels[number].origins()
  for at, (origin, weight) in origins {
    invariant every other, tally in tallies {
      tally.is_filled(
        layout,
        levels,
        other,
        number + Int(origins[..at].any(item => item.0 == other)),
      )
    }

    edit amounts = if node.role == :loss { tallies[origin].lost } else { tallies[origin].delivered }

    per_unit = Fraction.from_big(weight, levels[number].divisor)
    amounts[node.name] = per_unit.mul(node.throughput)
  }
}
