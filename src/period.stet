// One period of a run, booked as a balanced network. The opening stock flows in from one more
// source, the past, and the closing stock flows out to one more destination, the future. Of the
// run's own terminals, it has only those that its edges name.

part proofs/booked_mixing, proofs/booking

import ./layout { Circulation, Layout, Role }
import ./network { Edge, Network, brought, inflow, is_named, outflow }
import ./ratio { Ratio }
import ./run { Run, Store }
import ./stocktaking { Stocks, are_stocks }
import ./terminals { Terminals }

pub type Period {
  pub readonly run: ProofOnly<Run>,
  pub readonly number: Size,
  pub readonly opening: Stocks,
  pub readonly closing: Stocks,
  // The caller's edges come first in the layout, so they keep their indexes.
  pub readonly edge_count: Size,
  pub readonly layout: Layout,
  past: Text,
  future: Text,
}
  claim are_stocks(@opening, @run, @number) and are_stocks(@closing, @run, @number + 1)
  claim @edge_count == @run.measured(@number).edges.size
  claim @edge_count <= @layout.network.edges.size
    and identical(@layout.network.edges[..@edge_count], @run.measured(@number).edges)
  claim @booking().is_valid()
  // A name that's only declared takes no room, or a run would grow with its names times its
  // periods.
  claim every name, _ in @layout.numbers {
    name == @past or name == @future or @run.is_in_use(@number, name)
  }

// Books every period, given the stocks at the start of each and at the run's end.
pub fn book_all(run: Run, terminals: Terminals, stocks: [Stocks]) -> List<Period> {
  proved require run.is_sound(), terminals.are_of(run), stocks.size == run.periods.size + 1
  proved require every number, held in stocks { are_stocks(held, run, number) }
  claim result.size == run.periods.size
  claim every at, period in result { identical(period.run, run) and period.number == at }

  longest = longest_declared(run)
  List.filled_by(run.periods.size, at => {
    Period.of(run, terminals, at, stocks[at], stocks[at + 1], unused_name(run, at, longest))
  })
}

fn Period.of(
  run: Run,
  terminals: Terminals,
  number: Size,
  opening: Stocks,
  closing: Stocks,
  take past: Text,
) -> Period {
  require number < run.periods.size
  proved require run.is_sound(), are_stocks(opening, run, number)
  proved require are_stocks(closing, run, number + 1), terminals.are_of(run)
  proved require is_longer_than_nodes(past, run, number)
  claim identical(result.run, run) and result.number == number

  used = terminals.network(run.periods[number])
  future = past + "+"
  booked = Network {
    sources: used.sources + [past],
    destinations: used.destinations + [future],
    losses: used.losses,
    edges: used.edges
      + run.stores.map(store => Edge { from: past, to: store.name, amount: opening[store.name] })
      + run.stores.map(store => Edge { from: store.name, to: future, amount: closing[store.name] }),
  }

  spec booking = Booking { run, period: number, past, future, network: booked }

  // The new names are unused, and each store has one edge from the past and one to the future.
  prove booking.is_valid()
  proof booking_balances(booking)
  Period {
    run: proof_only(run),
    number,
    opening,
    closing,
    edge_count: run.periods[number].size,
    layout: Layout.of(booked),
    past,
    future,
  }
}

spec fn is_longer_than_nodes(unused: Text, run: Run, period: Int) -> Bool {
  every name: Text {
    if run.has_node(period, name) { name.size < unused.size }
  }
}

// The caller may use any text as a name, so this is longer than all of them.
fn unused_name(run: Run, period: Size, declared_size: Size) -> Text {
  require period < run.periods.size
  proved require are_declared_within(run, declared_size)
  claim is_longer_than_nodes(result, run, period)

  longest = max(declared_size, longest_on_edges(run.periods[period]))
  var unused: Text = "+"
  for size in 0..longest {
    invariant unused.size == size + 1

    unused.push('+')
  }

  unused
}

spec fn are_declared_within(run: Run, size: Int) -> Bool {
  every name: Text {
    if run.has_store(name) or run.sources.has(name) or run.is_end(name) { name.size <= size }
  }
}

// The size of the longest name that the run declares.
fn longest_declared(run: Run) -> Size {
  claim are_declared_within(run, result)

  max(
    max(longest_of(run.sources), longest_of(run.stores.map(store => store.name))),
    max(longest_of(run.destinations), longest_of(run.losses)),
  )
}

fn longest_of(names: [Text]) -> Size {
  claim every name in names { name.size <= result }

  var longest: Size = 0
  for name in names { longest = max(longest, name.size) }

  longest
}

fn longest_on_edges(edges: [Edge]) -> Size {
  claim every edge in edges { edge.from.size <= result and edge.to.size <= result }

  var longest: Size = 0
  for edge in edges { longest = max(longest, max(edge.from.size, edge.to.size)) }

  longest
}

// The number of one of the caller's nodes, or none if the period doesn't use it.
pub fn Period.node(self, name: Str) -> Int? {
  claim (result is not none) == @run.is_in_use(@number, name)
  claim if result is some(found) { @layout.numbers.get(name) == found }
  claim if result is some(found) {
    @layout.nodes[found].throughput.value() == @run.throughput(@number, name)
      and @layout.nodes[found].is_fed == @run.is_fed(@number, name)
  }

  proof nodes_are_kept(@booking(), name)
  if name == @past or name == @future { return none }
  @layout.numbers.get(name)
}

// The number of a node that the period is known to use.
pub fn Period.number_of(self, name: Str) -> Int {
  proved require @run.is_in_use(@number, name)
  claim @layout.numbers.get(name) == result
  claim @layout.nodes[result].throughput.value() == @run.throughput(@number, name)
  claim @layout.nodes[result].is_fed == @run.is_fed(@number, name)

  @node(name) else never
}

// The sources that its edges name.
pub fn Period.sources(self) -> List<Text> {
  claim ratio.are_distinct(result)
  claim every name: Text {
    result.has(name) == (@run.sources.has(name) and @run.is_in_use(@number, name))
  }

  @names_with(role => role == :source)
}

// The destinations and losses that its edges name.
pub fn Period.ends(self) -> List<Text> {
  claim every name: Text {
    result.has(name) == (@run.is_end(name) and @run.is_in_use(@number, name))
  }

  @names_with(role => role is :destination | :loss)
}

fn Period.names_with(self, is_wanted: pure fn(Role) -> Bool) -> List<Text> {
  claim ratio.are_distinct(result)
  claim every name: Text {
    result.has(name)
      == (name != @past
        and name != @future
        and @layout.numbers.get(name) is some(number)
        and is_wanted(@layout.nodes[number].role))
  }

  var names = List<Text>()
  for at, node in @layout.nodes {
    invariant ratio.are_distinct(names)
    invariant every name: Text {
      names.has(name)
        == (name != @past
          and name != @future
          and @layout.numbers.get(name) is some(number)
          and number < at
          and is_wanted(@layout.nodes[number].role))
    }

    if is_wanted(node.role) and node.name != @past and node.name != @future {
      names.push(node.name)
    }
  }

  names
}

pub fn Period.has_edge(self, index: Int) -> Bool { 0 <= index < @edge_count }

// Stock is always fed, so these have only the caller's edges.
pub fn Period.circulations(self) -> List<Circulation> {
  claim are_untraceable_in(result, @run, @number)

  found = @layout.circulations()
  proof circulations_are_kept(self, found)
  found
}

// Whether these have every edge whose flow neither a source nor any stock feeds, with the node that
// it enters, and nothing that's fed.
pub spec fn are_untraceable_in(listed: [Circulation], run: Run, period: Int) -> Bool {
  edges = run.measured(period).edges
  (every circulation in listed {
    (every name in circulation.nodes { not run.is_fed(period, name) })
      and every index in circulation.edges {
        edges.get(index) is some(edge) and edge.has_flow() and not run.is_fed(period, edge.from)
      }
  })
    and every index, edge in edges {
      if edge.has_flow() and not run.is_fed(period, edge.from) {
        any circulation in listed {
          circulation.edges.has(index) and circulation.nodes.has(edge.to)
        }
      }
    }
}
