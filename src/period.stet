// One period of a run, booked as a balanced network. The opening stock flows in from one more
// source, the past, and the closing stock flows out to one more destination, the future.

import ./layout { Layout }
import ./network { Edge, Network }
import ./stocktaking { Stocks }

pub type Period {
  pub readonly opening: Stocks,
  pub readonly closing: Stocks,
  // The caller's edges come first in the layout, so they keep their indexes.
  pub readonly edge_count: Size,
  pub readonly layout: Layout,
  past: Text,
  future: Text,
}

pub fn Period.of(measured: Network, stores: [Text], opening: Stocks, closing: Stocks) -> Period {
  past = unused_name(measured, stores)
  future = past + "+"
  booked = Network {
    sources: measured.sources + [past],
    destinations: measured.destinations + [future],
    losses: measured.losses,
    edges: measured.edges
      + stores.map(store => Edge { from: past, to: store, amount: opening[store] })
      + stores.map(store => Edge { from: store, to: future, amount: closing[store] }),
  }

  layout = Layout.of(booked)
  Period { opening, closing, edge_count: measured.edges.size, layout, past, future }
}

// The caller may use any text as a name, so this is longer than all of them.
fn unused_name(measured: Network, stores: [Text]) -> Text {
  var longest = 0
  for name in measured.sources + measured.destinations + measured.losses + stores {
    longest = max(longest, name.size)
  }

  for edge in measured.edges { longest = max(longest, max(edge.from.size, edge.to.size)) }

  "+".repeat(longest + 1)
}

// The number of one of the caller's nodes.
pub fn Period.node(self, name: Str) -> Int? {
  if name == @past or name == @future { return none }
  @layout.numbers.get(name)
}

pub fn Period.has_edge(self, index: Int) -> Bool { 0 <= index < @edge_count }
