// The measurements that a caller supplies for a run of periods.

import ./fraction { Fraction }
import ./network { Edge, Network, brought, inflow, is_named, outflow }
import ./ratio { Ratio }

// A junction that may keep flow from one period to the next. `opening` has how much of each source
// it holds before the first period.
pub data Store { name: Text, opening: Map<Text, Fraction> = Map() }

// The periods are numbered from 0, and each has its own list of edges.
pub data Run {
  sources: List<Text>,
  destinations: List<Text>,
  losses: List<Text> = [],
  stores: List<Store>,
  periods: List<List<Edge>>,
}

// One period's measurements, in which a store is a junction that needn't balance.
pub fn Run.network(self, period: Int) -> Network {
  require 0 <= period < @periods.size
  claim identical(result, @measured(period))

  Network {
    sources: @sources,
    destinations: @destinations,
    losses: @losses,
    edges: @periods[period],
  }
}

// The same, for use in claims.
pub spec fn Run.measured(self, period: Int) -> Network {
  edges = @periods.get(period) else []
  Network { sources: @sources, destinations: @destinations, losses: @losses, edges }
}

pub spec fn Run.has_store(self, name: Text) -> Bool {
  any store in @stores { store.name == name }
}

pub spec fn Run.is_end(self, name: Text) -> Bool { @destinations.has(name) or @losses.has(name) }

// What a store holds at the start of a period. Any other node holds nothing.
pub spec fn Run.stock(self, period: Int, name: Text) -> Ratio {
  decreases period

  store = @stores.first_where(found => found.name == name) else return ratio.of(0)
  if period <= 0 { return fraction.total(store.opening.values()) }
  edges = @measured(period - 1).edges
  @stock(period - 1, name).plus(inflow(edges, name).minus(outflow(edges, name)))
}

// Each store is declared once, has no other role, and opens with amounts of sources that aren't
// negative. There's at least one period.
pub spec fn Run.is_well_formed(self) -> Bool {
  @has_good_names() and @has_good_opening() and @periods.size > 0
}

pub spec fn Run.has_good_names(self) -> Bool {
  (every i in 0..@stores.size {
    every j in 0..i { @stores[i].name != @stores[j].name }
  }) and every store in @stores { @measured(0).is_junction(store.name) }
}

pub spec fn Run.has_good_opening(self) -> Bool {
  every store in @stores {
    every source, amount in store.opening { amount.value().top >= 0 and @sources.has(source) }
  }
}

pub spec fn Run.is_unbalanced_at(self, period: Int, node: Text) -> Bool {
  @measured(period).is_unbalanced_at(node) and not @has_store(node)
}

pub spec fn Run.is_overdrawn_at(self, period: Int, store: Text) -> Bool {
  @stock(period + 1, store).top < 0
}

// The period is well formed, its junctions balance, and no store closes below zero.
pub spec fn Run.is_sound_in(self, period: Int) -> Bool {
  @measured(period).is_well_formed() and every node: Text {
    not @is_unbalanced_at(period, node) and not @is_overdrawn_at(period, node)
  }
}

pub spec fn Run.is_sound_before(self, stop: Int) -> Bool {
  @is_well_formed() and every period in 0..stop { @is_sound_in(period) }
}

pub spec fn Run.is_sound(self) -> Bool { @is_sound_before(@periods.size) }

pub spec fn Run.has_node(self, period: Int, name: Text) -> Bool {
  @measured(period).has_node(name) or @has_store(name)
}

// Whether it's a store, or one of the period's edges names it.
pub spec fn Run.is_in_use(self, period: Int, name: Text) -> Bool {
  @has_store(name) or is_named(@measured(period).edges, name)
}

// A store's throughput is its opening stock and all that enters.
pub spec fn Run.throughput(self, period: Int, node: Text) -> Ratio {
  @measured(period).throughput(node).plus(@stock(period, node))
}

// Whether a node has any flow that came from a source or from stock.
pub spec fn Run.is_fed(self, period: Int, node: Text) -> Bool {
  opaque

  @throughput(period, node).top > 0 and any start: Text {
    (@sources.has(start) or @stock(period, start).top > 0)
      and @measured(period).reaches(start, node)
  }
}

// The rule of even mixing, in one period. `entering` is how much of something is added at a node,
// or is in its opening stock.
pub spec fn Run.mixes_evenly(
  self,
  period: Int,
  entering: fn(Text) -> Ratio,
  level: fn(Text) -> Ratio,
) -> Bool {
  every node: Text {
    level(node).times(@throughput(period, node))
        == brought(@measured(period).edges, node, level).plus(entering(node))
      and (@is_fed(period, node) or level(node).top == 0)
  }
}
