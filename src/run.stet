// The measurements that a caller supplies for a run of periods.

import ./fraction { Fraction }
import ./network { Edge, Network }

// A junction that may keep flow from one period to the next. `opening` has how much of each source
// it holds before the first period.
pub data Store { name: Text, opening: Map<Text, Fraction> = Map() }

// The periods are numbered from 0, and each has its own list of edges.
pub data Run {
  sources: List<Text>,
  destinations: List<Text>,
  losses: List<Text> = [],
  stores: List<Store>,
  periods: List<List<Edge>>,
}

// One period's measurements, in which a store is a junction that needn't balance.
pub fn Run.network(self, period: Int) -> Network {
  require 0 <= period < @periods.size

  Network {
    sources: @sources,
    destinations: @destinations,
    losses: @losses,
    edges: @periods[period],
  }
}
