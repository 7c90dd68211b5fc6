// Where a run's flow begins and ends. A run may declare far more of these than any period uses, so
// they're indexed once, and a period looks up just those that its edges name.

import ./network { Edge, Network, is_named }
import ./ratio
import ./run { Run }

// Each set is in the order declared.
pub type Terminals {
  pub readonly sources: Set<Text>,
  pub readonly destinations: Set<Text>,
  pub readonly losses: Set<Text>,
}

pub spec fn Terminals.are_of(self, run: Run) -> Bool {
  every name: Text {
    @sources.has(name) == run.sources.has(name)
      and @destinations.has(name) == run.destinations.has(name)
      and @losses.has(name) == run.losses.has(name)
  }
}

pub fn Terminals.of(run: Run) -> Terminals {
  claim result.are_of(run)

  Terminals {
    sources: Set.of(run.sources),
    destinations: Set.of(run.destinations),
    losses: Set.of(run.losses),
  }
}

pub fn Terminals.has(self, name: Str) -> Bool {
  @sources.has(name) or @destinations.has(name) or @losses.has(name)
}

// A period's edges, with just the terminals that they name.
pub fn Terminals.network(self, edges: [Edge]) -> Network {
  claim identical(result.edges, edges)
  claim every name: Text {
    result.sources.has(name) == (@sources.has(name) and is_named(edges, name))
      and result.destinations.has(name) == (@destinations.has(name) and is_named(edges, name))
      and result.losses.has(name) == (@losses.has(name) and is_named(edges, name))
  }

  var named = Set<Text>()
  for at, edge in edges {
    invariant every name: Text { named.has(name) == is_named(edges[..at], name) }

    named.add(edge.from)
    named.add(edge.to)
  }

  names = named.into_list()
  Network {
    sources: names.filter(name => @sources.has(name)),
    destinations: names.filter(name => @destinations.has(name)),
    losses: names.filter(name => @losses.has(name)),
    edges,
  }
}

// Those of the names that are declared, in the order that they were.
pub fn in_order(names: [Text], declared: Set<Text>) -> List<Text> {
  proved require ratio.are_distinct(names)
  claim ratio.are_distinct(result)
  claim every name: Text { result.has(name) == (names.has(name) and declared.has(name)) }

  var found = names.filter(name => declared.has(name))
  found.sort_by_int(name => declared.position(name) else never)
  found
}
