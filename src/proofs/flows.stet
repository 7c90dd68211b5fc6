// What follows from a network's being well formed and balanced.

part of network

pub proof fn signs_of_totals(edges: [Edge], node: Text) {
  require every edge in edges { edge.amount.value().top >= 0 }
  claim inflow(edges, node).top >= 0 and outflow(edges, node).top >= 0
  claim (inflow(edges, node).top > 0) == any edge in edges { edge.to == node and edge.has_flow() }
  claim (outflow(edges, node).top > 0)
    == any edge in edges { edge.from == node and edge.has_flow() }

  if not edges.is_empty() { signs_of_totals(edges[..edges.size - 1], node) }
}

pub proof fn ends_have_throughput(network: Network, at: Int) {
  require network.is_well_formed(), network.is_balanced()
  require 0 <= at < network.edges.size, network.edges[at].has_flow()
  claim network.throughput(network.edges[at].from).top > 0
  claim network.throughput(network.edges[at].to).top > 0

  signs_of_totals(network.edges, network.edges[at].from)
  signs_of_totals(network.edges, network.edges[at].to)
}

pub proof fn reaches_itself(network: Network, node: Text) { claim network.reaches(node, node) }

proof fn reaches_after(network: Network, from: Text, to: Text, hops: Hops) {
  require network.reaches_within(from, to, hops.count)
  claim network.reaches(from, to)
}

pub proof fn reaches_along(network: Network, start: Text, at: Int) {
  require 0 <= at < network.edges.size, network.edges[at].has_flow()
  require network.reaches(start, network.edges[at].from)
  claim network.reaches(start, network.edges[at].to)

  spec edge = network.edges[at]
  prove every hops: Hops {
    if network.reaches_within(start, edge.from, hops.count) { network.reaches(start, edge.to) }
  } by {
    reaches_after(network, start, edge.to, Hops { count: max(hops.count, 0) + 1 })
  }
}

// Flow never gets out of a set of nodes that no edge leaves.
pub proof fn stays_inside(network: Network, inside: fn(Text) -> Bool, from: Text, to: Text) {
  require inside(from), network.reaches(from, to)
  require every edge in network.edges {
    if edge.has_flow() and inside(edge.from) { inside(edge.to) }
  }

  claim inside(to)

  prove every hops: Hops {
    if network.reaches_within(from, to, hops.count) { inside(to) }
  } by {
    stays_inside_within(network, inside, from, to, hops.count)
  }
}

proof fn stays_inside_within(
  network: Network,
  inside: fn(Text) -> Bool,
  from: Text,
  to: Text,
  hops: Int,
) {
  require inside(from), network.reaches_within(from, to, hops)
  require every edge in network.edges {
    if edge.has_flow() and inside(edge.from) { inside(edge.to) }
  }

  decreases hops
  claim inside(to)

  if from != to {
    prove every edge in network.edges {
      if network.reaches_within(from, edge.from, hops - 1) { inside(edge.from) }
    } by {
      stays_inside_within(network, inside, from, edge.from, hops - 1)
    }
  }
}

pub proof fn feeds_along(network: Network, at: Int) {
  require network.is_well_formed(), network.is_balanced()
  require 0 <= at < network.edges.size, network.edges[at].has_flow()
  claim if network.is_fed(network.edges[at].from) { network.is_fed(network.edges[at].to) }

  ends_have_throughput(network, at)
  prove every source in network.sources {
    if network.reaches(source, network.edges[at].from) {
      network.reaches(source, network.edges[at].to)
    }
  } by {
    reaches_along(network, source, at)
  }
}

pub proof fn brought_by_inlets(
  edges: [Edge],
  node: Text,
  level: fn(Text) -> Ratio,
  factor: Ratio,
  term: fn(Int) -> Ratio,
) {
  require every at, edge in edges {
    term(at) == edge.amount.value().times(level(edge.from)).times(factor)
  }

  claim ratio.sum(inlets(edges, node), term) == brought(edges, node, level).times(factor)

  if not edges.is_empty() {
    spec before = edges[..edges.size - 1]
    spec last = edges[edges.size - 1]
    brought_by_inlets(before, node, level, factor, term)
    ratio.distributes(
      factor,
      brought(before, node, level),
      last.amount.value().times(level(last.from)),
    )
  }
}

pub proof fn nothing_is_brought(network: Network, node: Text, level: fn(Text) -> Ratio) {
  require network.is_well_formed(), network.is_balanced(), not network.is_fed(node)
  require every other: Text { network.is_fed(other) or level(other).top == 0 }
  claim brought(network.edges, node, level).top == 0

  prove every at, edge in network.edges {
    if edge.to == node and edge.has_flow() { level(edge.from).top == 0 }
  } by {
    feeds_along(network, at)
  }

  brings_nothing(network.edges, node, level)
}

proof fn brings_nothing(edges: [Edge], node: Text, level: fn(Text) -> Ratio) {
  require every edge in edges {
    if edge.to == node and edge.has_flow() { level(edge.from).top == 0 }
  }

  claim brought(edges, node, level).top == 0
}

pub proof fn unnamed_has_no_flow(edges: [Edge], node: Text) {
  claim is_named(edges, node) or (inflow(edges, node).top == 0 and outflow(edges, node).top == 0)

  if not edges.is_empty() { unnamed_has_no_flow(edges[..edges.size - 1], node) }
}
