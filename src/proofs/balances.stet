// What comes of adding up the balances of all the nodes.

part of network

// Whether the list has each of the network's nodes once, and nothing else.
pub spec fn Network.has_nodes(self, names: [Text]) -> Bool {
  ratio.are_distinct(names) and (every name in names { @has_node(name) }) and every name: Text {
    if @has_node(name) { names.has(name) }
  }
}

spec fn sent(edges: [Edge], weight: fn(Text) -> Ratio) -> Ratio {
  ratio.sum(edges, edge => edge.amount.value().times(weight(edge.from)))
}

spec fn received(edges: [Edge], weight: fn(Text) -> Ratio) -> Ratio {
  ratio.sum(edges, edge => edge.amount.value().times(weight(edge.to)))
}

proof fn weighted_totals(edges: [Edge], weight: fn(Text) -> Ratio, node: Text) {
  claim outflow(edges, node).times(weight(node)) == ratio.subtotal(
    edges,
    edge => edge.from,
    edge => edge.amount.value().times(weight(edge.from)),
    node,
  )
  claim inflow(edges, node).times(weight(node)) == ratio.subtotal(
    edges,
    edge => edge.to,
    edge => edge.amount.value().times(weight(edge.to)),
    node,
  )

  if edges.last() is some(last) {
    spec before = edges[..edges.size - 1]
    weighted_totals(before, weight, node)
    ratio.distributes(weight(node), outflow(before, node), last.amount.value())
    ratio.distributes(weight(node), inflow(before, node), last.amount.value())
  }
}

// A sum over the edges can be taken a node at a time, by either end.
proof fn sums_by_node(network: Network, names: [Text], weight: fn(Text) -> Ratio) {
  require network.has_nodes(names)
  claim ratio.sum(names, node => outflow(network.edges, node).times(weight(node)))
    == sent(network.edges, weight)
  claim ratio.sum(names, node => inflow(network.edges, node).times(weight(node)))
    == received(network.edges, weight)

  spec edges = network.edges
  prove every node in names {
    outflow(edges, node).times(weight(node)) == ratio.subtotal(
      edges,
      edge => edge.from,
      edge => edge.amount.value().times(weight(edge.from)),
      node,
    )
      and inflow(edges, node).times(weight(node)) == ratio.subtotal(
        edges,
        edge => edge.to,
        edge => edge.amount.value().times(weight(edge.to)),
        node,
      )
  } by {
    weighted_totals(edges, weight, node)
  }

  ratio.subtotals_add_up(
    edges,
    edge => edge.from,
    edge => edge.amount.value().times(weight(edge.from)),
    names,
    node => outflow(edges, node).times(weight(node)),
  )
  ratio.subtotals_add_up(
    edges,
    edge => edge.to,
    edge => edge.amount.value().times(weight(edge.to)),
    names,
    node => inflow(edges, node).times(weight(node)),
  )
}

pub proof fn passes_on(network: Network, node: Text) {
  require network.is_well_formed(), network.is_balanced()
  claim outflow(network.edges, node)
    == if network.is_end(node) { ratio.of(0) } else { network.throughput(node) }
  claim inflow(network.edges, node)
    == if network.sources.has(node) { ratio.of(0) } else { network.throughput(node) }
  claim network.throughput(node).top >= 0

  signs_of_totals(network.edges, node)
}

spec fn Network.if_unfed(self, node: Text) -> Ratio {
  if @is_fed(node) { ratio.of(0) } else { ratio.of(1) }
}

// What an edge takes out of the unfed part of the network, and what a node keeps of it.
spec fn Network.escaping(self, edge: Edge) -> Ratio {
  if @is_fed(edge.to) and not @is_fed(edge.from) { edge.amount.value() } else { ratio.of(0) }
}

spec fn Network.kept_unfed(self, node: Text) -> Ratio {
  if @is_end(node) and not @is_fed(node) { @throughput(node) } else { ratio.of(0) }
}

// Nothing enters the unfed nodes from outside, so for them to balance, nothing can leave either.
pub proof fn unfed_flow_is_closed(network: Network, names: [Text]) {
  require network.is_well_formed(), network.is_balanced(), network.has_nodes(names)
  claim every edge in network.edges {
    if edge.has_flow() { network.is_fed(edge.from) == network.is_fed(edge.to) }
  }

  claim every node in names {
    if network.is_end(node) and network.throughput(node).top != 0 { network.is_fed(node) }
  }

  spec edges = network.edges
  prove every at, edge in edges {
    if edge.has_flow() and network.is_fed(edge.from) { network.is_fed(edge.to) }
  } by {
    feeds_along(network, at)
  }

  prove every node in names {
    network.kept_unfed(node).top >= 0
      and inflow(edges, node).times(network.if_unfed(node))
        == outflow(edges, node).times(network.if_unfed(node)).plus(network.kept_unfed(node))
  } by {
    passes_on(network, node)
    reaches_itself(network, node)
  }

  sums_by_node(network, names, node => network.if_unfed(node))
  ratio.sums_add(
    names,
    node => outflow(edges, node).times(network.if_unfed(node)),
    node => network.kept_unfed(node),
    node => inflow(edges, node).times(network.if_unfed(node)),
  )
  ratio.sums_add(
    edges,
    edge => edge.amount.value().times(network.if_unfed(edge.to)),
    edge => network.escaping(edge),
    edge => edge.amount.value().times(network.if_unfed(edge.from)),
  )

  spec entering = received(edges, node => network.if_unfed(node))
  spec escaped = ratio.sum(edges, edge => network.escaping(edge))
  spec kept = ratio.sum(names, node => network.kept_unfed(node))

  // The two ways of counting agree only if nothing escapes and nothing is kept.
  prove entering == entering.plus(escaped).plus(kept)
  ratio.plus_regroups(entering, escaped, kept)
  ratio.plus_cancels(entering, escaped.plus(kept), ratio.of(0))
  ratio.sign_of_total(edges, edge => network.escaping(edge))
  ratio.sign_of_total(names, node => network.kept_unfed(node))
}
