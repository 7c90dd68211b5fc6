// What follows from a network's being well formed and balanced.

part of network

pub proof fn signs_of_totals(edges: [Edge], node: Text) {
  require every edge in edges { edge.amount.value().top >= 0 }
  claim inflow(edges, node).top >= 0 and outflow(edges, node).top >= 0
  claim (inflow(edges, node).top > 0) == any edge in edges { edge.to == node and edge.has_flow() }
  claim (outflow(edges, node).top > 0)
    == any edge in edges { edge.from == node and edge.has_flow() }

  if not edges.is_empty() { signs_of_totals(edges[..edges.size - 1], node) }
}

pub proof fn ends_have_throughput(network: Network, at: Int) {
  require network.is_well_formed(), network.is_balanced()
  require 0 <= at < network.edges.size, network.edges[at].has_flow()
  claim network.throughput(network.edges[at].from).top > 0
  claim network.throughput(network.edges[at].to).top > 0

  signs_of_totals(network.edges, network.edges[at].from)
  signs_of_totals(network.edges, network.edges[at].to)
  prove not network.is_unbalanced_at(network.edges[at].from)
}
