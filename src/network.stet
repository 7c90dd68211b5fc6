// The measurements that a caller supplies.

part proofs/balances, proofs/even_mixing, proofs/flows

import ./fraction { Fraction }
import ./ratio { Ratio }

// A measured flow. Several edges may join the same two nodes, and an edge may return to the node
// that it left. An edge is known by its index in the network's list.
pub data Edge { from: Text, to: Text, amount: Fraction }

pub fn Edge.new(from: Str, to: Str, amount: Int) -> Edge {
  claim result.from == from and result.to == to and result.amount.value() == ratio.of(amount)

  Edge { from, to, amount: Fraction.from_int(amount) }
}

pub spec fn Edge.has_flow(self) -> Bool { @amount.value().top != 0 }

// Flow begins at sources, and ends at destinations and losses. Any other name on an edge is a
// junction, which mixes what it receives and passes all of it on.
pub data Network {
  sources: List<Text>,
  destinations: List<Text>,
  losses: List<Text> = [],
  edges: List<Edge>,
}

pub spec fn Network.has_node(self, name: Text) -> Bool {
  not @is_junction(name) or is_named(@edges, name)
}

pub spec fn is_named(edges: [Edge], name: Text) -> Bool {
  any edge in edges { edge.from == name or edge.to == name }
}

pub spec fn Network.is_junction(self, name: Text) -> Bool {
  not @sources.has(name) and not @destinations.has(name) and not @losses.has(name)
}

pub spec fn Network.is_end(self, node: Text) -> Bool {
  @destinations.has(node) or @losses.has(node)
}

// The total of the edges that end at a node.
pub spec fn inflow(edges: [Edge], node: Text) -> Ratio {
  last = edges.last() else return ratio.of(0)
  before = inflow(edges[..edges.size - 1], node)
  if last.to == node { before.plus(last.amount.value()) } else { before }
}

// The total of the edges that begin at a node.
pub spec fn outflow(edges: [Edge], node: Text) -> Ratio {
  last = edges.last() else return ratio.of(0)
  before = outflow(edges[..edges.size - 1], node)
  if last.from == node { before.plus(last.amount.value()) } else { before }
}

// What a source sends, or what any other node receives.
pub spec fn Network.throughput(self, node: Text) -> Ratio {
  if @sources.has(node) { outflow(@edges, node) } else { inflow(@edges, node) }
}

// The indexes of the edges that bring a node something.
pub spec fn inlets(edges: [Edge], node: Text) -> [Int] {
  claim every at in result {
    0 <= at < edges.size and edges[at].to == node and edges[at].has_flow()
  }

  claim every at, edge in edges {
    if edge.to == node and edge.has_flow() { result.has(at) }
  }

  last = edges.last() else return []
  before = inlets(edges[..edges.size - 1], node)
  if last.to == node and last.has_flow() { before + [edges.size - 1] } else { before }
}

// Whether flow gets from one node to another, along edges that aren't idle. A node reaches itself.
pub spec fn Network.reaches(self, from: Text, to: Text) -> Bool {
  opaque

  any hops: Hops { @reaches_within(from, to, hops.count) }
}

spec data Hops { count: Int }

spec fn Network.reaches_within(self, from: Text, to: Text, hops: Int) -> Bool {
  decreases hops

  if from == to { return true }
  hops > 0 and any edge in @edges {
    edge.to == to and edge.has_flow() and @reaches_within(from, edge.from, hops - 1)
  }
}

// Whether a node has any flow that came from a source.
pub spec fn Network.is_fed(self, node: Text) -> Bool {
  @throughput(node).top > 0 and any source in @sources { @reaches(source, node) }
}

pub spec fn Network.is_unbalanced_at(self, node: Text) -> Bool {
  @is_junction(node) and inflow(@edges, node) != outflow(@edges, node)
}

pub spec fn Network.is_balanced(self) -> Bool {
  every node: Text { not @is_unbalanced_at(node) }
}

// No name has two roles, no amount is negative, and nothing enters a source or leaves a
// destination or a loss.
pub spec fn Network.is_well_formed(self) -> Bool {
  (every name in @sources { not @destinations.has(name) and not @losses.has(name) })
    and (every name in @destinations { not @losses.has(name) })
    and every edge in @edges {
      edge.amount.value().top == 0
        or (edge.amount.value().top > 0
          and not @sources.has(edge.to)
          and not @destinations.has(edge.from)
          and not @losses.has(edge.from))
    }
}

// How much of something the edges bring to a node, if a unit of each node's flow holds `level` of
// it.
pub spec fn brought(edges: [Edge], node: Text, level: fn(Text) -> Ratio) -> Ratio {
  ratio.subtotal(edges, edge => edge.to, edge => edge.amount.value().times(level(edge.from)), node)
}

// The rule of even mixing. All of something that's added at a node or brought to it is spread
// evenly over its throughput, and there's none of it where no source's flow goes.
pub spec fn Network.mixes_evenly(self, added: fn(Text) -> Ratio, level: fn(Text) -> Ratio) -> Bool {
  every node: Text {
    level(node).times(@throughput(node)) == brought(@edges, node, level).plus(added(node))
      and (@is_fed(node) or level(node).top == 0)
  }
}

// How much of something a node keeps, if a unit of its flow holds `level` of it.
pub spec fn Network.receipt(self, node: Text, level: Ratio) -> Ratio {
  if @is_end(node) { level.times(@throughput(node)) } else { ratio.of(0) }
}

// How much of a source's own flow enters the network at a node.
pub spec fn Network.supply(self, source: Text, node: Text) -> Ratio {
  if node == source and @sources.has(source) { @throughput(source) } else { ratio.of(0) }
}

// A level for each node, for a claim that says that some levels exist.
pub spec data Levels { nodes: List<Text>, values: List<Ratio> }

pub spec fn Levels.at(self, node: Text) -> Ratio {
  if @nodes.find(node) is some(at) { @values.get(at) else ratio.of(0) } else { ratio.of(0) }
}
