// Steps in the proof that a Layout is true to its network.

part of layout

proof fn has_no_flow_yet(edges: [Edge], node: Text) {
  require every edge in edges { edge.from != node and edge.to != node }
  claim inflow(edges, node) == ratio.of(0) and outflow(edges, node) == ratio.of(0)
  claim inlets(edges, node) == []
}
