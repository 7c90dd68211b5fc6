// Why solving the nodes' equations gives an even mix.

part of mixing

spec fn supplies(layout: Layout, sender: Int, node: Int) -> Bool {
  layout.nodes.get(node) is some(receiver)
    and receiver.is_fed
    and any link in layout.links { link.from == sender and link.to == node and link.has_flow() }
}

spec fn has_suppliers(parts: [(Term, Fraction)], layout: Layout, node: Int) -> Bool {
  every sender: Int {
    has_positive_parts(parts, :node(sender))
      and has_part(parts, :node(sender)) == supplies(layout, sender, node)
  }
}

spec fn mentions_suppliers(equation: Combination, layout: Layout, node: Int) -> Bool {
  every sender: Int {
    equation.weight(:node(sender)).sign() == Int(supplies(layout, sender, node))
  }
}
