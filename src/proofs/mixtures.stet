// Why solving the nodes' equations gives an even mix.

part of mixing

spec fn supplies(layout: Layout, sender: Int, node: Int) -> Bool {
  layout.nodes.get(node) is some(receiver)
    and receiver.is_fed
    and any link in layout.links { link.from == sender and link.to == node and link.has_flow() }
}

spec fn has_suppliers(parts: [(Term, Fraction)], layout: Layout, node: Int) -> Bool {
  every sender: Int {
    has_positive_parts(parts, :node(sender))
      and has_part(parts, :node(sender)) == supplies(layout, sender, node)
  }
}

spec fn mentions_suppliers(equation: Combination, layout: Layout, node: Int) -> Bool {
  every sender: Int {
    equation.weight(:node(sender)).sign() == Int(supplies(layout, sender, node))
  }
}

spec fn carried(layout: Layout, inlet: Int, x: Valuation) -> Ratio {
  link = layout.links.get(inlet) else return ratio.of(0)
  link.amount.value().times(ratio.of(x.node(link.from)))
}

spec fn arriving(layout: Layout, number: Int, x: Valuation) -> Ratio {
  node = layout.nodes.get(number) else return ratio.of(0)
  if node.is_fed { ratio.sum(node.inlets, inlet => carried(layout, inlet, x)) } else { ratio.of(0) }
}

spec fn entering(layout: Layout, injections: [Injection], node: Int, x: Valuation) -> Ratio {
  arriving(layout, node, x).plus(injected(injections, node, x.origin).times(ratio.of(x.scale)))
}

spec fn are_inputs(
  parts: [(Term, Fraction)],
  layout: Layout,
  injections: [Injection],
  node: Int,
) -> Bool {
  0 <= node < layout.nodes.size
    and (layout.nodes[node].is_fed or parts.is_empty())
    and has_suppliers(parts, layout, node)
    and every x: Valuation { total_of(parts, x) == entering(layout, injections, node, x) }
}

spec fn are_equations(system: [Combination], layout: Layout, injections: [Injection]) -> Bool {
  system.size == layout.nodes.size and every node, equation in system {
    mentions_suppliers(equation, layout, node)
      and (layout.nodes[node].is_fed or every term: Term { equation.weight(term) == 0 })
      and every x: Valuation {
        Ratio(equation.weighed(x), equation.divisor.value())
            .times(layout.nodes[node].throughput.value())
          == entering(layout, injections, node, x)
      }
  }
}

proof fn injection_is_input(
  before: [(Term, Fraction)],
  after: [(Term, Fraction)],
  layout: Layout,
  injections: [Injection],
  node: Int,
) {
  require injections.size > 0, are_at_fed_nodes(injections, layout)
  require are_inputs(before, layout, injections[..injections.size - 1], node)
  require injections.last() is some(last)
    and identical(
      after,
      if last.node == node { before + [(Term.origin(last.origin), last.quantity)] } else { before },
    )
  claim are_inputs(after, layout, injections, node)

  spec last = injections[injections.size - 1]
  prove every x: Valuation { total_of(after, x) == entering(layout, injections, node, x) } by {
    spec so_far = injected(injections[..injections.size - 1], node, x.origin)
    spec scale = ratio.of(x.scale)
    ratio.distributes(scale, so_far, last.quantity.value())
    ratio.plus_regroups(
      arriving(layout, node, x),
      so_far.times(scale),
      last.quantity.value().times(scale),
    )
  }
}

proof fn parts_scale(
  parts: [(Term, Fraction)],
  inputs: [(Term, Fraction)],
  factor: Ratio,
  x: Valuation,
) {
  require parts.size == inputs.size
  require every at, part in parts {
    part.0 == inputs[at].0 and part.1.value().times(factor) == inputs[at].1.value()
  }

  claim total_of(parts, x).times(factor) == total_of(inputs, x)

  if not parts.is_empty() {
    spec at = parts.size - 1
    spec level = ratio.of(x.at(parts[at].0))
    parts_scale(parts[..at], inputs[..at], factor, x)
    ratio.distributes(factor, total_of(parts[..at], x), parts[at].1.value().times(level))
    ratio.factors_swap(parts[at].1.value(), level, factor)
  }
}

proof fn solution_mixes_evenly(
  layout: Layout,
  injections: [Injection],
  system: [Combination],
  values: [Combination],
  origin: Int,
) {
  require are_equations(system, layout, injections), are_at_fed_nodes(injections, layout)
  require Int.min_value() <= origin <= Int.max_value()
  require values.size == system.size, every value in values { value.is_solved() }
  require every x: Valuation {
    if equations.are_true(values, x) { equations.are_true(system, x) }
  }

  claim layout.network.mixes_evenly(
    name => added_at(layout, injections, origin, name),
    name => level_at(layout, values, origin, name),
  )

  spec x = combination.valuation_of(values, origin)
  prove every node, value in values {
    value.compared(node, x) == 0
      and ratio.of(x.node(node)) == value.part(origin).times(ratio.of(x.scale))
  } by {
    combination.valuation_fits(values, origin, node)
  }

  prove equations.are_true(system, x)
  prove every name: Text {
    if layout.network.is_fed(name) { is_even_at(layout, injections, values, origin, name) }
  } by {
    fed_node_is_even(layout, injections, system, values, x, name)
  }

  prove every name: Text {
    if not layout.network.is_fed(name) { level_at(layout, values, origin, name).top == 0 }
  } by {
    if layout.numbers.get(name) is some(node) {
      combination.solved_weighs(system[node], x)
      combination.true_means_equal(system[node], node, x)
    }
  }

  prove every name: Text {
    if not layout.network.is_fed(name) { is_even_at(layout, injections, values, origin, name) }
  } by {
    network.nothing_is_brought(
      layout.network,
      name,
      other => level_at(layout, values, origin, other),
    )
    if layout.numbers.get(name) is some(node) { nothing_is_injected(injections, node, origin) }
  }
}

spec fn is_even_at(
  layout: Layout,
  injections: [Injection],
  values: [Combination],
  origin: Int,
  name: Text,
) -> Bool {
  level_at(layout, values, origin, name).times(layout.network.throughput(name))
    == network
      .brought(layout.network.edges, name, other => level_at(layout, values, origin, other))
      .plus(added_at(layout, injections, origin, name))
}

pub proof fn nothing_is_injected(injections: [Injection], node: Int, origin: Int) {
  require every injection in injections { injection.node != node or injection.origin != origin }
  claim injected(injections, node, origin).top == 0
}

proof fn fed_node_is_even(
  layout: Layout,
  injections: [Injection],
  system: [Combination],
  values: [Combination],
  x: Valuation,
  name: Text,
) {
  require are_equations(system, layout, injections),
    equations.are_true(system, x),
    layout.network.is_fed(name)
  require values.size == system.size, x.scale > 0
  require every node, value in values {
    ratio.of(x.node(node)) == value.part(x.origin).times(ratio.of(x.scale))
  }

  claim is_even_at(layout, injections, values, x.origin, name)

  spec edges = layout.network.edges
  spec scale = ratio.of(x.scale)
  network.signs_of_totals(edges, name)
  prove layout.network.has_node(name)
  if layout.numbers.get(name) is some(node) {
    prove every at, edge in edges {
      carried(layout, at, x)
        == edge.amount.value().times(level_at(layout, values, x.origin, edge.from)).times(scale)
    } by {
      ratio.times_regroups(
        edge.amount.value(),
        level_at(layout, values, x.origin, edge.from),
        scale,
      )
    }

    network.brought_by_inlets(
      edges,
      name,
      other => level_at(layout, values, x.origin, other),
      scale,
      inlet => carried(layout, inlet, x),
    )

    spec level = values[node].part(x.origin)
    spec throughput = layout.network.throughput(name)
    spec brought = network.brought(edges, name, other => level_at(layout, values, x.origin, other))
    spec added = injected(injections, node, x.origin)
    combination.true_means_equal(system[node], node, x)
    prove level.times(scale).times(throughput) == brought.times(scale).plus(added.times(scale))
    ratio.factors_swap(level, scale, throughput)
    ratio.distributes(scale, brought, added)
    ratio.times_cancels(level.times(throughput), brought.plus(added), scale)
  }
}
