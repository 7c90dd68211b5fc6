// Why every loop that's fed takes something in, in the form that the solver asks for.
//
// Each node's ceiling is some way below a common height, and that drop is far larger for a node of
// lower rank. A fed node's equation averages its suppliers, one of which has a lower rank. So that
// one's drop alone brings the average under the node's own ceiling.

part of mixing

spec fn above_all(numbers: [Int]) -> Int {
  claim result >= 2 and every number in numbers { number < result }

  last = numbers.last() else return 2
  max(above_all(numbers[..numbers.size - 1]), last + 1)
}

// Each rank has `base` times the drop of the next.
spec fn drop_at(base: Int, rank: Int, limit: Int) -> Int {
  require base >= 2
  decreases limit - rank
  claim result >= 1

  if rank >= limit { 1 } else { base * drop_at(base, rank + 1, limit) }
}

proof fn drops_shrink(base: Int, earlier: Int, later: Int, limit: Int) {
  require base >= 2, earlier < later <= limit
  decreases later - earlier
  claim drop_at(base, earlier, limit) >= base * drop_at(base, later, limit)

  if earlier + 1 < later { drops_shrink(base, earlier + 1, later, limit) }
}

spec fn base_of(system: [Combination]) -> Int {
  above_all(system.map(equation => equation.divisor.value()))
}

spec fn drop_of(layout: Layout, system: [Combination], rank: Int) -> Int {
  drop_at(base_of(system), rank, above_all(layout.ranks.map(other => other else 0)))
}

spec fn height_of(layout: Layout, system: [Combination]) -> Int { drop_of(layout, system, -1) }

spec fn ceiling_of(layout: Layout, system: [Combination]) -> Valuation {
  nodes = layout.ranks.map(rank => height_of(layout, system) - drop_of(layout, system, rank else 0))
  Valuation { nodes, origin: 0, scale: 0 }
}

spec fn ones(layout: Layout) -> Valuation {
  Valuation { nodes: layout.ranks.map(_ => 1), origin: 0, scale: 0 }
}

proof fn has_ceiling(layout: Layout, injections: [Injection], system: [Combination]) {
  require are_equations(system, layout, injections)
  claim equations.are_under(system, ceiling_of(layout, system))

  spec ceiling = ceiling_of(layout, system)
  prove every node, level in ceiling.nodes { 0 < level <= height_of(layout, system) } by {
    prove layout.nodes[node].is_fed == (layout.ranks[node] is not none)
    drops_shrink(
      base_of(system),
      -1,
      layout.ranks[node] else 0,
      above_all(layout.ranks.map(other => other else 0)),
    )
  }

  prove every node, equation in system { equation.is_under(node, ceiling) } by {
    spec receiver = layout.nodes[node]
    if receiver.is_fed and receiver.role != :source {
      takes_an_average(layout, injections, system, node)
      prove every link in layout.links {
        if link.to == node
            and link.has_flow()
            and layout.ranks[link.from] is some(earlier)
            and earlier < (layout.ranks[node] else 0) {
          equation.is_under(node, ceiling)
        }
      } by {
        average_is_under(layout, system, node, link.from)
      }
    } else {
      prove every at, link in layout.links {
        not (link.to == node and link.has_flow() and receiver.is_fed)
      }

      combination.solved_weighs(equation, ceiling)
    }
  }
}

// A node's coefficients on its suppliers add up to one.
proof fn takes_an_average(
  layout: Layout,
  injections: [Injection],
  system: [Combination],
  node: Int,
) {
  require are_equations(system, layout, injections), 0 <= node < system.size
  require layout.nodes[node].is_fed, layout.nodes[node].role != :source
  claim system[node].weighed(ones(layout)) == system[node].divisor.value()

  spec x = ones(layout)
  spec edges = layout.network.edges
  spec receiver = layout.nodes[node]
  spec one = ratio.of(1)
  prove every at, edge in edges {
    carried(layout, at, x) == edge.amount.value().times(one).times(one)
  } by {
    ratio.identities(edge.amount.value())
  }

  network.brought_by_inlets(edges, receiver.name, _ => one, one, inlet => carried(layout, inlet, x))
  network.brought_evenly(edges, receiver.name, _ => one, one)
  ratio.identities(receiver.throughput.value())
  prove entering(layout, injections, node, x) == receiver.throughput.value()
  ratio.times_cancels(
    Ratio(system[node].weighed(x), system[node].divisor.value()),
    one,
    receiver.throughput.value(),
  )
  ratio.equal_by_crossing(system[node].weighed(x), system[node].divisor.value(), 1, 1)
}

proof fn average_is_under(layout: Layout, system: [Combination], node: Int, supplier: Int) {
  require system.size == layout.ranks.size, 0 <= node < system.size, 0 <= supplier < system.size
  require system[node].is_positive(), system[node].mentions(supplier)
  require system[node].weighed(ones(layout)) == system[node].divisor.value()
  require (layout.ranks[supplier] else 0) < (layout.ranks[node] else 0)
  claim system[node].is_under(node, ceiling_of(layout, system))

  spec ceiling = ceiling_of(layout, system)
  spec height = height_of(layout, system)
  spec equation = system[node]
  spec own = drop_of(layout, system, layout.ranks[node] else 0)
  spec larger = drop_of(layout, system, layout.ranks[supplier] else 0)
  drops_shrink(
    base_of(system),
    layout.ranks[supplier] else 0,
    layout.ranks[node] else 0,
    above_all(layout.ranks.map(other => other else 0)),
  )
  prove equation.divisor.value() < base_of(system)
  prove larger > equation.divisor.value() * own
  combination.gap_shows(equation, ceiling, ones(layout), height, supplier)
  prove height * equation.divisor.value() - equation.weighed(ceiling) >= larger
  unfold equation.compared(node, ceiling)
}
