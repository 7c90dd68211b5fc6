// The rule of proportional mixing.

part proofs/ceiling, proofs/mixtures

import ./combination { Combination, Term, has_part, has_positive_parts, Valuation, total_of }
import ./equations
import ./fraction { Fraction }
import ./layout { Layout }
import ./network
import ./ratio { Ratio }

// Some quantity of an origin that enters the flow at a node.
pub data Injection { node: Int, origin: Int, quantity: Fraction }

// How much of an origin is injected at the node of this name.
pub spec fn added_at(layout: Layout, injections: [Injection], origin: Int, name: Text) -> Ratio {
  if layout.numbers.get(name) is some(node) {
    injected(injections, node, origin)
  } else {
    ratio.of(0)
  }
}

pub spec fn injected(injections: [Injection], node: Int, origin: Int) -> Ratio {
  ratio.sum(injections, injection => {
    if injection.node == node and injection.origin == origin {
      injection.quantity.value()
    } else {
      ratio.of(0)
    }
  })
}

// How much of an origin there is in one unit of the flow at the node of this name.
pub spec fn level_at(layout: Layout, values: [Combination], origin: Int, name: Text) -> Ratio {
  if layout.numbers.get(name) is some(node) and values.get(node) is some(value) {
    value.part(origin)
  } else {
    ratio.of(0)
  }
}

// Returns each node's level: how much of each origin there is in one unit of its flow. A node that
// no source feeds gets none of any, and mustn't have an injection.
pub fn levels(layout: Layout, injections: [Injection]) -> List<Combination> {
  proved require are_at_fed_nodes(injections, layout)
  claim result.size == layout.nodes.size
  claim every origin: Int {
    layout.network.mixes_evenly(
      name => added_at(layout, injections, origin, name),
      name => level_at(layout, result, origin, name),
    )
  }

  system = mixtures(layout, injections)
  proof has_ceiling(layout, injections, system)
  values = equations.solve(system, layout.groups, proof_only(ceiling_of(layout, system)))
  prove every origin: Int {
    layout.network.mixes_evenly(
      name => added_at(layout, injections, origin, name),
      name => level_at(layout, values, origin, name),
    )
  } by {
    solution_mixes_evenly(layout, injections, system, values, origin)
  }

  values
}

pub spec fn are_at_fed_nodes(injections: [Injection], layout: Layout) -> Bool {
  every injection in injections {
    layout.nodes.get(injection.node) is some(node) and node.is_fed
  }
}

// Each node's equation.
fn mixtures(layout: Layout, injections: [Injection]) -> List<Combination> {
  proved require are_at_fed_nodes(injections, layout)
  claim are_equations(result, layout, injections)

  var inputs = List.filled_by(layout.nodes.size, node => inflows(layout, node))
  for at, injection in injections {
    invariant inputs.size == layout.nodes.size
    invariant every node, parts in inputs { are_inputs(parts, layout, injections[..at], node) }

    spec before = inputs
    inject(edit inputs, injection)
    prove every node, parts in inputs { are_inputs(parts, layout, injections[..at + 1], node) } by {
      injection_is_input(before[node], parts, layout, injections[..at + 1], node)
    }
  }

  List.filled_by(inputs.size, node => mixture(inputs[node], layout.nodes[node].throughput))
}

fn inject(edit inputs: [List<(Term, Fraction)>], injection: Injection) {
  proved require 0 <= injection.node < inputs.size

  inputs[injection.node].push((:origin(injection.origin), injection.quantity))
}

fn inflows(layout: Layout, number: Int) -> List<(Term, Fraction)> {
  proved require 0 <= number < layout.nodes.size
  claim are_inputs(result, layout, [], number)

  // Unfed circulation would satisfy its equations with any blend at all, so it gets none.
  node = layout.nodes[number]
  if not node.is_fed { return [] }
  parts =
    node.inlets.map(inlet => (Term.node(layout.links[inlet].from), layout.links[inlet].amount))
  prove every at, link in layout.links {
    if link.to == number and link.has_flow() { node.inlets.has(at) }
  }

  prove every inlet in node.inlets {
    layout.links[inlet].to == number and layout.links[inlet].amount.value().top > 0
  }

  prove every at, part in parts {
    part.0 == :node(layout.links[node.inlets[at]].from) and part.1.value().top > 0
  }

  prove has_suppliers(parts, layout, number)
  prove every x: Valuation { total_of(parts, x) == arriving(layout, number, x) } by {
    ratio.sums_match(
      parts,
      part => part.1.value().times(ratio.of(x.at(part.0))),
      node.inlets,
      inlet => carried(layout, inlet, x),
    )
  }

  parts
}

// All that enters a node is spread evenly over its throughput.
fn mixture(inputs: [(Term, Fraction)], throughput: Fraction) -> Combination {
  proved require inputs.is_empty() or throughput.value().top > 0
  claim every x: Valuation {
    Ratio(result.weighed(x), result.divisor.value()).times(throughput.value())
      == total_of(inputs, x)
  }

  claim if inputs.is_empty() {
    every term: Term { result.weight(term) == 0 }
  }

  claim every term: Term {
    if has_positive_parts(inputs, term) {
      result.weight(term).sign() == Int(has_part(inputs, term))
    }
  }

  parts = inputs.map(((term, amount)) => { (term, amount.div(throughput) else never) })

  prove every at, part in parts {
    part.0 == inputs[at].0 and part.1.value().top.sign() == inputs[at].1.value().top.sign()
  }

  prove every x: Valuation {
    total_of(parts, x).times(throughput.value()) == total_of(inputs, x)
  } by {
    parts_scale(parts, inputs, throughput.value(), x)
  }

  Combination.of(parts)
}
