// The rule of proportional mixing.

part proofs/mixtures

import ./combination { Combination, Term, has_part, has_positive_parts }
import ./equations
import ./fraction { Fraction }
import ./layout { Layout }
import ./network

// Some quantity of an origin that enters the flow at a node.
pub data Injection { node: Int, origin: Int, quantity: Fraction }

// Returns how much of each origin there is in one unit of each node's flow. A node that no source
// feeds gets none of any, and mustn't have an injection.
pub fn concentrations(layout: Layout, injections: [Injection]) -> List<Combination> {
  require every injection in injections { layout.nodes[injection.node].is_fed }

  equations.solve(mixtures(layout, injections), layout.groups)
}

// Each node's equation.
fn mixtures(layout: Layout, injections: [Injection]) -> List<Combination> {
  claim result.size == layout.nodes.size
  claim every node, equation in result { mentions_suppliers(equation, layout, node) }

  prove every node in layout.nodes { node.throughput.value().top >= 0 } by {
    network.passes_on(layout.network, node.name)
  }

  var inputs = List.filled_by(layout.nodes.size, node => inflows(layout, node))
  for injection in injections {
    invariant inputs.size == layout.nodes.size
    invariant every node, parts in inputs { has_suppliers(parts, layout, node) }

    inputs[injection.node].push((:origin(injection.origin), injection.quantity))
  }

  List.filled_by(inputs.size, node => mixture(inputs[node], layout.nodes[node].throughput))
}

fn inflows(layout: Layout, number: Int) -> List<(Term, Fraction)> {
  proved require 0 <= number < layout.nodes.size
  claim has_suppliers(result, layout, number)

  // Unfed circulation would satisfy its equations with any blend at all, so it gets none.
  node = layout.nodes[number]
  if not node.is_fed { return [] }
  node.inlets.map(inlet => (Term.node(layout.links[inlet].from), layout.links[inlet].amount))
}

// All that enters a node is spread evenly over its throughput.
fn mixture(inputs: [(Term, Fraction)], throughput: Fraction) -> Combination {
  proved require throughput.value().top >= 0
  claim every term: Term {
    if has_positive_parts(inputs, term) {
      result.weight(term).sign() == Int(has_part(inputs, term))
    }
  }

  parts = inputs.map(((term, amount)) => {
    (term, amount.div(throughput) else panic("a node that's fed has some throughput"))
  })

  prove every at, part in parts {
    part.0 == inputs[at].0 and part.1.value().top.sign() == inputs[at].1.value().top.sign()
  }

  Combination.of(parts)
}
