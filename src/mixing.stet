// The rule of proportional mixing.

import ./combination { Combination, Term }
import ./equations
import ./fraction { Fraction }
import ./layout { Layout, Node }

// Some quantity of an origin that enters the flow at a node.
pub data Injection { node: Int, origin: Int, quantity: Fraction }

// Returns how much of each origin there is in one unit of each node's flow. A node that no source
// feeds gets none of any, and mustn't have an injection.
pub fn concentrations(layout: Layout, injections: [Injection]) -> List<Combination> {
  require every injection in injections { layout.nodes[injection.node].is_fed }

  var inputs = layout.nodes.map(node => inflows(layout, node))
  for injection in injections {
    inputs[injection.node].push((:origin(injection.origin), injection.quantity))
  }

  mixtures =
    List.filled_by(inputs.size, node => mixture(inputs[node], layout.nodes[node].throughput))
  equations.solve(mixtures, layout.groups.members)
}

fn inflows(layout: Layout, node: Node) -> List<(Term, Fraction)> {
  // Unfed circulation would satisfy its equations with any blend at all, so it gets none.
  if not node.is_fed { return [] }
  node.inlets.map(inlet => (Term.node(layout.links[inlet].from), layout.links[inlet].amount))
}

// All that enters a node is spread evenly over its throughput.
fn mixture(inputs: [(Term, Fraction)], throughput: Fraction) -> Combination {
  Combination.of(inputs.map(((term, amount)) => {
    (term, amount.div(throughput) else panic("a node that's fed has some throughput"))
  }))
}
