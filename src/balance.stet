// Finds the junctions that don't pass on exactly what they receive.

import ./fraction { Fraction }
import ./network { Edge, Network, inflow, outflow }
import ./ratio

// `discrepancy` is inflow minus outflow, so it's positive where flow has gone missing.
pub data Imbalance { node: Text, inflow: Fraction, outflow: Fraction, discrepancy: Fraction }

Imbalance is Shown {
  fn text(self) -> Text {
    "{@node} receives {@inflow} and sends {@outflow}, a discrepancy of {@discrepancy}"
  }
}

pub spec fn Imbalance.is_true_of(self, network: Network) -> Bool {
  network.is_unbalanced_at(@node)
    and @inflow.value() == inflow(network.edges, @node)
    and @outflow.value() == outflow(network.edges, @node)
    and @discrepancy.value() == @inflow.value().minus(@outflow.value())
}

// Lists the unbalanced junctions, in the order that the edges first name them.
pub fn imbalances(network: Network) -> List<Imbalance> {
  claim every imbalance in result { imbalance.is_true_of(network) }
  claim every node: Text {
    if network.is_unbalanced_at(node) { result.any(imbalance => imbalance.node == node) }
  }

  terminals = Set.of(network.sources + network.destinations + network.losses)
  totals = totals_by_node(network.edges)
  var found = List<Imbalance>()
  for node, total in totals {
    invariant every done: Text {
      if network.is_unbalanced_at(done) and not _rest.has(done) {
        found.any(imbalance => imbalance.node == done)
      }
    }

    if not terminals.has(node) and total.received.compare(total.sent) != 0 {
      discrepancy = total.received.sub(total.sent)
      found.push(Imbalance { node, inflow: total.received, outflow: total.sent, discrepancy })
    }
  }

  found
}

data Totals { received: Fraction = Fraction.zero(), sent: Fraction = Fraction.zero() }

spec fn are_totals(totals: Map<Text, Totals>, edges: [Edge], node: Text) -> Bool {
  if totals.get(node) is some(found) {
    found.received.value() == inflow(edges, node) and found.sent.value() == outflow(edges, node)
  } else {
    inflow(edges, node) == ratio.of(0) and outflow(edges, node) == ratio.of(0)
  }
}

fn totals_by_node(edges: [Edge]) -> Map<Text, Totals> {
  claim every node: Text { are_totals(result, edges, node) }

  var totals = Map<Text, Totals>()
  for at, edge in edges {
    invariant every node: Text { are_totals(totals, edges[..at], node) }

    totals.get_or_insert(edge.from, Totals {}).sent.increase(edge.amount)
    totals.get_or_insert(edge.to, Totals {}).received.increase(edge.amount)
  }

  totals
}
