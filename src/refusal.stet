// Decides whether a network can be traced.

import ./balance { Imbalance }
import ./network { Edge, Network }

pub type Refusal = two_roles(Text) | bad_edge(BadEdge) | unbalanced(List<Imbalance>)

pub data BadEdge { index: Int, edge: Edge, fault: EdgeFault }

// A negative amount may mean a reversed flow or a broken meter, and guessing would misplace it.
// Flow into a source or out of a destination or a loss hides how much that node supplied or kept.
pub table EdgeFault | wording: Str {
  negative_amount   | "has a negative amount"
  into_source       | "flows into a source"
  from_destination  | "flows out of a destination"
  from_loss         | "flows out of a loss"
}

Refusal is Shown {
  fn text(self) -> Text {
    match self {
      :two_roles(name) => "{name} is listed as more than one of source, destination and loss"
      :bad_edge(bad) =>
        "edge {bad.index}, from {bad.edge.from} to {bad.edge.to}, {bad.fault.wording}"
      :unbalanced(nodes) => "the network doesn't balance: {nodes.map(node => "{node}").join("; ")}"
    }
  }
}

// Whether this names every unbalanced junction and no other node, with the right amounts.
pub spec fn Refusal.lists_imbalances_of(self, network: Network) -> Bool {
  self is :unbalanced(listed)
    and (every imbalance in listed { imbalance.is_true_of(network) })
    and every node: Text {
      if network.is_unbalanced_at(node) { listed.any(imbalance => imbalance.node == node) }
    }
}

pub fn check(network: Network) fails Refusal {
  claim succeeds == (network.is_well_formed() and network.is_balanced())
  claim if fails refusal {
    network.is_well_formed() == refusal.lists_imbalances_of(network)
  }

  check_form(network)
  found = balance.imbalances(network)
  if not found.is_empty() { fail :unbalanced(found) }
}

pub fn check_form(network: Network) fails Refusal {
  claim succeeds == network.is_well_formed()
  claim if fails refusal { refusal is not :unbalanced(_) }

  sources = Set.of(network.sources)
  destinations = Set.of(network.destinations)
  losses = Set.of(network.losses)
  for name in network.sources {
    if destinations.has(name) or losses.has(name) { fail :two_roles(name) }
  }

  for name in network.destinations {
    if losses.has(name) { fail :two_roles(name) }
  }

  for index, edge in network.edges {
    // A link that was idle is harmless, whichever way it points.
    if edge.amount.is_zero() { continue }
    fault: EdgeFault = if edge.amount.sign() < 0 {
      :negative_amount
    } else if sources.has(edge.to) {
      :into_source
    } else if destinations.has(edge.from) {
      :from_destination
    } else if losses.has(edge.from) {
      :from_loss
    } else {
      continue
    }

    fail :bad_edge(BadEdge { index, edge, fault })
  }
}
