// Traces known flows back to their sources by proportional mixing.

pub module

import ./src/balance
import ./src/fraction
import ./src/layout { Layout }
import ./src/network
import ./src/ratio
import ./src/refusal

pub type Fraction = fraction.Fraction
pub type Edge = network.Edge
pub type Network = network.Network

pub type Refusal = refusal.Refusal
pub type BadEdge = refusal.BadEdge
pub type EdgeFault = refusal.EdgeFault
pub type Imbalance = balance.Imbalance

pub type Circulation = layout.Circulation

// What a Fraction is worth, for use in claims.
pub type Ratio = ratio.Ratio

pub type Trace {
  layout: Layout,
  // The circulation that no source feeds, in the order of each one's first edge. None of it
  // reaches a destination or a loss, so it doesn't affect the rest of the answer.
  pub readonly untraceable: List<Circulation>,
}

// Traces every flow in the network back to its sources.
pub fn Trace.of(network: Network) -> Trace fails Refusal {
  claim succeeds == (network.is_well_formed() and network.is_balanced())
  claim if fails refused {
    network.is_well_formed() == refused.lists_imbalances_of(network)
  }

  refusal.check(network)
  layout = Layout.of(network)
  Trace { untraceable: layout.circulations(), layout }
}
