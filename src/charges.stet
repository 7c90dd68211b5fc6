// Carries a quantity, such as a cost or emissions, downstream with the flow.

import ./allocation { Allocation }
import ./fraction { Fraction }
import ./layout { Layout }
import ./mixing { Injection }

// A node by its name, or an edge by its index in the network's list.
pub type Place = node(Text) | edge(Int)

// A quantity that's added to the flow at a place, in all or for each unit that passes. Flow that
// passes twice, round a loop, counts twice. A negative quantity is a credit.
pub type Charge = total(Place, Fraction) | per_unit(Place, Fraction)

// A charge that nobody could receive is refused, since it would vanish from the accounts.
pub type ChargeRefusal = unknown_place(Place) | no_flow(Place) | untraceable(Place)

Place is Shown {
  fn text(self) -> Text {
    match self {
      :node(name) => "node {name}"
      :edge(index) => "edge {index}"
    }
  }
}

ChargeRefusal is Shown {
  fn text(self) -> Text {
    match self {
      :unknown_place(place) => "the network has no {place}"
      :no_flow(place) => "{place} has no flow to carry a charge"
      :untraceable(place) => "{place} is in circulation that never reaches a destination or a loss"
    }
  }
}

pub fn carry(layout: Layout, charges: [Charge]) -> Allocation fails ChargeRefusal {
  injections = charges.filter_map(charge => injection_for(layout, charge))
  total = fraction.sum(injections.map(injection => injection.quantity))
  allocation.by_origin(layout, mixing.concentrations(layout, injections), [total])[0]
}

// Returns none for a charge that comes to nothing.
fn injection_for(layout: Layout, charge: Charge) -> Injection? fails ChargeRefusal {
  :total(place, figure) | :per_unit(place, figure) = charge
  (node, flow) = locate(layout, place) else fail :unknown_place(place)
  quantity = if charge is :per_unit(_, _) { figure.mul(flow) } else { figure }
  if quantity.is_zero() { return none }
  if flow.is_zero() { fail :no_flow(place) }
  if not layout.nodes[node].is_fed { fail :untraceable(place) }
  Injection { node, origin: 0, quantity }
}

// Returns the node where a charge at this place is mixed in, and the flow through the place.
fn locate(layout: Layout, place: Place) -> (Int, Fraction)? {
  match place {
    :node(name) => {
      node = try layout.numbers.get(name)
      (node, layout.nodes[node].throughput)
    }
    :edge(index) => {
      link = try layout.links.get(index)
      (link.to, link.amount)
    }
  }
}
