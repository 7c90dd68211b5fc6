// Carries a quantity, such as a cost or emissions, downstream with the flow.

part proofs/carrying

import ./allocation { Allocation }
import ./combination { Combination }
import ./fraction { Fraction }
import ./layout { Layout, Site }
import ./mixing { Injection, level_at }
import ./network { Levels, Network }
import ./ratio { Ratio }

// A node by its name, or an edge by its index in the network's list.
pub type Place = node(Text) | edge(Int)

// A quantity that's added to the flow at a place, in all or for each unit that passes. Flow that
// passes twice, round a loop, counts twice. A negative quantity is a credit.
pub type Charge = total(Place, Fraction) | per_unit(Place, Fraction)

// A charge that nobody could receive is refused, since it would vanish from the accounts.
pub type ChargeRefusal = unknown_place(Place) | no_flow(Place) | untraceable(Place)

Place is Shown {
  fn text(self) -> Text {
    match self {
      :node(name) => "node {name}"
      :edge(index) => "edge {index}"
    }
  }
}

ChargeRefusal is Shown {
  fn text(self) -> Text {
    match self {
      :unknown_place(place) => "the network has no {place}"
      :no_flow(place) => "{place} has no flow to carry a charge"
      :untraceable(place) => "{place} is in circulation that never reaches a destination or a loss"
    }
  }
}

pub spec fn Place.is_in(self, network: Network) -> Bool {
  match self {
    :node(name) => network.has_node(name)
    :edge(index) => 0 <= index < network.edges.size
  }
}

// The node where a charge at this place is mixed in.
pub spec fn Place.entry(self, network: Network) -> Text {
  match self {
    :node(name) => name
    :edge(index) => if network.edges.get(index) is some(edge) { edge.to } else { "" }
  }
}

pub spec fn Place.flow(self, network: Network) -> Ratio {
  match self {
    :node(name) => network.throughput(name)
    :edge(index) => if network.edges.get(index) is some(edge) {
      edge.amount.value()
    } else {
      ratio.of(0)
    }
  }
}

pub spec fn Charge.place(self) -> Place {
  :total(place, _) | :per_unit(place, _) = self
  place
}

// What the charge comes to.
pub spec fn Charge.quantity(self, network: Network) -> Ratio {
  match self {
    :total(_, quantity) => quantity.value()
    :per_unit(place, rate) => rate.value().times(place.flow(network))
  }
}

// Its place exists, and either it comes to nothing or a source's flow is there to carry it.
pub spec fn Charge.can_be_carried(self, network: Network) -> Bool {
  @place().is_in(network)
    and (@quantity(network).top == 0
      or (@place().flow(network).top != 0 and network.is_fed(@place().entry(network))))
}

// How much the charges add at a node.
pub spec fn charged_at(charges: [Charge], network: Network, node: Text) -> Ratio {
  ratio.subtotal(
    charges,
    charge => charge.place().entry(network),
    charge => charge.quantity(network),
    node,
  )
}

// Whether this is where the charges end up when they're mixed evenly with the flow.
pub spec fn is_even_mix(carried: Allocation, charges: [Charge], network: Network) -> Bool {
  opaque

  any levels: Levels {
    network.mixes_evenly(node => charged_at(charges, network, node), node => levels.at(node))
      and carried.follows(network, node => levels.at(node))
  }
}

// Whether everyone who received something is downstream of a charge that came to something.
pub spec fn is_only_downstream(carried: Allocation, charges: [Charge], network: Network) -> Bool {
  every name: Text {
    carried.amount(name).top == 0 or any charge in charges {
      charge.quantity(network).top != 0 and network.reaches(charge.place().entry(network), name)
    }
  }
}

pub fn carry(layout: Layout, charges: [Charge]) -> Allocation fails ChargeRefusal {
  claim succeeds == every charge in charges { charge.can_be_carried(layout.network) }
  claim if succeeds {
    result.total.value() == ratio.sum(charges, charge => charge.quantity(layout.network))
  }

  claim if succeeds { is_even_mix(result, charges, layout.network) }
  claim if succeeds { is_only_downstream(result, charges, layout.network) }
  claim if succeeds and every charge in charges { charge.quantity(layout.network).top >= 0 } {
    every name: Text { result.amount(name).top >= 0 }
  }

  var injections = List<Injection>(), total = Fraction.zero()
  for at, charge in charges {
    invariant every done in charges[..at] { done.can_be_carried(layout.network) }
    invariant total.value() == ratio.sum(charges[..at], done => done.quantity(layout.network))
    invariant are_injections_for(injections, charges[..at], layout)

    injection = injection_for(charge, locate(layout, charge), 0) else continue
    total.increase(injection.quantity)
    injections.push(injection)
  }

  values = mixing.levels(layout, injections)
  proof charges_are_received(layout, charges, injections, values, total)
  carried = allocation.by_origin(layout, values, [total])[0]
  proof levels_exist(layout, charges, values, carried)
  proof receipts_are_fair(layout, charges, values, carried)
  carried
}

// What a charge adds to the flow, given the site of its place, or none if there's no such place.
// Returns none for a charge that comes to nothing.
pub fn injection_for(charge: Charge, found: Site?, origin: Int) -> Injection? fails ChargeRefusal {
  claim succeeds
    == (found is some(site)
      and (charge.quantity_on(site.flow.value()).top == 0
        or (site.flow.value().top != 0 and site.fed_node is not none)))
  claim if succeeds and found is some(site) {
    if result is some(injection) {
      injection.origin == origin
        and injection.quantity.value() == charge.quantity_on(site.flow.value())
        and site.fed_node == injection.node
    } else {
      charge.quantity_on(site.flow.value()).top == 0
    }
  }

  :total(place, figure) | :per_unit(place, figure) = charge
  site = found else fail :unknown_place(place)
  quantity = if charge is :per_unit(_, _) { figure.mul(site.flow) } else { figure }
  if quantity.is_zero() { return none }
  if site.flow.is_zero() { fail :no_flow(place) }
  node = site.fed_node else fail :untraceable(place)
  Injection { node, origin, quantity }
}

spec fn Charge.quantity_on(self, flow: Ratio) -> Ratio {
  match self {
    :total(_, quantity) => quantity.value()
    :per_unit(_, rate) => rate.value().times(flow)
  }
}

fn locate(layout: Layout, charge: Charge) -> Site? {
  spec entry = charge.place().entry(layout.network)

  claim (result is not none) == charge.place().is_in(layout.network)
  claim if result is some(site) {
    site.has(charge.place().flow(layout.network), entry, layout.network.is_fed(entry), layout)
  }

  :total(place, _) | :per_unit(place, _) = charge
  match place {
    :node(name) => layout.site_at(try layout.numbers.get(name))
    :edge(index) => layout.site_on(index)
  }
}
