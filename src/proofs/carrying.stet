// Why a charge is received in full, and only downstream.

part of charges

spec fn are_injections_for(injections: [Injection], charges: [Charge], layout: Layout) -> Bool {
  mixing.are_at_fed_nodes(injections, layout)
    and (every injection in injections { injection.origin == 0 })
    and every name: Text {
      mixing.added_at(layout, injections, 0, name) == charged_at(charges, layout.network, name)
    }
}

spec fn carries_evenly(values: [Combination], charges: [Charge], layout: Layout) -> Bool {
  values.size == layout.nodes.size
    and layout.network.mixes_evenly(
      name => charged_at(charges, layout.network, name),
      name => level_at(layout, values, 0, name),
    )
}

proof fn charges_are_received(
  layout: Layout,
  charges: [Charge],
  injections: [Injection],
  values: [Combination],
  total: Fraction,
) {
  require are_injections_for(injections, charges, layout), values.size == layout.nodes.size
  require every charge in charges { charge.place().is_in(layout.network) }
  require total.value() == ratio.sum(charges, charge => charge.quantity(layout.network))
  require every origin: Int {
    layout.network.mixes_evenly(
      name => mixing.added_at(layout, injections, origin, name),
      name => level_at(layout, values, origin, name),
    )
  }

  claim carries_evenly(values, charges, layout) and allocation.are_totals([total], layout, values)

  spec given = layout.network
  network.mixes_alike(
    given,
    name => mixing.added_at(layout, injections, 0, name),
    name => level_at(layout, values, 0, name),
    name => charged_at(charges, layout.network, name),
    name => level_at(layout, values, 0, name),
  )
  network.nothing_is_lost(
    given,
    layout.names(),
    name => charged_at(charges, layout.network, name),
    name => level_at(layout, values, 0, name),
  )
  prove every charge in charges { given.has_node(charge.place().entry(given)) }
  ratio.subtotals_add_up(
    charges,
    charge => charge.place().entry(layout.network),
    charge => charge.quantity(layout.network),
    layout.names(),
    name => charged_at(charges, layout.network, name),
  )
  prove every origin: Int {
    if origin != 0 {
      every value in values { value.weight(:origin(origin)) == 0 }
    }
  } by {
    prove every name: Text { mixing.added_at(layout, injections, origin, name).top == 0 } by {
      mixing.nothing_is_injected(injections, layout.numbers.get(name) else 0, origin)
    }

    network.only_goes_downstream(
      given,
      layout.names(),
      name => mixing.added_at(layout, injections, origin, name),
      name => level_at(layout, values, origin, name),
    )
    prove every node, value in values {
      level_at(layout, values, origin, layout.nodes[node].name) == value.part(origin)
    }
  }
}

proof fn levels_exist(
  layout: Layout,
  charges: [Charge],
  values: [Combination],
  carried: Allocation,
) {
  require carries_evenly(values, charges, layout),
    carried.follows(layout.network, name => level_at(layout, values, 0, name))
  claim is_even_mix(carried, charges, layout.network)

  spec levels = Levels { nodes: layout.names(), values: values.map(value => value.part(0)) }
  prove every name: Text { levels.at(name) == level_at(layout, values, 0, name) }
  network.mixes_alike(
    layout.network,
    name => charged_at(charges, layout.network, name),
    name => level_at(layout, values, 0, name),
    name => charged_at(charges, layout.network, name),
    name => levels.at(name),
  )
  prove carried.follows(layout.network, name => levels.at(name))
  unfold is_even_mix(carried, charges, layout.network)
}

proof fn sign_of_charges(charges: [Charge], given: Network, node: Text) {
  claim charged_at(charges, given, node).top == 0 or any charge in charges {
    charge.quantity(given).top != 0 and charge.place().entry(given) == node
  }

  claim if every charge in charges { charge.quantity(given).top >= 0 } {
    charged_at(charges, given, node).top >= 0
  }

  if not charges.is_empty() { sign_of_charges(charges[..charges.size - 1], given, node) }
}

proof fn receipts_are_fair(
  layout: Layout,
  charges: [Charge],
  values: [Combination],
  carried: Allocation,
) {
  require carries_evenly(values, charges, layout),
    carried.follows(layout.network, name => level_at(layout, values, 0, name))
  claim is_only_downstream(carried, charges, layout.network)
  claim if every charge in charges { charge.quantity(layout.network).top >= 0 } {
    every name: Text { carried.amount(name).top >= 0 }
  }

  spec given = layout.network
  network.only_goes_downstream(
    given,
    layout.names(),
    name => charged_at(charges, layout.network, name),
    name => level_at(layout, values, 0, name),
  )
  prove every node: Text {
    charged_at(charges, given, node).top == 0 or any charge in charges {
      charge.quantity(given).top != 0 and charge.place().entry(given) == node
    }
  } by {
    sign_of_charges(charges, given, node)
  }

  if every charge in charges { charge.quantity(given).top >= 0 } {
    prove every node: Text {
      charged_at(charges, given, node).top >= 0 and given.throughput(node).top >= 0
    } by {
      sign_of_charges(charges, given, node)
      network.passes_on(given, node)
    }

    network.never_negative(
      given,
      layout.names(),
      name => charged_at(charges, layout.network, name),
      name => level_at(layout, values, 0, name),
      _ => true,
    )
  }
}
