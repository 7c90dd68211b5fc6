// Why a traced flow's shares are positive, and add up to one.

part of blend

// `Network.supply`, for a source that's known by its number.
pub spec fn supply_at(layout: Layout, origin: Int, node: Text) -> Ratio {
  if layout.nodes.get(origin) is some(source) {
    layout.network.supply(source.name, node)
  } else {
    ratio.of(0)
  }
}

pub proof fn parts_mix_evenly(layout: Layout, values: [Combination], source: Text) {
  require are_source_levels(values, layout)
  claim values.size == layout.nodes.size
  claim layout.network.mixes_evenly(
    node => layout.network.supply(source, node),
    node => part_at(layout, values, node, source),
  )

  spec origin = layout.numbers.get(source) else -1
  network.mixes_alike(
    layout.network,
    node => supply_at(layout, origin, node),
    node => level_at(layout, values, origin, node),
    node => layout.network.supply(source, node),
    node => part_at(layout, values, node, source),
  )
}

pub proof fn origins_are_sources(layout: Layout, values: [Combination], node: Int) {
  require are_source_levels(values, layout), 0 <= node < layout.nodes.size
  claim values.size == layout.nodes.size
  claim every origin: Int {
    if values[node].weight(:origin(origin)) != 0 {
      values[node].weight(:origin(origin)) > 0
        and layout.nodes.get(origin) is some(source)
        and source.role == :source
    }
  } by {
    spec given = layout.network
    prove every name: Text { supply_at(layout, origin, name).top >= 0 } by {
      network.passes_on(given, name)
    }

    network.never_negative(
      given,
      layout.names(),
      name => supply_at(layout, origin, name),
      name => level_at(layout, values, origin, name),
      _ => true,
    )
    network.only_goes_downstream(
      given,
      layout.names(),
      name => supply_at(layout, origin, name),
      name => level_at(layout, values, origin, name),
    )
    prove level_at(layout, values, origin, layout.nodes[node].name) == values[node].part(origin)
  }
}

spec fn all_supplies(layout: Layout, sources: [Text], node: Text) -> Ratio {
  ratio.sum(sources, source => layout.network.supply(source, node))
}

spec fn all_parts(layout: Layout, values: [Combination], sources: [Text], node: Text) -> Ratio {
  ratio.sum(sources, source => part_at(layout, values, node, source))
}

// Several sources mix as if they were one.
proof fn sources_pool(layout: Layout, values: [Combination], sources: [Text]) {
  require are_source_levels(values, layout)
  claim layout.network.mixes_evenly(
    node => all_supplies(layout, sources, node),
    node => all_parts(layout, values, sources, node),
  )

  if sources.last() is some(last) {
    spec before = sources[..sources.size - 1]
    sources_pool(layout, values, before)
    parts_mix_evenly(layout, values, last)
    network.mixes_add(
      layout.network,
      node => all_supplies(layout, before, node),
      node => all_parts(layout, values, before, node),
      node => layout.network.supply(last, node),
      node => part_at(layout, values, node, last),
      node => all_supplies(layout, sources, node),
      node => all_parts(layout, values, sources, node),
    )
  } else {
    prove every node: Text {
      network.brought(
        layout.network.edges,
        node,
        other => all_parts(layout, values, sources, other),
      ).top == 0
    } by {
      network.brought_evenly(
        layout.network.edges,
        node,
        other => all_parts(layout, values, sources, other),
        ratio.of(0),
      )
    }
  }
}

proof fn supplies_pool(layout: Layout, sources: [Text], node: Text) {
  require ratio.are_distinct(sources)
  claim all_supplies(layout, sources, node)
    == if sources.has(node) { layout.network.supply(node, node) } else { ratio.of(0) }

  if not sources.is_empty() { supplies_pool(layout, sources[..sources.size - 1], node) }
}

// All the sources together make up the whole of every fed flow, since that's an even mix too, and
// there's only one.
proof fn shares_add_up(layout: Layout, values: [Combination], name: Text, shares: [Share]) {
  require are_source_levels(values, layout), layout.network.is_fed(name)
  require are_parts(shares, source => part_at(layout, values, name, source)),
    every share in shares { layout.numbers.has(share.source) }
  claim total(shares) == ratio.of(1)

  spec given = layout.network
  spec names = layout.names()
  sources_pool(layout, values, names)
  prove every node: Text {
    all_supplies(layout, names, node) == given.supply(node, node)
  } by {
    supplies_pool(layout, names, node)
  }

  network.fed_flow_mixes_evenly(given, names)
  network.levels_are_unique(
    given,
    names,
    node => given.supply(node, node),
    node => all_parts(layout, values, names, node),
    node => given.if_fed(node),
  )
  prove all_parts(layout, values, names, name) == ratio.of(1)

  spec listed = shares.map(share => share.source)
  ratio.sum_skips_zeros(listed, names, source => part_at(layout, values, name, source))
  ratio.sums_match(
    shares,
    share => share.fraction.value(),
    listed,
    source => part_at(layout, values, name, source),
  )
}

pub proof fn supply_is_received(layout: Layout, values: [Combination], origin: Int) {
  require are_source_levels(values, layout), 0 <= origin < layout.source_count
  claim layout.nodes[origin].throughput.value() == ratio.sum(
    layout.names(),
    name => layout.network.receipt(name, level_at(layout, values, origin, name)),
  )

  network.nothing_is_lost(
    layout.network,
    layout.names(),
    name => supply_at(layout, origin, name),
    name => level_at(layout, values, origin, name),
  )
  ratio.sum_of_one(layout.names(), name => supply_at(layout, origin, name), origin)
}

pub proof fn supplies_are_totals(layout: Layout, values: [Combination], supplies: [Fraction]) {
  require are_source_levels(values, layout), supplies.size == layout.source_count
  require every source, supply in supplies { identical(supply, layout.nodes[source].throughput) }
  claim values.size == layout.nodes.size and allocation.are_totals(supplies, layout, values)

  prove every origin, supply in supplies {
    supply.value() == ratio.sum(
      layout.names(),
      name => layout.network.receipt(name, level_at(layout, values, origin, name)),
    )
  } by {
    supply_is_received(layout, values, origin)
  }

  prove every node, value in values {
    every origin: Int {
      value.weight(:origin(origin)) == 0 or 0 <= origin < supplies.size
    }
  } by {
    origins_are_sources(layout, values, node)
  }
}
