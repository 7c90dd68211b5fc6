// What follows from the rule of even mixing, however the levels were worked out.

part of network

// All that's added anywhere is received by the destinations and losses.
pub proof fn nothing_is_lost(
  network: Network,
  names: [Text],
  added: fn(Text) -> Ratio,
  level: fn(Text) -> Ratio,
) {
  require network.is_well_formed(), network.is_balanced(), network.has_nodes(names)
  require network.mixes_evenly(added, level)
  claim ratio.sum(names, node => network.receipt(node, level(node))) == ratio.sum(names, added)

  spec edges = network.edges
  prove every node in names {
    level(node).times(network.throughput(node))
      == outflow(edges, node).times(level(node)).plus(network.receipt(node, level(node)))
  } by {
    passes_on(network, node)
  }

  sums_by_node(network, names, level)
  ratio.subtotals_add_up(
    edges,
    edge => edge.to,
    edge => edge.amount.value().times(level(edge.from)),
    names,
    node => brought(edges, node, level),
  )
  ratio.sums_add(
    names,
    node => brought(edges, node, level),
    added,
    node => level(node).times(network.throughput(node)),
  )
  ratio.sums_add(
    names,
    node => outflow(edges, node).times(level(node)),
    node => network.receipt(node, level(node)),
    node => level(node).times(network.throughput(node)),
  )
  ratio.plus_cancels(
    sent(edges, level),
    ratio.sum(names, node => network.receipt(node, level(node))),
    ratio.sum(names, added),
  )
}

// Nothing gets to a node that isn't downstream of where it was added.
pub proof fn only_goes_downstream(
  network: Network,
  names: [Text],
  added: fn(Text) -> Ratio,
  level: fn(Text) -> Ratio,
) {
  require network.is_well_formed(), network.is_balanced(), network.has_nodes(names)
  require network.mixes_evenly(added, level)
  claim every node: Text { level(node).top == 0 or network.is_downstream(node, added) }

  prove every at, edge in network.edges {
    if edge.has_flow() and network.is_downstream(edge.from, added) {
      network.is_downstream(edge.to, added)
    }
  } by {
    prove every start: Text {
      if network.reaches(start, edge.from) { network.reaches(start, edge.to) }
    } by {
      reaches_along(network, start, at)
    }
  }

  prove every node: Text { added(node).top == 0 or network.is_downstream(node, added) } by {
    reaches_itself(network, node)
  }

  never_negative(network, names, added, level, node => not network.is_downstream(node, added))
  mixes_negate(network, added, level)
  never_negative(
    network,
    names,
    node => added(node).negated(),
    node => level(node).negated(),
    node => not network.is_downstream(node, added),
  )
}

pub spec fn Network.is_downstream(self, node: Text, added: fn(Text) -> Ratio) -> Bool {
  any start: Text { added(start).top != 0 and @reaches(start, node) }
}

// The rule has only one answer.
pub proof fn levels_are_unique(
  network: Network,
  names: [Text],
  added: fn(Text) -> Ratio,
  one: fn(Text) -> Ratio,
  other: fn(Text) -> Ratio,
) {
  require network.is_well_formed(), network.is_balanced(), network.has_nodes(names)
  require network.mixes_evenly(added, one), network.mixes_evenly(added, other)
  claim every node: Text { one(node) == other(node) }

  mixes_negate(network, added, other)
  mixes_add(
    network,
    added,
    one,
    node => added(node).negated(),
    node => other(node).negated(),
    node => added(node).minus(added(node)),
    node => one(node).minus(other(node)),
  )
  prove every node: Text { added(node).minus(added(node)).top == 0 }

  only_goes_downstream(
    network,
    names,
    node => added(node).minus(added(node)),
    node => one(node).minus(other(node)),
  )
  prove every node: Text { one(node) == other(node) } by {
    ratio.difference_undoes(one(node), other(node))
  }
}

pub spec fn Network.if_fed(self, node: Text) -> Ratio {
  if @is_fed(node) { ratio.of(1) } else { ratio.of(0) }
}

// Each unit of a fed node's flow holds one unit of what the sources supplied.
pub proof fn fed_flow_mixes_evenly(network: Network, names: [Text]) {
  require network.is_well_formed(), network.is_balanced(), network.has_nodes(names)
  claim network.mixes_evenly(node => network.supply(node, node), node => network.if_fed(node))

  unfed_flow_is_closed(network, names)
  prove every node: Text {
    network.if_fed(node).times(network.throughput(node))
      == brought(network.edges, node, other => network.if_fed(other))
        .plus(network.supply(node, node))
  } by {
    brought_evenly(network.edges, node, other => network.if_fed(other), network.if_fed(node))
    passes_on(network, node)
    reaches_itself(network, node)
    ratio.identities(network.throughput(node))
  }
}

// In a region that nothing flows into, and where nothing is taken out, no level is negative. If
// one were, all that supplies the lowest would be as low, right back to a source.
pub proof fn never_negative(
  network: Network,
  names: [Text],
  added: fn(Text) -> Ratio,
  level: fn(Text) -> Ratio,
  region: fn(Text) -> Bool,
) {
  require network.is_well_formed(), network.is_balanced(), network.has_nodes(names)
  require network.mixes_evenly(added, level)
  require every edge in network.edges {
    if edge.has_flow() and region(edge.to) { region(edge.from) }
  }

  require every node: Text {
    if region(node) { added(node).top >= 0 }
  }

  claim every node: Text {
    if region(node) { level(node).top >= 0 }
  }

  spec inside = names.filter(region)
  spec lowest = ratio.floor_of(inside, level)
  ratio.floor_is_least(inside, level)
  prove every node: Text {
    if network.is_fed(node) { names.has(node) }
  } by {
    signs_of_totals(network.edges, node)
  }

  prove every edge in network.edges {
    if region(edge.from) { inside.has(edge.from) }
  } by {
    prove network.has_node(edge.from)
  }

  if lowest.top < 0 {
    prove every node: Text {
      if region(node) and level(node) == lowest { is_supplied_at(network, node, level, lowest) }
    } by {
      lowest_is_supplied(network, added, level, node)
    }

    prove every node in inside { level(node) != lowest } by {
      prove every source in network.sources {
        if network.reaches(source, node) { level(node) != lowest }
      } by {
        stays_inside(network, other => not (region(other) and level(other) == lowest), source, node)
      }
    }
  }

  prove lowest.top == 0
  prove every node: Text {
    if region(node) and network.is_fed(node) { inside.has(node) }
  }
}

spec fn is_supplied_at(
  network: Network,
  node: Text,
  level: fn(Text) -> Ratio,
  lowest: Ratio,
) -> Bool {
  not network.sources.has(node) and every edge in network.edges {
    if edge.has_flow() and edge.to == node { level(edge.from) == lowest }
  }
}

proof fn lowest_is_supplied(
  network: Network,
  added: fn(Text) -> Ratio,
  level: fn(Text) -> Ratio,
  node: Text,
) {
  require network.is_well_formed(), network.is_balanced(), network.mixes_evenly(added, level)
  require level(node).top < 0, added(node).top >= 0
  require every edge in network.edges {
    if edge.has_flow() and edge.to == node { level(edge.from).minus(level(node)).top >= 0 }
  }

  claim is_supplied_at(network, node, level, level(node))

  spec edges = network.edges
  spec lowest = level(node)
  prove every other: Text {
    level(other).minus(lowest).plus(lowest) == level(other)
      and (level(other).minus(lowest).top == 0) == (level(other) == lowest)
  } by {
    ratio.difference_undoes(level(other), lowest)
  }

  brought_adds(edges, node, other => level(other).minus(lowest), _ => lowest, level)
  brought_evenly(edges, node, _ => lowest, lowest)
  sign_of_brought(edges, node, other => level(other).minus(lowest))
  passes_on(network, node)

  spec excess = brought(edges, node, other => level(other).minus(lowest))
  spec base = inflow(edges, node).times(lowest)
  ratio.commutes(lowest, network.throughput(node))
  ratio.commutes(excess, base)
  ratio.plus_regroups(base, excess, added(node))
  ratio.plus_cancels(base, excess.plus(added(node)), ratio.of(0))

  // What's brought can't exceed the lowest level, or the node's own would be higher.
  prove excess.top == 0
}

pub proof fn mixes_add(
  network: Network,
  added: fn(Text) -> Ratio,
  level: fn(Text) -> Ratio,
  more_added: fn(Text) -> Ratio,
  more_level: fn(Text) -> Ratio,
  all_added: fn(Text) -> Ratio,
  all_level: fn(Text) -> Ratio,
) {
  require network.mixes_evenly(added, level), network.mixes_evenly(more_added, more_level)
  require every node: Text {
    all_added(node) == added(node).plus(more_added(node))
      and all_level(node) == level(node).plus(more_level(node))
  }

  claim network.mixes_evenly(all_added, all_level)

  spec edges = network.edges
  prove every node: Text {
    all_level(node).times(network.throughput(node))
      == brought(edges, node, all_level).plus(all_added(node))
  } by {
    brought_adds(edges, node, level, more_level, all_level)
    ratio.distributes(network.throughput(node), level(node), more_level(node))
    ratio.pairs_regroup(
      brought(edges, node, level),
      added(node),
      brought(edges, node, more_level),
      more_added(node),
    )
  }
}

proof fn mixes_negate(network: Network, added: fn(Text) -> Ratio, level: fn(Text) -> Ratio) {
  require network.mixes_evenly(added, level)
  claim network.mixes_evenly(node => added(node).negated(), node => level(node).negated())

  spec edges = network.edges
  prove every node: Text {
    level(node).negated().times(network.throughput(node))
      == brought(edges, node, other => level(other).negated()).plus(added(node).negated())
  } by {
    brought_scales(edges, node, level, ratio.of(-1), other => level(other).negated())
    ratio.factors_swap(level(node), ratio.of(-1), network.throughput(node))
    ratio.distributes(ratio.of(-1), brought(edges, node, level), added(node))
  }
}

pub proof fn mixes_scale(
  network: Network,
  added: fn(Text) -> Ratio,
  level: fn(Text) -> Ratio,
  factor: Ratio,
) {
  require network.mixes_evenly(added, level)
  claim network.mixes_evenly(node => added(node).times(factor), node => level(node).times(factor))

  spec edges = network.edges
  prove every node: Text {
    level(node).times(factor).times(network.throughput(node))
      == brought(edges, node, other => level(other).times(factor)).plus(added(node).times(factor))
  } by {
    brought_scales(edges, node, level, factor, other => level(other).times(factor))
    ratio.factors_swap(level(node), factor, network.throughput(node))
    ratio.distributes(factor, brought(edges, node, level), added(node))
  }
}

// The rule only depends on the values of its two functions.
pub proof fn mixes_alike(
  network: Network,
  added: fn(Text) -> Ratio,
  level: fn(Text) -> Ratio,
  same_added: fn(Text) -> Ratio,
  same_level: fn(Text) -> Ratio,
) {
  require network.mixes_evenly(added, level)
  require every node: Text {
    same_added(node) == added(node) and same_level(node) == level(node)
  }

  claim network.mixes_evenly(same_added, same_level)

  prove every node: Text { brought(network.edges, node, _ => ratio.of(0)).top == 0 } by {
    brings_nothing(network.edges, node, _ => ratio.of(0))
  }

  mixes_add(network, added, level, _ => ratio.of(0), _ => ratio.of(0), same_added, same_level)
}

proof fn brought_adds(
  edges: [Edge],
  node: Text,
  f: fn(Text) -> Ratio,
  g: fn(Text) -> Ratio,
  both: fn(Text) -> Ratio,
) {
  require every other: Text { both(other) == f(other).plus(g(other)) }
  claim brought(edges, node, both) == brought(edges, node, f).plus(brought(edges, node, g))

  if edges.last() is some(last) {
    spec before = edges[..edges.size - 1]
    spec amount = last.amount.value()
    brought_adds(before, node, f, g, both)
    ratio.distributes(amount, f(last.from), g(last.from))
    ratio.pairs_regroup(
      brought(before, node, f),
      brought(before, node, g),
      amount.times(f(last.from)),
      amount.times(g(last.from)),
    )
  }
}

proof fn brought_scales(
  edges: [Edge],
  node: Text,
  f: fn(Text) -> Ratio,
  factor: Ratio,
  scaled: fn(Text) -> Ratio,
) {
  require every other: Text { scaled(other) == f(other).times(factor) }
  claim brought(edges, node, scaled) == brought(edges, node, f).times(factor)

  if edges.last() is some(last) {
    spec before = edges[..edges.size - 1]
    brought_scales(before, node, f, factor, scaled)
    ratio.times_regroups(last.amount.value(), f(last.from), factor)
    ratio.distributes(factor, brought(before, node, f), last.amount.value().times(f(last.from)))
  }
}

pub proof fn brought_evenly(edges: [Edge], node: Text, level: fn(Text) -> Ratio, common: Ratio) {
  require every edge in edges {
    if edge.has_flow() and edge.to == node { level(edge.from) == common }
  }

  claim brought(edges, node, level) == inflow(edges, node).times(common)

  if edges.last() is some(last) {
    brought_evenly(edges[..edges.size - 1], node, level, common)
    ratio.distributes(common, inflow(edges[..edges.size - 1], node), last.amount.value())
  }
}

proof fn sign_of_brought(edges: [Edge], node: Text, level: fn(Text) -> Ratio) {
  require every edge in edges { edge.amount.value().top >= 0 }
  require every edge in edges {
    if edge.has_flow() and edge.to == node { level(edge.from).top >= 0 }
  }

  claim brought(edges, node, level).top >= 0
  claim if brought(edges, node, level).top == 0 {
    every edge in edges {
      if edge.has_flow() and edge.to == node { level(edge.from).top == 0 }
    }
  }

  if not edges.is_empty() { sign_of_brought(edges[..edges.size - 1], node, level) }
}
