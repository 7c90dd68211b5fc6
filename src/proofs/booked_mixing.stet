// What an even mix of the booked network says about the caller's period.

part of period

// The booked network brings a node the same as the caller's edges do, and then its stock.
proof fn brought_as_booked(booking: Booking, node: Text, level: fn(Text) -> Ratio) {
  require booking.is_valid(), node != booking.future
  claim brought(booking.network.edges, node, level)
    == brought(booking.measured().edges, node, level)
      .plus(booking.run.stock(booking.period, node).times(level(booking.past)))

  edges_split(booking)
  brought_joins(booking.measured().edges, booking.arrivals(), node, level)
  brought_joins(booking.measured().edges + booking.arrivals(), booking.departures(), node, level)
  network.brought_evenly(booking.arrivals(), node, level, level(booking.past))
  network.brought_evenly(booking.departures(), node, level, ratio.of(0))
  if node == booking.past {
    totals_of_one(booking.arrivals(), node, -1)
  } else {
    stock_totals(booking, node)
  }
}

proof fn brought_joins(left: [Edge], right: [Edge], node: Text, level: fn(Text) -> Ratio) {
  claim brought(left + right, node, level)
    == brought(left, node, level).plus(brought(right, node, level))

  if right.last() is some(last) {
    spec before = right[..right.size - 1]
    brought_joins(left, before, node, level)
    ratio.plus_regroups(
      brought(left, node, level),
      brought(before, node, level),
      last.amount.value().times(level(last.from)),
    )
  }
}

proof fn brought_alike(
  edges: [Edge],
  node: Text,
  one: fn(Text) -> Ratio,
  other: fn(Text) -> Ratio,
) {
  require every edge in edges { one(edge.from) == other(edge.from) }
  claim brought(edges, node, one) == brought(edges, node, other)

  if not edges.is_empty() { brought_alike(edges[..edges.size - 1], node, one, other) }
}

proof fn strangers_have_nothing(run: Run, period: Int, node: Text, level: fn(Text) -> Ratio) {
  require not run.has_node(period, node)
  claim run.throughput(period, node).top == 0 and not run.is_fed(period, node)
  claim brought(run.measured(period).edges, node, level).top == 0

  totals_of_one(run.measured(period).edges, node, -1)
  network.brought_evenly(run.measured(period).edges, node, level, ratio.of(0))
}

// Whether `level` is an even mix of the booked network, and nothing enters outside the caller's.
pub spec fn Period.mixes_as_booked(
  self,
  entering: fn(Text) -> Ratio,
  level: fn(Text) -> Ratio,
) -> Bool {
  @layout.network.mixes_evenly(entering, level)
    and every name: Text { entering(name).top == 0 or @run.has_node(@number, name) }
}

proof fn past_holds_nothing(period: Period, entering: fn(Text) -> Ratio, level: fn(Text) -> Ratio) {
  require period.mixes_as_booked(entering, level)
  claim level(period.past).top == 0

  spec booked = period.layout.network
  prove booked.sources.has(period.past) and not period.run.has_node(period.number, period.past)
  network.brought_evenly(booked.edges, period.past, level, ratio.of(0))
}

pub proof fn mixes_as_given(
  period: Period,
  entering: fn(Text) -> Ratio,
  level: fn(Text) -> Ratio,
  own: fn(Text) -> Ratio,
) {
  require period.mixes_as_booked(entering, level)
  require every name: Text {
    own(name) == if period.run.has_node(period.number, name) { level(name) } else { ratio.of(0) }
  }

  claim period.run.mixes_evenly(period.number, entering, own)

  spec run = period.run
  spec edges = run.measured(period.number).edges
  past_holds_nothing(period, entering, level)
  prove every node: Text {
    own(node).times(run.throughput(period.number, node))
        == brought(edges, node, own).plus(entering(node))
      and (run.is_fed(period.number, node) or own(node).top == 0)
  } by {
    if run.has_node(period.number, node) {
      nodes_are_kept(period.booking(), node)
      brought_as_booked(period.booking(), node, level)
      brought_alike(edges, node, level, own)
    } else {
      strangers_have_nothing(run, period.number, node, own)
    }
  }
}

// The future receives all the closing stock.
proof fn future_receives(period: Period, entering: fn(Text) -> Ratio, level: fn(Text) -> Ratio) {
  require period.mixes_as_booked(entering, level)
  claim period.layout.network.receipt(period.future, level(period.future))
    == period.closing_total(level)

  spec booking = period.booking()
  spec future = period.future
  edges_split(booking)
  prove period.layout.network.is_end(future) and not period.run.has_node(period.number, future)
  brought_joins(booking.measured().edges + booking.arrivals(), booking.departures(), future, level)
  network.brought_evenly(booking.measured().edges, future, level, ratio.of(0))
  network.brought_evenly(booking.arrivals(), future, level, ratio.of(0))
  brought_by_departures(booking.departures(), period.run.stores, period, level)
}

pub spec fn Period.closing_total(self, level: fn(Text) -> Ratio) -> Ratio {
  kept_by(@run.stores, self, level)
}

spec fn kept_by(stores: [Store], period: Period, level: fn(Text) -> Ratio) -> Ratio {
  ratio.sum(
    stores,
    store => level(store.name).times(period.run.stock(period.number + 1, store.name)),
  )
}

proof fn brought_by_departures(
  edges: [Edge],
  stores: [Store],
  period: Period,
  level: fn(Text) -> Ratio,
) {
  require edges.size == stores.size,
    every at, edge in edges {
      moves(
        edge,
        stores[at].name,
        period.future,
        period.run.stock(period.number + 1, stores[at].name),
      )
    }

  claim brought(edges, period.future, level) == kept_by(stores, period, level)

  if edges.last() is some(last) {
    brought_by_departures(edges[..edges.size - 1], stores[..edges.size - 1], period, level)
    ratio.commutes(last.amount.value(), level(last.from))
  }
}

// All that enters is received by the destinations and losses, or stays in the stores.
pub proof fn nothing_is_lost(
  period: Period,
  ends: [Text],
  entering: fn(Text) -> Ratio,
  level: fn(Text) -> Ratio,
) {
  require period.mixes_as_booked(entering, level), ratio.are_distinct(ends)
  require every name in ends { period.run.is_end(name) }
  require every name: Text {
    if period.run.is_end(name) { ends.has(name) }
  }

  claim ratio.sum(period.layout.names(), entering)
    == ratio
      .sum(ends, end => level(end).times(period.run.throughput(period.number, end)))
      .plus(period.closing_total(level))

  spec booked = period.layout.network
  prove every name: Text {
    booked.is_end(name)
      == ((period.run.is_end(name) and is_named(period.booking().measured().edges, name))
        or name == period.future)
  }

  prove not period.run.is_end(period.future)
  network.nothing_is_lost(booked, period.layout.names(), entering, level)

  // The ends that the period doesn't use receive nothing.
  spec all = ratio.union(period.layout.names(), ends)
  ratio.sum_skips_zeros(period.layout.names(), all, node => booked.receipt(node, level(node)))
  ratio.sum_skips_zeros(ends + [period.future], all, node => booked.receipt(node, level(node)))
  future_receives(period, entering, level)
  prove every end in ends {
    booked.receipt(end, level(end)) == level(end).times(period.run.throughput(period.number, end))
  } by {
    network.unnamed_has_no_flow(period.booking().measured().edges, end)
    nodes_are_kept(period.booking(), end)
  }

  ratio.sums_agree(
    ends,
    node => booked.receipt(node, level(node)),
    end => level(end).times(period.run.throughput(period.number, end)),
  )
}

pub proof fn closing_adds_up(period: Period, level: fn(Text) -> Ratio, amounts: [Ratio]) {
  require amounts.size == period.run.stores.size
  require every at, store in period.run.stores {
    amounts[at] == level(store.name).times(period.run.stock(period.number + 1, store.name))
  }

  claim period.closing_total(level) == ratio.total(amounts)

  ratio.sums_match(
    period.run.stores,
    store => level(store.name).times(period.run.stock(period.number + 1, store.name)),
    amounts,
    amount => amount,
  )
}

// A unit of the past's flow holds one unit of stock, if there's any.
spec fn Period.from_past(self, node: Text) -> Ratio {
  if node == @past { @layout.network.if_fed(node) } else { ratio.of(0) }
}

// What has to be added to keep the stock in the past, and out of the stores.
spec fn Period.held_back(self, node: Text) -> Ratio {
  if node == @past { @layout.network.throughput(node) } else { @run.stock(@number, node).negated() }
}

proof fn past_mixes(period: Period) {
  claim period.layout.network.mixes_evenly(
    node => period.held_back(node),
    node => period.from_past(node),
  )

  spec booking = period.booking()
  spec booked = period.layout.network
  spec past = period.past
  kinds_of_edge(booking)
  edges_split(booking)
  network.reaches_itself(booked, past)
  network.passes_on(booked, past)
  network.signs_of_totals(booked.edges, past)
  prove booked.sources.has(past) and not period.run.has_node(period.number, past)
  prove every at, store in period.run.stores {
    period.run.stock(period.number, store.name).top == 0 or booked.is_fed(past)
  } by {
    prove moves(
      booked.edges[period.edge_count + at],
      past,
      store.name,
      period.run.stock(period.number, store.name),
    )
  }

  prove every node: Text {
    period.from_past(node).times(booked.throughput(node))
      == brought(booked.edges, node, other => period.from_past(other)).plus(period.held_back(node))
  } by {
    spec stock = period.run.stock(period.number, node)
    ratio.identities(booked.throughput(node))
    if node == period.future or node == past {
      network.brought_evenly(booked.edges, node, other => period.from_past(other), ratio.of(0))
    } else {
      brought_as_booked(booking, node, other => period.from_past(other))
      network.brought_evenly(
        booking.measured().edges,
        node,
        other => period.from_past(other),
        ratio.of(0),
      )
      ratio.identities(stock)
      ratio.negation_cancels(stock)
    }
  }
}

// All the stock and all that the sources supply make up the whole of every fed flow.
pub proof fn fed_flow_is_full(
  period: Period,
  entering: fn(Text) -> Ratio,
  level: fn(Text) -> Ratio,
) {
  spec run = period.run

  require period.layout.network.mixes_evenly(entering, level)
  require every node: Text {
    entering(node)
      == run.stock(period.number, node).plus(run.measured(period.number).supply(node, node))
  }

  claim every node: Text {
    if run.is_fed(period.number, node) { level(node) == ratio.of(1) }
  }

  spec booked = period.layout.network
  past_mixes(period)
  prove every node: Text {
    booked.supply(node, node) == entering(node).plus(period.held_back(node))
  } by {
    supply_as_booked(period, node)
  }

  network.mixes_add(
    booked,
    entering,
    level,
    node => period.held_back(node),
    node => period.from_past(node),
    node => booked.supply(node, node),
    node => level(node).plus(period.from_past(node)),
  )
  network.fed_flow_mixes_evenly(booked, period.layout.names())
  network.levels_are_unique(
    booked,
    period.layout.names(),
    node => booked.supply(node, node),
    node => level(node).plus(period.from_past(node)),
    node => booked.if_fed(node),
  )
  prove every node: Text {
    if run.is_fed(period.number, node) { level(node) == ratio.of(1) }
  } by {
    nodes_are_kept(period.booking(), node)
    if not run.has_node(period.number, node) {
      strangers_have_nothing(run, period.number, node, level)
    }
  }
}

proof fn supply_as_booked(period: Period, node: Text) {
  spec stock = period.run.stock(period.number, node)
  claim period.layout.network.supply(node, node)
    == stock
      .plus(period.run.measured(period.number).supply(node, node))
      .plus(period.held_back(node))

  prove period.layout.network.sources.has(node)
    == (node == period.past
      or (period.run.sources.has(node) and is_named(period.booking().measured().edges, node)))
  network.unnamed_has_no_flow(period.booking().measured().edges, node)
  prove if period.layout.network.sources.has(node) { stock.top == 0 }
  nodes_are_kept(period.booking(), node)
  ratio.negation_cancels(stock)
}
