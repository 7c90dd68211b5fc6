// What an even mix of the booked network says about the caller's period.

part of period

// The booked network brings a node the same as the caller's edges do, and then its stock.
proof fn brought_as_booked(booking: Booking, node: Text, level: fn(Text) -> Ratio) {
  require booking.is_valid(), node != booking.future
  claim brought(booking.network.edges, node, level)
    == brought(booking.measured().edges, node, level)
      .plus(booking.run.stock(booking.period, node).times(level(booking.past)))

  edges_split(booking)
  brought_joins(booking.measured().edges, booking.arrivals(), node, level)
  brought_joins(booking.measured().edges + booking.arrivals(), booking.departures(), node, level)
  network.brought_evenly(booking.arrivals(), node, level, level(booking.past))
  network.brought_evenly(booking.departures(), node, level, ratio.of(0))
  if node == booking.past {
    totals_of_one(booking.arrivals(), node, -1)
  } else {
    stock_totals(booking, node)
  }
}

proof fn brought_joins(left: [Edge], right: [Edge], node: Text, level: fn(Text) -> Ratio) {
  claim brought(left + right, node, level)
    == brought(left, node, level).plus(brought(right, node, level))

  if right.last() is some(last) {
    spec before = right[..right.size - 1]
    brought_joins(left, before, node, level)
    ratio.plus_regroups(
      brought(left, node, level),
      brought(before, node, level),
      last.amount.value().times(level(last.from)),
    )
  }
}

proof fn brought_alike(
  edges: [Edge],
  node: Text,
  one: fn(Text) -> Ratio,
  other: fn(Text) -> Ratio,
) {
  require every edge in edges { one(edge.from) == other(edge.from) }
  claim brought(edges, node, one) == brought(edges, node, other)

  if not edges.is_empty() { brought_alike(edges[..edges.size - 1], node, one, other) }
}

proof fn strangers_have_nothing(run: Run, period: Int, node: Text, level: fn(Text) -> Ratio) {
  require not run.has_node(period, node)
  claim run.throughput(period, node).top == 0 and not run.is_fed(period, node)
  claim brought(run.measured(period).edges, node, level).top == 0

  totals_of_one(run.measured(period).edges, node, -1)
  network.brought_evenly(run.measured(period).edges, node, level, ratio.of(0))
}

// Whether `level` is an even mix of the booked network, and nothing enters outside the caller's.
pub spec fn Period.mixes_as_booked(
  self,
  entering: fn(Text) -> Ratio,
  level: fn(Text) -> Ratio,
) -> Bool {
  @layout.network.mixes_evenly(entering, level)
    and every name: Text { entering(name).top == 0 or @run.has_node(@number, name) }
}

proof fn past_holds_nothing(period: Period, entering: fn(Text) -> Ratio, level: fn(Text) -> Ratio) {
  require period.mixes_as_booked(entering, level)
  claim level(period.past).top == 0

  spec booked = period.layout.network
  prove booked.sources.has(period.past) and not period.run.has_node(period.number, period.past)
  network.brought_evenly(booked.edges, period.past, level, ratio.of(0))
}

pub proof fn mixes_as_given(
  period: Period,
  entering: fn(Text) -> Ratio,
  level: fn(Text) -> Ratio,
  own: fn(Text) -> Ratio,
) {
  require period.mixes_as_booked(entering, level)
  require every name: Text {
    own(name) == if period.run.has_node(period.number, name) { level(name) } else { ratio.of(0) }
  }

  claim period.run.mixes_evenly(period.number, entering, own)

  spec run = period.run
  spec edges = run.measured(period.number).edges
  past_holds_nothing(period, entering, level)
  prove every node: Text {
    own(node).times(run.throughput(period.number, node))
        == brought(edges, node, own).plus(entering(node))
      and (run.is_fed(period.number, node) or own(node).top == 0)
  } by {
    if run.has_node(period.number, node) {
      nodes_are_kept(period.booking(), node)
      brought_as_booked(period.booking(), node, level)
      brought_alike(edges, node, level, own)
    } else {
      strangers_have_nothing(run, period.number, node, own)
    }
  }
}

// The future receives all the closing stock.
proof fn future_receives(period: Period, entering: fn(Text) -> Ratio, level: fn(Text) -> Ratio) {
  require period.mixes_as_booked(entering, level)
  claim period.layout.network.receipt(period.future, level(period.future))
    == period.closing_total(level)

  spec booking = period.booking()
  spec future = period.future
  edges_split(booking)
  prove period.layout.network.is_end(future) and not period.run.has_node(period.number, future)
  brought_joins(booking.measured().edges, booking.arrivals(), future, level)
  brought_joins(booking.measured().edges + booking.arrivals(), booking.departures(), future, level)
  network.brought_evenly(booking.measured().edges, future, level, ratio.of(0))
  network.brought_evenly(booking.arrivals(), future, level, ratio.of(0))
  brought_by_departures(booking.departures(), period.run.stores, period, level)
}

pub spec fn Period.closing_total(self, level: fn(Text) -> Ratio) -> Ratio {
  kept_by(@run.stores, self, level)
}

spec fn kept_by(stores: [Store], period: Period, level: fn(Text) -> Ratio) -> Ratio {
  ratio.sum(
    stores,
    store => level(store.name).times(period.run.stock(period.number + 1, store.name)),
  )
}

proof fn brought_by_departures(
  edges: [Edge],
  stores: [Store],
  period: Period,
  level: fn(Text) -> Ratio,
) {
  require edges.size == stores.size,
    every at, edge in edges {
      moves(
        edge,
        stores[at].name,
        period.future,
        period.run.stock(period.number + 1, stores[at].name),
      )
    }

  claim brought(edges, period.future, level) == kept_by(stores, period, level)

  if edges.last() is some(last) {
    brought_by_departures(edges[..edges.size - 1], stores[..edges.size - 1], period, level)
    ratio.commutes(last.amount.value(), level(last.from))
  }
}

// All that enters is received by the destinations and losses, or stays in the stores.
pub proof fn nothing_is_lost(
  period: Period,
  ends: [Text],
  entering: fn(Text) -> Ratio,
  level: fn(Text) -> Ratio,
) {
  require period.mixes_as_booked(entering, level), ratio.are_distinct(ends)
  require every name in ends { period.run.is_end(name) }
  require every name: Text {
    if period.run.is_end(name) { ends.has(name) }
  }

  claim ratio.sum(period.layout.names(), entering)
    == ratio
      .sum(ends, end => level(end).times(period.run.throughput(period.number, end)))
      .plus(period.closing_total(level))

  spec booked = period.layout.network
  prove every name: Text {
    booked.is_end(name) == (period.run.is_end(name) or name == period.future)
  }

  prove not period.run.is_end(period.future)
  network.nothing_is_lost(booked, period.layout.names(), entering, level)
  ratio.sum_skips_zeros(
    ends + [period.future],
    period.layout.names(),
    node => booked.receipt(node, level(node)),
  )
  future_receives(period, entering, level)
  prove every end in ends {
    booked.throughput(end) == period.run.throughput(period.number, end)
  } by {
    nodes_are_kept(period.booking(), end)
  }

  ratio.sums_agree(
    ends,
    node => booked.receipt(node, level(node)),
    end => level(end).times(period.run.throughput(period.number, end)),
  )
}

pub proof fn closing_adds_up(period: Period, level: fn(Text) -> Ratio, amounts: [Ratio]) {
  require amounts.size == period.run.stores.size
  require every at, store in period.run.stores {
    amounts[at] == level(store.name).times(period.run.stock(period.number + 1, store.name))
  }

  claim period.closing_total(level) == ratio.total(amounts)

  ratio.sums_match(
    period.run.stores,
    store => level(store.name).times(period.run.stock(period.number + 1, store.name)),
    amounts,
    amount => amount,
  )
}
