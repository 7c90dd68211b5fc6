// Why the booked network balances, and is true to the caller's period.

part of period

spec data Booking { run: Run, period: Int, past: Text, future: Text, network: Network }

spec fn Period.booking(self) -> Booking {
  Booking { run: @run, period: @number, past: @past, future: @future, network: @layout.network }
}

spec fn Booking.measured(self) -> Network { @run.measured(@period) }

spec fn Booking.is_valid(self) -> Bool {
  opaque

  count = @measured().edges.size
  @run.is_well_formed()
    and @run.is_sound_in(@period)
    and @period >= 0
    and (every name: Text { @run.stock(@period, name).top >= 0 })
    and not @run.has_node(@period, @past)
    and not @run.has_node(@period, @future)
    and @past != @future
    and (every name: Text {
      is_used = is_named(@measured().edges, name)
      @network.sources.has(name) == (name == @past or (is_used and @run.sources.has(name)))
        and @network.destinations.has(name)
          == (name == @future or (is_used and @run.destinations.has(name)))
        and @network.losses.has(name) == (is_used and @run.losses.has(name))
    })
    and @network.edges.size == count + 2 * @run.stores.size
    and identical(@network.edges[..count], @measured().edges)
    and every at, store in @run.stores {
      moves(@network.edges[count + at], @past, store.name, @run.stock(@period, store.name))
        and moves(
          @network.edges[count + @run.stores.size + at],
          store.name,
          @future,
          @run.stock(@period + 1, store.name),
        )
    }
}

spec fn moves(edge: Edge, from: Text, to: Text, amount: Ratio) -> Bool {
  edge.from == from and edge.to == to and edge.amount.value() == amount
}

// The edges that bring the opening stock, and those that take the closing stock away.
spec fn Booking.arrivals(self) -> [Edge] {
  require @is_valid()

  @network.edges[@measured().edges.size..@measured().edges.size + @run.stores.size]
}

spec fn Booking.departures(self) -> [Edge] {
  require @is_valid()

  @network.edges[@measured().edges.size + @run.stores.size..]
}

proof fn edges_split(booking: Booking) {
  require booking.is_valid()

  spec run = booking.run
  claim identical(
    booking.network.edges,
    booking.measured().edges + booking.arrivals() + booking.departures(),
  )
  claim booking.arrivals().size == run.stores.size and every at, edge in booking.arrivals() {
    moves(edge, booking.past, run.stores[at].name, run.stock(booking.period, run.stores[at].name))
  }

  claim booking.departures().size == run.stores.size and every at, edge in booking.departures() {
    name = run.stores[at].name
    moves(edge, name, booking.future, run.stock(booking.period + 1, name))
  }
}

proof fn totals_join(left: [Edge], right: [Edge], node: Text) {
  claim inflow(left + right, node) == inflow(left, node).plus(inflow(right, node))
  claim outflow(left + right, node) == outflow(left, node).plus(outflow(right, node))

  if right.last() is some(last) {
    spec before = right[..right.size - 1]
    totals_join(left, before, node)
    ratio.plus_regroups(inflow(left, node), inflow(before, node), last.amount.value())
    ratio.plus_regroups(outflow(left, node), outflow(before, node), last.amount.value())
  }
}

// The totals of a node that at most one edge enters, or that at most one leaves.
proof fn totals_of_one(edges: [Edge], node: Text, at: Int) {
  claim if every other, edge in edges { (edge.to == node) == (other == at) } {
    inflow(edges, node)
      == if edges.get(at) is some(edge) { edge.amount.value() } else { ratio.of(0) }
  }

  claim if every other, edge in edges { (edge.from == node) == (other == at) } {
    outflow(edges, node)
      == if edges.get(at) is some(edge) { edge.amount.value() } else { ratio.of(0) }
  }

  if not edges.is_empty() { totals_of_one(edges[..edges.size - 1], node, at) }
}

proof fn stock_totals(booking: Booking, node: Text) {
  require booking.is_valid(), node != booking.past, node != booking.future
  claim inflow(booking.arrivals(), node) == booking.run.stock(booking.period, node)
  claim outflow(booking.departures(), node) == booking.run.stock(booking.period + 1, node)
  claim outflow(booking.arrivals(), node).top == 0 and inflow(booking.departures(), node).top == 0

  edges_split(booking)
  spec at = booking.run.stores.find_where(store => store.name == node) else -1
  prove every other, store in booking.run.stores { (store.name == node) == (other == at) }
  totals_of_one(booking.arrivals(), node, at)
  totals_of_one(booking.departures(), node, at)
  totals_of_one(booking.arrivals(), node, -1)
  totals_of_one(booking.departures(), node, -1)
}

proof fn booked_totals(booking: Booking, node: Text) {
  require booking.is_valid(), node != booking.past, node != booking.future
  claim inflow(booking.network.edges, node)
    == inflow(booking.measured().edges, node).plus(booking.run.stock(booking.period, node))
  claim outflow(booking.network.edges, node)
    == outflow(booking.measured().edges, node).plus(booking.run.stock(booking.period + 1, node))

  edges_split(booking)
  stock_totals(booking, node)
  totals_join(booking.measured().edges, booking.arrivals(), node)
  totals_join(booking.measured().edges + booking.arrivals(), booking.departures(), node)
}

proof fn stock_makes_up(stock: Ratio, received: Ratio, sent: Ratio) {
  claim received.plus(stock) == sent.plus(stock.plus(received.minus(sent)))

  ratio.difference_undoes(received, sent)
  ratio.plus_regroups(stock, received.minus(sent), sent)
}

// Each booked edge is one of the caller's, or brings a store's stock, or takes it away.
proof fn kinds_of_edge(booking: Booking) {
  require booking.is_valid()

  spec run = booking.run
  claim every edge in booking.network.edges {
    (any given in booking.measured().edges { identical(given, edge) })
      or (run.has_store(edge.to)
        and moves(edge, booking.past, edge.to, run.stock(booking.period, edge.to)))
      or (run.has_store(edge.from)
        and moves(edge, edge.from, booking.future, run.stock(booking.period + 1, edge.from)))
  }
}

proof fn booking_balances(booking: Booking) {
  require booking.is_valid()
  claim booking.network.is_well_formed() and booking.network.is_balanced()

  kinds_of_edge(booking)
  spec edges = booking.measured().edges
  prove every node: Text {
    if booking.network.is_junction(node) { not booking.network.is_unbalanced_at(node) }
  } by {
    booked_totals(booking, node)
    network.unnamed_has_no_flow(edges, node)
    stock_makes_up(
      booking.run.stock(booking.period, node),
      inflow(edges, node),
      outflow(edges, node),
    )
    prove not booking.run.is_unbalanced_at(booking.period, node)
  }
}

// Apart from the past and the future, the booked network has the nodes in use, and the run's flows.
proof fn nodes_are_kept(booking: Booking, node: Text) {
  require booking.is_valid()

  spec is_own = node != booking.past and node != booking.future
  claim booking.run.is_in_use(booking.period, node) == (is_own and booking.network.has_node(node))
  claim if is_own {
    booking.network.throughput(node) == booking.run.throughput(booking.period, node)
  }

  claim if is_own {
    booking.network.is_fed(node) == booking.run.is_fed(booking.period, node)
  }

  if is_own {
    booked_totals(booking, node)
    network.unnamed_has_no_flow(booking.measured().edges, node)
    prove booking.network.throughput(node) == booking.run.throughput(booking.period, node)
    fed_if_booked_is(booking, node)
    if booking.run.is_in_use(booking.period, node) { booked_is_fed(booking, node) }
  }
}

spec fn Booking.is_reached(self, node: Text) -> Bool {
  any start: Text {
    (@run.sources.has(start) or @run.stock(@period, start).top > 0)
      and @measured().reaches(start, node)
  }
}

spec fn Booking.is_reached_as_booked(self, node: Text) -> Bool {
  any source in @network.sources { @network.reaches(source, node) }
}

proof fn reach_spreads(booking: Booking) {
  require booking.is_valid()
  claim every edge in booking.network.edges {
    if edge.has_flow() and (edge.from == booking.past or booking.is_reached(edge.from)) {
      edge.to == booking.future or booking.is_reached(edge.to)
    }
  }

  prove every at, edge in booking.measured().edges {
    if edge.has_flow() and booking.is_reached(edge.from) { booking.is_reached(edge.to) }
  } by {
    prove every start: Text {
      if booking.measured().reaches(start, edge.from) { booking.measured().reaches(start, edge.to) }
    } by {
      network.reaches_along(booking.measured(), start, at)
    }
  }

  prove every node: Text {
    if booking.run.stock(booking.period, node).top > 0 { booking.is_reached(node) }
  } by {
    network.reaches_itself(booking.measured(), node)
  }
}

proof fn fed_if_booked_is(booking: Booking, node: Text) {
  require booking.is_valid(), node != booking.past, node != booking.future
  claim if booking.is_reached_as_booked(node) { booking.is_reached(node) }

  reach_spreads(booking)
  prove every source in booking.network.sources {
    if booking.network.reaches(source, node) { booking.is_reached(node) }
  } by {
    network.stays_inside(
      booking.network,
      other => other == booking.past or other == booking.future or booking.is_reached(other),
      source,
      node,
    )
  }
}

proof fn reach_spreads_as_booked(booking: Booking) {
  require booking.is_valid()
  claim every at, edge in booking.measured().edges {
    if edge.has_flow() and booking.is_reached_as_booked(edge.from) {
      booking.is_reached_as_booked(edge.to)
    }
  } by {
    prove every source in booking.network.sources {
      if booking.network.reaches(source, edge.from) { booking.network.reaches(source, edge.to) }
    } by {
      network.reaches_along(booking.network, source, at)
    }
  }
}

proof fn booked_is_fed(booking: Booking, node: Text) {
  require booking.is_valid(), booking.run.is_in_use(booking.period, node)
  claim if booking.is_reached(node) { booking.is_reached_as_booked(node) }

  spec booked = booking.network

  prove every at, store in booking.run.stores {
    if booking.run.stock(booking.period, store.name).top > 0 {
      booked.reaches(booking.past, store.name)
    }
  } by {
    network.reaches_along(booked, booking.past, booking.measured().edges.size + at)
  }

  prove every edge in booking.measured().edges {
    booking.run.is_in_use(booking.period, edge.from)
      and if edge.has_flow() and booking.is_reached_as_booked(edge.from) {
        booking.is_reached_as_booked(edge.to)
      }
  } by {
    reach_spreads_as_booked(booking)
  }

  prove every start: Text {
    if (booking.run.sources.has(start) or booking.run.stock(booking.period, start).top > 0)
        and booking.measured().reaches(start, node) {
      booking.is_reached_as_booked(node)
    }
  } by {
    network.reaches_itself(booked, start)
    network.stays_inside(
      booking.measured(),
      other => booking.is_reached_as_booked(other)
        or not booking.run.is_in_use(booking.period, other),
      start,
      node,
    )
  }
}

pub proof fn is_as_booked(period: Period, name: Text) {
  require period.run.has_node(period.number, name)
  claim period.layout.network.has_node(name) == period.run.is_in_use(period.number, name)
  claim period.layout.network.throughput(name) == period.run.throughput(period.number, name)
  claim period.layout.network.is_fed(name) == period.run.is_fed(period.number, name)

  nodes_are_kept(period.booking(), name)
}

pub proof fn unused_has_no_flow(run: Run, period: Int, name: Text) {
  claim run.is_in_use(period, name)
    or (run.throughput(period, name).top == 0 and not run.is_fed(period, name))

  network.unnamed_has_no_flow(run.measured(period).edges, name)
}

pub proof fn stock_feeds(period: Period, store: Text) {
  require period.run.stock(period.number, store).top != 0
  claim period.run.is_fed(period.number, store)

  spec measured = period.run.measured(period.number)
  network.signs_of_totals(measured.edges, store)
  network.reaches_itself(measured, store)
}

pub proof fn source_feeds(period: Period, source: Text) {
  require period.run.sources.has(source), period.run.throughput(period.number, source).top != 0
  claim period.run.is_fed(period.number, source)

  spec measured = period.run.measured(period.number)
  network.signs_of_totals(measured.edges, source)
  network.reaches_itself(measured, source)
}

// An edge's flow is fed just when the node that it enters is, and both its ends have flow.
pub proof fn edge_is_as_its_ends(period: Period, index: Int) {
  spec run = period.run
  spec edges = run.measured(period.number).edges

  require 0 <= index < edges.size, edges[index].has_flow()

  claim run.throughput(period.number, edges[index].from).top > 0
  claim run.is_fed(period.number, edges[index].from) == run.is_fed(period.number, edges[index].to)

  network.ends_have_throughput(period.layout.network, index)
  network.unfed_flow_is_closed(period.layout.network, period.layout.names())
  nodes_are_kept(period.booking(), edges[index].from)
  nodes_are_kept(period.booking(), edges[index].to)
}

pub proof fn is_well_formed(period: Period) {
  claim period.run.measured(period.number).is_well_formed()
}

pub proof fn closing_stock_is_fed(period: Period, name: Text) {
  claim period.run.stock(period.number + 1, name).top == 0 or period.run.is_fed(period.number, name)

  spec booking = period.booking()
  spec booked = period.layout.network
  if period.run.stores.find_where(store => store.name == name) is some(at) {
    spec index = period.edge_count + period.run.stores.size + at
    prove moves(booked.edges[index], name, period.future, period.run.stock(period.number + 1, name))
    if booked.edges[index].has_flow() {
      network.ends_have_throughput(booked, index)
      network.unfed_flow_is_closed(booked, period.layout.names())
      prove booked.is_end(period.future) and booked.is_fed(period.future)
      nodes_are_kept(booking, name)
    }
  }
}

// A booked edge that has flow leaves a fed node, unless it's one of the caller's.
proof fn stock_is_fed(period: Period, index: Int) {
  spec booked = period.layout.network

  require period.edge_count <= index < booked.edges.size, booked.edges[index].has_flow()

  claim booked.is_fed(booked.edges[index].from)

  spec edge = booked.edges[index]
  edges_split(period.booking())

  prove booked.sources.has(edge.from) or booked.is_end(edge.to)
  network.ends_have_throughput(booked, index)
  network.reaches_itself(booked, edge.from)
  network.unfed_flow_is_closed(booked, period.layout.names())
}

proof fn circulations_are_kept(period: Period, found: [Circulation]) {
  require layout.are_untraceable(found, period.layout.network)
  claim are_untraceable_in(found, period.run, period.number)

  spec run = period.run
  spec booked = period.layout.network
  prove every name: Text {
    run.is_fed(period.number, name) == (run.has_node(period.number, name) and booked.is_fed(name))
  } by {
    nodes_are_kept(period.booking(), name)
    if not run.has_node(period.number, name) {
      strangers_have_nothing(run, period.number, name, _ => ratio.of(0))
    }
  }

  prove every index, edge in booked.edges {
    if edge.has_flow() and index >= period.edge_count { booked.is_fed(edge.from) }
  } by {
    stock_is_fed(period, index)
  }
}
