// Traces known flows back to their sources by proportional mixing. MAINTAINING.md explains the
// words that the modules use, and which to read first.

pub module

must only panic explicitly

import graph
import ./src/account
import ./src/allocation
import ./src/balance
import ./src/blend
import ./src/charges
import ./src/combination { Combination }
import ./src/fraction
import ./src/journal
import ./src/layout { Layout, are_untraceable }
import ./src/ledger { Ledger }
import ./src/network
import ./src/period { are_untraceable_in, edge_is_as_its_ends }
import ./src/ratio
import ./src/refusal
import ./src/run
import ./src/run_charges
import ./src/schedule { Schedule }
import ./src/solution
import ./src/stocktaking
import ./src/supplies
import ./src/whole

pub type Fraction = fraction.Fraction
pub type Edge = network.Edge
pub type Network = network.Network

pub type Refusal = refusal.Refusal
pub type BadEdge = refusal.BadEdge
pub type EdgeFault = refusal.EdgeFault
pub type Imbalance = balance.Imbalance

pub type Blend = blend.Blend
pub type Share = blend.Share
pub type Circulation = layout.Circulation
pub type Allocation = allocation.Allocation

pub type Place = charges.Place
pub type Charge = charges.Charge
pub type ChargeRefusal = charges.ChargeRefusal

pub type Store = run.Store
pub type Run = run.Run

pub type RunRefusal = stocktaking.RunRefusal
pub type BadStock = stocktaking.BadStock
pub type Shortfall = stocktaking.Shortfall

pub type Account = account.Account
pub type PeriodCharge = run_charges.PeriodCharge
pub type RunChargeRefusal = run_charges.RunChargeRefusal

// What a Fraction is worth, for use in claims.
pub type Ratio = ratio.Ratio

// The way of a source's flow, or of some charges, through a run and through one period, for claims.
pub type Course = journal.Course
pub type Passage = solution.Passage

pub type Trace {
  layout: Layout,
  levels: List<Combination>,
  // The circulation that no source feeds, in the order of each one's first edge. None of it
  // reaches a destination or a loss, so it doesn't affect the rest of the answer.
  pub readonly untraceable: List<Circulation>,
}
  claim are_untraceable(@untraceable, @network())
  claim blend.are_source_levels(@levels, @layout)

// The network that was traced, for use in claims.
pub spec fn Trace.network(self) -> Network { @layout.network }

// The part of a node's flow that came from a source, for use in claims.
pub spec fn Trace.part(self, node: Text, source: Text) -> Ratio {
  blend.part_at(@layout, @levels, node, source)
}

// Each source's parts obey the rule of even mixing at every node.
pub proof fn sources_mix_evenly(traced: Trace, source: Text) {
  claim traced.network()
    .mixes_evenly(node => traced.network().supply(source, node), node => traced.part(node, source))

  blend.parts_mix_evenly(traced.layout, traced.levels, source)
  network.mixes_alike(
    traced.network(),
    node => traced.layout.network.supply(source, node),
    node => blend.part_at(traced.layout, traced.levels, node, source),
    node => traced.network().supply(source, node),
    node => traced.part(node, source),
  )
}

// Traces every flow in the network back to its sources.
pub fn Trace.of(network: Network) -> Trace fails Refusal {
  claim succeeds == (network.is_well_formed() and network.is_balanced())
  claim if fails refused {
    network.is_well_formed() == refused.lists_imbalances_of(network)
  }

  claim if succeeds { identical(result.network(), network) }

  // Only the packages big and graph can stop it. The first two of these check their answers, the
  // next five are graph's own, and the recursion is big's.
  claim never panics except [
    whole.divide_exactly,
    layout.find_groups,
    graph.Graph.add,
    graph.Graph.end_node,
    graph.Graph.strongly_connected_components,
    graph.Graph.checked,
    graph.components_of,
    "deep recursion",
  ]
  claim terminates

  refusal.check(network)
  layout = Layout.of(network)
  Trace { levels: blend.source_levels(layout), untraceable: layout.circulations(), layout }
}

// The blend on the edge that has this index in the network's list.
pub fn Trace.blend_on(self, edge: Int) -> Blend {
  require 0 <= edge < @edge_count()
  claim result.is_whole()
  claim result.has_parts(source => @part(@network().edges[edge].from, source))
  claim (result is :no_flow) == not @network().edges[edge].has_flow()
  claim (result is :traced(_))
    == (@network().edges[edge].has_flow() and @network().is_fed(@network().edges[edge].from))
  claim never panics except [whole.divide_exactly, "deep recursion"]
  claim terminates

  link = @layout.links[edge]
  if link.amount.is_zero() { return :no_flow }
  proof network.ends_have_throughput(@network(), edge)
  blend.at_node(@layout, @levels, link.from)
}

// The blend of all that passes through a node or ends there, or none if there's no such node.
pub fn Trace.blend_at(self, name: Str) -> Blend? {
  claim if result is some(found) { found.is_whole() }
  claim if result is some(found) { found.has_parts(source => @part(name, source)) }
  claim (result is not none) == @network().has_node(name)
  claim if result is some(found) { (found is :traced(_)) == @network().is_fed(name) }
  claim if result is some(found) {
    (found is :no_flow) == (@network().throughput(name).top == 0)
  }

  claim never panics except [whole.divide_exactly, "deep recursion"]
  claim terminates

  node = try @layout.numbers.get(name)
  blend.at_node(@layout, @levels, node)
}

pub fn Trace.edge_count(self) -> Int {
  claim result == @network().edges.size

  @layout.links.size
}

// The source-by-destination table. It has a row for each source, in the order declared, which says
// how much that source supplied and who received it. Each call works it out again.
pub fn Trace.table(self) -> Map<Text, Allocation> {
  claim every name: Text { result.has(name) == @network().sources.has(name) }
  claim every source, row in result {
    row.total.value() == network.outflow(@network().edges, source)
  }

  claim every source, row in result { row.follows(@network(), node => @part(node, source)) }
  claim never panics except [whole.divide_exactly, "deep recursion"]
  claim terminates

  supplies = List.filled_by(@layout.source_count, source => @layout.nodes[source].throughput)
  proof blend.supplies_are_totals(@layout, @levels, supplies)
  rows = allocation.by_origin(@layout, @levels, supplies)
  spec all = rows
  var by_source = Map<Text, Allocation>()
  for number, row in take rows {
    invariant every name: Text {
      by_source.has(name) == (@layout.numbers.get(name) is some(found) and found < number)
    }

    invariant every name, done in by_source {
      @layout.numbers.get(name) is some(found) and identical(done, all[found])
    }

    by_source[@layout.nodes[number].name] = row
  }

  by_source
}

// Carries charges of one kind, such as costs or emissions, downstream to the destinations and
// losses that received the flow. Each call solves the network's loops again.
pub fn Trace.carry(self, added: [Charge]) -> Allocation fails ChargeRefusal {
  claim succeeds == every charge in added { charge.can_be_carried(@network()) }
  claim if succeeds {
    result.total.value() == ratio.sum(added, charge => charge.quantity(@network()))
  }

  claim if succeeds { charges.is_even_mix(result, added, @network()) }
  claim if succeeds { charges.is_only_downstream(result, added, @network()) }

  // Nobody is paid unless there's a credit.
  claim if succeeds and every charge in added { charge.quantity(@network()).top >= 0 } {
    every name: Text { result.amount(name).top >= 0 }
  }

  claim never panics except [whole.divide_exactly, "deep recursion"]
  claim terminates

  charges.carry(@layout, added)
}

pub type RunTrace {
  supplied: Ledger,
  // For each period, the circulation that neither a source nor any stock feeds.
  pub readonly untraceable: List<List<Circulation>>,
}
  claim supplies.follows_sources(@supplied.journal)
  claim @untraceable.size == @run().periods.size
  claim every number, listed in @untraceable { are_untraceable_in(listed, @run(), number) }

// The run that was traced, for use in claims.
pub spec fn RunTrace.run(self) -> Run { @supplied.journal.schedule.run }

// The way of a source's flow through the run, for use in claims.
pub spec fn RunTrace.course(self, source: Text) -> Course {
  @supplied.journal.course(@supplied.journal.schedule.sources().find(source) else 0)
}

// The part of a node's flow that came from a source, for use in claims.
pub spec fn RunTrace.part(self, period: Int, node: Text, source: Text) -> Ratio {
  supplies.part_at(@supplied.journal, period, node, source)
}

// Each source's opening stock and supply obey the rule of even mixing in every period.
pub proof fn stock_mixes_evenly(traced: RunTrace, source: Text) {
  require traced.run().sources.has(source)

  spec course = traced.course(source)
  claim identical(course.run(), traced.run())
  claim supplies.is_of_source(course, source) and course.is_even_mix()
  claim every period in 0..traced.run().periods.size {
    every node: Text {
      traced.part(period, node, source) == course.at(period).level(node)
    }
  }

  journal.course_mixes_evenly(course)
}

// Traces every period of a run, and carries each store's stock from one to the next.
pub fn RunTrace.of(run: Run) -> RunTrace fails RunRefusal {
  claim succeeds == run.is_sound()
  claim if fails refused { refused.is_true_of(run) }
  claim if succeeds { identical(result.run(), run) }
  claim never panics except [
    whole.divide_exactly,
    layout.find_groups,
    graph.Graph.add,
    graph.Graph.end_node,
    graph.Graph.strongly_connected_components,
    graph.Graph.checked,
    graph.components_of,
    "deep recursion",
  ]
  claim terminates

  schedule = Frozen.of(Schedule.of(run))
  RunTrace {
    supplied: supplies.follow(schedule, run.stores),
    untraceable: schedule.periods.map(booked => booked.circulations()),
  }
}

// The blend on the edge that has this index in a period's list, or none if there's no such edge.
pub fn RunTrace.blend_on(self, period: Int, edge: Int) -> Blend? {
  spec edges = @run().measured(period).edges
  claim (result is not none) == (0 <= edge < edges.size)
  claim if result is some(found) { found.is_whole() }
  claim if result is some(found) {
    found.has_parts(source => @part(period, edges[edge].from, source))
  }

  claim if result is some(found) {
    (found is :no_flow) == not edges[edge].has_flow()
      and (found is :traced(_))
        == (edges[edge].has_flow() and @run().is_fed(period, edges[edge].from))
  }

  claim never panics except [whole.divide_exactly, "deep recursion"]
  claim terminates

  booked = try @supplied.journal.schedule.periods.get(period)
  if not booked.has_edge(edge) { return none }
  link = booked.layout.links[edge]
  if link.amount.is_zero() { return Blend.no_flow }
  proof edge_is_as_its_ends(booked, edge)
  @blend_at(period, booked.layout.nodes[link.from].name)
}

// The blend at a node in a period, or none if there's no such period or it has no such node. At a
// store, that's the blend of what leaves and of what stays.
pub fn RunTrace.blend_at(self, period: Int, name: Str) -> Blend? {
  claim (result is not none)
    == (0 <= period < @run().periods.size and @run().has_node(period, name))
  claim if result is some(found) { found.is_whole() }
  claim if result is some(found) { found.has_parts(source => @part(period, name, source)) }
  claim if result is some(found) {
    (found is :no_flow) == (@run().throughput(period, name).top == 0)
      and (found is :traced(_)) == @run().is_fed(period, name)
  }

  claim never panics except [whole.divide_exactly, "deep recursion"]
  claim terminates

  supplies.blend_at(@supplied, period, name)
}

// A row for each source, in the order declared, from the start of period `first` to the end of
// period `last`. Returns none if that span is empty or goes outside the run.
pub fn RunTrace.table(self, first: Int, last: Int) -> Map<Text, Account>? {
  claim (result is not none) == (0 <= first <= last < @run().periods.size)
  claim if result is some(found) {
    every name: Text { found.has(name) == @run().sources.has(name) }
  }

  claim if result is some(found) {
    every source, row in found { row.adds_up() and row.follows(@course(source), first, last) }
  }

  claim never panics except [whole.divide_exactly, "deep recursion"]
  claim terminates

  sources = @supplied.journal.schedule.terminals.sources
  rows = try @supplied.accounts(first, last)
  spec all = rows
  var by_source = Map<Text, Account>()
  for at, row in take rows {
    invariant every name: Text { by_source.has(name) == sources.keys()[..at].has(name) }
    invariant every name, done in by_source {
      sources.keys().find(name) is some(found) and identical(done, all[found])
    }

    by_source[sources.key_at(at)] = row
  }

  by_source
}

// Charges that have been carried through a run.
pub type RunCharges { carried: Ledger }
  claim @carried.journal.count == 1

// The way of the charges through the run, for use in claims.
pub spec fn RunCharges.course(self) -> Course { @carried.journal.course(0) }

// Carries charges of one kind through the run. Each call solves every period's loops again.
pub fn RunTrace.carry(self, added: [PeriodCharge]) -> RunCharges fails RunChargeRefusal {
  claim succeeds == every charge in added { charge.can_be_carried(@run()) }
  claim if succeeds { identical(result.course().run(), @run()) }
  claim if succeeds { run_charges.is_of_charges(result.course(), added) }
  claim if succeeds { result.course().is_even_mix() }

  // Nobody is paid unless there's a credit.
  claim if succeeds and every charge in added { charge.quantity(@run()).top >= 0 } {
    result.course().is_never_negative()
  } by {
    run_charges.only_credits_are_negative(result.course(), added)
  }

  claim never panics except [whole.divide_exactly, "deep recursion"]
  claim terminates

  carried = run_charges.follow(@supplied.journal.schedule, added)
  proof journal.course_mixes_evenly(carried.journal.course(0))
  RunCharges { carried }
}

// The charges from the start of period `first` to the end of period `last`, including earlier ones
// that the stores still held. Returns none if that span is empty or goes outside the run.
pub fn RunCharges.account(self, first: Int, last: Int) -> Account? {
  claim (result is not none) == (0 <= first <= last < @course().run().periods.size)
  claim if result is some(found) { found.adds_up() and found.follows(@course(), first, last) }
  claim never panics except [whole.divide_exactly, "deep recursion"]
  claim terminates

  (try @carried.accounts(first, last))[0]
}
