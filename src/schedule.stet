// A run that has been accepted, with its periods booked.

import ./fraction { Fraction }
import ./layout { Site }
import ./period { Period, unused_has_no_flow }
import ./ratio
import ./run { Run }
import ./stocktaking { RunRefusal }
import ./terminals { Terminals }

// The stores are in the order declared.
pub type Schedule {
  pub readonly run: ProofOnly<Run>,
  pub readonly terminals: Terminals,
  pub readonly stores: List<Text>,
  pub readonly periods: List<Period>,
}
  claim @run.is_well_formed() and @run.measured(0).is_well_formed()
  claim @terminals.are_of(@run)
  claim @stores.size == @run.stores.size
    and every at, name in @stores { name == @run.stores[at].name }
  claim ratio.are_distinct(@stores)
  claim @periods.size == @run.periods.size
  claim every at, period in @periods { identical(period.run, @run) and period.number == at }

// The sources, once each, in the order declared.
pub spec fn Schedule.sources(self) -> [Text] {
  claim ratio.are_distinct(result)
    and every name: Text { result.has(name) == @run.sources.has(name) }

  @terminals.sources.keys()
}

// A run's first origins stand for what each store holds at the start of a period. Those of the
// things that are followed come after them.
pub spec fn Schedule.origin(self, thing: Int) -> Int { @stores.size + thing }

pub fn Schedule.origin_of(self, thing: Size) -> Int {
  claim result == @origin(thing)

  @stores.size + thing
}

pub fn Schedule.thing_of(self, origin: Int) -> Int {
  proved require origin >= @origin(0)
  claim @origin(result) == origin

  origin - @stores.size
}

// The destinations and the losses.
pub spec fn Schedule.ends(self) -> [Text] {
  opaque

  claim ratio.are_distinct(result) and every name: Text { result.has(name) == @run.is_end(name) }

  ratio.union(@terminals.destinations.keys(), @terminals.losses.keys())
}

pub fn Schedule.of(run: Run) -> Schedule fails RunRefusal {
  claim succeeds == run.is_sound()
  claim if fails refused { refused.is_true_of(run) }
  claim if succeeds { identical(result.run, run) }

  terminals = Terminals.of(run)
  periods = period.book_all(run, terminals, stocktaking.stocks(run, terminals))

  Schedule { run: proof_only(run), terminals, stores: run.stores.map(store => store.name), periods }
}

// The flow through one of a period's nodes, or none if it has no such node. Every period has all
// the run's terminals, though its layout leaves out those that it doesn't use.
pub fn Schedule.site_at(self, period: Int, name: Str) -> Site? {
  proved require 0 <= period < @periods.size
  claim (result is not none) == @run.has_node(period, name)
  claim if result is some(site) {
    site.has(
      @run.throughput(period, name),
      name,
      @run.is_fed(period, name),
      @periods[period].layout,
    )
  }

  booked = @periods[period]
  if booked.node(name) is some(node) { return booked.layout.site_at(node) }
  proof unused_has_no_flow(@run, period, name)
  if @terminals.has(name) { Site { flow: Fraction.zero(), fed_node: none } } else { none }
}
