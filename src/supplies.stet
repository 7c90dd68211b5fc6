// Follows the sources' flows through a run.

part proofs/pooling

import ./amounts { amount_in, values_add_up }
import ./blend { Blend, Share }
import ./combination { Combination }
import ./journal {
  Course, Journal, are_added, is_opening, course_is_never_negative, passages_are_valid,
  stock_carries,
}
import ./ledger { Ledger }
import ./mixing { Injection }
import ./network { outflow }
import ./period {
  Period, closing_stock_is_fed, fed_flow_is_full, is_well_formed, source_feeds, unused_has_no_flow,
}
import ./ratio { Ratio }
import ./run { Run, Store }
import ./schedule { Schedule }
import ./solution { Passage, are_additions, passage_mixes, added_in_all }

// Whether it opens with the source's stock, and gains just what the source supplies.
pub spec fn is_of_source(course: Course, source: Text) -> Bool {
  run = course.run()
  (every store in run.stores {
    course.at(0).held(store.name) == amount_in(store.opening, source)
  })
    and every period in 0..run.periods.size {
      course.at(period).total_added() == outflow(run.measured(period).edges, source)
        and every node: Text {
          course.at(period).added(node) == run.measured(period).supply(source, node)
        }
    }
}

// Whether the things that it follows are the sources, in their order.
pub spec fn follows_sources(journal: Journal) -> Bool {
  journal.count == journal.schedule.sources().size
    and every thing, source in journal.schedule.sources() {
      is_of_source(journal.course(thing), source)
    }
}

pub fn follow(schedule: Frozen<Schedule>, stores: [Store]) -> Ledger {
  proved require identical(stores, schedule.run.stores)
  claim identical(result.journal.schedule, schedule) and follows_sources(result.journal)

  var opening = List<Combination>(), added = List<List<Injection>>()
  for at, store in stores {
    invariant opening.size == at
    invariant every done, held in opening { is_opening_of(held, schedule, stores[done]) }

    opening.push(opening_of(schedule, store))
  }

  for at, period in schedule.periods {
    invariant added.size == at
    invariant every done, supplies in added {
      are_supplies(supplies, schedule, schedule.periods[done])
    }

    added.push(supplied_in(schedule, period))
  }

  proof opening_is_in_stock(opening, schedule)
  journal = Journal.of(schedule, schedule.terminals.sources.size, opening, added)
  prove follows_sources(journal)
  Ledger.of(journal)
}

spec fn source_of(schedule: Schedule, origin: Int) -> Text? {
  schedule.sources().get(origin - schedule.origin(0))
}

spec fn is_opening_of(held: Combination, schedule: Schedule, store: Store) -> Bool {
  every origin: Int {
    held.part(origin)
      == if source_of(schedule, origin) is some(source) {
        amount_in(store.opening, source)
      } else {
        ratio.of(0)
      }
  }
}

fn opening_of(schedule: Schedule, store: Store) -> Combination {
  claim is_opening_of(result, schedule, store)

  var amounts = List<Combination>()
  sources = schedule.terminals.sources
  for at in 0..sources.size {
    invariant every origin: Int {
      ratio.sum(amounts, value => value.part(origin))
        == if origin < schedule.origin(at) and source_of(schedule, origin) is some(source) {
          amount_in(store.opening, source)
        } else {
          ratio.of(0)
        }
    }

    amount = store.opening.get(sources.key_at(at)) else continue
    amounts.push(Combination.single(schedule.origin_of(at), amount))
  }

  Combination.total(amounts)
}

proof fn opening_is_in_stock(opening: [Combination], schedule: Schedule) {
  require opening.size == schedule.stores.size
  require every at, held in opening { is_opening_of(held, schedule, schedule.run.stores[at]) }
  claim is_opening(opening, schedule, schedule.sources().size)

  prove every store in schedule.run.stores {
    schedule.run.stock(0, store.name).top != 0
      or every _, amount in store.opening { amount.value().top == 0 }
  } by {
    ratio.sign_of_total(store.opening.values(), amount => amount.value())
  }
}

spec fn are_supplies(added: [Injection], schedule: Schedule, period: Period) -> Bool {
  are_additions(added, period, schedule.origin(0), schedule.origin(schedule.sources().size))
    and every thing, source in schedule.sources() {
      is_supply(added, period, schedule.origin(thing), source)
    }
}

spec fn is_supply(added: [Injection], period: Period, origin: Int, source: Text) -> Bool {
  measured = period.run.measured(period.number)
  added_in_all(added, origin) == outflow(measured.edges, source) and every node: Text {
    mixing.added_at(period.layout, added, origin, node) == measured.supply(source, node)
  }
}

fn supplied_in(schedule: Schedule, period: Period) -> List<Injection> {
  proved require identical(period.run, schedule.run)
  claim are_supplies(result, schedule, period)

  sources = period.sources()
  var supplies = List<Injection>()
  for at, source in sources {
    invariant are_additions(
      supplies,
      period,
      schedule.origin(0),
      schedule.origin(schedule.sources().size),
    )
    invariant every injection in supplies {
      source_of(schedule, injection.origin) is some(done) and sources[..at].has(done)
    }

    invariant every thing, done in schedule.sources() {
      if sources[..at].has(done) { is_supply(supplies, period, schedule.origin(thing), done) }
    }

    origin = schedule.origin_of(schedule.terminals.sources.position(source) else never)
    prove source_of(schedule, origin) == source
    node = period.number_of(source)
    quantity = period.layout.nodes[node].throughput
    prove quantity.value() == outflow(period.run.measured(period.number).edges, source)
    proof nothing_is_added(supplies, period, origin)
    if quantity.is_zero() { continue }
    proof source_feeds(period, source)
    supplies.push(Injection { node, origin, quantity })
  }

  prove every thing, source in schedule.sources() {
    is_supply(supplies, period, schedule.origin(thing), source)
  } by {
    if not sources.has(source) {
      nothing_is_added(supplies, period, schedule.origin(thing))
      unused_has_no_flow(period.run, period.number, source)
    }
  }

  supplies
}

proof fn nothing_is_added(added: [Injection], period: Period, origin: Int) {
  require every injection in added { injection.origin != origin }
  claim added_in_all(added, origin).top == 0
  claim every node: Text { mixing.added_at(period.layout, added, origin, node).top == 0 }

  if not added.is_empty() { nothing_is_added(added[..added.size - 1], period, origin) }
}

// The part of a node's flow that came from a source.
pub spec fn part_at(journal: Journal, period: Int, node: Text, source: Text) -> Ratio {
  thing = journal.schedule.sources().find(source) else return ratio.of(0)
  if 0 <= period < journal.solutions.size {
    journal.course(thing).at(period).level(node)
  } else {
    ratio.of(0)
  }
}

pub fn blend_at(supplied: Ledger, period: Int, name: Str) -> Blend? {
  spec run = supplied.journal.schedule.run
  proved require follows_sources(supplied.journal)
  claim (result is not none) == (0 <= period < run.periods.size and run.has_node(period, name))
  claim if result is some(found) {
    (found is :no_flow) == (run.throughput(period, name).top == 0)
      and (found is :traced(_)) == run.is_fed(period, name)
  }

  claim if result is some(found) { found.is_whole() }
  claim if result is some(found) {
    found.has_parts(source => part_at(supplied.journal, period, name, source))
  }

  schedule = supplied.journal.schedule
  if not (0 <= period < schedule.periods.size) { return none }
  site = try schedule.site_at(period, name)
  if site.flow.is_zero() { return Blend.no_flow }
  node = site.fed_node else return Blend.untraceable

  level = supplied.level(period, node)
  parts = level.parts()
  shares = parts.map(((origin, fraction)) => Share {
    source: schedule.terminals.sources.key_at(schedule.thing_of(origin)),
    fraction,
  })

  prove every thing, source in schedule.sources() {
    part_at(supplied.journal, period, name, source) == level.part(schedule.origin(thing))
  }

  // The prover needs a long search to find each source's share, unless it's told where that is.
  prove every at, (origin, _) in parts { source_of(schedule, origin) == shares[at].source }
  prove every thing, source in schedule.sources() {
    level.part(schedule.origin(thing)).top == 0 or any share in shares { share.source == source }
  }

  prove blend.are_parts(shares, source => part_at(supplied.journal, period, name, source))
  prove every thing, source in schedule.sources() {
    level.part(schedule.origin(thing)).top >= 0
  } by {
    supply_is_never_negative(supplied.journal.course(thing), source)
  }

  proof parts_add_up(supplied.journal, period, name, shares)
  Blend.traced(shares)
}
