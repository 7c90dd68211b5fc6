// Carries charges through a run. What reaches a store stays with its stock.

import ./charges { Charge, ChargeRefusal, Place }
import ./combination { Combination }
import ./journal { Course, Journal, course_is_never_negative }
import ./layout { Site }
import ./ledger { Ledger }
import ./mixing { Injection }
import ./period { Period, is_as_booked }
import ./ratio { Ratio }
import ./run { Run }
import ./schedule { Schedule }
import ./solution

// A charge at a place in one period. An edge is known by its index in that period's list.
pub data PeriodCharge { period: Int, charge: Charge }

pub type RunChargeRefusal = unknown_period(Int) | in_period(Int, ChargeRefusal)

RunChargeRefusal is Shown {
  fn text(self) -> Text {
    match self {
      :unknown_period(period) => "the run has no period {period}"
      :in_period(period, refused) => "in period {period}, {refused}"
    }
  }
}

// Its period and its place exist, and either it comes to nothing or there's traced flow or stock to
// carry it.
pub spec fn PeriodCharge.can_be_carried(self, run: Run) -> Bool {
  0 <= @period < run.periods.size
    and is_in(@charge.place(), run, @period)
    and (@quantity(run).top == 0 or (@flow(run).top != 0 and run.is_fed(@period, @entry(run))))
}

spec fn is_in(place: Place, run: Run, period: Int) -> Bool {
  match place {
    :node(name) => run.has_node(period, name)
    :edge(index) => 0 <= index < run.measured(period).edges.size
  }
}

// The node where it's mixed in.
spec fn PeriodCharge.entry(self, run: Run) -> Text { @charge.place().entry(run.measured(@period)) }

spec fn PeriodCharge.flow(self, run: Run) -> Ratio {
  if @charge.place() is :node(name) {
    run.throughput(@period, name)
  } else {
    @charge.place().flow(run.measured(@period))
  }
}

// What it comes to.
pub spec fn PeriodCharge.quantity(self, run: Run) -> Ratio {
  match @charge {
    :total(_, quantity) => quantity.value()
    :per_unit(_, rate) => rate.value().times(@flow(run))
  }
}

spec fn charged_in(placed: [PeriodCharge], run: Run, period: Int) -> Ratio {
  ratio.sum(placed, one => if one.period == period { one.quantity(run) } else { ratio.of(0) })
}

spec fn charged_at(placed: [PeriodCharge], run: Run, period: Int, node: Text) -> Ratio {
  ratio.sum(placed, one => {
    if one.period == period and one.entry(run) == node { one.quantity(run) } else { ratio.of(0) }
  })
}

// Whether the stores open with none of it, and it gains just what's charged.
pub spec fn is_of_charges(course: Course, placed: [PeriodCharge]) -> Bool {
  run = course.run()
  (every store: Text { course.at(0).held(store).top == 0 })
    and every period in 0..run.periods.size {
      course.at(period).total_added() == charged_in(placed, run, period) and every node: Text {
        course.at(period).added(node) == charged_at(placed, run, period, node)
      }
    }
}

// The ledger follows one thing, which is all the charges.
pub fn follow(schedule: Frozen<Schedule>, placed: [PeriodCharge]) -> Ledger fails RunChargeRefusal {
  claim succeeds == every one in placed { one.can_be_carried(schedule.run) }
  claim if succeeds {
    identical(result.journal.schedule, schedule) and result.journal.count == 1
  }

  claim if succeeds { is_of_charges(result.journal.course(0), placed) }

  origin = schedule.origin_of(0)
  var added = List.filled(schedule.periods.size, List<Injection>())
  for at, one in placed {
    invariant every done in placed[..at] { done.can_be_carried(schedule.run) }
    invariant added.size == schedule.periods.size and every period, injections in added {
      are_injections_for(injections, placed[..at], schedule.periods[period], origin)
    }

    if not (0 <= one.period < schedule.periods.size) { fail :unknown_period(one.period) }
    found = charges.injection_for(one.charge, locate(schedule, one), origin) catch refused {
      fail :in_period(one.period, refused)
    }

    if found is some(injection) { added[one.period].push(injection) }
  }

  opening = List.filled(schedule.stores.size, Combination.total([]))
  Ledger.of(Journal.of(schedule, 1, opening, added))
}

spec fn are_injections_for(
  injections: [Injection],
  placed: [PeriodCharge],
  period: Period,
  origin: Int,
) -> Bool {
  solution.are_additions(injections, period, origin, origin + 1)
    and solution.added_in_all(injections, origin) == charged_in(placed, period.run, period.number)
    and every node: Text {
      mixing.added_at(period.layout, injections, origin, node)
        == charged_at(placed, period.run, period.number, node)
    }
}

fn locate(schedule: Schedule, placed: PeriodCharge) -> Site? {
  spec run = schedule.run
  spec entry = placed.entry(run)

  proved require 0 <= placed.period < schedule.periods.size
  claim (result is not none) == is_in(placed.charge.place(), run, placed.period)
  claim if result is some(site) {
    run.has_node(placed.period, entry)
      and site.has(
        placed.flow(run),
        entry,
        run.is_fed(placed.period, entry),
        schedule.periods[placed.period].layout,
      )
  }

  :total(place, _) | :per_unit(place, _) = placed.charge
  match place {
    :node(name) => schedule.site_at(placed.period, name)
    :edge(index) => {
      // The layout also has the edges that book the stock, which can't be charged.
      booked = schedule.periods[placed.period]
      if not booked.has_edge(index) { return none }
      proof is_as_booked(booked, entry)
      booked.layout.site_on(index)
    }
  }
}

pub proof fn only_credits_are_negative(course: Course, placed: [PeriodCharge]) {
  require is_of_charges(course, placed)
  require every one in placed { one.quantity(course.run()).top >= 0 }
  claim course.is_never_negative()

  prove every period in 0..course.run().periods.size {
    every node: Text { charged_at(placed, course.run(), period, node).top >= 0 }
  } by {
    sign_of_charges(placed, course.run(), period)
  }

  course_is_never_negative(course)
}

proof fn sign_of_charges(placed: [PeriodCharge], run: Run, period: Int) {
  require every one in placed { one.quantity(run).top >= 0 }
  claim every node: Text { charged_at(placed, run, period, node).top >= 0 }

  if not placed.is_empty() { sign_of_charges(placed[..placed.size - 1], run, period) }
}
