// Carries charges through a run. What reaches a store stays with its stock.

import ./charges { Charge, ChargeRefusal, Place }
import ./combination { Combination }
import ./ledger { Ledger }
import ./mixing { Injection }
import ./period { Period }
import ./schedule { Schedule }

// A charge at a place in one period. An edge is known by its index in that period's list.
pub data PeriodCharge { period: Int, charge: Charge }

pub type RunChargeRefusal = unknown_period(Int) | in_period(Int, ChargeRefusal)

RunChargeRefusal is Shown {
  fn text(self) -> Text {
    match self {
      :unknown_period(period) => "the run has no period {period}"
      :in_period(period, refused) => "in period {period}, {refused}"
    }
  }
}

// The ledger has one origin after the stores, which is all the charges.
pub fn follow(schedule: Frozen<Schedule>, placed: [PeriodCharge]) -> Ledger fails RunChargeRefusal {
  var added = List.filled(schedule.periods.size, List<Injection>())
  for PeriodCharge { period, charge } in placed {
    booked = schedule.periods.get(period) else fail :unknown_period(period)
    found = injection_for(booked, charge) catch refused { fail :in_period(period, refused) }
    if found is some(injection) {
      added[period].push(Injection { ..injection, origin: schedule.stores.size })
    }
  }

  Ledger.of(schedule, 1, List.filled(schedule.stores.size, Combination.total([])), added)
}

// Returns none for a charge that comes to nothing.
fn injection_for(period: Period, charge: Charge) -> Injection? fails ChargeRefusal {
  :total(place, _) | :per_unit(place, _) = charge
  if not has_place(period, place) { fail :unknown_place(place) }
  charges.injection_for(period.layout, charge)
}

// The layout also has the nodes and edges that book the stock, which can't be charged.
fn has_place(period: Period, place: Place) -> Bool {
  match place {
    :node(name) => period.node(name) is not none
    :edge(index) => period.has_edge(index)
  }
}
