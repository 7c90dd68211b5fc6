// A run that has been accepted, with its periods booked.

import ./period { Period }
import ./run { Run }
import ./stocktaking { RunRefusal }

// The lists have each name once, in the order declared.
pub type Schedule {
  pub readonly sources: List<Text>,
  pub readonly destinations: List<Text>,
  pub readonly losses: List<Text>,
  pub readonly stores: List<Text>,
  pub readonly periods: List<Period>,
}

pub fn Schedule.of(run: Run) -> Schedule fails RunRefusal {
  stocks = stocktaking.stocks(run)
  stores = run.stores.map(store => store.name)
  periods = List.filled_by(run.periods.size, at => Period.of(run, at, stocks[at], stocks[at + 1]))

  Schedule {
    sources: Set.of(run.sources).keys(),
    destinations: Set.of(run.destinations).keys(),
    losses: Set.of(run.losses).keys(),
    stores,
    periods,
  }
}
