// Follows the sources' flows through a run.

import ./blend { Blend, Share }
import ./combination { Combination }
import ./ledger { Ledger }
import ./mixing { Injection }
import ./period { Period }
import ./run { Store }
import ./schedule { Schedule }

// The ledger's origins are the stores and then the sources.
pub fn follow(schedule: Frozen<Schedule>, stores: [Store]) -> Ledger {
  opening = stores.map(store => opening_of(schedule, store))
  added = schedule.periods.map(period => supplied_in(schedule, period))
  Ledger.of(schedule, schedule.sources.size, opening, added)
}

fn opening_of(schedule: Schedule, store: Store) -> Combination {
  var amounts = List<Combination>()
  for at, source in schedule.sources {
    amount = store.opening.get(source) else continue
    amounts.push(Combination.single(schedule.stores.size + at, amount))
  }

  Combination.total(amounts)
}

fn supplied_in(schedule: Schedule, period: Period) -> List<Injection> {
  var supplies = List<Injection>()
  for at, source in schedule.sources {
    node = period.layout.numbers[source]
    quantity = period.layout.nodes[node].throughput
    if quantity.is_zero() { continue }
    supplies.push(Injection { node, origin: schedule.stores.size + at, quantity })
  }

  supplies
}

pub fn blend_at(supplied: Ledger, period: Int, node: Int) -> Blend {
  schedule = supplied.schedule
  found = schedule.periods[period].layout.nodes[node]
  if found.throughput.is_zero() { return :no_flow }
  if not found.is_fed { return :untraceable }

  :traced(supplied.level(period, node).parts().map(((origin, fraction)) => {
    Share { source: schedule.sources[origin - schedule.stores.size], fraction }
  }))
}
