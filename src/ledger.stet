// Follows some things, such as the sources' flows or the charges, through the periods of a run.
//
// What a store holds gets longer to write with each period. So a period is solved without knowing
// it, in short numbers: origin n stands for what store n holds at the period's start. The things
// that are followed are the origins after those. The long numbers come in when someone asks.

import ./combination { Combination }
import ./fraction { Fraction }
import ./mixing { Injection }
import ./period { Period }
import ./schedule { Schedule }

// How many periods apart the stores' contents are worked out in advance. To do that for every
// period would take longer than all the rest of a year's tracing.
const checkpoint_interval = 16

// A period, solved in terms of what the stores hold at its start.
data Step {
  // What a unit of each node's flow holds.
  levels: List<Combination>,
  // What each store holds at the end.
  kept: List<Combination>,
}

pub type Ledger {
  pub readonly schedule: Frozen<Schedule>,
  steps: List<Step>,
  // What each store holds at the start of period 0, and of each interval after it.
  checkpoints: List<List<Combination>>,
}

// `opening` has what each store holds at first, and `added` what enters the flow in each period.
pub fn Ledger.of(
  schedule: Frozen<Schedule>,
  take opening: List<Combination>,
  added: [List<Injection>],
) -> Ledger {
  steps = List.filled_by(added.size, at => solve(schedule, schedule.periods[at], added[at]))
  var checkpoints: List<List<Combination>> = [opening]
  for done in 0..(steps.size - 1) / checkpoint_interval {
    last = (done + 1) * checkpoint_interval - 1
    checkpoints.push(steps[last].kept.map(held => resolve(held, last, steps, checkpoints)))
  }

  Ledger { schedule, steps, checkpoints }
}

fn solve(schedule: Schedule, period: Period, added: [Injection]) -> Step {
  var injections = copy added
  for origin, store in schedule.stores {
    if period.opening[store].is_zero() { continue }
    node = period.layout.numbers[store]
    injections.push(Injection { node, origin, quantity: Fraction.from_int(1) })
  }

  levels = mixing.concentrations(period.layout, injections)
  kept =
    schedule.stores.map(store => levels[period.layout.numbers[store]].scaled(period.closing[store]))
  Step { levels, kept }
}

// Puts what the stores hold at the start of a period into a value that's in terms of that.
fn resolve(
  value: Combination,
  period: Int,
  steps: [Step],
  checkpoints: [List<Combination>],
) -> Combination {
  latest = period / checkpoint_interval
  var earlier = copy value
  for at in reverse latest * checkpoint_interval..period {
    earlier = earlier.expanded(steps[at].kept)
  }

  earlier.expanded(checkpoints[latest])
}

// What a unit of a node's flow holds in a period.
pub fn Ledger.level(self, period: Int, node: Int) -> Combination {
  resolve(@steps[period].levels[node], period, @steps, @checkpoints)
}
