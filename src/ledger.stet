// Follows some things, such as the sources' flows or the charges, through the periods of a run.
//
// What a store holds gets longer to write with each period. So a period is solved without knowing
// it, in short numbers: origin n stands for what store n holds at the period's start. The things
// that are followed are the origins after those. The long numbers come in when someone asks.

import ./account { Account }
import ./combination { Combination }
import ./fraction { Fraction }
import ./mixing { Injection }
import ./period { Period }
import ./schedule { Schedule }
import ./transfer { Transfer }

// How many periods apart the stores' contents are worked out in advance. To do that for every
// period would take longer than all the rest of a year's tracing.
const checkpoint_interval = 16

// A period, solved in terms of what the stores hold at its start.
data Step {
  added: List<Injection>,
  // What a unit of each node's flow holds.
  levels: List<Combination>,
  transfer: Transfer,
}

pub type Ledger {
  pub readonly schedule: Frozen<Schedule>,
  // How many things it follows.
  count: Size,
  steps: List<Step>,
  // What each store holds at the start of period 0, and of each interval after it.
  checkpoints: List<List<Combination>>,
}

// `opening` has what each store holds at first, and `added` what enters the flow in each period.
pub fn Ledger.of(
  schedule: Frozen<Schedule>,
  count: Size,
  take opening: List<Combination>,
  added: [List<Injection>],
) -> Ledger {
  steps = List.filled_by(added.size, at => solve(schedule, schedule.periods[at], added[at]))
  var checkpoints: List<List<Combination>> = [opening]
  for done in 0..(steps.size - 1) / checkpoint_interval {
    last = (done + 1) * checkpoint_interval - 1
    checkpoints.push(steps[last].transfer.kept.map(held => resolve(held, last, steps, checkpoints)))
  }

  Ledger { schedule, count, steps, checkpoints }
}

fn solve(schedule: Schedule, period: Period, added: [Injection]) -> Step {
  var injections = copy added
  for origin, store in schedule.stores {
    if period.opening[store].is_zero() { continue }
    node = period.layout.numbers[store]
    injections.push(Injection { node, origin, quantity: Fraction.from_int(1) })
  }

  levels = mixing.concentrations(period.layout, injections)
  kept =
    schedule.stores.map(store => levels[period.layout.numbers[store]].scaled(period.closing[store]))
  received = (schedule.destinations + schedule.losses).map(end => {
    node = period.layout.numbers[end]
    levels[node].scaled(period.layout.nodes[node].throughput)
  })

  Step { added, levels, transfer: Transfer { kept, received } }
}

// Puts what the stores hold at the start of a period into a value that's in terms of that.
fn resolve(
  value: Combination,
  period: Int,
  steps: [Step],
  checkpoints: [List<Combination>],
) -> Combination {
  latest = period / checkpoint_interval
  var earlier = copy value
  for at in reverse latest * checkpoint_interval..period {
    earlier = earlier.expanded(steps[at].transfer.kept)
  }

  earlier.expanded(checkpoints[latest])
}

// What a unit of a node's flow holds in a period.
pub fn Ledger.level(self, period: Int, node: Int) -> Combination {
  resolve(@steps[period].levels[node], period, @steps, @checkpoints)
}

// An account of each thing from the start of one period to the end of another, or none if those
// aren't a span of the run.
pub fn Ledger.accounts(self, first: Int, last: Int) -> List<Account>? {
  if not (0 <= first <= last < @steps.size) { return none }

  stores = @schedule.stores
  held = List.filled_by(stores.size, store => Combination.single(store, Fraction.from_int(1)))
  span = across(@steps[first..=last])
  split = @schedule.destinations.size

  opening = @amounts(stores, held, first)
  added = @added_in(@steps[first..=last])
  delivered = @amounts(@schedule.destinations, span.received[..split], first)
  lost = @amounts(@schedule.losses, span.received[split..], first)
  closing = @amounts(stores, span.kept, first)
  List.filled_by(@count, at => {
    Account {
      opening: opening[at],
      added: added[at],
      delivered: delivered[at],
      lost: lost[at],
      closing: closing[at],
    }
  })
}

// Joining halves keeps most of the work on short numbers, where a period at a time wouldn't.
fn across(steps: [Step]) -> Transfer {
  require not steps.is_empty()
  decreases steps.size

  if steps is [only] { return only.transfer }
  middle = steps.size / 2
  across(steps[..middle]).then(across(steps[middle..]))
}

// Who has how much of each thing. The values are in terms of the stores at the period's start.
fn Ledger.amounts(
  self,
  names: [Text],
  values: [Combination],
  period: Int,
) -> List<Map<Text, Fraction>> {
  resolved = values.map(value => resolve(value, period, @steps, @checkpoints))
  account.by_origin(names, resolved, @schedule.stores.size, @count)
}

fn Ledger.added_in(self, steps: [Step]) -> List<Fraction> {
  var totals = List.filled(@count, Fraction.zero())
  for step in steps {
    for injection in step.added {
      totals[injection.origin - @schedule.stores.size].increase(injection.quantity)
    }
  }

  totals
}
