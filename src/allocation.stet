// An amount, divided among the destinations and losses that received it.

import ./combination { Combination }
import ./fraction { Fraction }
import ./layout { Layout }

// The maps are in the order declared, and leave out those who received nothing.
pub type Allocation {
  pub readonly total: Fraction,
  pub readonly delivered: Map<Text, Fraction>,
  pub readonly lost: Map<Text, Fraction>,
  recipients: Frozen<Set<Text>>,
}
  claim @total.value() == fraction.total(@delivered.values() + @lost.values())

// Returns none if the network has no destination or loss of this name.
pub fn Allocation.received_by(self, name: Str) -> Fraction? {
  if not @recipients.has(name) { return none }
  if @delivered.get(name) is some(amount) { return amount }
  @lost.get(name) else Fraction.zero()
}

// The part of the total that went to a destination or a loss. Returns none if the network has none
// of this name, or if the total is zero.
pub fn Allocation.share_of(self, name: Str) -> Fraction? { (try @received_by(name)).div(@total) }

data Receipts { delivered: Map<Text, Fraction> = Map(), lost: Map<Text, Fraction> = Map() }

// Returns where each origin ended up. `totals` says how much of each entered the network, and
// `concentrations` how much of each is in a unit of flow at each node.
pub fn by_origin(
  layout: Layout,
  concentrations: [Combination],
  totals: [Fraction],
) -> List<Allocation> {
  var receipts = List.filled(totals.size, Receipts {}), names = Set<Text>()
  for number, node in layout.nodes {
    if node.role is :source | :junction { continue }
    names.add(node.name)
    for (origin, weight) in concentrations[number].origins() {
      edit amounts = if node.role == :loss {
        receipts[origin].lost
      } else {
        receipts[origin].delivered
      }

      per_unit = Fraction.from_big(weight, concentrations[number].divisor)
      amounts[node.name] = per_unit.mul(node.throughput)
    }
  }

  recipients = Frozen.of(names)
  var allocations = List<Allocation>()
  for origin, received in take receipts {
    allocations.push(audited(totals[origin], received, recipients))
  }

  allocations
}

fn audited(total: Fraction, take receipts: Receipts, recipients: Frozen<Set<Text>>) -> Allocation {
  Receipts { delivered, lost } = take receipts
  sum = fraction.sum(delivered.values() + lost.values())
  if sum.compare(total) != 0 { panic("all that enters the network is received") }
  Allocation { total, delivered, lost, recipients }
}
