// Rounds the charges of 500,000 houses, checks them, and prints how long that took.

import flowtrace { Allocation, Charge, Edge, Fraction, Network, Trace }
import random
import tasks
import ./support/trial { timed }

const house_count = 500_000

fn town(meters: [Int]) -> Trace {
  destinations = List.filled_by(meters.size, n => "d{n}")
  edges = List.filled_by(meters.size, n => Edge("well", destinations[n], meters[n]))
  Trace.of(Network { sources: ["well"], destinations, edges })
}

// A row needs about a second under `stet test`, so this leaves room for a much slower machine.
const limits = tasks.Limits { cpu: :total(40s) }

fn measure(shape: Str, exact: Allocation) {
  cent = Fraction(1, 100)
  bill = timed(limits, shape, () => exact.rounded(cent) else panic("a cent is positive"))
    else panic("rounding was stopped")

  var total = Fraction.zero()
  for name, amount in exact.delivered {
    billed = bill.received_by(name) else panic("{name} is a house")
    if billed.sub(amount).compare(cent) >= 0 or amount.sub(billed).compare(cent) >= 0 {
      panic("{name} is billed {billed} for {amount}")
    }

    total.increase(billed)
  }

  if total != bill.total { panic("{total} is billed of {bill.total}") }
}

fn main() {
  var rng = random.new(1)
  traced = town(List.filled_by(house_count, _ => 1 + rng.below(9_999)))
  measure("shares of one cost", traced.carry([:total(:node("well"), Fraction(123_456_789, 100))]))

  // The nearest multiples are then some 160,000 cents short, and every house has as good a claim.
  thirds = List.filled_by(house_count, n => Charge.total(:edge(n), Fraction(3 * n + 1, 300)))
  measure("all equally near to halfway", traced.carry(thirds))
}
