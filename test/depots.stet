// Traces networks in which many depots feed one plant. Their shares are short fractions, so they
// mustn't take much time or memory, however long the amounts are.

import flowtrace { Edge, Fraction, Network, Trace }
import random
import tasks

// Each depot mixes two sources of its own, and sends all of that to the plant.
fn depots(count: Int) -> Network {
  var rng = random.new(1), sources = List<Text>(), edges = List<Edge>(), total = 0
  for n in 0..count {
    (a, b) = (1 + rng.below(10_000_000), 1 + rng.below(10_000_000))
    sources.extend(["a{n}", "b{n}"])
    edges.extend([Edge("a{n}", "depot{n}", a), Edge("b{n}", "depot{n}", b)])
    edges.push(Edge("depot{n}", "plant", a + b))
    total += a + b
  }

  edges.push(Edge("plant", "town", total))
  Network { sources, destinations: ["town"], edges }
}

// About ten times the CPU time that each network needs, and a few times the memory.
const limits = tasks.Limits { cpu: :total(3s), memory: 1 << 30 }

fn main() {
  network = depots(40_000)
  cost = tasks.isolated(limits: limits, () => {
    Trace.of(network).carry([:per_unit(:node(network.sources[0]), Fraction(1, 1))]).total
  })

  Console.print("traced, and carried {cost}")
}
