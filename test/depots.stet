// Traces networks in which many depots feed one plant. Their shares are short fractions, so they
// mustn't take much time or memory, however long the amounts are.

import flowtrace { Edge, Fraction, Network, Trace }
import random
import tasks
import ./support/trial { is_within }

// Each depot mixes two sources. They're its own, or the same two for all the depots, and then it
// may also take some flow back from the plant.
type Supply = own | common | recycled

// How a depot's flow gets to the plant.
type Route = direct | through_pipe | through_hub

// Where each depot sends a part of its flow instead, if anywhere.
type Diversion = undiverted | leaking | bypassing

data Shape { depot_count: Int, supply: Supply, route: Route, diversion: Diversion }

Shape is Shown {
  fn text(self) -> Text {
    "{@depot_count} depots, {@supply.name}, {@route.name}, {@diversion.name}"
  }
}

fn reading(edit rng: random.Rng) -> Int { 1 + rng.below(10_000_000_000_000) }

fn Shape.network(self) -> Network {
  var rng = random.new(1), sources = List<Text>(), edges = List<Edge>()
  var onward = Map<Text, Int>(), supplied = 0
  for n in 0..@depot_count {
    depot = "depot {n}"
    var held = 0
    for kind in ["ore", "scrap"] {
      source = if @supply == :own { "{kind} {n}" } else { "{kind}" }
      amount = reading(edit rng)
      sources.push(source)
      edges.push(Edge(source, depot, amount))
      held += amount
    }

    supplied += held
    if @supply == :recycled {
      amount = reading(edit rng)
      edges.push(Edge("plant", depot, amount))
      held += amount
    }

    diverted = if @diversion == :undiverted { 0 } else { rng.below(held) }
    held -= diverted
    match @diversion {
      :undiverted => {}
      :leaking => {
        edges.push(Edge(depot, "leak", diverted))
        supplied -= diverted
      }
      :bypassing => {
        edges.push(Edge(depot, "bypass", diverted))
        onward.get_or_insert("bypass", 0) += diverted
      }
    }

    next: Text = match @route {
      :direct => "plant"
      :through_pipe => "pipe {n}"
      :through_hub => "hub {rng.below(2)}"
    }

    edges.push(Edge(depot, next, held))
    if next != "plant" { onward.get_or_insert(next, 0) += held }
  }

  for node, amount in onward { edges.push(Edge(node, "plant", amount)) }
  edges.push(Edge("plant", "town", supplied))
  Network { sources, destinations: ["town"], losses: ["leak"], edges }
}

// About ten times the CPU time that a network needs, and room for its memory.
const limits = tasks.Limits { cpu: :total(5s), memory: 2 << 30 }

fn trace_and_charge(network: Network) {
  _ = Trace.of(network).carry([:per_unit(:node(network.sources[0]), Fraction(1, 1))])
}

fn main() -> u8 {
  var shapes = List<Shape>()
  for supply in Supply.all {
    for route in Route.all {
      shapes.push(Shape { depot_count: 40_000, supply, route, diversion: :undiverted })
    }
  }

  // A diversion makes the plant's weights long, so these have fewer depots, and no hubs.
  for diversion in [Diversion.leaking, :bypassing] {
    for route in [Route.direct, :through_pipe] {
      shapes.push(Shape { depot_count: 5_500, supply: :own, route, diversion })
    }
  }

  verdicts = shapes.map(shape => {
    network = shape.network()
    is_within(limits, "{shape}", () => trace_and_charge(network))
  })

  if verdicts.has(false) { 1 } else { 0 }
}
