// Turns generated values into a balanced network, in the package's form and in the model's.

import big { Integer }
import flowtrace { Edge, Fraction, Network }
import random
import ./model { Flow, Model, node_count }

// Some of these differ only in ways that a careless comparison would miss.
pub const names: List<Text> = [
  "town", "Town", "town ", "", "é", "e", "0", "00", "a", "b", "c", "d", "f", "g", "h", "i",
]

pub type Node = Int where 0 <= it < node_count

// Any of the first ten nodes may be declared, in any order and more than once.
pub type Declarable = Int where 0 <= it < 10
pub type Declared = List<Declarable> where it.size <= 5

pub type Bottom = Int where 1 <= it <= 1000
pub type Top = ordinary(u8) | long(u64) | huge(u8) | tiny(u8)
pub data Amount { top: Top, bottom: Bottom }

// Every balanced network is a sum of paths from a source to an end, of closed loops, and of idle
// edges. A u8 picks one of the nodes that have the role that's needed.
pub type Stops = List<u8> where it.size <= 8
pub type Route = path(u8, Stops, u8, Amount) | circuit(u8, Stops, Amount) | idle(Node, Node)
pub type Routes = List<Route> where it.size <= 12

pub data Plan {
  sources: Declared,
  destinations: Declared,
  losses: Declared,
  routes: Routes,
  shuffle_seed: u8,
}

// The lists have each node once, in the order declared. The model counts in units of 1 / `unit`.
pub data Sample {
  network: Network,
  sources: List<Int>,
  destinations: List<Int>,
  losses: List<Int>,
  flows: List<Flow>,
  unit: Integer,
  model: Model,
}

pub fn Sample.of(plan: Plan) -> Sample {
  // A node keeps the first role that it's given.
  sources = plan.sources.map(node => Int(node))
  destinations = plan.destinations.map(node => Int(node)).filter(node => not sources.has(node))
  losses = plan.losses.map(node => Int(node)).filter(node => not (sources + destinations).has(node))

  var unit = Integer.from_int(1)
  for route in plan.routes {
    if route is :path(_, _, _, amount) | :circuit(_, _, amount) { unit = unit.mul(amount.below()) }
  }

  var flows = plan.routes.flat_map(route => flows_of(route, sources, destinations + losses, unit))
  var rng = random.new(plan.shuffle_seed)
  rng.shuffle(edit flows)

  network = Network {
    sources: names_of(sources),
    destinations: names_of(destinations),
    losses: names_of(losses),
    edges: flows.map(flow => {
      amount = Fraction.from_big(flow.amount, unit)
      Edge { from: names[flow.from], to: names[flow.to], amount }
    }),
  }

  Sample {
    network,
    sources: Set.of(sources).keys(),
    destinations: Set.of(destinations).keys(),
    losses: Set.of(losses).keys(),
    model: Model.of(sources, flows),
    flows,
    unit,
  }
}

pub fn names_of(nodes: [Int]) -> List<Text> { nodes.map(node => names[node]) }

// Whether the node is declared, or is on an edge.
pub fn Sample.has(self, node: Int) -> Bool {
  (@sources + @destinations + @losses).has(node)
    or @flows.any(flow => flow.from == node or flow.to == node)
}

fn flows_of(route: Route, sources: [Int], ends: [Int], unit: Integer) -> List<Flow> {
  junctions = List.filled_by(node_count, n => n).filter(n => not sources.has(n) and not ends.has(n))
  match route {
    :path(_, _, _, _) if sources.is_empty() or ends.is_empty() => []
    :path(source, stops, end, amount) => {
      between = stops.map(stop => pick(junctions, stop))
      flows_along(pick(sources, source), between, pick(ends, end), amount.in_units(unit))
    }
    :circuit(start, stops, amount) => {
      between = stops.map(stop => pick(junctions, stop))
      flows_along(pick(junctions, start), between, pick(junctions, start), amount.in_units(unit))
    }
    :idle(from, to) => [Flow { from, to, amount: Integer.from_int(0) }]
  }
}

fn pick(nodes: [Int], choice: u8) -> Int { nodes[Int(choice) % nodes.size] }

fn flows_along(first: Int, stops: [Int], last: Int, amount: Integer) -> List<Flow> {
  List.filled_by(stops.size + 1, at => {
    from = if at == 0 { first } else { stops[at - 1] }
    to = if at == stops.size { last } else { stops[at] }
    Flow { from, to, amount }
  })
}

// Huge and tiny amounts are too far apart for a float or an Int to hold both.
fn far() -> Integer { Integer.from_int(10).pow(20) }

fn Amount.above(self) -> Integer {
  match @top {
    :ordinary(n) | :tiny(n) => Integer.from_int(n)
    :long(n) => big.Nat.from_u64(n).to_integer()
    :huge(n) => far().mul_int(n)
  }
}

fn Amount.below(self) -> Integer {
  if @top is :tiny(_) { far().mul_int(@bottom) } else { Integer.from_int(@bottom) }
}

fn Amount.in_units(self, unit: Integer) -> Integer {
  (unit.div_rem_floor(@below()) else panic("a bottom is positive")).quotient.mul(@above())
}
