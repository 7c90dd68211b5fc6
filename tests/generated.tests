// Compares the package with the model, on generated networks.

import big { Integer }
import flowtrace { Blend, Charge, Edge, Fraction, Network, Place, Trace }
import ./model { Flow, Model, ends, node_count, sources }

type Source = Int where 0 <= it <= 2
type End = Int where 3 <= it <= 5
type Junction = Int where 6 <= it < node_count
type Amount = Int where 0 <= it <= 1000
type Stops = List<Junction> where it.size <= 8

// Every balanced network is a sum of paths from a source to an end, and of closed loops.
type Route = path(Source, Stops, End, Amount) | circuit(Junction, Stops, Amount)
type Routes = List<Route> where it.size <= 12

fn flows_of(routes: [Route]) -> List<Flow> {
  routes.flat_map(route => match route {
    :path(source, stops, end, amount) => flows_along(source, stops, end, amount)
    :circuit(start, stops, amount) => flows_along(start, stops, start, amount)
  })
}

fn flows_along(first: Int, stops: Stops, last: Int, amount: Int) -> List<Flow> {
  List.filled_by(stops.size + 1, at => {
    from: Int = if at == 0 { first } else { stops[at - 1] }
    to: Int = if at == stops.size { last } else { stops[at] }
    Flow { from, to, amount }
  })
}

fn name(node: Int) -> Text { "n{node}" }

// The model counts in sixtieths, so that the package's amounts have all sorts of denominators.
const unit = 60

fn network_of(flows: [Flow]) -> Network {
  Network {
    sources: ["n0", "n1", "n2"],
    destinations: ["n3", "n4"],
    losses: ["n5"],
    edges: flows.map(flow => {
      Edge { from: name(flow.from), to: name(flow.to), amount: Fraction(flow.amount, unit) }
    }),
  }
}

fn is_ratio(found: Fraction?, top: Integer, bottom: Integer) -> Bool {
  found is some(x) and x.numerator.mul(bottom) == top.mul(x.denominator)
}

fn is_blend_of(found: Blend, expected: Model, node: Int, amount: Int) -> Bool {
  if amount == 0 { return found is :no_flow }
  if not expected.is_fed[node] { return found is :untraceable }
  sources.all(source => {
    top = expected.reach[source][node].mul_int(expected.throughput[source])
    is_ratio(found.share_of(name(source)), top, expected.divisor)
  })
}

test "every blend is the model's" (routes: Routes) {
  flows = flows_of(routes)
  traced = Trace.of(network_of(flows))
  expected = Model.of(flows)
  for edge, flow in flows {
    expect is_blend_of(traced.blend_on(edge), expected, flow.from, flow.amount)
  }

  for node in 0..node_count {
    if traced.blend_at(name(node)) is some(found) {
      expect is_blend_of(found, expected, node, expected.throughput[node])
    } else {
      expect node > 5 and flows.all(flow => flow.from != node and flow.to != node)
    }
  }
}

test "the untraceable edges are those with flow that no source reaches" (routes: Routes) {
  flows = flows_of(routes)
  is_fed = Model.of(flows).is_fed
  circulations = Trace.of(network_of(flows)).untraceable
  for edge, flow in flows {
    listing = circulations.filter(found => found.edges.has(edge))
    expect listing.size == Int(flow.amount > 0 and not is_fed[flow.from])
    expect listing.all(found => found.nodes.has(name(flow.from)) and found.nodes.has(name(flow.to)))
  }
}

test "the table is the model's" (routes: Routes) {
  flows = flows_of(routes)
  rows = Trace.of(network_of(flows)).table()
  expected = Model.of(flows)
  for source in sources {
    row = rows[name(source)]
    supplied = expected.throughput[source]
    expect row.total == Fraction(supplied, unit)
    expect row.lost.all((loss, _) => loss == "n5") and not row.delivered.has("n5")
    for end in ends {
      top = expected.reach[source][end].mul_int(supplied * expected.throughput[end])
      expect is_ratio(row.received_by(name(end)), top, expected.divisor.mul_int(unit))
    }
  }
}

// A charge on an edge, or on the node that it leaves.
data Levy { edge: u8, is_on_node: Bool, is_per_unit: Bool, figure: i8 }

test "carried charges are the model's" (routes: Routes, levies: List<Levy>) {
  flows = flows_of(routes)
  expected = Model.of(flows)
  live = List
    .filled_by(flows.size, edge => edge)
    .filter(edge => flows[edge].amount > 0 and expected.is_fed[flows[edge].from])
  if live.is_empty() { return }

  var charges = List<Charge>(), entering = List.filled(node_count, 0)
  for levy in levies {
    edge = live[Int(levy.edge) % live.size]
    Flow { from, to, amount } = flows[edge]
    place: Place = if levy.is_on_node { :node(name(from)) } else { :edge(edge) }
    passing = if levy.is_on_node { expected.throughput[from] } else { amount }
    figure = Fraction.from_int(levy.figure)
    charges.push(if levy.is_per_unit { :per_unit(place, figure) } else { :total(place, figure) })
    entering[if levy.is_on_node { from } else { to }] += Int(levy.figure)
      * if levy.is_per_unit { passing } else { unit }
  }

  carried = Trace.of(network_of(flows)).carry(charges)
  expect carried.total == Fraction(entering.sum(), unit)
  for end in ends {
    var top = Integer.from_int(0)
    for node, quantity in entering {
      top = top.add(expected.reach[node][end].mul_int(quantity * expected.throughput[end]))
    }

    expect is_ratio(carried.received_by(name(end)), top, expected.divisor.mul_int(unit))
  }
}
