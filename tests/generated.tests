// Compares the package with the model, on generated networks.

import big { Integer }
import flowtrace { Allocation, Blend, Charge, ChargeRefusal, Circulation, Fraction, Place, Trace }
import ./model { node_count }
import ./samples { Bottom, Node, Plan, Sample, names, names_of }

fn is_ratio(found: Fraction?, top: Integer, bottom: Integer) -> Bool {
  found is some(x) and x.numerator.mul(bottom) == top.mul(x.denominator)
}

fn is_blend_of(found: Blend, sample: Sample, node: Int, amount: Integer) -> Bool {
  expected = sample.model
  if amount.is_zero() { return found is :no_flow }
  if not expected.is_fed[node] { return found is :untraceable }

  contributors = sample.sources.filter(source => not expected.reach[source][node].is_zero())
  found is :traced(shares)
    and shares.map(share => share.source) == names_of(contributors)
    and sample.sources.all(source => {
      top = expected.reach[source][node].mul(expected.throughput[source])
      is_ratio(found.share_of(names[source]), top, expected.divisor)
    })
}

test "every blend is the model's" (plan: Plan) {
  sample = Sample.of(plan)
  traced = Trace.of(sample.network)
  expect traced.edge_count() == sample.flows.size
  for edge, flow in sample.flows {
    expect is_blend_of(traced.blend_on(edge), sample, flow.from, flow.amount)
  }

  for node in 0..node_count {
    found = traced.blend_at(names[node])
    expect (found is not none) == sample.has(node)
    if found is some(blend) {
      expect is_blend_of(blend, sample, node, sample.model.throughput[node])
    }
  }
}

// The unfed flow that's connected to an edge, found by spreading out from it.
fn circulation_around(sample: Sample, unfed: [Int], edge: Int) -> Circulation {
  var nodes = Set.of([sample.flows[edge].from])
  for _ in 0..node_count {
    for other in unfed {
      if nodes.has(sample.flows[other].from) { nodes.add(sample.flows[other].to) }
    }
  }

  as_first_named = Set.of(sample.flows.flat_map(flow => [flow.from, flow.to])).keys()
  Circulation {
    nodes: names_of(as_first_named.filter(node => nodes.has(node))),
    edges: unfed.filter(other => nodes.has(sample.flows[other].from)),
  }
}

test "the circulations are the connected flows that no source reaches" (plan: Plan) {
  sample = Sample.of(plan)
  unfed = List.filled_by(sample.flows.size, edge => edge).filter(edge => {
    sample.flows[edge].amount.sign() > 0 and not sample.model.is_fed[sample.flows[edge].from]
  })

  var expected = List<Circulation>()
  for edge in unfed {
    expected.push_unique(circulation_around(sample, unfed, edge))
  }

  expect Trace.of(sample.network).untraceable == expected
}

// Whether this is where the model sends the quantities `entering[node] / bottom`.
fn is_allocation_of(
  found: Allocation,
  sample: Sample,
  entering: [Integer],
  bottom: Integer,
) -> Bool {
  expected = sample.model
  var total = Integer.from_int(0), tops = List.filled(node_count, Integer.from_int(0))
  for origin, quantity in entering {
    total = total.add(quantity)
    for node, edit top in tops {
      top = top.add(expected.reach[origin][node].mul(quantity).mul(expected.throughput[node]))
    }
  }

  ends = sample.destinations + sample.losses
  is_ratio(found.total, total, bottom)
    and found.delivered.keys() == names_of(sample.destinations.filter(end => tops[end].sign() != 0))
    and found.lost.keys() == names_of(sample.losses.filter(end => tops[end].sign() != 0))
    and List.filled_by(node_count, node => node).all(node => {
      received = found.received_by(names[node])
      if not ends.has(node) { return received is none }
      is_ratio(received, tops[node], expected.divisor.mul(bottom))
    })
}

test "the table is the model's" (plan: Plan) {
  sample = Sample.of(plan)
  rows = Trace.of(sample.network).table()
  expect rows.keys() == names_of(sample.sources)
  for source in sample.sources {
    var entering = List.filled(node_count, Integer.from_int(0))
    entering[source] = sample.model.throughput[source]
    expect is_allocation_of(rows[names[source]], sample, entering, sample.unit)
  }
}

// A charge on any node, or on any edge, or just outside the list of edges.
type Spot = node(Node) | edge(u8)
data Levy { spot: Spot, is_per_unit: Bool, figure: i8 }

// A levy as the package takes it, and what the model makes of it.
data Placed { charge: Charge, node: Int, quantity: Integer, refusal: ChargeRefusal? }

fn placed(levy: Levy, bottom: Bottom, sample: Sample) -> Placed {
  (place, site) = site_of(levy.spot, sample)
  figure = Fraction(levy.figure, bottom)
  charge: Charge = if levy.is_per_unit { :per_unit(place, figure) } else { :total(place, figure) }
  (node, passing) = site else return Placed {
    charge,
    node: 0,
    quantity: Integer.from_int(0),
    refusal: :unknown_place(place),
  }

  quantity = (if levy.is_per_unit { passing } else { sample.unit }).mul_int(levy.figure)
  refusal: ChargeRefusal? = if quantity.is_zero() {
    none
  } else if passing.is_zero() {
    :no_flow(place)
  } else if not sample.model.is_fed[node] {
    :untraceable(place)
  } else {
    none
  }

  Placed { charge, node, quantity, refusal }
}

// The place, and if it exists, the node where a charge there enters and the flow that passes it.
fn site_of(spot: Spot, sample: Sample) -> (Place, (Int, Integer)?) {
  match spot {
    :node(node) if not sample.has(node) => (:node(names[node]), none)
    :node(node) => (:node(names[node]), (Int(node), sample.model.throughput[node]))
    :edge(choice) => {
      index = Int(choice) % (sample.flows.size + 2) - 1
      (:edge(index), sample.flows.get(index).map(flow => (flow.to, flow.amount)))
    }
  }
}

test "carried charges are the model's" (plan: Plan, levies: List<Levy>, bottom: Bottom) {
  sample = Sample.of(plan)
  traced = Trace.of(sample.network)
  all = levies.map(levy => placed(levy, bottom, sample))
  if all.filter_map(one => one.refusal).first() is some(first) {
    expect traced.carry(all.map(one => one.charge)) fails refusal and refusal == first
  }

  accepted = all.filter(one => one.refusal is none)
  var entering = List.filled(node_count, Integer.from_int(0))
  for one in accepted { entering[one.node] = entering[one.node].add(one.quantity) }

  carried = traced.carry(accepted.map(one => one.charge))
  expect is_allocation_of(carried, sample, entering, sample.unit.mul_int(bottom))
}
