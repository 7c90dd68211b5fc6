import ./fraction { Fraction }

fn verdict(network: Network) -> Text {
  check(network) catch refusal { return "{refusal}" }
  "accepted"
}

// The verdict on a sound network with one more edge.
fn verdict_with(from: Str, to: Str, amount: Int) -> Text {
  edges = [Edge("well", "tank", 5), Edge("tank", "town", 5), Edge(from, to, amount)]
  verdict(Network { sources: ["well"], destinations: ["town"], losses: ["leak"], edges })
}

test verdict_with {
  "well", "leak", 1  => "accepted"
  "tank", "tank", 9  => "accepted"
  "town", "well", 0  => "accepted"
  "well", "town", -1 => "edge 2, from well to town, has a negative amount"
  "tank", "well", 1  => "edge 2, from tank to well, flows into a source"
  "town", "leak", 1  => "edge 2, from town to leak, flows out of a destination"
  "leak", "town", 1  => "edge 2, from leak to town, flows out of a loss"
  "well", "tank", 2  => "the network doesn't balance: tank receives 7 and sends 5, a discrepancy of 2"
}

test "a name has one role, though it may be listed twice in it" {
  none_yet = Network { sources: [], destinations: [], edges: [] }
  expect check(none_yet) succeeds
  expect check(Network { ..none_yet, sources: ["a", "a"] }) succeeds
  expect check(Network { ..none_yet, sources: ["a"], destinations: ["a"] }) fails :two_roles("a")
  expect check(Network { ..none_yet, sources: ["a"], losses: ["a"] }) fails :two_roles("a")
  expect verdict(Network { ..none_yet, destinations: ["a"], losses: ["a"] })
    == "a is listed as more than one of source, destination and loss"
}

// With so few names, they often have two roles, and a network often has several faults.
type Name = a | b | c | d | e | f
type Names = List<Name> where it.size <= 2
type Amount = Int where -1 <= it <= 3
data Pipe { from: Name, to: Name, amount: Amount }

// The refusal that NOTES.md asks for, worked out with plain lists and Ints.
fn expected_refusal(network: Network, pipes: [Pipe]) -> Refusal? {
  Network { sources, destinations, losses, edges } = network
  declared = Set.of(sources).keys() + Set.of(destinations).keys() + Set.of(losses).keys()
  for name in declared {
    if declared.count(other => other == name) > 1 { return :two_roles(name) }
  }

  for index, edge in edges {
    faults: List<(Bool, EdgeFault)> = [
      (pipes[index].amount < 0, :negative_amount),
      (sources.has(edge.to), :into_source),
      (destinations.has(edge.from), :from_destination),
      (losses.has(edge.from), :from_loss),
    ]

    for (applies, fault) in faults {
      if applies and pipes[index].amount != 0 { return :bad_edge(BadEdge { index, edge, fault }) }
    }
  }

  var found = List<Imbalance>()
  for node in Set.of(edges.flat_map(edge => [edge.from, edge.to])) {
    received = pipes.sum(pipe => if pipe.to.name == node { Int(pipe.amount) } else { 0 })
    sent = pipes.sum(pipe => if pipe.from.name == node { Int(pipe.amount) } else { 0 })
    if received == sent or declared.has(node) { continue }
    found.push(Imbalance {
      node,
      inflow: Fraction.from_int(received),
      outflow: Fraction.from_int(sent),
      discrepancy: Fraction.from_int(received - sent),
    })
  }

  if found.is_empty() { none } else { :unbalanced(found) }
}

fn texts(names: Names) -> List<Text> { names.map(name => "{name.name}") }

test "a network is refused for its first fault, or for its imbalances in order" (
  sources: Names,
  destinations: Names,
  losses: Names,
  pipes: List<Pipe>,
) {
  network = Network {
    sources: texts(sources),
    destinations: texts(destinations),
    losses: texts(losses),
    edges: pipes.map(pipe => Edge(pipe.from.name, pipe.to.name, pipe.amount)),
  }

  if expected_refusal(network, pipes) is some(expected) {
    expect check(network) fails refusal and refusal == expected
  } else {
    expect check(network) succeeds
  }
}
