fn verdict(network: Network) -> Text {
  check(network) catch refusal { return "{refusal}" }
  "accepted"
}

// The verdict on a sound network with one more edge.
fn verdict_with(from: Str, to: Str, amount: Int) -> Text {
  edges = [Edge("well", "tank", 5), Edge("tank", "town", 5), Edge(from, to, amount)]
  verdict(Network { sources: ["well"], destinations: ["town"], losses: ["leak"], edges })
}

test verdict_with {
  "well", "leak", 1  => "accepted"
  "tank", "tank", 9  => "accepted"
  "town", "well", 0  => "accepted"
  "well", "town", -1 => "edge 2, from well to town, has a negative amount"
  "tank", "well", 1  => "edge 2, from tank to well, flows into a source"
  "town", "leak", 1  => "edge 2, from town to leak, flows out of a destination"
  "leak", "town", 1  => "edge 2, from leak to town, flows out of a loss"
  "well", "tank", 2  => "the network doesn't balance: tank receives 7 and sends 5, a discrepancy of 2"
}

test "a name has one role, though it may be listed twice in it" {
  none_yet = Network { sources: [], destinations: [], edges: [] }
  expect check(none_yet) succeeds
  expect check(Network { ..none_yet, sources: ["a", "a"] }) succeeds
  expect check(Network { ..none_yet, sources: ["a"], destinations: ["a"] }) fails :two_roles("a")
  expect check(Network { ..none_yet, sources: ["a"], losses: ["a"] }) fails :two_roles("a")
  expect verdict(Network { ..none_yet, destinations: ["a"], losses: ["a"] })
    == "a is listed as more than one of source, destination and loss"
}
