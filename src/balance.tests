fn from_well_to_town(take edges: List<Edge>) -> Network {
  Network { sources: ["well"], destinations: ["town"], losses: ["leak"], edges }
}

test "a loss counts toward a junction's outflow" {
  edges = [Edge("well", "tank", 10), Edge("tank", "town", 9), Edge("tank", "leak", 1)]
  expect imbalances(from_well_to_town(edges)).is_empty()
}

test "every unbalanced junction is listed, even if the gaps cancel" {
  edges = [Edge("well", "tank", 10), Edge("tank", "main", 7), Edge("main", "town", 10)]
  expect imbalances(from_well_to_town(edges)).map(found => "{found}") == [
    "tank receives 10 and sends 7, a discrepancy of 3",
    "main receives 7 and sends 10, a discrepancy of -3",
  ]
}

test "a misspelled name shows up as an imbalance" {
  expect imbalances(from_well_to_town([Edge("well", "Town", 4)])).map(found => found.node)
    == ["Town"]
}

test "0.1 and 0.2 make 0.3, and nothing else however close" {
  var edges: List<Edge> = [
    Edge { from: "well", to: "tank", amount: Fraction(1, 10) },
    Edge { from: "well", to: "tank", amount: Fraction(2, 10) },
    Edge { from: "tank", to: "town", amount: Fraction(3, 10) },
  ]

  expect imbalances(from_well_to_town(edges)).is_empty()
  drip = Fraction.parse("1e-40") else panic("a number")
  edges.push(Edge { from: "tank", to: "leak", amount: drip })
  expect imbalances(from_well_to_town(edges)).map(found => found.discrepancy) == [drip.neg()]
}
