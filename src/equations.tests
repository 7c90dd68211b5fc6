import ./fraction { Fraction }

// Half of one node, and half of an origin.
fn half_and_half(node: Int, origin: Int) -> Combination {
  Combination.of([(:node(node), Fraction(1, 2)), (:origin(origin), Fraction(1, 2))])
}

// Each equation here takes half of a node, so it's under a ceiling of one.
fn solved(equations: [Combination], members: List<List<Int>>) -> List<Combination> {
  groups = Groups.of(members, equations.size) else panic("each node is listed once")
  solve(
    equations,
    groups,
    proof_only(Valuation { nodes: equations.map(_ => 1), origin: 0, scale: 0 }),
  )
}

test "two nodes that feed each other, and one downstream of them" {
  values = solved([half_and_half(1, 0), half_and_half(0, 1), half_and_half(1, 1)], [[0, 1], [2]])
  expect values.map(value => "{value.parts()}")
    == ["[(0, 2/3), (1, 1/3)]", "[(0, 1/3), (1, 2/3)]", "[(0, 1/6), (1, 5/6)]"]
  expect values.all(value => value.nodes().is_empty())
}

test "a node that feeds itself" {
  expect solved([half_and_half(0, 7)], [[0]]) == [Combination.of([(:origin(7), Fraction(1, 1))])]
}

test "in a ring that halves at each node, a node's own origin makes up 2^(n-1) / (2^n - 1)" {
  n = each(2, 3, 10, 41)
  ring = List.filled_by(n, node => half_and_half((node + 1) % n, node))
  for node, value in solved(ring, [List.filled_by(n, member => member)]) {
    expect value.parts()[node] == (node, Fraction(1 << (n - 1), (1 << n) - 1))
  }
}
