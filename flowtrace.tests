fn from_well_to_town(take edges: List<Edge>) -> Network {
  Network { sources: ["well"], destinations: ["town"], edges }
}

test "an unbalanced network is refused with its discrepancy" {
  leaky = from_well_to_town([Edge("well", "tank", 10), Edge("tank", "town", 7)])
  expect Trace.of(leaky) fails :unbalanced([Imbalance { node: "tank", .. }])
}

test "each circulation that no source feeds is reported" {
  traced = Trace.of(from_well_to_town([
    Edge("pump", "fountain", 3),
    Edge("well", "town", 5),
    Edge("eddy", "eddy", 1),
    Edge("fountain", "pump", 3),
  ]))

  expect traced.untraceable == [
    Circulation { nodes: ["pump", "fountain"], edges: [0, 3] },
    Circulation { nodes: ["eddy"], edges: [2] },
  ]
}

test "any flow from a source makes a loop traceable, but an idle pipe doesn't" {
  top_up = each(0, 1)
  traced = Trace.of(from_well_to_town([
    Edge("well", "pump", top_up),
    Edge("pump", "fountain", 1_000_000 + top_up),
    Edge("fountain", "pump", 1_000_000),
    Edge("fountain", "town", top_up),
  ]))

  expect traced.untraceable.map(found => found.edges) == if top_up == 0 { [[1, 2]] } else { [] }
}
