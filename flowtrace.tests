import ./test/support/examples { describe }

fn from_well_to_town(take edges: List<Edge>) -> Network {
  Network { sources: ["well"], destinations: ["town"], edges }
}

test "an unbalanced network is refused with its discrepancy" {
  leaky = from_well_to_town([Edge("well", "tank", 10), Edge("tank", "town", 7)])
  expect Trace.of(leaky) fails :unbalanced([Imbalance { node: "tank", .. }])
}

test "each circulation that no source feeds is reported" {
  traced = Trace.of(from_well_to_town([
    Edge("pump", "fountain", 3),
    Edge("well", "town", 5),
    Edge("eddy", "eddy", 1),
    Edge("fountain", "pump", 3),
  ]))

  expect traced.untraceable == [
    Circulation { nodes: ["pump", "fountain"], edges: [0, 3] },
    Circulation { nodes: ["eddy"], edges: [2] },
  ]
}

test "any flow from a source makes a loop traceable, but an idle pipe doesn't" {
  top_up = each(0, 1)
  traced = Trace.of(from_well_to_town([
    Edge("well", "pump", top_up),
    Edge("pump", "fountain", 1_000_000 + top_up),
    Edge("fountain", "pump", 1_000_000),
    Edge("fountain", "town", top_up),
  ]))

  expect traced.untraceable.map(found => found.edges) == if top_up == 0 { [[1, 2]] } else { [] }
}

// Scrap from the mill goes back to the furnace, and takes some of the mill's alloy with it.
fn steelworks() -> Network {
  Network {
    sources: ["ore", "alloy"],
    destinations: ["castings", "sheet"],
    losses: ["slag"],
    edges: [
      Edge("ore", "furnace", 60),
      Edge("furnace", "castings", 20),
      Edge("furnace", "slag", 10),
      Edge("furnace", "mill", 60),
      Edge("alloy", "mill", 20),
      Edge("mill", "furnace", 30),
      Edge("mill", "sheet", 50),
    ],
  }
}

// Worked by hand, with f and m as the alloy's shares: 90f = 30m, and 80m = 60f + 20.
test "a recycling loop carries a source to nodes that are upstream of where it enters" {
  traced = Trace.of(steelworks())
  expect describe(traced.blend_on(0)) == "ore 1"
  expect describe(traced.blend_on(1)) == "ore 8/9, alloy 1/9"
  expect describe(traced.blend_on(5)) == "ore 2/3, alloy 1/3"
  expect describe(traced.blend_at("slag")) == "ore 8/9, alloy 1/9"
  expect traced.blend_on(6).share_of("alloy") == Fraction(1, 3)
  expect traced.blend_on(0).share_of("alloy") == Fraction.zero()
}

test "idle and untraceable flows have no shares, and don't disturb the rest" {
  traced = Trace.of(from_well_to_town([
    Edge("well", "town", 5),
    Edge("well", "eddy", 0),
    Edge("eddy", "eddy", 1),
    Edge("eddy", "spare", 0),
  ]))

  expect List.filled_by(4, edge => describe(traced.blend_on(edge)))
    == ["well 1", "no flow", "untraceable", "no flow"]
  expect ["well", "town", "eddy", "spare", "moon"].map(name => describe(traced.blend_at(name)))
    == ["well 1", "well 1", "untraceable", "no flow", "unknown"]
  expect traced.blend_on(2).share_of("well") is none
}

fn summary(allocated: Allocation) -> Text {
  "{allocated.total}: {allocated.delivered}, lost {allocated.lost}"
}

test "the table accounts for each source among the destinations and losses" {
  rows = Trace.of(steelworks()).table()
  expect rows.map((source, row) => "{source} {summary(row)}") == [
    `ore 60: Map { "castings": 160/9, "sheet": 100/3 }, lost Map { "slag": 80/9 }`,
    `alloy 20: Map { "castings": 20/9, "sheet": 50/3 }, lost Map { "slag": 10/9 }`,
  ]

  expect rows["alloy"].received_by("slag") == Fraction(10, 9)
  expect rows["alloy"].share_of("sheet") == Fraction(5, 6)
  expect rows["alloy"].received_by(each("mill", "ore", "moon")) is none
}

test "a source that supplied nothing still has its row" {
  rows = Trace.of(from_well_to_town([Edge("eddy", "eddy", 1)])).table()
  expect rows.keys() == ["well"] and rows["well"].total.is_zero()
  expect rows["well"].received_by("town") == Fraction.zero()
  expect rows["well"].share_of("town") is none
}

test "an empty network has an empty table" {
  expect Trace.of(Network { sources: [], destinations: [], edges: [] }).table().is_empty()
}

test "a price at a source follows that source's row of the table" {
  costs = Trace.of(steelworks()).carry([:per_unit(:node("alloy"), Fraction(9, 1))])
  expect summary(costs) == `180: Map { "castings": 20, "sheet": 150 }, lost Map { "slag": 10 }`
}

// With f and m as the cost of a unit: 90f = 30m + 180, and 80m = 60f. So f = 8/3, and m = 2.
test "a charge inside a loop goes round it, and is received once" {
  charge: Charge = each(
    Charge.total(:node("furnace"), Fraction(180, 1)),
    Charge.per_unit(:node("furnace"), Fraction(2, 1)),
    Charge.per_unit(:edge(5), Fraction(6, 1)),
  )

  expect summary(Trace.of(steelworks()).carry([charge]))
    == `180: Map { "castings": 160/3, "sheet": 100 }, lost Map { "slag": 80/3 }`
}

test "a charge on a branch stays on it, and a credit can offset it" {
  costs = Trace.of(steelworks())
    .carry([:total(:edge(1), Fraction(7, 1)), :total(:node("sheet"), Fraction(-7, 1))])

  expect summary(costs).starts_with(`0: Map { "castings": 7, "sheet": -7 }`)
    and costs.lost.is_empty()
}

fn verdict_on(charge: Charge) -> Text {
  edges = [Edge("well", "town", 5), Edge("eddy", "eddy", 1), Edge("well", "town", 0)]
  costs = Trace.of(from_well_to_town(edges)).carry([charge]) catch refused { return "{refused}" }
  "{costs.total}"
}

test "a charge that nobody could receive is refused, unless it comes to nothing" {
  one = Fraction(1, 1)
  expect verdict_on(:total(:node("moon"), one)) == "the network has no node moon"
  expect verdict_on(:total(:edge(3), one)) == "the network has no edge 3"
  expect verdict_on(:total(:edge(-1), one)) == "the network has no edge -1"
  expect verdict_on(:total(:edge(2), one)) == "edge 2 has no flow to carry a charge"
  expect verdict_on(:per_unit(:node("eddy"), one))
    == "node eddy is in circulation that never reaches a destination or a loss"
  expect verdict_on(:per_unit(:edge(2), one)) == "0"
  expect verdict_on(:total(:node("eddy"), Fraction.zero())) == "0"
}

fn rounded(row: Allocation, step: Str) -> Text {
  size = Fraction.parse(step) else panic("a step is a number")
  summary(row.rounded(size) else return "no answer")
}

test "a row is rounded to cents, and the exact one stays as it was" {
  traced = Trace.of(steelworks())
  rows = traced.table()
  expect rounded(rows["ore"], "0.01")
    == `60: Map { "castings": 17.78, "sheet": 33.33 }, lost Map { "slag": 8.89 }`
  expect rounded(rows["alloy"], "0.01")
    == `20: Map { "castings": 2.22, "sheet": 16.67 }, lost Map { "slag": 1.11 }`
  expect rows["ore"].delivered["castings"] == Fraction(160, 9)
  expect traced.table()["ore"].delivered["castings"] == Fraction(160, 9)
}

test "a coarse step leaves out those whose figures come to zero" {
  rows = Trace.of(steelworks()).table()
  expect rounded(rows["ore"], "10")
    == `60: Map { "castings": 20, "sheet": 30 }, lost Map { "slag": 10 }`
  expect rounded(rows["alloy"], "10") == `20: Map { "sheet": 20 }, lost Map {}`
  expect rounded(rows["ore"], "1000") == `0: Map {}, lost Map {}`
}

test "a rounded row answers for each recipient, even one that's left out" {
  row = try Trace.of(steelworks()).table()["alloy"].rounded(Fraction(10, 1))
  expect row.received_by("slag") == Fraction.zero() and row.share_of("slag") == Fraction.zero()
  expect row.received_by("sheet") == Fraction(20, 1) and row.share_of("sheet") == Fraction(1, 1)
  expect row.received_by("mill") is none
}

test "a credit is rounded like a charge" {
  traced = Trace.of(steelworks())
  expect rounded(traced.carry([:total(:node("furnace"), Fraction(180, 1))]), "0.05")
    == `180: Map { "castings": 53.35, "sheet": 100 }, lost Map { "slag": 26.65 }`
  expect rounded(traced.carry([:total(:node("furnace"), Fraction(-180, 1))]), "0.05")
    == `-180: Map { "castings": -53.35, "sheet": -100 }, lost Map { "slag": -26.65 }`
}

test "what was supplied is rounded too" {
  rows = Trace.of(Network {
    sources: ["river", "well"],
    destinations: ["town", "farm"],
    edges: [
      Edge { from: "river", to: "town", amount: Fraction(73, 10) },
      Edge { from: "river", to: "farm", amount: Fraction(31, 10) },
    ],
  }).table()

  expect rounded(rows["river"], "1") == `10: Map { "town": 7, "farm": 3 }, lost Map {}`
  expect rounded(rows["well"], "1") == `0: Map {}, lost Map {}`
}

test "a rounded charge is still received in full" {
  traced = Trace.of(Network {
    sources: ["well"],
    destinations: ["town", "farm"],
    losses: ["leak"],
    edges: [Edge("well", "leak", 1), Edge("well", "farm", 1), Edge("well", "town", 1)],
  })

  costs = traced.carry([:total(:node("well"), Fraction(100, 1))])
  expect rounded(costs, "0.01")
    == `100: Map { "town": 33.34, "farm": 33.33 }, lost Map { "leak": 33.33 }`
  expect rounded(costs, "100") == `100: Map { "town": 100 }, lost Map {}`
}

test "a recipient moves, and not what was charged" {
  traced = Trace.of(Network {
    sources: ["w"],
    destinations: ["a", "b"],
    edges: [Edge("w", "a", 1), Edge("w", "b", 1)],
  })

  expect rounded(traced.carry([:total(:node("w"), Fraction(20_600, 1))]), "1000")
    == `21000: Map { "a": 11000, "b": 10000 }, lost Map {}`
  expect rounded(traced.carry([:total(:node("w"), Fraction(-20_600, 1))]), "1000")
    == `-21000: Map { "a": -11000, "b": -10000 }, lost Map {}`
}

test "a step that isn't positive gives no answer" {
  traced = Trace.of(steelworks())
  rows = traced.table().values()
    + [traced.carry([]), traced.carry([:total(:node("furnace"), Fraction(180, 1))])]
  step = each("0", "-0.01")
  expect rows.all(row => rounded(row, step) == "no answer")
}
