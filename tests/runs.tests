// Runs that were worked out by hand.

import flowtrace { Account, Blend, Circulation, Edge, Fraction, Run, RunTrace, Store }

fn whole(n: Int) -> Fraction { Fraction.from_int(n) }

fn holding(name: Str, amounts: [(Text, Int)]) -> Store {
  Store { name, opening: Map.of(amounts, ((source, amount)) => (source, whole(amount))) }
}

fn waterworks() -> Run {
  Run {
    sources: ["river", "well"],
    destinations: ["town", "farm"],
    losses: ["leak"],
    stores: [holding("tank", [("well", 20)])],
    periods: [
      [Edge("river", "tank", 80), Edge("tank", "town", 40)],
      [],
      [Edge("well", "tank", 40), Edge("tank", "farm", 50), Edge("tank", "leak", 25)],
    ],
  }
}

fn emptied() -> Run {
  var run = waterworks()
  run.periods[1] = [Edge("tank", "farm", 60)]
  run.periods[2] = [Edge("well", "tank", 10), Edge("tank", "town", 4)]
  run
}

fn scrapyard() -> Run {
  Run {
    sources: ["ore", "alloy"],
    destinations: ["sheet"],
    stores: [holding("pile", [("alloy", 30)])],
    periods: [
      [
        Edge("ore", "furnace", 60),
        Edge("pile", "furnace", 40),
        Edge("furnace", "pile", 30),
        Edge("furnace", "sheet", 70),
      ],
    ],
  }
}

fn garden() -> Run {
  circuit: List<Edge> = [Edge("pond", "pump", 5), Edge("pump", "pond", 5)]
  Run {
    sources: ["river"],
    destinations: [],
    stores: [Store { name: "pond" }],
    periods: [circuit, [Edge("river", "pond", 10)], circuit],
  }
}

fn describe(found: Blend?) -> Text {
  match found else return "unknown" {
    :traced(shares) => shares.map(share => "{share.source} {share.fraction}").join(", ")
    :untraceable => "untraceable"
    :no_flow => "no flow"
  }
}

fn blends_at(run: Run, name: Str) -> List<Text> {
  traced = RunTrace.of(run)
  List.filled_by(run.periods.size, period => describe(traced.blend_at(period, name)))
}

test "a store mixes its stock with what enters, and has a blend when no edge touches it" {
  expect blends_at(waterworks(), "tank")
    == ["river 0.8, well 0.2", "river 0.8, well 0.2", "river 0.48, well 0.52"]
  expect blends_at(waterworks(), "town") == ["river 0.8, well 0.2", "no flow", "no flow"]

  traced = RunTrace.of(waterworks())
  expect List.filled_by(3, edge => describe(traced.blend_on(2, edge)))
    == ["well 1", "river 0.48, well 0.52", "river 0.48, well 0.52"]
}

test "an emptied store keeps nothing of its blend" {
  expect blends_at(emptied(), "tank") == ["river 0.8, well 0.2", "river 0.8, well 0.2", "well 1"]
}

test "a loop through a store mixes its stock too" {
  expect blends_at(scrapyard(), "furnace") == ["ore 0.75, alloy 0.25"]
  expect blends_at(scrapyard(), "pile") == ["ore 0.375, alloy 0.625"]
}

test "stock feeds a loop, but not before it arrives" {
  expect blends_at(garden(), "pump") == ["untraceable", "unknown", "river 1"]
  expect RunTrace.of(garden()).untraceable
    == [[Circulation { nodes: ["pond", "pump"], edges: [0, 1] }], [], []]
}

test "an empty store that nothing enters has no flow" {
  expect blends_at(Run { ..garden(), periods: [[]] }, "pond") == ["no flow"]
}

test "there's no blend outside the run, or on an edge that its period doesn't have" {
  traced = RunTrace.of(waterworks())
  outside = each(-1, 3, Int.min_value(), Int.max_value())
  expect traced.blend_at(outside, "tank") is none and traced.blend_on(outside, 0) is none
  expect traced.blend_on(2, outside) is none and traced.blend_on(1, 0) is none
}

// The package books stock under names of its own, which it makes of plus signs.
test "any name may be a node, and no name is one unless it's given" {
  name = "+".repeat(each(0..9))
  expect blends_at(waterworks(), name) == ["unknown", "unknown", "unknown"]

  piped = Run { ..waterworks(), periods: [[Edge("tank", name, 5), Edge(name, "town", 5)]] }
  expect blends_at(piped, name) == ["well 1"]
}

// Each period replaces half of the tank, so the well's share of it halves each time.
test "stock is carried through a long run" {
  flush: List<Edge> = [Edge("river", "tank", 20), Edge("tank", "town", 20)]
  traced = RunTrace.of(Run { ..waterworks(), periods: List.filled(50, flush) })
  for period in 0..50 {
    expect traced.blend_at(period, "tank")?.share_of("well") == Fraction(1, 2 << period)
  }
}

test "a faulty period leaves no answer for any" {
  var faulty = waterworks()
  faulty.periods[1] = [Edge("tank", "main", 70), Edge("main", "town", 68)]
  expect RunTrace.of(faulty) fails :unbalanced(1, [main], [tank])
    and tank.store == "tank"
    and tank.amount == whole(10)
    and main.node == "main"
    and [main.inflow, main.outflow, main.discrepancy] == [whole(70), whole(68), whole(2)]
}

fn listed(amounts: Map<Text, Fraction>) -> Text {
  amounts.map((name, amount) => "{name} {amount}").join(", ")
}

// At the start | added | delivered | lost | at the end
fn summary(row: Account) -> Text {
  [
    listed(row.opening),
    "{row.added}",
    listed(row.delivered),
    listed(row.lost),
    listed(row.closing),
  ].join(" | ")
}

fn rows_of(run: Run, first: Int, last: Int) -> List<Text> {
  rows = RunTrace.of(run).table(first, last) else panic("it's a span of the run")
  rows.map((source, row) => "{source}: {summary(row)}")
}

test "a span's table accounts for each source's stock and supply" {
  expect rows_of(waterworks(), 0, 2) == [
    "river:  | 80 | town 32, farm 24 | leak 12 | tank 12",
    "well: tank 20 | 40 | town 8, farm 26 | leak 13 | tank 13",
  ]

  expect rows_of(waterworks(), 1, 2) == [
    "river: tank 48 | 0 | farm 24 | leak 12 | tank 12",
    "well: tank 12 | 40 | farm 26 | leak 13 | tank 13",
  ]
}

test "a span that's empty or goes outside the run has no table" {
  (first, last) = each((2, 3), (-1, 0), (1, 0), (3, 3), (Int.min_value(), Int.max_value()))
  expect RunTrace.of(waterworks()).table(first, last) is none
}

test "an emptied store has no stock in the table" {
  expect rows_of(emptied(), 1, 1)
    == ["river: tank 48 | 0 | farm 48 |  | ", "well: tank 12 | 0 | farm 12 |  | "]
  expect rows_of(emptied(), 2, 2) == ["river:  | 0 |  |  | ", "well:  | 10 | town 4 |  | tank 6"]
}

test "the table follows a loop through a store" {
  expect rows_of(scrapyard(), 0, 0)
    == ["ore:  | 60 | sheet 52.5 |  | pile 7.5", "alloy: pile 30 | 0 | sheet 17.5 |  | pile 12.5"]
}

test "stores are in the order declared, without those that hold none of a source" {
  stores: List<Store> = [
    holding("vat", [("well", 1), ("river", 2)]),
    Store { name: "cask" },
    holding("tank", [("river", 0), ("well", 3)]),
  ]

  expect rows_of(Run { ..waterworks(), stores, periods: [[Edge("tank", "cask", 1)]] }, 0, 0)
    == ["river: vat 2 | 0 |  |  | vat 2", "well: vat 1, tank 3 | 0 |  |  | vat 1, cask 1, tank 2"]
}
