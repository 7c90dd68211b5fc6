// Runs that were worked out by hand.

import flowtrace {
  Account, Blend, Circulation, Edge, Fraction, PeriodCharge, Run, RunChargeRefusal, RunTrace, Store,
}
import ../test/support/examples { describe, holding, waterworks }

fn whole(n: Int) -> Fraction { Fraction.from_int(n) }

fn emptied() -> Run {
  var run = waterworks()
  run.periods[1] = [Edge("tank", "farm", 60)]
  run.periods[2] = [Edge("well", "tank", 10), Edge("tank", "town", 4)]
  run
}

fn scrapyard() -> Run {
  Run {
    sources: ["ore", "alloy"],
    destinations: ["sheet"],
    stores: [holding("pile", [("alloy", 30)])],
    periods: [
      [
        Edge("ore", "furnace", 60),
        Edge("pile", "furnace", 40),
        Edge("furnace", "pile", 30),
        Edge("furnace", "sheet", 70),
      ],
    ],
  }
}

fn garden() -> Run {
  circuit: List<Edge> = [Edge("pond", "pump", 5), Edge("pump", "pond", 5)]
  Run {
    sources: ["river"],
    destinations: [],
    stores: [Store { name: "pond" }],
    periods: [circuit, [Edge("river", "pond", 10)], circuit],
  }
}

// Mill is served before town, farm never is, and period 1 names only the tank and town.
fn millrace() -> Run {
  Run {
    sources: ["river", "well"],
    destinations: ["town", "farm", "mill"],
    stores: [holding("tank", [("well", 30)])],
    periods: [[Edge("river", "tank", 10), Edge("tank", "mill", 8)], [Edge("tank", "town", 12)]],
  }
}

fn blends_at(run: Run, name: Str) -> List<Text> {
  traced = RunTrace.of(run)
  List.filled_by(run.periods.size, period => describe(traced.blend_at(period, name)))
}

test "a store mixes its stock with what enters, and has a blend when no edge touches it" {
  expect blends_at(waterworks(), "tank")
    == ["river 0.8, well 0.2", "river 0.8, well 0.2", "river 0.48, well 0.52"]
  expect blends_at(waterworks(), "town") == ["river 0.8, well 0.2", "no flow", "no flow"]

  traced = RunTrace.of(waterworks())
  expect List.filled_by(3, edge => describe(traced.blend_on(2, edge)))
    == ["well 1", "river 0.48, well 0.52", "river 0.48, well 0.52"]
}

test "an emptied store keeps nothing of its blend" {
  expect blends_at(emptied(), "tank") == ["river 0.8, well 0.2", "river 0.8, well 0.2", "well 1"]
}

test "a loop through a store mixes its stock too" {
  expect blends_at(scrapyard(), "furnace") == ["ore 0.75, alloy 0.25"]
  expect blends_at(scrapyard(), "pile") == ["ore 0.375, alloy 0.625"]
}

test "stock feeds a loop, but not before it arrives" {
  expect blends_at(garden(), "pump") == ["untraceable", "unknown", "river 1"]
  expect RunTrace.of(garden()).untraceable
    == [[Circulation { nodes: ["pond", "pump"], edges: [0, 1] }], [], []]
}

test "an empty store that nothing enters has no flow" {
  expect blends_at(Run { ..garden(), periods: [[]] }, "pond") == ["no flow"]
}

test "a name that a period doesn't use has no flow in it" {
  expect RunTrace.of(millrace()).blend_at(1, each("river", "farm", "mill")) == Blend.no_flow
}

test "there's no blend outside the run, or on an edge that its period doesn't have" {
  traced = RunTrace.of(waterworks())
  outside = each(-1, 3, Int.min_value(), Int.max_value())
  expect traced.blend_at(outside, "tank") is none and traced.blend_on(outside, 0) is none
  expect traced.blend_on(2, outside) is none and traced.blend_on(1, 0) is none
}

// The package books stock under names of its own, which it makes of plus signs.
test "any name may be a node, and no name is one unless it's given" {
  name = "+".repeat(each(0..9))
  expect blends_at(waterworks(), name) == ["unknown", "unknown", "unknown"]

  piped = Run { ..waterworks(), periods: [[Edge("tank", name, 5), Edge(name, "town", 5)]] }
  expect blends_at(piped, name) == ["well 1"]
}

// Each period replaces half of the tank, so the well's share of it halves each time.
test "stock is carried through a long run" {
  flush: List<Edge> = [Edge("river", "tank", 20), Edge("tank", "town", 20)]
  traced = RunTrace.of(Run { ..waterworks(), periods: List.filled(50, flush) })
  for period in 0..50 {
    expect traced.blend_at(period, "tank")?.share_of("well") == Fraction(1, 2 << period)
  }
}

test "a faulty period leaves no answer for any" {
  var faulty = waterworks()
  faulty.periods[1] = [Edge("tank", "main", 70), Edge("main", "town", 68)]
  expect RunTrace.of(faulty) fails :unbalanced(1, [main], [tank])
    and tank.store == "tank"
    and tank.amount == whole(10)
    and main.node == "main"
    and [main.inflow, main.outflow, main.discrepancy] == [whole(70), whole(68), whole(2)]
}

test "a name can't have two roles, even if no edge has it" {
  expect RunTrace.of(Run { ..millrace(), losses: ["farm"] }) fails :malformed(0, :two_roles("farm"))
}

fn listed(amounts: Map<Text, Fraction>) -> Text {
  amounts.map((name, amount) => "{name} {amount}").join(", ")
}

// At the start | added | delivered | lost | at the end
fn summary(row: Account) -> Text {
  [
    listed(row.opening),
    "{row.added}",
    listed(row.delivered),
    listed(row.lost),
    listed(row.closing),
  ].join(" | ")
}

fn rows_of(run: Run, first: Int, last: Int) -> List<Text> {
  rows = RunTrace.of(run).table(first, last) else panic("it's a span of the run")
  rows.map((source, row) => "{source}: {summary(row)}")
}

test "a span's table accounts for each source's stock and supply" {
  expect rows_of(waterworks(), 0, 2) == [
    "river:  | 80 | town 32, farm 24 | leak 12 | tank 12",
    "well: tank 20 | 40 | town 8, farm 26 | leak 13 | tank 13",
  ]

  expect rows_of(waterworks(), 1, 2) == [
    "river: tank 48 | 0 | farm 24 | leak 12 | tank 12",
    "well: tank 12 | 40 | farm 26 | leak 13 | tank 13",
  ]
}

test "a span that's empty or goes outside the run has no table" {
  (first, last) = each((2, 3), (-1, 0), (1, 0), (3, 3), (Int.min_value(), Int.max_value()))
  expect RunTrace.of(waterworks()).table(first, last) is none
}

test "an emptied store has no stock in the table" {
  expect rows_of(emptied(), 1, 1)
    == ["river: tank 48 | 0 | farm 48 |  | ", "well: tank 12 | 0 | farm 12 |  | "]
  expect rows_of(emptied(), 2, 2) == ["river:  | 0 |  |  | ", "well:  | 10 | town 4 |  | tank 6"]
}

test "the table follows a loop through a store" {
  expect rows_of(scrapyard(), 0, 0)
    == ["ore:  | 60 | sheet 52.5 |  | pile 7.5", "alloy: pile 30 | 0 | sheet 17.5 |  | pile 12.5"]
}

test "stores are in the order declared, without those that hold none of a source" {
  stores: List<Store> = [
    holding("vat", [("well", 1), ("river", 2)]),
    Store { name: "cask" },
    holding("tank", [("river", 0), ("well", 3)]),
  ]

  expect rows_of(Run { ..waterworks(), stores, periods: [[Edge("tank", "cask", 1)]] }, 0, 0)
    == ["river: vat 2 | 0 |  |  | vat 2", "well: vat 1, tank 3 | 0 |  |  | vat 1, cask 1, tank 2"]
}

test "recipients are in the order declared, not the order served" {
  expect rows_of(millrace(), 0, 1) == [
    "river:  | 10 | town 3, mill 2 |  | tank 5",
    "well: tank 30 | 0 | town 9, mill 6 |  | tank 15",
  ]
}

test "a table leaves out those who were served only before its span" {
  expect rows_of(millrace(), 1, 1)[0] == "river: tank 8 | 0 | town 3 |  | tank 5"
}

fn total(period: Int, name: Str, quantity: Int) -> PeriodCharge {
  PeriodCharge { period, charge: :total(:node(name), whole(quantity)) }
}

fn per_unit(period: Int, name: Str, rate: Int) -> PeriodCharge {
  PeriodCharge { period, charge: :per_unit(:node(name), whole(rate)) }
}

fn on_edge(period: Int, index: Int, quantity: Int) -> PeriodCharge {
  PeriodCharge { period, charge: :total(:edge(index), whole(quantity)) }
}

fn bills() -> List<PeriodCharge> {
  [total(0, "tank", 60), per_unit(0, "river", 3), per_unit(1, "tank", 1), per_unit(2, "well", 4)]
}

fn costs_of(run: Run, added: [PeriodCharge], first: Int, last: Int) -> Text {
  carried = RunTrace.of(run).carry(added) catch RunChargeRefusal(refused) { return "{refused}" }
  summary(carried.account(first, last) else return "no span")
}

test "a charge stays with the stock, and leaves with it in proportion" {
  expect costs_of(waterworks(), bills(), 0, 2)
    == " | 520 | town 120, farm 200 | leak 100 | tank 100"
  expect costs_of(waterworks(), bills(), 2, 2) == "tank 240 | 160 | farm 200 | leak 100 | tank 100"
  expect costs_of(waterworks(), bills(), 2, each(1, 3)) == "no span"
}

test "a charge per unit at a store counts its opening stock and all that enters" {
  expect costs_of(scrapyard(), [per_unit(0, "pile", 1)], 0, 0) == " | 60 | sheet 35 |  | pile 25"
}

test "a charge on an edge that leaves a store isn't held there" {
  expect costs_of(waterworks(), [on_edge(2, 1, 9)], 0, 2) == " | 9 | farm 9 |  | "
}

test "a new run goes on from the closing stock and the held charges" {
  expect rows_of(waterworks(), 0, 0)
    == ["river:  | 80 | town 32 |  | tank 48", "well: tank 20 | 0 | town 8 |  | tank 12"]
  expect costs_of(waterworks(), bills(), 0, 0) == " | 300 | town 120 |  | tank 180"

  resumed = Run {
    ..waterworks(),
    stores: [holding("tank", [("river", 48), ("well", 12)])],
    periods: waterworks().periods[1..],
  }

  expect rows_of(resumed, 0, 1) == rows_of(waterworks(), 1, 2)
  added = [total(0, "tank", 180), per_unit(0, "tank", 1), per_unit(1, "well", 4)]
  expect costs_of(resumed, added, 0, 1) == " | 400 | farm 200 | leak 100 | tank 100"
}

test "an emptied store keeps none of its charges" {
  expect costs_of(emptied(), bills()[..2], 1, 1) == "tank 180 | 0 | farm 180 |  | "
  expect costs_of(emptied(), bills()[..2], 2, 2) == " | 0 |  |  | "
}

test "a charge needs traced flow or stock to carry it" {
  expect costs_of(garden(), [total(0, "pump", 7)], 0, 2)
    == "in period 0, node pump is in circulation that never reaches a destination or a loss"
  expect costs_of(garden(), [total(1, "pump", 7)], 0, 2)
    == "in period 1, the network has no node pump"
  expect costs_of(garden(), [total(2, "pump", 7)], 0, 2) == " | 7 |  |  | pond 7"

  dry = Run { ..garden(), periods: [[]] }
  expect costs_of(dry, [total(0, "pond", 7)], 0, 0)
    == "in period 0, node pond has no flow to carry a charge"
  expect costs_of(dry, [per_unit(0, "pond", 7)], 0, 0) == " | 0 |  |  | "
}

test "a name that a period doesn't use can take only a charge that comes to nothing" {
  expect costs_of(millrace(), [total(1, "mill", 5)], 0, 1)
    == "in period 1, node mill has no flow to carry a charge"
  expect costs_of(millrace(), [per_unit(1, "mill", 5), total(1, "river", 0)], 0, 1)
    == " | 0 |  |  | "
}

test "a charge at a destination stays there" {
  expect costs_of(millrace(), [total(0, "mill", 5), per_unit(1, "town", 2)], 0, 1)
    == " | 29 | town 24, mill 5 |  | "
}

test "two stores may supply each other" {
  run = Run {
    sources: ["river", "well"],
    destinations: ["town"],
    stores: [holding("a", [("river", 30)]), holding("b", [("well", 30)])],
    periods: [
      [Edge("a", "b", 10), Edge("b", "a", 10)],
      [Edge("a", "b", 20), Edge("b", "town", 25)],
    ],
  }

  expect blends_at(run, "a")[0] == "river 0.8, well 0.2"
  expect blends_at(run, "b")[0] == "river 0.2, well 0.8"
  expect rows_of(run, 0, 1)
    == ["river: a 30 | 0 | town 11 |  | a 8, b 11", "well: b 30 | 0 | town 14 |  | a 2, b 14"]
  expect costs_of(run, [total(0, "a", 100)], 0, 1) == " | 100 | town 110/3 |  | a 80/3, b 110/3"
}

test "a charge in a period or at a place that doesn't exist is refused" {
  traced = RunTrace.of(waterworks())
  outside = each(-1, 3)
  expect costs_of(waterworks(), bills() + [total(outside, "tank", each(1, 0))], 0, 0)
    == "the run has no period {outside}"

  // The edges and nodes that book the stock come just after the caller's.
  expect traced.carry([on_edge(1, each(0, 1), 1)]) fails :in_period(1, :unknown_place(_))
  expect traced.carry([total(0, "+".repeat(each(5..9)), 1)]) fails :in_period(0, :unknown_place(_))
}

test "the refusal is for the first bad charge in the list" {
  expect RunTrace.of(waterworks())
    .carry([total(2, "moon", 1), total(0, "sun", 1)]) fails :in_period(2, _)
}

fn rounded(row: Account, step: Fraction) -> Text {
  summary(row.rounded(step) else return "no answer")
}

test "a rounded tie goes to the even multiple" {
  rows = try RunTrace.of(scrapyard()).table(0, 0)
  expect rounded(rows["ore"], whole(1)) == " | 60 | sheet 52 |  | pile 8"
  expect rounded(rows["alloy"], whole(1)) == "pile 30 | 0 | sheet 18 |  | pile 12"
}

fn held_charges() -> Account {
  carried = RunTrace.of(waterworks()).carry([total(0, "tank", 60), per_unit(2, "well", 4)])
  carried.account(2, 2) else panic("it's a span of the run")
}

test "held charges are rounded too" {
  expect summary(held_charges()) == "tank 36 | 160 | farm 98 | leak 49 | tank 49"
  expect held_charges().rounded(whole(1)) == held_charges()
  expect rounded(held_charges(), whole(10)) == "tank 40 | 160 | farm 100 | leak 50 | tank 50"
}

// The nearest multiples would have 0 + 200 come in, and only 100 go out.
test "a rounded account still adds up" {
  expect rounded(held_charges(), whole(100)) == " | 200 | farm 100 | leak 100 | "
}

test "a step that isn't positive rounds no account" {
  rows = (try RunTrace.of(scrapyard()).table(0, 0)).values() + [held_charges()]
  step = each(whole(0), Fraction(-1, 100))
  expect rows.all(row => row.rounded(step) is none)
}

test "an account that can't be made to add up is rounded figure by figure" {
  edited = Account { ..held_charges(), added: whole(1004) }
  expect rounded(edited, whole(10)) == "tank 40 | 1000 | farm 100 | leak 50 | tank 50"
}

// River's row for a whole run, rounded to whole numbers, when a tank opens with this much of it.
fn rounded_with_tank(opening: Fraction, take periods: List<List<Edge>>) -> Text {
  last = periods.size - 1
  tank = Store { name: "tank", opening: Map.of_pairs([("river", opening)]) }
  traced = RunTrace.of(Run {
    sources: ["river"],
    destinations: ["a", "b", "c"],
    stores: [tank, holding("x", []), holding("y", []), holding("z", [])],
    periods,
  })

  rounded((traced.table(0, last) else panic("it's a span of the run"))["river"], whole(1))
}

fn in_tenths(from: Str, sent: [(Text, Int)]) -> List<Edge> {
  sent.map(((to, tenths)) => Edge { from, to, amount: Fraction(tenths, 10) })
}

// River sends these tenths past a tank that holds 10.45 and has no edges.
fn past_the_tank(tenths: [(Text, Int)]) -> Text {
  rounded_with_tank(Fraction(1045, 100), [in_tenths("river", tenths)])
}

test "a destination moves, and not a tank that nothing touched" {
  expect past_the_tank([("a", 33), ("b", 33), ("c", 34)])
    == "tank 10 | 10 | a 3, b 3, c 4 |  | tank 10"
}

test "when no recipient can move, what was supplied does, and then stock that changed" {
  expect past_the_tank([("x", 4), ("y", 4)]) == "tank 10 | 0 |  |  | tank 10"
  expect past_the_tank([("x", 3), ("y", 4), ("z", 3)]) == "tank 10 | 1 |  |  | tank 10, y 1"
}

test "a tank that's filled and drawn back to where it began doesn't move either" {
  drawn = in_tenths("tank", [("a", 33), ("b", 33), ("c", 34)])
  expect rounded_with_tank(Fraction(1045, 100), [[Edge("river", "tank", 10)], drawn])
    == "tank 10 | 10 | a 3, b 3, c 4 |  | tank 10"
}

test "closing stock moves before opening stock" {
  expect rounded_with_tank(Fraction(5, 2), [[Edge("river", "tank", 1)]])
    == "tank 2 | 1 |  |  | tank 3"
}
