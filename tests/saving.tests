// Networks and runs that are saved as JSON, and loaded again.

import big { Integer }
import flowtrace { Edge, Fraction, Network, Run, RunTrace, Store }
import json { Json }
import ./run_samples { RunPlan }
import ./samples { Plan, Sample }

data Saved is Json { network: Network? = none, run: Run? = none }

fn Saved.loaded(self) -> Saved { json.decode<Saved>(json.encode(self)) }

fn chain(amounts: [Int]) -> List<Edge> {
  names = ["river", "a", "b", "c", "town"]
  List.filled_by(4, at => Edge(names[at], names[at + 1], amounts[at]))
}

test "a run that opens with two years' exact closing stock loads again" {
  well = Map.of_pairs([(Text("well"), Fraction.from_int(1_000_000))])
  run = Run {
    sources: ["river", "well"],
    destinations: ["town"],
    stores: ["a", "b", "c"].map(name => Store { name, opening: well }),
    periods: List.filled_by(
      730,
      p => chain([7919, 104729, 6007, 3001].map(n => 1000 + n * p % 8999)),
    ),
  }

  rows = try RunTrace.of(run).table(0, 729)
  expect rows["river"].closing["c"].to_fixed(4) == "1107826.4497"
  expect rows["river"].closing["c"].denominator.decimal().size == 8344

  stores = run.stores.map(store => Store {
    name: store.name,
    opening: Map.of(run.sources, source => (source, rows[source].closing[store.name])),
  })

  next = Run { ..run, stores, periods: [chain([4512, 6665, 3597, 4973])] }
  loaded = try Saved { run: next }.loaded().run
  expect loaded == next
  expect (try RunTrace.of(loaded).table(0, 0))["river"].delivered["town"].to_fixed(4) == "3287.0160"
}

// Powers of these are written as whole numbers, as decimals and as ratios, of up to 12,000 digits.
table Base | value: Int {
  one      | 1
  two      | 2
  three    | 3
  ten      | 10
}

type Thousands = Int where 0 <= it <= 12
data Power { base: Base, thousands: Thousands }
data Long { is_negative: Bool, top: Power, bottom: Power }

fn Power.value(self) -> Integer { Integer.from_int(@base.value).pow(1000 * @thousands) }

fn Long.fraction(self) -> Fraction {
  Fraction.from_big(@top.value().mul_int(if @is_negative { -1 } else { 1 }), @bottom.value())
}

test "any network loads as it was saved" (plan: Plan, long: Long) {
  var network = copy Sample.of(plan).network
  network.edges.push(Edge { from: "well", to: "town", amount: long.fraction() })
  expect Saved { network }.loaded().network == network
}

test "any run loads as it was saved" (plan: RunPlan, stock: Long, reading: Long) {
  var run = plan.run()
  run.stores.push(Store {
    name: "tank",
    opening: Map.of_pairs([(run.sources[0], stock.fraction())]),
  })

  run.periods.push([Edge { from: "tank", to: "town", amount: reading.fraction() }])
  expect Saved { run }.loaded().run == run
}
