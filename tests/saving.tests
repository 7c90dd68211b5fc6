// Networks and runs that are saved as JSON, and loaded again.

import flowtrace { Edge, Fraction, Run, RunTrace, Store }
import json { Json }

data SavedRun is Json { run: Run }

fn loaded(run: Run) -> Run { json.decode<SavedRun>(json.encode(SavedRun { run })).run }

fn chain(amounts: [Int]) -> List<Edge> {
  names = ["river", "a", "b", "c", "town"]
  List.filled_by(4, at => Edge(names[at], names[at + 1], amounts[at]))
}

test "a run that opens with two years' exact closing stock loads again" {
  well = Map.of_pairs([(Text("well"), Fraction.from_int(1_000_000))])
  run = Run {
    sources: ["river", "well"],
    destinations: ["town"],
    stores: ["a", "b", "c"].map(name => Store { name, opening: well }),
    periods: List.filled_by(
      730,
      p => chain([7919, 104729, 6007, 3001].map(n => 1000 + n * p % 8999)),
    ),
  }

  rows = try RunTrace.of(run).table(0, 729)
  expect rows["river"].closing["c"].to_fixed(4) == "1107826.4497"
  expect rows["river"].closing["c"].denominator.decimal().size == 8344

  stores = run.stores.map(store => Store {
    name: store.name,
    opening: Map.of(run.sources, source => (source, rows[source].closing[store.name])),
  })

  next = Run { ..run, stores, periods: [chain([4512, 6665, 3597, 4973])] }
  expect loaded(next) == next
  expect (try RunTrace.of(loaded(next)).table(0, 0))["river"].delivered["town"].to_fixed(4)
    == "3287.0160"
}
