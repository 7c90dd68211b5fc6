// Traces runs in which many stores supply each other. One run mustn't cost much more than opening
// each period as a new one.

import flowtrace { Account, Edge, Fraction, PeriodCharge, Run, RunTrace, Store }
import random
import tasks
import ./support/examples { holding }
import ./support/trial { check_about, is_within }

fn reading(i: Int, p: Int) -> Int { (7919 * i + 104729 * p + 31 * i * p) % 9000 }

fn hub() {
  traced = RunTrace.of(Run {
    sources: ["river", "well"],
    destinations: ["town"],
    stores: [holding("hub", [("well", 1_000_000)])]
      + List.filled_by(100, i => holding("t{i}", [("well", 100_000)])),
    periods: List.filled_by(12, p => {
      var edges: List<Edge> = [
        Edge("river", "hub", 300_000 + p),
        Edge("well", "hub", 200_000 + 7 * p),
      ]
      for i in 0..100 {
        r = reading(i, p)
        edges.push(Edge("hub", "t{i}", 1000 + r))
        edges.push(Edge("t{i}", "hub", 100 + r % 887))
        edges.push(Edge("t{i}", "town", 1000 + r % 4999))
      }

      edges
    }),
  })

  carried = traced.carry(List.filled_by(12, period => {
    PeriodCharge { period, charge: :total(:node("hub"), Fraction(1000, 1)) }
  }))

  var received = Fraction.zero(), borne = Fraction.zero()
  for p in 0..12 {
    received.increase((traced.table(p, p) else panic("it's a span"))["river"].delivered["town"])
    borne.increase((carried.account(p, p) else panic("it's a span")).delivered["town"])
  }

  check_about(received, "449001.4937")
  check_about(borne, "1496.6550")
}

fn chain() {
  stores = List.filled_by(100, i => holding("t{i}", [("river", 1_000_000)]))
  names = [Text("river")] + stores.map(store => store.name) + [Text("town")]
  traced = RunTrace.of(Run {
    sources: ["river"],
    destinations: ["town"],
    stores,
    periods: List.filled_by(365, p => {
      List.filled_by(101, i => Edge(names[i], names[i + 1], 1000 + reading(i, p)))
    }),
  })

  row = (traced.table(0, 364) else panic("it's a span"))["river"]
  figures = "{[row.added, row.delivered["town"], row.closing["t0"], row.closing["t99"]]}"
  if figures != "[1970470, 2018970, 892235, 982235]" { panic("the year has {figures}") }
}

// Which store each one supplies. In `scattered`, they're drawn again for each period.
type Shape = row | ring | pairs_in_turn | scattered

const store_count = 60

fn Shape.run(self) -> Run {
  var rng = random.new(1), periods = List<List<Edge>>()
  for p in 0..(if self == :pairs_in_turn { 72 } else { 18 }) {
    var pipes: List<(Text, Text)> = [("river", "t0"), ("t{store_count - 1}", "town")]
    for i in 0..store_count {
      next = match self {
        :row => if i + 1 < store_count { i + 1 } else { continue }
        :ring => (i + 1) % store_count
        :pairs_in_turn => if (i + p) % 2 == 0 { (i + 1) % store_count } else { continue }
        :scattered => rng.below(store_count)
      }

      pipes.push(("t{i}", "t{next}"))
    }

    periods.push(pipes.map(((from, to)) => Edge(from, to, 1000 + rng.below(9000))))
  }

  Run {
    sources: ["river", "well"],
    destinations: ["town"],
    stores: List.filled_by(store_count, i => holding("t{i}", [
      (["river", "well"][i % 2], 1_000_000),
    ])),
    periods,
  }
}

fn in_one_run(run: Run) -> List<Map<Text, Account>> {
  traced = RunTrace.of(run)
  _ = traced.table(1, run.periods.size - 1)
  List.filled_by(run.periods.size, p => traced.table(p, p) else panic("it's a span"))
}

fn in_a_run_each(run: Run) -> List<Map<Text, Account>> {
  var stores = copy run.stores, tables = List<Map<Text, Account>>()
  for edges in run.periods {
    rows = RunTrace.of(Run {
      sources: copy run.sources,
      destinations: ["town"],
      stores: copy stores,
      periods: [edges],
    }).table(0, 0) else panic("it's a span")

    stores = stores.map(store => Store {
      name: store.name,
      opening: Map.of(run.sources, source => {
        (source, rows[source].closing.get(store.name) else Fraction.zero())
      }),
    })

    tables.push(rows)
  }

  tables
}

fn keeps_pace(shape: Shape) -> Bool {
  run = shape.run()
  start = Clock.monotonic()
  expected = in_a_run_each(run)
  pace = Clock.monotonic() - start
  is_within(tasks.Limits { cpu: :total(pace * 5) }, "{shape.name}, against {pace}", () => {
    if in_one_run(run) != expected { panic("one run has other tables") }
  })
}

// About six times the CPU time that each needs under `stet test`, whose build is the slower.
const limits = tasks.Limits { cpu: :total(30s) }

fn main() -> u8 {
  var verdicts: List<Bool> = [
    is_within(limits, "hub", () => hub()),
    is_within(limits, "chain", () => chain()),
  ]
  for shape in Shape.all { verdicts.push(keeps_pace(shape)) }

  if verdicts.has(false) { 1 } else { 0 }
}
