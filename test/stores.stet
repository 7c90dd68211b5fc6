// Traces runs in which many stores supply each other. One run mustn't cost much more than opening
// each period as a new one.

import flowtrace { Edge, Fraction, PeriodCharge, Run, RunTrace }
import tasks
import ./support/trial { check_about, holding, is_within }

fn reading(i: Int, p: Int) -> Int { (7919 * i + 104729 * p + 31 * i * p) % 9000 }

fn hub() {
  traced = RunTrace.of(Run {
    sources: ["river", "well"],
    destinations: ["town"],
    stores: [holding("hub", "well", 1_000_000)]
      + List.filled_by(100, i => holding("t{i}", "well", 100_000)),
    periods: List.filled_by(12, p => {
      var edges: List<Edge> = [
        Edge("river", "hub", 300_000 + p),
        Edge("well", "hub", 200_000 + 7 * p),
      ]
      for i in 0..100 {
        r = reading(i, p)
        edges.push(Edge("hub", "t{i}", 1000 + r))
        edges.push(Edge("t{i}", "hub", 100 + r % 887))
        edges.push(Edge("t{i}", "town", 1000 + r % 4999))
      }

      edges
    }),
  })

  carried = traced.carry(List.filled_by(12, period => {
    PeriodCharge { period, charge: :total(:node("hub"), Fraction(1000, 1)) }
  }))

  var received = Fraction.zero(), borne = Fraction.zero()
  for p in 0..12 {
    received.increase((traced.table(p, p) else panic("it's a span"))["river"].delivered["town"])
    borne.increase((carried.account(p, p) else panic("it's a span")).delivered["town"])
  }

  check_about(received, "449001.4937")
  check_about(borne, "1496.6550")
}

fn chain() {
  stores = List.filled_by(100, i => holding("t{i}", "river", 1_000_000))
  names = [Text("river")] + stores.map(store => store.name) + [Text("town")]
  traced = RunTrace.of(Run {
    sources: ["river"],
    destinations: ["town"],
    stores,
    periods: List.filled_by(365, p => {
      List.filled_by(101, i => Edge(names[i], names[i + 1], 1000 + reading(i, p)))
    }),
  })

  row = (traced.table(0, 364) else panic("it's a span"))["river"]
  figures = "{[row.added, row.delivered["town"], row.closing["t0"], row.closing["t99"]]}"
  if figures != "[1970470, 2018970, 892235, 982235]" { panic("the year has {figures}") }
}

fn main() -> u8 {
  verdicts = [
    is_within(tasks.Limits { cpu: :total(15s) }, "hub", () => hub()),
    is_within(tasks.Limits { cpu: :total(30s) }, "chain", () => chain()),
  ]

  if verdicts.has(false) { 1 } else { 0 }
}
