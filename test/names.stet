// Traces runs that declare many names, of which each period uses a few. Their time and memory have
// to follow the readings, and not the names times the periods.

import flowtrace { Account, Edge, Fraction, PeriodCharge, Run, RunTrace, Store }
import random
import tasks
import ./support/examples { holding }
import ./support/trial { check_about, is_within, twelve_spans, twelve_tables }

fn reading(n: Int) -> Int { 100 + 7919 * n % 900 }

// Returns twelve tables, once it has carried a charge through their spans too.
fn books(run: Run) -> List<Map<Text, Account>> {
  traced = RunTrace.of(run)
  tables = twelve_tables(traced)
  carried =
    traced.carry([PeriodCharge { period: 0, charge: :total(:node("tank"), Fraction(1000, 1)) }])
  for (first, last) in twelve_spans(run.periods.size) {
    _ = carried.account(first, last) else panic("it's a span")
  }

  tables
}

fn orders() {
  tables = books(Run {
    sources: ["river", "well"],
    destinations: List.filled_by(36_500, n => "order{n}"),
    stores: [holding("tank", [("well", 1_000_000)])],
    periods: List.filled_by(365, p => {
      [Edge("river", "tank", 30_000 + p), Edge("well", "tank", 25_000 + 7 * p % 100)]
        + List.filled_by(100, i => Edge("tank", "order{100 * p + i}", reading(100 * p + i)))
    }),
  })

  check_about(tables[0]["river"].delivered["order0"], "2.8436")
  check_about(tables[11]["river"].delivered["order36499"], "373.0588")
  check_about(tables[11]["river"].closing["tank"], "602695.4602")
}

fn lots() {
  tables = books(Run {
    sources: ["well"] + List.filled_by(9125, n => "lot{n}"),
    destinations: ["town"],
    stores: [holding("tank", [("well", 1_000_000)])],
    periods: List.filled_by(365, p => {
      List.filled_by(25, i => Edge("lot{25 * p + i}", "tank", reading(25 * p + i)))
        + [Edge("tank", "town", 13_750)]
    }),
  })

  check_about(tables[11]["well"].closing["tank"], "6841.8761")
  check_about(tables[11]["lot0"].closing["tank"], "0.6842")
}

// Each of 3,000 periods passes some flow through the tank, between names drawn from these many.
data Counts { sources: Int, destinations: Int, losses: Int }

fn drawn(counts: Counts) {
  var rng = random.new(1)
  sources = List.filled_by(counts.sources, n => "s{n}")
  destinations = List.filled_by(counts.destinations, n => "d{n}")
  losses = List.filled_by(counts.losses, n => "l{n}")
  periods: List<List<Edge>> = List.filled_by(3_000, _ => {
    (sent, lost) = (1 + rng.below(999), 1 + rng.below(99))
    [
      Edge(sources[rng.below(sources.size)], "tank", sent + lost),
      Edge("tank", destinations[rng.below(destinations.size)], sent),
      Edge("tank", losses[rng.below(losses.size)], lost),
    ]
  })

  traced =
    RunTrace.of(Run { sources, destinations, losses, stores: [Store { name: "tank" }], periods })
  carried = traced.carry(List.filled_by(periods.size, period => {
    PeriodCharge { period, charge: :per_unit(:node("tank"), Fraction(1, 1)) }
  }))

  for period, edges in periods {
    costs = carried.account(period, period) else panic("it's a span")
    if costs.delivered[edges[1].to] != edges[1].amount {
      panic("period {period} is charged wrongly")
    }
  }

  rows = traced.table(0, periods.size - 1) else panic("it's a span")
  if not periods.all(edges => rows[edges[0].from].lost.has(edges[2].to)) {
    panic("a loss is missing")
  }
}

const year_limits = tasks.Limits { cpu: :total(30s), memory: 1 << 30 }

// About ten times the CPU time that a drawn run needs under `stet test`.
const drawn_limits = tasks.Limits { cpu: :total(5s), memory: 1 << 30 }

fn main() -> u8 {
  var verdicts: List<Bool> = [
    is_within(year_limits, "orders", () => orders()),
    is_within(year_limits, "lots", () => lots()),
  ]

  sizes = [3, 100_000]
  for sources in sizes {
    for destinations in sizes {
      for losses in sizes {
        counts = Counts { sources, destinations, losses }
        verdicts.push(is_within(drawn_limits, "{counts}", () => drawn(counts)))
      }
    }
  }

  if verdicts.has(false) { 1 } else { 0 }
}
