// Traces runs of very many periods, whose stock gets very long to write. That mustn't be paid for
// again every few periods.

import big { Integer }
import flowtrace { Edge, Fraction, PeriodCharge, Run, RunTrace }
import random
import tasks
import ./support/examples { holding }
import ./support/trial { check_about, is_within, twelve_tables }

// Traces the run, asks for twelve tables, and checks how much of river the tank ends with.
pub fn one_tank(period_count: Size, river: Str) {
  traced = RunTrace.of(Run {
    sources: ["river", "well"],
    destinations: ["town"],
    stores: [holding("tank", [("well", 1_000_000)])],
    periods: List.filled_by(period_count, p => {
      [
        Edge("river", "tank", 1000 + 7919 * p % 8999),
        Edge("well", "tank", 1000 + 104729 * p % 8999),
        Edge("tank", "town", 2000 + 6007 * p % 17999),
      ]
    }),
  })

  check_about(twelve_tables(traced)[11]["river"].closing["tank"], river)
}

// The ways in which stock gets long. `inherited` opens with the stock of a long run before it.
table Shape     | stores: Int | sources: Int | periods: Int {
  three_sources | 1           | 3            | 25_000
  two_in_a_row  | 2           | 2            | 11_000
  inherited     | 1           | 2            | 8_000
}

fn Shape.run(self) -> Run {
  var rng = random.new(1)
  sources = List.filled_by(@sources, n => "s{n}")
  var stores = List.filled_by(@stores, n => holding("t{n}", [("s0", 10_000_000)]))
  if self == :inherited {
    part = Fraction.from_big(Integer.from_int(2).pow(400_000), Integer.from_int(3).pow(252_370))
    stores[0].opening["s0"] = stores[0].opening["s0"].sub(part)
    stores[0].opening["s1"] = part
  }

  names = stores.map(store => store.name) + [Text("town")]
  periods = List.filled_by(@periods, _ => {
    sources.map(source => Edge(source, "t0", 1000 + rng.below(9000))) + List.filled_by(
      @stores,
      n => Edge(names[n], names[n + 1], @sources * (1000 + rng.below(9000))),
    )
  })

  Run { sources, destinations: ["town"], stores, periods }
}

fn drawn(run: Run) {
  traced = RunTrace.of(run)
  last = run.periods.size - 1
  _ = traced.blend_at(last, "town") else panic("it's in the run")
  carried =
    traced.carry([PeriodCharge { period: 0, charge: :total(:node("t0"), Fraction(1000, 1)) }])
  _ = carried.account(last, last) else panic("it's a span")
}

// About five times the CPU time that the slowest run needs under `stet test`.
const limits = tasks.Limits { cpu: :total(50s) }

fn main() -> u8 {
  var verdicts: List<Bool> = [
    is_within(limits, "quarter-hours", () => one_tank(35_040, "706878.3210")),
  ]
  for shape in Shape.all {
    run = shape.run()
    verdicts.push(is_within(limits, shape.name, () => drawn(run)))
  }

  if verdicts.has(false) { 1 } else { 0 }
}
