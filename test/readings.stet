// Traces runs of very many periods, whose stock gets very long to write. That mustn't be paid for
// again every few periods.

import flowtrace { Edge, Run, RunTrace }
import tasks
import ./support/trial { check_about, holding, is_within, twelve_tables }

fn one_tank(period_count: Size, river: Str) {
  traced = RunTrace.of(Run {
    sources: ["river", "well"],
    destinations: ["town"],
    stores: [holding("tank", "well", 1_000_000)],
    periods: List.filled_by(period_count, p => {
      [
        Edge("river", "tank", 1000 + 7919 * p % 8999),
        Edge("well", "tank", 1000 + 104729 * p % 8999),
        Edge("tank", "town", 2000 + 6007 * p % 17999),
      ]
    }),
  })

  check_about(twelve_tables(traced)[11]["river"].closing["tank"], river)
}

fn main() -> u8 {
  verdicts = [
    is_within(
      tasks.Limits { cpu: :total(15s) },
      "quarter-hours",
      () => one_tank(35_040, "706878.3210"),
    ),
    is_within(
      tasks.Limits { cpu: :total(60s) },
      "five minutes",
      () => one_tank(105_120, "754722.7094"),
    ),
  ]

  if verdicts.has(false) { 1 } else { 0 }
}
