// Holds a year of frequent readings to the times that the owner asked for. Those are for an
// optimized build, so use `stet build slow/readings.stet`, and run what it writes.

import tasks
import ../test/readings { one_tank }
import ../test/support/trial { is_within }

fn main() -> u8 {
  verdicts = [
    is_within(
      tasks.Limits { cpu: :total(15s) },
      "quarter-hours",
      () => one_tank(35_040, "706878.3210"),
    ),
    is_within(
      tasks.Limits { cpu: :total(60s) },
      "five minutes",
      () => one_tank(105_120, "754722.7094"),
    ),
  ]

  if verdicts.has(false) { 1 } else { 0 }
}
