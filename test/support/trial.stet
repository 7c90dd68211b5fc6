// What the scripts that time large networks and long runs share.

import flowtrace { Account, Fraction, RunTrace }
import tasks

// The first and last periods of twelve consecutive spans, as nearly equal as can be.
pub fn twelve_spans(period_count: Int) -> List<(Int, Int)> {
  List.filled_by(12, n => (n * period_count / 12, (n + 1) * period_count / 12 - 1))
}

pub fn twelve_tables(traced: RunTrace) -> List<Map<Text, Account>> {
  twelve_spans(traced.untraceable.size)
    .map(((first, last)) => traced.table(first, last) else panic("it's a span"))
}

pub fn check_about(found: Fraction, expected: Str) {
  if found.to_fixed(4) != expected { panic("{found.to_fixed(4)} should be {expected}") }
}

// Prints how long the work took, or why it was stopped. Returns its result if it kept to the
// limits.
pub fn timed<R: Copy + Owned, E: Copy>(
  limits: tasks.Limits,
  name: Str,
  work: fn() -> R fails E,
) -> R? {
  start = Clock.monotonic()
  found = tasks.isolated(limits: limits, () => work()) catch tasks.StopReport(report) {
    Console.print("{name}: {report}")
    return none
  }

  Console.print("{name}: {Clock.monotonic() - start}")
  found
}

// The same, for work that has no result.
pub fn is_within<E: Copy>(limits: tasks.Limits, name: Str, work: fn() fails E) -> Bool {
  finished = timed(limits, name, () => {
    work()
    true
  })

  finished is not none
}
