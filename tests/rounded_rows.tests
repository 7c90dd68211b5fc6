// Tries the rules that must always hold on the rounded rows of generated networks and runs.

import flowtrace { Account, Allocation, Charge, Fraction, PeriodCharge, RunTrace, Trace }
import ./run_model { Amounts, amount_of, total }
import ./run_samples { RunPlan }
import ./samples { Plan, Sample }

type Small = Int where 1 <= it <= 20
data Step { top: Small, bottom: Small }

fn is_rounded(found: Fraction, exact: Fraction, step: Fraction) -> Bool {
  found.div(step)?.denominator.to_int() == 1
    and found.sub(exact).compare(step) < 0
    and exact.sub(found).compare(step) < 0
}

fn are_rounded(found: Amounts, exact: Amounts, step: Fraction) -> Bool {
  found.keys() == exact.keys().filter(name => not amount_of(found, name).is_zero())
    and exact.all((name, amount) => is_rounded(amount_of(found, name), amount, step))
}

fn check_allocation(exact: Allocation, step: Fraction) {
  found = exact.rounded(step) else panic("the step is positive")
  expect is_rounded(found.total, exact.total, step)
  expect are_rounded(found.delivered, exact.delivered, step)
  expect are_rounded(found.lost, exact.lost, step)
  expect found.total == total(found.delivered.values() + found.lost.values())
}

fn check_account(exact: Account, step: Fraction) {
  found = exact.rounded(step) else panic("the step is positive")
  expect are_rounded(found.opening, exact.opening, step)
  expect is_rounded(found.added, exact.added, step)
  expect are_rounded(found.delivered, exact.delivered, step)
  expect are_rounded(found.lost, exact.lost, step)
  expect are_rounded(found.closing, exact.closing, step)
  expect total(found.opening.values() + [found.added])
    == total(found.delivered.values() + found.lost.values() + found.closing.values())
  expect found.rounded(step) == found
}

test "a network's rounded rows are near, in order, and add up" (plan: Plan, size: Step) {
  network = Sample.of(plan).network
  traced = Trace.of(network)
  step = Fraction(size.top, size.bottom)
  for _, row in traced.table() { check_allocation(row, step) }

  // Some of these are credits.
  charges = List.filled_by(network.sources.size, at => {
    Charge.per_unit(:node(network.sources[at]), Fraction(2 - at, 3))
  })

  check_allocation(traced.carry(charges), step)
}

test "a run's rounded rows are near, in order, and add up" (plan: RunPlan, at: u8, size: Step) {
  run = plan.run()
  traced = RunTrace.of(run)
  step = Fraction(size.top, size.bottom)
  last = run.periods.size - 1
  first = Int(at) % run.periods.size
  for _, row in try traced.table(first, last) { check_account(row, step) }

  charges = List.filled_by(run.periods.size, period => {
    PeriodCharge { period, charge: :per_unit(:node(run.sources[0]), Fraction(period % 5 - 2, 3)) }
  })

  check_account(try traced.carry(charges).account(first, last), step)
}
