// Compares the package with the model on generated runs, and tries the rules that must always hold.

import flowtrace {
  Account, Blend, ChargeRefusal, Fraction, PeriodCharge, Place, Run, RunTrace, Share, Store,
}
import random { Rng }
import ./run_model { Amounts, Course, Day, amount_of, days_of, total }
import ./run_samples { RunPlan, node_names, pick }

fn expected_blend(day: Day, levels: [(Text, Amounts)], node: Str, flow: Fraction) -> Blend {
  if flow.is_zero() { return :no_flow }
  if not day.fed.has(node) { return :untraceable }
  shares = levels.map(((source, found)) => Share { source, fraction: found[node] })
  if total(shares.map(share => share.fraction)) != Fraction.from_int(1) {
    panic("the shares add up to one")
  }

  :traced(shares.filter(share => share.fraction.sign() > 0))
}

fn courses(run: Run, days: [Day]) -> Map<Text, Course> {
  Map.of(Set.of(run.sources).keys(), source => (source, Course.of_source(run, days, source)))
}

test "every period's blends and untraceable edges are the model's" (plan: RunPlan) {
  run = plan.run()
  traced = RunTrace.of(run)
  days = days_of(run)
  expected = courses(run, days)
  for period, day in days {
    levels = expected.map((source, course) => (source, course.levels[period]))
    for name in node_names {
      expect traced.blend_at(period, name)
        == day.throughput.get(name).map(flow => expected_blend(day, levels, name, flow))
    }

    var unfed = List<Int>()
    for index, edge in day.edges {
      blend = expected_blend(day, levels, edge.from, edge.amount)
      expect traced.blend_on(period, index) == blend
      if blend is :untraceable { unfed.push(index) }
    }

    expect traced.untraceable[period].flat_map(found => found.edges).sorted() == unfed
  }
}

fn span_of(run: Run, one: u8, other: u8) -> (Int, Int) {
  (a, b) = (Int(one) % run.periods.size, Int(other) % run.periods.size)
  (min(a, b), max(a, b))
}

fn adds_up(row: Account) -> Bool {
  total(row.opening.values() + [row.added])
    == total(row.delivered.values() + row.lost.values() + row.closing.values())
}

// Accounts are compared as text, since `==` ignores the order of a Map.
test "every span's table is the model's, and adds up" (plan: RunPlan, one: u8, other: u8) {
  run = plan.run()
  days = days_of(run)
  expected = courses(run, days)
  for (first, last) in [span_of(run, one, other), (0, days.size - 1)] {
    rows = try RunTrace.of(run).table(first, last)
    expect rows.keys() == expected.keys()
    for source, row in rows {
      expect "{row}" == "{expected[source].account(run, days, first, last)}" and adds_up(row)
    }
  }
}

// A charge, and what the model makes of it.
data Placed { placed: PeriodCharge, node: Text, quantity: Fraction, refusal: ChargeRefusal? }

fn place_one(edit rng: Rng, days: [Day]) -> Placed {
  period = rng.below(days.size)
  day = days[period]
  name = pick(edit rng, node_names)
  index = rng.below(day.edges.size + 2) - 1
  (place, site) = if rng.below(3) == 0 {
    (Place.edge(index), day.edges.get(index).map(edge => (edge.to, edge.amount)))
  } else {
    (Place.node(name), day.throughput.get(name).map(flow => (name, flow)))
  }

  figure = Fraction(rng.below(12) - 3, 1 + rng.below(3))
  is_per_unit = rng.below(2) == 0
  (node, flow) = site else (name, Fraction.zero())
  quantity = if is_per_unit { figure.mul(flow) } else { figure }
  refusal: ChargeRefusal? = if site is none {
    :unknown_place(place)
  } else if quantity.is_zero() {
    none
  } else if flow.is_zero() {
    :no_flow(place)
  } else if not day.fed.has(node) {
    :untraceable(place)
  } else {
    none
  }

  placed = PeriodCharge {
    period,
    charge: if is_per_unit { :per_unit(place, figure) } else { :total(place, figure) },
  }

  Placed { placed, node, quantity, refusal }
}

fn place_some(plan: RunPlan, days: [Day]) -> List<Placed> {
  var rng = random.new(Int(plan.seed) + 1)
  List.filled_by(3 * days.size, _ => place_one(edit rng, days))
}

fn bills(plan: RunPlan) -> List<PeriodCharge> {
  place_some(plan, days_of(plan.run())).filter(one => one.refusal is none).map(one => one.placed)
}

test "carried charges are the model's, and add up" (plan: RunPlan, one: u8, other: u8) {
  run = plan.run()
  traced = RunTrace.of(run)
  days = days_of(run)
  all = place_some(plan, days)
  if all.first_where(found => found.refusal is not none) is some(bad) {
    expect traced.carry(all.map(found => found.placed)) fails :in_period(period, refusal)
      and period == bad.placed.period
      and refusal == bad.refusal
  }

  var added = List.filled(days.size, Amounts())
  for good in all.filter(found => found.refusal is none) {
    added[good.placed.period].get_or_insert(good.node, Fraction.zero()).increase(good.quantity)
  }

  expected = Course.of(days, Amounts(), added)
  for (first, last) in [span_of(run, one, other), (0, days.size - 1)] {
    found = try traced.carry(bills(plan)).account(first, last)
    expect "{found}" == "{expected.account(run, days, first, last)}" and adds_up(found)
  }
}

test "later periods never change an earlier one's figures" (plan: RunPlan, one: u8, other: u8) {
  run = plan.run()
  (first, last) = span_of(run, one, other)
  whole = RunTrace.of(run)
  early = RunTrace.of(Run { ..run, periods: run.periods[..=last] })
  expect early.table(first, last) == whole.table(first, last)
  expect early.untraceable == whole.untraceable[..=last]
  expect node_names.all(name => early.blend_at(last, name) == whole.blend_at(last, name))
  expect early.carry(bills(plan).filter(bill => bill.period <= last)).account(first, last)
    == whole.carry(bills(plan)).account(first, last)
}

test "stopping and opening a new run changes nothing that anyone receives" (plan: RunPlan, at: u8) {
  run = plan.run()
  if run.periods.size == 1 { return }
  stop = 1 + Int(at) % (run.periods.size - 1)
  last = run.periods.size - 1

  before = RunTrace.of(Run { ..run, periods: run.periods[..stop] })
  rows = try before.table(0, stop - 1)
  held =
    (try before.carry(bills(plan).filter(bill => bill.period < stop)).account(0, stop - 1)).closing
  stores = run.stores.map(store => {
    opening = Map.of(run.sources, source => (source, amount_of(rows[source].closing, store.name)))
    Store { name: store.name, opening }
  })

  after = RunTrace.of(Run { ..run, stores, periods: run.periods[stop..] })
  added = held.map((store, amount) => PeriodCharge {
    period: 0,
    charge: :total(:node(store), amount),
  })
    + bills(plan)
      .filter(bill => bill.period >= stop)
      .map(bill => PeriodCharge { ..bill, period: bill.period - stop })

  whole = RunTrace.of(run)
  expect after.table(0, last - stop) == whole.table(stop, last)
  resumed = try after.carry(added).account(0, last - stop)
  straight = try whole.carry(bills(plan)).account(stop, last)
  expect (resumed.delivered, resumed.lost, resumed.closing)
    == (straight.delivered, straight.lost, straight.closing)
}
