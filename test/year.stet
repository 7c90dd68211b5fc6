// Traces a year of daily readings in networks of several shapes, checks the monthly accounts, and
// prints how long each part took. Each day has 75 edges, ten sources and five stores that never
// empty.

import flowtrace { Account, Edge, Fraction, PeriodCharge, Run, RunTrace, Store }
import random
import tasks
import ./support/trial { timed }

const month_lengths = [31, 28, 31, 30, 31, 30, 31, 31, 30, 31, 30, 31]
const edge_count = 75
const source_count = 10
const store_count = 5
const end_count = 10

// `node_count` includes the stores, which are evenly spaced among the nodes.
table Shape | node_count: Int {
  separate  | 35
  row       | 35
  ring      | 35
  mesh      | 25
}

data Pipe { from: Int, to: Int }

fn Shape.pipes(self) -> List<Pipe> {
  size = @node_count
  spacing = size / store_count
  match self {
    :separate =>
      List.filled_by(size, n => Pipe { from: n, to: n - n % spacing + (n + 1) % spacing })
    :row => List.filled_by(size, n => Pipe { from: n % (size - 1), to: n % (size - 1) + 1 })
    :ring => List.filled_by(size, n => Pipe { from: n, to: (n + 1) % size })
    :mesh => List.filled_by(size, n => Pipe { from: n, to: (n + 1) % size })
      + List.filled_by(20, n => Pipe { from: n, to: (n + 7) % size })
  }
}

fn reading(edit rng: random.Rng) -> Int { 1_000 + rng.below(9_000) }

// The readings are random, so that little cancels. A source or an end makes up the difference at
// each junction, and each store has one edge from a source and one to an end.
fn Shape.run(self) -> Run {
  var rng = random.new(1), periods = List<List<Edge>>()
  spacing = @node_count / store_count
  for _ in 0..month_lengths.sum() {
    var edges = List<Edge>(), surplus = List.filled(@node_count, 0)
    for pipe in @pipes() {
      amount = reading(edit rng)
      edges.push(Edge("n{pipe.from}", "n{pipe.to}", amount))
      surplus[pipe.from] -= amount
      surplus[pipe.to] += amount
    }

    for node, amount in surplus {
      source = "s{node * source_count / @node_count}"
      end = "d{node * end_count / @node_count}"
      if node % spacing == 0 {
        edges.push(Edge(source, "n{node}", reading(edit rng)))
        edges.push(Edge("n{node}", end, reading(edit rng)))
      } else if amount < 0 {
        edges.push(Edge(source, "n{node}", -amount))
      } else {
        edges.push(Edge("n{node}", end, amount))
      }
    }

    if edges.size != edge_count { panic("a day has {edges.size} edges") }
    periods.push(edges)
  }

  sources = List.filled_by(source_count, n => "s{n}")
  ends = List.filled_by(end_count, n => "d{n}")
  stores = List.filled_by(store_count, n => {
    opening = Map.of(sources, source => (source, Fraction.from_int(500_000 + reading(edit rng))))
    Store { name: "n{n * spacing}", opening }
  })

  Run { sources, destinations: ends[1..], losses: ends[..1], stores, periods }
}

// Every day has a price for each source, and a cost for each store.
fn bills(run: Run) -> List<PeriodCharge> {
  places = run.sources + run.stores.map(store => store.name)
  var rng = random.new(2), all = List<PeriodCharge>()
  for period in 0..run.periods.size {
    for name in places {
      rate = Fraction(reading(edit rng), 100)
      all.push(PeriodCharge { period, charge: :per_unit(:node(name), rate) })
    }
  }

  all
}

fn months() -> List<(Int, Int)> {
  List.filled_by(12, n => (month_lengths[..n].sum(), month_lengths[..=n].sum() - 1))
}

// Adding these long fractions exactly would take longer than the rest of the script.
fn rough_total(amounts: [Fraction]) -> F64 {
  var total = 0.0
  for amount in amounts {
    total += amount.to_float() else panic("it's no larger than the flows")
  }

  total
}

fn check_accounts(accounts: [Account]) {
  for month, row in accounts {
    came = rough_total(row.opening.values() + [row.added])
    went = rough_total(row.delivered.values() + row.lost.values() + row.closing.values())
    if (came - went).abs() > came * 1e-12 { panic("month {month} doesn't add up") }
    if month > 0 and row.opening != accounts[month - 1].closing {
      panic("month {month} doesn't open as the last one closed")
    }
  }
}

fn check_rounding(accounts: [Account]) {
  for exact in accounts {
    row = exact.rounded(Fraction(1, 100)) else panic("a cent is positive")
    var left = copy row.added
    for amount in row.opening.values() { left.increase(amount) }
    for amount in row.delivered.values() + row.lost.values() + row.closing.values() {
      left = left.sub(amount)
    }

    if not left.is_zero() { panic("a rounded row is out by {left}") }
  }
}

fn measure(run: Run) -> Text {
  start = Clock.monotonic()
  traced = RunTrace.of(run)
  solved = Clock.monotonic()
  tables = months().map(((first, last)) => traced.table(first, last) else panic("it's a span"))
  tabled = Clock.monotonic()
  carried = traced.carry(bills(run))
  costs = months().map(((first, last)) => carried.account(first, last) else panic("it's a span"))
  charged = Clock.monotonic()
  year = traced.table(0, run.periods.size - 1) else panic("it's a span")
  done = Clock.monotonic()
  for rows in tables { check_rounding(rows.values()) }
  check_rounding(costs)
  rounded = Clock.monotonic()

  check_accounts(costs)
  for source, row in year {
    check_accounts(tables.map(rows => rows[source]))
    check_accounts([row])
    if row.closing != tables[11][source].closing { panic("the year doesn't end as December does") }
  }

  digits = year["s0"].closing.values().map(held => held.denominator.decimal().size).max() else 0
  "trace {solved - start}, tables {tabled - solved}, charges {charged - tabled}, "
    + "whole year {done - charged}, rounding {rounded - done}, {digits} digits"
}

// About six times the CPU time that the slowest shape needs under `stet test`, whose build is three
// times slower than that of `stet build`, and room for its memory.
const limits = tasks.Limits { cpu: :total(120s), memory: 1 << 30 }

fn main() {
  for shape in Shape.all {
    run = shape.run()
    parts = timed(limits, shape.name, () => measure(run)) else panic("the year was stopped")
    Console.print("  {parts}")
  }
}
