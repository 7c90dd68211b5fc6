// Decides whether a run can be traced, and works out how much each store holds between periods.

import ./balance { Imbalance }
import ./fraction { Fraction }
import ./refusal { Refusal }
import ./run { Run, Store }

// The numbers are those of the faulty period. `malformed` holds `:two_roles` or `:bad_edge`.
pub type RunRefusal =
  | repeated_store(Text)
  | store_with_role(Text)
  | negative_stock(BadStock)
  | stock_without_source(BadStock)
  | no_periods
  | malformed(Int, Refusal)
  | unbalanced(Int, List<Imbalance>, List<Shortfall>)

pub data BadStock { store: Text, source: Text }

// How far below zero a store would close. The amount is positive.
pub data Shortfall { store: Text, amount: Fraction }

RunRefusal is Shown {
  fn text(self) -> Text {
    match self {
      :repeated_store(name) => "{name} is declared as a store twice"
      :store_with_role(name) => "{name} is both a store and a source, a destination or a loss"
      :negative_stock(bad) => "{bad.store} opens with a negative amount of {bad.source}"
      :stock_without_source(bad) => "{bad.store} opens with {bad.source}, which isn't a source"
      :no_periods => "the run has no periods"
      :malformed(period, fault) => "in period {period}, {fault}"
      :unbalanced(period, junctions, stores) => {
        gaps = stores.map(short => "{short.store} is {short.amount} short")
          + junctions.map(junction => "{junction}")
        "period {period} doesn't balance: {gaps.join("; ")}"
      }
    }
  }
}

// Each store's stock, by its name.
pub type Stocks = Map<Text, Fraction>

// Returns the stocks at the start of each period, and then those at the end of the last.
pub fn stocks(run: Run) -> List<Stocks> fails RunRefusal {
  check_names(run)
  check_opening(run)
  if run.periods.is_empty() { fail :no_periods }

  var found: List<Stocks> = [Map.of(run.stores, store => (store.name, opening_total(store)))]
  for period in 0..run.periods.size { found.push(closing(run, period, found[period])) }

  found
}

fn check_names(run: Run) fails RunRefusal {
  terminals = Set.of(run.sources + run.destinations + run.losses)
  var seen = Set<Text>()
  for store in run.stores {
    if seen.has(store.name) { fail :repeated_store(store.name) }
    if terminals.has(store.name) { fail :store_with_role(store.name) }
    seen.add(store.name)
  }
}

fn check_opening(run: Run) fails RunRefusal {
  sources = Set.of(run.sources)
  for store in run.stores {
    for source, amount in store.opening {
      if amount.sign() < 0 { fail :negative_stock(BadStock { store: store.name, source }) }
      if not sources.has(source) {
        fail :stock_without_source(BadStock { store: store.name, source })
      }
    }
  }
}

fn opening_total(store: Store) -> Fraction {
  var total = Fraction.zero()
  for amount in store.opening.values() { total.increase(amount) }

  total
}

// A store's discrepancy is the change in its stock.
fn closing(run: Run, period: Int, opening: Stocks) -> Stocks fails RunRefusal {
  require 0 <= period < run.periods.size

  network = run.network(period)
  refusal.check_form(network) catch fault { fail :malformed(period, fault) }

  var closed = copy opening, junctions = List<Imbalance>(), shortfalls = List<Shortfall>()
  for imbalance in balance.imbalances(network) {
    if opening.get(imbalance.node) is some(before) {
      after = before.add(imbalance.discrepancy)
      if after.sign() < 0 {
        shortfalls.push(Shortfall { store: imbalance.node, amount: after.neg() })
      }

      closed[imbalance.node] = after
    } else {
      junctions.push(imbalance)
    }
  }

  if junctions.size + shortfalls.size > 0 { fail :unbalanced(period, junctions, shortfalls) }
  closed
}
