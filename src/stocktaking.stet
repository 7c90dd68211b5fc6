// Decides whether a run can be traced, and works out how much each store holds between periods.

import ./balance { Imbalance }
import ./fraction { Fraction }
import ./network
import ./ratio
import ./refusal { Refusal }
import ./run { Run, Store }
import ./terminals { Terminals }

// The numbers are those of the faulty period. `malformed` holds `:two_roles` or `:bad_edge`.
pub type RunRefusal =
  | repeated_store(Text)
  | store_with_role(Text)
  | negative_stock(BadStock)
  | stock_without_source(BadStock)
  | no_periods
  | malformed(Int, Refusal)
  | unbalanced(Int, List<Imbalance>, List<Shortfall>)

pub data BadStock { store: Text, source: Text }

// How far below zero a store would close. The amount is positive.
pub data Shortfall { store: Text, amount: Fraction }

RunRefusal is Shown {
  fn text(self) -> Text {
    match self {
      :repeated_store(name) => "{name} is declared as a store twice"
      :store_with_role(name) => "{name} is both a store and a source, a destination or a loss"
      :negative_stock(bad) => "{bad.store} opens with a negative amount of {bad.source}"
      :stock_without_source(bad) => "{bad.store} opens with {bad.source}, which isn't a source"
      :no_periods => "the run has no periods"
      :malformed(period, fault) => "in period {period}, {fault}"
      :unbalanced(period, junctions, stores) => {
        gaps = stores.map(short => "{short.store} is {short.amount} short")
          + junctions.map(junction => "{junction}")
        "period {period} doesn't balance: {gaps.join("; ")}"
      }
    }
  }
}

// Whether it names the first faulty period, and all of that period's gaps. If the stores are at
// fault, or there are no periods, it names none.
pub spec fn RunRefusal.is_true_of(self, run: Run) -> Bool {
  match self {
    :malformed(period, _) => 0 <= period < run.periods.size
      and run.is_sound_before(period)
      and not run.measured(period).is_well_formed()
    :unbalanced(period, junctions, stores) => 0 <= period < run.periods.size
      and run.is_sound_before(period)
      and run.measured(period).is_well_formed()
      and junctions.size + stores.size > 0
      and are_imbalances(junctions, run, period)
      and are_shortfalls(stores, run, period)
    else => not run.is_well_formed()
  }
}

spec fn are_imbalances(listed: [Imbalance], run: Run, period: Int) -> Bool {
  (every found in listed {
    found.is_true_of(run.measured(period)) and not run.has_store(found.node)
  })
    and every node: Text {
      if run.is_unbalanced_at(period, node) { listed.any(found => found.node == node) }
    }
}

spec fn are_shortfalls(listed: [Shortfall], run: Run, period: Int) -> Bool {
  (every found in listed { found.is_true_of(run, period) }) and every store: Text {
    if run.is_overdrawn_at(period, store) { listed.any(found => found.store == store) }
  }
}

spec fn Shortfall.is_true_of(self, run: Run, period: Int) -> Bool {
  run.is_overdrawn_at(period, @store) and @amount.value() == run.stock(period + 1, @store).negated()
}

// Each store's stock, by its name.
pub type Stocks = Map<Text, Fraction>

pub spec fn are_stocks(held: Stocks, run: Run, period: Int) -> Bool {
  every name: Text {
    held.has(name) == run.has_store(name)
      and run.stock(period, name).top >= 0
      and if held.get(name) is some(amount) { amount.value() == run.stock(period, name) }
  }
}

// Returns the stocks at the start of each period, and then those at the end of the last.
pub fn stocks(run: Run, terminals: Terminals) -> List<Stocks> fails RunRefusal {
  proved require terminals.are_of(run)
  claim succeeds == run.is_sound()
  claim if fails refused { refused.is_true_of(run) }
  claim if succeeds {
    result.size == run.periods.size + 1
      and every period, held in result { are_stocks(held, run, period) }
  }

  check_names(run, terminals)
  check_opening(run, terminals)
  if run.periods.is_empty() { fail :no_periods }

  // A name with two roles is a fault of period 0, even if no edge names it.
  refusal.check_form(run.network(0)) catch fault { fail :malformed(0, fault) }

  var found: List<Stocks> = [opening_stocks(run)]
  for period in 0..run.periods.size {
    invariant found.size == period + 1 and run.is_sound_before(period)

    found.push(closing(run, terminals, period, found[period]))
  }

  found
}

fn check_names(run: Run, terminals: Terminals) fails RunRefusal {
  proved require terminals.are_of(run)
  claim succeeds == run.has_good_names()
  claim if fails refused { refused is :repeated_store(_) | :store_with_role(_) }

  var seen = Set<Text>()
  for at, store in run.stores {
    invariant every name: Text {
      seen.has(name) == any earlier in 0..at { run.stores[earlier].name == name }
    }

    if seen.has(store.name) { fail :repeated_store(store.name) }
    if terminals.has(store.name) { fail :store_with_role(store.name) }
    seen.add(store.name)
  }
}

fn check_opening(run: Run, terminals: Terminals) fails RunRefusal {
  proved require terminals.are_of(run)
  claim succeeds == run.has_good_opening()
  claim if fails refused { refused is :negative_stock(_) | :stock_without_source(_) }

  for store in run.stores {
    for source, amount in store.opening {
      if amount.sign() < 0 { fail :negative_stock(BadStock { store: store.name, source }) }
      if not terminals.sources.has(source) {
        fail :stock_without_source(BadStock { store: store.name, source })
      }
    }
  }
}

fn opening_stocks(run: Run) -> Stocks {
  proved require run.is_well_formed()
  claim are_stocks(result, run, 0)

  Map.of(run.stores, store => (store.name, opening_total(store)))
}

fn opening_total(store: Store) -> Fraction {
  claim result.value() == fraction.total(store.opening.values())
  claim if every _, amount in store.opening { amount.value().top >= 0 } { result.value().top >= 0 }

  amounts = store.opening.values()
  var total = Fraction.zero()
  for at, amount in amounts {
    invariant total.value() == fraction.total(amounts[..at])

    total.increase(amount)
  }

  total
}

// A store's discrepancy is the change in its stock.
fn closing(run: Run, terminals: Terminals, period: Int, opening: Stocks) -> Stocks
    fails RunRefusal {
  require 0 <= period < run.periods.size
  proved require run.is_sound_before(period), are_stocks(opening, run, period)
  proved require terminals.are_of(run), run.measured(0).is_well_formed()
  claim succeeds == run.is_sound_in(period)
  claim if fails refused { refused.is_true_of(run) }
  claim if succeeds { are_stocks(result, run, period + 1) }

  spec measured = run.measured(period)
  imbalances = imbalances_in(run, terminals, period) catch fault { fail :malformed(period, fault) }
  var closed = copy opening, junctions = List<Imbalance>(), shortfalls = List<Shortfall>()
  for at, imbalance in imbalances {
    invariant every name: Text { closed.has(name) == opening.has(name) }
    invariant every name, amount in closed {
      amount.value()
        == run.stock(period + Int(imbalances[..at].any(done => done.node == name)), name)
    }

    invariant every found in junctions {
      found.is_true_of(measured) and not run.has_store(found.node)
    }

    invariant every found in shortfalls { found.is_true_of(run, period) }
    invariant every done in 0..at {
      node = imbalances[done].node
      (run.has_store(node) or junctions.any(found => found.node == node))
        and if run.is_overdrawn_at(period, node) { shortfalls.any(found => found.store == node) }
    }

    if opening.get(imbalance.node) is some(before) {
      after = before.add(imbalance.discrepancy)
      prove after.value() == run.stock(period + 1, imbalance.node)
      prove (after.sign() < 0) == run.is_overdrawn_at(period, imbalance.node)
      if after.sign() < 0 {
        shortfalls.push(Shortfall { store: imbalance.node, amount: after.neg() })
      }

      closed[imbalance.node] = after
    } else {
      junctions.push(imbalance)
    }
  }

  prove every name: Text {
    imbalances.any(found => found.node == name)
      or run.stock(period + 1, name) == run.stock(period, name)
  } by {
    ratio.negation_cancels(network.inflow(measured.edges, name))
  }

  if junctions.size + shortfalls.size > 0 { fail :unbalanced(period, junctions, shortfalls) }
  closed
}

// The stores and junctions whose inflow isn't their outflow. Fails if the period is malformed.
fn imbalances_in(run: Run, terminals: Terminals, period: Int) -> List<Imbalance> fails Refusal {
  spec measured = run.measured(period)

  require 0 <= period < run.periods.size
  proved require terminals.are_of(run), run.measured(0).is_well_formed()
  claim succeeds == measured.is_well_formed()
  claim if succeeds {
    (every found in result { found.is_true_of(measured) }) and every node: Text {
      if measured.is_unbalanced_at(node) { result.any(found => found.node == node) }
    }
  }

  used = terminals.network(run.periods[period])
  prove every node: Text {
    used.is_unbalanced_at(node) == measured.is_unbalanced_at(node)
  } by {
    network.unnamed_has_no_flow(measured.edges, node)
  }

  refusal.check_form(used)
  balance.imbalances(used)
}
