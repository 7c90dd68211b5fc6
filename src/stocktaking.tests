import ./network { Edge }
import ../test/support/examples { holding, waterworks }

fn stocks_of(run: Run) -> List<Stocks> { stocks(run, Terminals.of(run)) }

fn verdict(run: Run) -> Text {
  found = stocks_of(run) catch refused { return "{refused}" }
  found.map(stock => "{stock["tank"]}").join(" ")
}

fn verdict_with(take stores: List<Store>) -> Text { verdict(Run { ..waterworks(), stores }) }

fn with_period_1(take edges: List<Edge>) -> Run {
  var changed = waterworks()
  changed.periods[1] = edges
  changed
}

test "a store's closing stock opens the next period" {
  expect verdict(waterworks()) == "20 60 60 25"
}

test "a store may be emptied, and may send on what enters in the same period" {
  expect verdict(Run {
    ..waterworks(),
    periods: [[Edge("tank", "town", 50), Edge("river", "tank", 30)]],
  }) == "20 0"
}

test "an overdrawn store is listed with its period's unbalanced junctions" {
  overdrawn = with_period_1([Edge("tank", "main", 70), Edge("main", "town", 68)])
  expect stocks_of(overdrawn) fails :unbalanced(1, [_], [_])
  expect verdict(overdrawn)
    == "period 1 doesn't balance: tank is 10 short; main receives 70 and sends 68, a discrepancy of 2"
  expect verdict(with_period_1([Edge("tank", "town", 61)]))
    == "period 1 doesn't balance: tank is 1 short"
  expect stocks_of(with_period_1([Edge("river", "main", 1)])) fails :unbalanced(1, [_], [])
}

test "a malformed period is refused as a network would be" {
  expect verdict(with_period_1([Edge("tank", "town", 99), Edge("tank", "well", 1)]))
    == "in period 1, edge 1, from tank to well, flows into a source"
  expect stocks_of(Run { ..waterworks(), losses: ["town"] }) fails :malformed(0, :two_roles("town"))
}

test "the first faulty period is the one that's named" {
  var faulty = with_period_1([Edge("tank", "town", 61)])
  faulty.periods[2].push(Edge("river", "town", -1))
  expect stocks_of(faulty) fails :unbalanced(1, _, _)
}

test "a store has one declaration, and no other role" {
  tank = holding("tank", [("well", 20)])
  expect verdict_with([tank, tank]) == "tank is declared as a store twice"
  name = each("town", "river", "leak")
  expect verdict_with([tank, Store { name }])
    == "{name} is both a store and a source, a destination or a loss"
}

test "opening stock is from a source, and isn't negative" {
  expect verdict_with([holding("tank", [("well", -1)])])
    == "tank opens with a negative amount of well"
  name = each("rain", "town", "tank")
  expect verdict_with([holding("tank", [(name, each(20, 0))])])
    == "tank opens with {name}, which isn't a source"
}

test "the stores are checked first, and then that there are periods" {
  empty = Run { ..waterworks(), losses: ["town"], periods: [] }
  rain = holding("tank", [("rain", 1)])
  expect stocks_of(Run { ..empty, stores: [rain, rain] }) fails :repeated_store("tank")
  expect stocks_of(Run { ..empty, stores: [rain] }) fails :stock_without_source(_)
  expect verdict(empty) == "the run has no periods"
}

// With so few names and such small amounts, a period often has several faults, or none.
type Name = well | town | tank | vat | main | spur
type Amount = Int where 0 <= it <= 2
data Pipe { from: Name, to: Name, amount: Amount }

// The refusal that a run should get, worked out with plain lists and Ints.
fn expected_refusal(periods: [List<Pipe>], tank: Int) -> RunRefusal? {
  if periods.is_empty() { return RunRefusal.no_periods }
  var stock = Map.of_pairs([(Name.vat, 0), (Name.tank, tank)])
  for period, pipes in periods {
    var junctions = List<Imbalance>(), shortfalls = List<Shortfall>()
    for node in Set.of(pipes.flat_map(pipe => [pipe.from, pipe.to])) {
      received = pipes.sum(pipe => if pipe.to == node { Int(pipe.amount) } else { 0 })
      sent = pipes.sum(pipe => if pipe.from == node { Int(pipe.amount) } else { 0 })
      if edit stock.get(node) is some(held) {
        held += received - sent
        if held < 0 {
          shortfalls.push(Shortfall { store: node.name, amount: Fraction(-held, 1) })
        }
      } else if node is :main | :spur and received != sent {
        junctions.push(Imbalance {
          node: node.name,
          inflow: Fraction(received, 1),
          outflow: Fraction(sent, 1),
          discrepancy: Fraction(received - sent, 1),
        })
      }
    }

    if junctions.size + shortfalls.size > 0 {
      return RunRefusal.unbalanced(period, junctions, shortfalls)
    }
  }

  none
}

test "a run is refused for its first unbalanced period, with all its gaps in order" (
  drawn: List<List<Pipe>>,
  tank: Amount,
) {
  periods = drawn.map(pipes => pipes.filter(pipe => pipe.to != :well and pipe.from != :town))
  run = Run {
    sources: ["well"],
    destinations: ["town"],
    stores: [Store { name: "vat" }, holding("tank", [("well", tank)])],
    periods: periods.map(
      pipes => pipes.map(pipe => Edge(pipe.from.name, pipe.to.name, pipe.amount))
    ),
  }

  if expected_refusal(periods, tank) is some(expected) {
    expect stocks_of(run) fails refused and refused == expected
  } else {
    expect stocks_of(run) succeeds
  }
}
