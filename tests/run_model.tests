// A slow, plain statement of a run, which uses nothing of the package's but its data and Fraction.
// It goes a period at a time, and solves one dense system with the amounts that the stores hold.

import flowtrace { Account, Edge, Fraction, Run }

pub type Amounts = Map<Text, Fraction>

pub fn amount_of(amounts: Amounts, name: Str) -> Fraction { amounts.get(name) else Fraction.zero() }

pub fn total(amounts: [Fraction]) -> Fraction {
  var sum = Fraction.zero()
  for amount in amounts { sum.increase(amount) }

  sum
}

// One period's flows. `throughput` has every node, and counts a store's opening stock.
pub data Day { edges: List<Edge>, throughput: Amounts, closing: Amounts, fed: Set<Text> }

pub fn days_of(run: Run) -> List<Day> {
  var stock = Map.of(run.stores, store => (store.name, total(store.opening.values())))
  var days = List<Day>()
  declared = run.sources + run.destinations + run.losses + stock.keys()
  for edges in run.periods {
    var fed = Set.of(run.sources + stock.keys().filter(store => not stock[store].is_zero()))
    var throughput = Map.of(declared, name => (name, amount_of(stock, name)))
    for edge in edges {
      throughput.get_or_insert(edge.to, Fraction.zero()).increase(edge.amount)
      edit sent = throughput.get_or_insert(edge.from, Fraction.zero())
      if run.sources.has(edge.from) { sent.increase(edge.amount) }
      if edit stock.get(edge.to) is some(held) { held.increase(edge.amount) }
      if edit stock.get(edge.from) is some(held) { held.increase(edge.amount.neg()) }
    }

    for _ in edges {
      for edge in edges {
        if fed.has(edge.from) and not edge.amount.is_zero() { fed.add(edge.to) }
      }
    }

    fed.retain(name => not throughput[name].is_zero())
    days.push(Day { edges, throughput, closing: stock, fed })
  }

  days
}

// How much of something a unit of each fed node's flow holds, by Gauss-Jordan elimination. What
// passes through a node is what enters there plus what its edges bring.
fn Day.levels(self, entering: Amounts) -> Amounts {
  nodes = @fed.keys()
  var rows = nodes.map(node => {
    nodes.map(other => {
      brought = @edges.filter(edge => edge.from == other and edge.to == node)
      own = if other == node { @throughput[node] } else { Fraction.zero() }
      own.sub(total(brought.map(edge => edge.amount)))
    }) + [amount_of(entering, node)]
  })

  for k in 0..nodes.size {
    pivot = rows[k].map(cell => cell.div(rows[k][k]) else panic("the matrix is singular"))
    for i, edit row in rows {
      lead = copy row[k]
      if lead.is_zero() { continue }
      for j, edit cell in row {
        cell = if i == k { pivot[j] } else { cell.sub(lead.mul(pivot[j])) }
      }
    }
  }

  Map.of_pairs(List.filled_by(nodes.size, at => (nodes[at], rows[at][nodes.size])))
}

// The course of one source's flow, or of the charges. `held` has one more item than the periods.
pub data Course { added: List<Amounts>, held: List<Amounts>, levels: List<Amounts> }

pub fn Course.of(days: [Day], take opening: Amounts, added: [Amounts]) -> Course {
  var held: List<Amounts> = [opening], levels = List<Amounts>()
  for period, day in days {
    var entering = copy added[period]
    for store, amount in held[period] {
      entering.get_or_insert(store, Fraction.zero()).increase(amount)
    }

    found = day.levels(entering)
    held.push(Map.of(day.closing.keys(), at => (at, amount_of(found, at).mul(day.closing[at]))))
    levels.push(found)
  }

  Course { added, held, levels }
}

pub fn Course.of_source(run: Run, days: [Day], source: Str) -> Course {
  opening = Map.of(run.stores, store => (store.name, amount_of(store.opening, source)))
  Course.of(days, opening, days.map(day => Map.of_pairs([(Text(source), day.throughput[source])])))
}

pub fn Course.account(self, run: Run, days: [Day], first: Int, last: Int) -> Account {
  Account {
    opening: without_zeros(@held[first]),
    added: total(@added[first..=last].flat_map(amounts => amounts.values())),
    delivered: @received(run.destinations, days, first, last),
    lost: @received(run.losses, days, first, last),
    closing: without_zeros(@held[last + 1]),
  }
}

fn Course.received(self, ends: [Text], days: [Day], first: Int, last: Int) -> Amounts {
  var amounts = Map.of(ends, end => (end, Fraction.zero()))
  for period in first..=last {
    for end in amounts.keys() {
      amounts[end].increase(amount_of(@levels[period], end).mul(days[period].throughput[end]))
    }
  }

  without_zeros(amounts)
}

fn without_zeros(amounts: Amounts) -> Amounts {
  Map.of_pairs(amounts.map((name, amount) => (name, amount)).filter(item => not item.1.is_zero()))
}
