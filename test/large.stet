// Traces large networks of several shapes, checks their accounts, and prints how long each took.
// An argument multiplies their sizes.

import flowtrace { Charge, Edge, Fraction, Network, Trace }
import random

data Pipe { from: Int, to: Int }

// Each amount is drawn at random, so that little cancels. Then a source or a destination makes up
// the difference at each junction, which is about the hardest case for a given shape.
fn balanced(pipes: [Pipe], source_count: Int) -> Network {
  var rng = random.new(1), edges = List<Edge>(), surplus = Map<Int, Int>()
  for pipe in pipes {
    amount = 1 + rng.below(9_999)
    edges.push(Edge("j{pipe.from}", "j{pipe.to}", amount))
    surplus.get_or_insert(pipe.from, 0) -= amount
    surplus.get_or_insert(pipe.to, 0) += amount
  }

  var destinations = List<Text>()
  for node, amount in surplus {
    if amount < 0 {
      edges.push(Edge("s{rng.below(source_count)}", "j{node}", -amount))
    } else {
      destinations.push("d{node}")
      edges.push(Edge("j{node}", "d{node}", amount))
    }
  }

  Network { sources: List.filled_by(source_count, n => "s{n}"), destinations, edges }
}

// Five sources mix once, and then a main runs past every house.
fn street(houses: Int) -> Network {
  sources = List.filled_by(5, n => "s{n}")
  var edges = List.filled_by(5, n => Edge(sources[n], "j0", houses * (n + 1)))
  for n in 0..houses {
    edges.push(Edge("j{n}", "d{n}", 15))
    edges.push(Edge("j{n}", "j{n + 1}", 15 * (houses - n - 1)))
  }

  Network { sources, destinations: List.filled_by(houses, n => "d{n}"), edges }
}

fn both_ways(pipes: List<Pipe>) -> List<Pipe> {
  pipes + pipes.map(pipe => Pipe { from: pipe.to, to: pipe.from })
}

fn small_loops(count: Int) -> List<Pipe> {
  List.filled_by(4 * count, n => Pipe { from: n, to: n - n % 4 + (n + 1) % 4 })
}

fn cascade(size: Int) -> List<Pipe> { List.filled_by(size, n => Pipe { from: n, to: n + 1 }) }

fn ring(size: Int) -> List<Pipe> {
  List.filled_by(size, n => Pipe { from: n, to: (n + 1) % size })
}

fn hub(spokes: Int) -> List<Pipe> {
  both_ways(List.filled_by(spokes, n => Pipe { from: 0, to: n + 1 }))
}

fn mesh(side: Int) -> List<Pipe> {
  across = List.filled_by(side * side, n => Pipe { from: n, to: n + 1 })
  down = List.filled_by(side * (side - 1), n => Pipe { from: n, to: n + side })
  both_ways(across.filter(pipe => pipe.to % side != 0) + down)
}

fn all_to_all(size: Int) -> List<Pipe> {
  List.filled_by(size * size, n => Pipe { from: n / size, to: n % size })
}

data WrongAccounts { shape: Text }

fn measure(shape: Str, network: Network) {
  start = Clock.monotonic()
  traced = Trace.of(network)
  solved = Clock.monotonic()
  rows = traced.table()
  tabled = Clock.monotonic()

  // At one for each unit from every source, each destination pays for just what it received.
  costs = traced.carry(network.sources.map(name => Charge.per_unit(:node(name), Fraction(1, 1))))
  for edge in network.edges {
    if costs.received_by(edge.to) is some(paid) and paid != edge.amount {
      fail WrongAccounts { shape }
    }
  }

  // What the first source is charged for has to follow its row of the table.
  checked = Clock.monotonic()
  first = traced.carry([:per_unit(:node("s0"), Fraction(1, 1))])
  if first.delivered != rows["s0"].delivered { fail WrongAccounts { shape } }
  times = "trace {solved - start}, table {tabled - solved}, carry {Clock.monotonic() - checked}"

  carried = Clock.monotonic()
  books = first.rounded(Fraction(1, 100)) else panic("a cent is positive")
  if books.total != first.total { fail WrongAccounts { shape } }
  rounding = Clock.monotonic() - carried
  Console.print("{shape}, {network.edges.size} edges: {times}, round {rounding}")
}

fn main() {
  scale = if Env.args() is [arg] {
    arg.to_int() else panic("the scale is a whole number")
  } else {
    1
  }

  measure("street", street(20_000 * scale))
  measure("small loops", balanced(small_loops(1_000 * scale), 5))
  measure("cascade", balanced(cascade(500 * scale), 5))
  measure("ring", balanced(ring(300 * scale), 5))
  measure("hub", balanced(hub(300 * scale), 5))
  measure("mesh", balanced(mesh((150 * scale).isqrt()), 5))
  measure("all to all", balanced(all_to_all((1_000 * scale).isqrt()), 5))
}
