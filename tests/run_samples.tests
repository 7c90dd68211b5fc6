// Turns generated values into a run that balances.

import big { Integer }
import flowtrace { Edge, Fraction, Run, Store }
import random { Rng }
import ./run_model { Amounts, total }

// Some look like the names that the package books stock under.
pub const node_names: List<Text> = ["", "+", "++", "+++", "a", "A", "b", "c", "d", "e", "é"]

pub type PeriodCount = Int where 1 <= it <= 35

// The package takes short stock a period at a time, and joins many periods if the stock is long.
pub data RunPlan { seed: u32, period_count: PeriodCount, has_long_stock: Bool }

pub fn pick(edit rng: Rng, names: [Text]) -> Text { names[rng.below(names.size)] }

fn amount(edit rng: Rng) -> Fraction { Fraction(rng.below(10), 1 + rng.below(2)) }

pub fn RunPlan.run(self) -> Run {
  var rng = random.new(@seed), names = copy node_names
  rng.shuffle(edit names)
  sources = names[..1 + rng.below(3)]
  stores = names[6..6 + rng.below(4)].map(name => {
    var opening = Amounts()
    for _ in 0..rng.below(3) { opening[pick(edit rng, sources)] = amount(edit rng) }

    if @has_long_stock {
      part = Fraction.from_big(Integer.from_int(2).pow(300), Integer.from_int(3).pow(190))
      opening.get_or_insert(sources[0], Fraction.zero()).increase(part)
      opening.get_or_insert(pick(edit rng, sources), Fraction.zero())
        .increase(Fraction(1, 1).sub(part))
    }

    Store { name, opening }
  })

  var stock = Map.of(stores, store => (store.name, total(store.opening.values())))
  roles = Roles { sources, ends: names[3..6], stores: stock.keys(), junctions: names[6..] }
  Run {
    sources: sources + [pick(edit rng, sources)],
    destinations: names[3..5] + [names[3]],
    losses: [names[5]],
    stores,
    periods: List.filled_by(@period_count, _ => roles.edges(edit rng, edit stock)),
  }
}

// The junctions include the stores.
data Roles { sources: List<Text>, ends: List<Text>, stores: List<Text>, junctions: List<Text> }

// A period is a sum of closed loops, of idle edges, and of paths from a source or a store to an end
// or a store. A path from a store often takes all that it has.
fn Roles.edges(self, edit rng: Rng, edit stock: Amounts) -> List<Edge> {
  var edges = List<Edge>()
  for _ in 0..rng.below(6) {
    stops = List.filled_by(rng.below(3), _ => pick(edit rng, @junctions))
    match rng.below(6) {
      0 => edges.push(Edge(pick(edit rng, node_names), pick(edit rng, node_names), 0))
      1 => {
        start = pick(edit rng, @junctions)
        edges.append(along([start] + stops + [start], amount(edit rng)))
      }
      else => {
        from = pick(edit rng, @sources + @stores)
        to = pick(edit rng, @ends + @stores + @stores)
        var moved = amount(edit rng)
        if edit stock.get(from) is some(held) {
          if held.compare(moved) < 0 { moved = held }
          held = held.sub(moved)
        }

        if edit stock.get(to) is some(held) { held.increase(moved) }
        edges.append(along([from] + stops + [to], moved))
      }
    }
  }

  rng.shuffle(edit edges)
  edges
}

fn along(nodes: [Text], moved: Fraction) -> List<Edge> {
  List.filled_by(nodes.size - 1, at => Edge { from: nodes[at], to: nodes[at + 1], amount: moved })
}
