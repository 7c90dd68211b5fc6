# flowtrace

Once water, power or recycled material has been mixed, whose was it? Give this Stet package the measured amount on each edge of a network. Assuming that each node mixes its inputs evenly, it works out the blend on every edge, where each source's flow ended up, and who bears a cost or an emission. Recycling loops are solved as equations, and every answer is an exact fraction.

## Using it

Add this folder to your project with `stet add PATH_TO_THIS_FOLDER local/flowtrace`. Adding it and making your first release prove some of its claims again, which takes a minute or two.

```stet
import local/flowtrace { Edge, Fraction, Network, Trace }

fn main() {
  traced = Trace.of(Network {
    sources: ["ore", "alloy"],
    destinations: ["castings", "sheet"],
    losses: ["slag"],
    edges: [
      Edge("ore", "furnace", 60),
      Edge("furnace", "castings", 20),
      Edge("furnace", "slag", 10),
      Edge("furnace", "mill", 60),
      Edge("alloy", "mill", 20),
      Edge("mill", "furnace", 30),  // Scrap goes back.
      Edge("mill", "sheet", 50),
    ],
  })

  for circulation in traced.untraceable { Console.print("no source feeds {circulation.nodes}") }

  if traced.blend_on(5) is :traced(shares) {
    for share in shares { Console.print("the scrap is {share.fraction} {share.source}") }
  }

  for source, row in traced.table() {
    Console.print("{source}: {row.delivered}, lost {row.lost}")
  }

  costs = traced.carry([:total(:node("furnace"), Fraction.from_int(180))])
  for name, cost in costs.delivered { Console.print("{name} bears {cost.to_fixed(2)}") }
  for name, cost in costs.lost { Console.print("{cost.to_fixed(2)} was spent on {name}") }
}
```

```text
the scrap is 2/3 ore
the scrap is 1/3 alloy
ore: Map { "castings": 160/9, "sheet": 100/3 }, lost Map { "slag": 80/9 }
alloy: Map { "castings": 20/9, "sheet": 50/3 }, lost Map { "slag": 10/9 }
castings bears 53.33
sheet bears 100.00
26.67 was spent on slag
```

demo/main.stet is a longer example, which `stet run demo/main.stet` builds and runs.

## The calls

Flow begins at sources, and ends at destinations and losses. Any other name on an edge is a junction, which must send exactly what it receives. If a place both passes flow on and produces or consumes some, make it a junction with an edge from a source or to a destination. An edge is known by its index in your list.

| Call | What it gives |
|-|-|
| `Trace.of(network)` | The traced network. It fails with `:unbalanced`, which lists each such junction's inflow, outflow and discrepancy; with `:bad_edge`, for a negative amount or for flow into a source or out of a destination or a loss; or with `:two_roles`, for a name in two of the lists. |
| `traced.blend_on(index)`, `traced.blend_at(name)` | `:traced(shares)`, `:untraceable` or `:no_flow`. A blend's `share_of(source)` picks out one share. |
| `traced.untraceable` | The nodes and edges of each circulation that no source feeds. |
| `traced.table()` | A Map from each source to an `Allocation` of what it supplied. |
| `traced.carry(charges)` | An `Allocation` of the charges. Each is `:total(place, quantity)` or `:per_unit(place, rate)`, at `:node(name)` or `:edge(index)`, and may be negative. It fails if the place is unknown, or if no flow could take the charge to a destination or a loss. |
| An `Allocation` | `total`, the Maps `delivered` and `lost`, and `received_by(name)` and `share_of(name)`. The Maps leave out those who received nothing. |

Amounts are `Fraction`s of any size. For a measurement that isn't whole, write `Edge { from, to, amount }`, with an amount from `Fraction(25, 2)` or `Fraction.parse("12.5")`, which returns none for a text that isn't a number. A Fraction has `add`, `sub`, `mul`, `div` and `compare`. It prints exactly, and only `to_fixed` and `to_float` round. JSON writes a Fraction of any length but reads at most 5,000 digits, which a very large network's answers can pass. Read those as text, and give `Fraction.parse` a larger `max_digits`.

## How far it goes

Exact numbers get longer with each mixing that a flow has been through, so time depends on a network's shape more than on its size. These were measured on one core, with five sources. All but the first have random four-digit amounts.

| Network | `Trace.of` | `table` | `carry` | Memory |
|-|-:|-:|-:|-:|
| A main that serves 500,000 houses (1,000,000 edges) | 5 s | 2 s | 2 s | 1.6 GB |
| 100,000 separate loops of four junctions | 2 s | 0.2 s | 0.6 s | 940 MB |
| A hub that trades both ways with 100,000 spokes | 0.8 s | 0.1 s | 0.5 s | 440 MB |
| One ring of 10,000 junctions | 1.5 s | 5 s | 3 s | 300 MB |
| A chain of 20,000 junctions, half of which mix | 2.5 s | 18 s | 7 s | 530 MB |
| A 20 by 20 mesh with flow both ways on every link | 0.5 s | 0.1 s | 0.4 s | 13 MB |
| The same, 34 by 34 | 27 s | 0.5 s | 17 s | 46 MB |

With thousands of sources, memory can grow with the square of their number, even though each share is short. These have seven-digit amounts, and were measured on a faster machine.

| Network | `Trace.of` | `table` | Memory |
|-|-:|-:|-:|
| 40,000 depots that each mix two sources of their own, and send it all to one plant | 0.3 s | 0.05 s | 270 MB |
| 10,000 such depots that each lose some | 0.8 s | 0.8 s | 870 MB |
| The same, 20,000 | 3 s | 3 s | 3 GB |
| A river that 5,000 sources join in turn | 0.6 s | 0.01 s | 1.6 GB |

The package sets no limit on a network, so limit one that comes from outside.

## What's proved, checked and tested

The claims are in flowtrace.stet. They're stated on the network that you gave, in words that src/network.stet defines, and the longer proofs are in src/proofs/.

**Proved,** for every network and every list of charges:
- A network is refused exactly when it's malformed or one of its junctions doesn't balance. If it's well formed, the refusal names every unbalanced junction and no other node, with its true inflow, outflow and discrepancy.
- A flow is traced exactly when a source reaches it along edges that aren't idle. Any other flow is untraceable, and `:no_flow` is given only where there's none. `blend_at` knows just the names that are in the network.
- `untraceable` lists every edge whose flow no source feeds, with the node that it enters. It lists no other edge, and no node that a source feeds.
- Blends are an even mix. At each fed node, a source's share times the node's throughput is what that source supplies there, plus what the edges bring of it. An edge has the blend of the node that it leaves. That rule has only one answer, loops included.
- The shares of a traced blend are positive and add up to one, and no source is listed twice.
- The table has a row for each source and for no other name. A row's total is what the source supplied. Each destination or loss has that source's share of its flow, and those amounts add up to the total.
- Charges are refused exactly when one is at an unknown place, or comes to something where no source's flow can carry it. Otherwise their total is what was charged, they're mixed evenly with the flow, and what's received adds up to that total. Only those downstream of a charge receive any, and nobody's amount is negative unless a charge is.
- Adding, subtracting, multiplying, dividing and comparing Fractions is exact.
- `Trace.of`, `blend_on`, `blend_at`, `table` and `carry` always end. They never panic, apart from the cases below.

**Where the proofs stop.** They assume the claims of Stet's own packages, such as `big`. They don't limit time or memory. These can still cause a panic:
- An index outside your list of edges, given to `blend_on`, or a denominator that isn't positive, given to a Fraction.
- A panic in the package `graph`, which finds the loops, and holds up to 2^30 nodes or edges.
- Running out of stack in `big`'s multiplication or division.
- One of the two checks below.

**Checked on every call,** because `big` and `graph` don't prove it. A call would panic before it gave a wrong answer, and no test has made one do so:
- Dividing by a greatest common divisor, or into a common multiple, leaves no remainder.
- The loops that `graph` finds have each node once, and come in the order of the flow.

**Only tested,** by examples worked by hand, and mostly against a separate, plain model on generated networks:
- How the untraceable edges and nodes are divided into circulations, with each listed once and no idle node among them.
- The order of shares, rows, recipients, circulations and imbalances.
- Which fault a malformed network or a charge is refused for, and how a refusal is worded.
- Reading, printing and rounding Fractions, and keeping them in lowest terms, which `==` relies on.
- The time and memory that many depots feeding one plant take.

The model also checks the blends, the table and the charges, in case a claim is wrong. After changing a proof, run slow/importer.sh, which releases the example above as a user would.
