# flowtrace

Once water, power or recycled material has been mixed, whose was it? Give this Stet package the measured amount on each edge of a network. Assuming that each node mixes its inputs evenly, it works out the blend on every edge, where each source's flow ended up, and who bears a cost or an emission. Recycling loops are solved as equations, and every answer is an exact fraction. It can also trace a run of periods, with stores that carry stock from one to the next, and round a whole row for the books.

## Using it

Add this folder to your project with `stet add PATH_TO_THIS_FOLDER local/flowtrace`. Adding it and making your first release prove some of its claims again, which takes a few minutes.

```stet
import local/flowtrace { Edge, Fraction, Network, Trace }

fn main() {
  traced = Trace.of(Network {
    sources: ["ore", "alloy"],
    destinations: ["castings", "sheet"],
    losses: ["slag"],
    edges: [
      Edge("ore", "furnace", 60),
      Edge("furnace", "castings", 20),
      Edge("furnace", "slag", 10),
      Edge("furnace", "mill", 60),
      Edge("alloy", "mill", 20),
      Edge("mill", "furnace", 30),  // Scrap goes back.
      Edge("mill", "sheet", 50),
    ],
  })

  for circulation in traced.untraceable { Console.print("no source feeds {circulation.nodes}") }

  if traced.blend_on(5) is :traced(shares) {
    for share in shares { Console.print("the scrap is {share.fraction} {share.source}") }
  }

  for source, row in traced.table() {
    Console.print("{source}: {row.delivered}, lost {row.lost}")
  }

  costs = traced.carry([:total(:node("furnace"), Fraction.from_int(180))])
  for name, cost in costs.delivered { Console.print("{name} bears {cost.to_fixed(2)}") }
  for name, cost in costs.lost { Console.print("{cost.to_fixed(2)} was spent on {name}") }

  books = traced.table()["ore"].rounded(Fraction(1, 100)) else panic("the step is positive")
  Console.print("to post {books.total} of ore: {books.delivered}, lost {books.lost}")
}
```

```text
the scrap is 2/3 ore
the scrap is 1/3 alloy
ore: Map { "castings": 160/9, "sheet": 100/3 }, lost Map { "slag": 80/9 }
alloy: Map { "castings": 20/9, "sheet": 50/3 }, lost Map { "slag": 10/9 }
castings bears 53.33
sheet bears 100.00
26.67 was spent on slag
to post 60 of ore: Map { "castings": 17.78, "sheet": 33.33 }, lost Map { "slag": 8.89 }
```

demo/main.stet is a longer example, which `stet run demo/main.stet` builds and runs.

## The calls

Flow begins at sources, and ends at destinations and losses. Any other name on an edge is a junction, which must send exactly what it receives. If a place both passes flow on and produces or consumes some, make it a junction with an edge from a source or to a destination. An edge is known by its index in your list.

| Call | What it gives |
|-|-|
| `Trace.of(network)` | The traced network. It fails with `:unbalanced`, which lists each such junction's inflow, outflow and discrepancy; with `:bad_edge`, for a negative amount or for flow into a source or out of a destination or a loss; or with `:two_roles`, for a name in two of the lists. |
| `traced.blend_on(index)`, `traced.blend_at(name)` | `:traced(shares)`, `:untraceable` or `:no_flow`. A blend's `share_of(source)` picks out one share. |
| `traced.untraceable` | The nodes and edges of each circulation that no source feeds. |
| `traced.table()` | A Map from each source to an `Allocation` of what it supplied. |
| `traced.carry(charges)` | An `Allocation` of the charges. Each is `:total(place, quantity)` or `:per_unit(place, rate)`, at `:node(name)` or `:edge(index)`, and may be negative. It fails if the place is unknown, or if no flow could take the charge to a destination or a loss. |
| An `Allocation` | `total`, the Maps `delivered` and `lost`, and `received_by(name)` and `share_of(name)`. The Maps leave out those who received nothing. |
| `row.rounded(step)` | An `Allocation` whose figures are multiples of the step and still add up, or none if the step isn't positive. See [Rounding a row](#rounding-a-row). |

**Check the spelling of a source that you give to a blend's `share_of`.** It gives zero for a misspelled source, just as for one that contributed nothing.

Amounts are `Fraction`s of any size. For a measurement that isn't whole, write `Edge { from, to, amount }`, with an amount from `Fraction(25, 2)` or `Fraction.parse("12.5")`, which returns none for a text that isn't a number. A Fraction has `add`, `sub`, `mul`, `div` and `compare`. It prints exactly, and only `to_fixed`, `to_float` and a row's `rounded` round. JSON reads back every Fraction that it writes, however long, but refuses a short text that stands for a huge number, such as 1e5001. `Fraction.parse` reads at most 5,000 digits, unless you give it a larger `max_digits`.

## A run of periods

A store is a junction that may keep flow. In each period it mixes its opening stock evenly with all that enters, and what leaves and what stays both have that blend. The stock still belongs to its sources, and holds its share of the charges.

```stet
import local/flowtrace { Edge, Fraction, PeriodCharge, Run, RunTrace, Store }

fn main() {
  traced = RunTrace.of(Run {
    sources: ["river", "well"],
    destinations: ["town", "farm"],
    losses: ["leak"],
    stores: [Store { name: "tank", opening: Map.of_pairs([("well", Fraction.from_int(20))]) }],
    periods: [
      [Edge("river", "tank", 80), Edge("tank", "town", 40)],
      [],
      [Edge("well", "tank", 40), Edge("tank", "farm", 50), Edge("tank", "leak", 25)],
    ],
  })

  if traced.blend_at(2, "tank") is some(:traced(shares)) {
    for share in shares { Console.print("the tank ends {share.fraction} {share.source}") }
  }

  rows = traced.table(1, 2) else panic("periods 1 to 2 are in the run")
  for source, row in rows {
    Console.print("{source} opened with {row.opening} and supplied {row.added}")
    Console.print("  delivered {row.delivered}, lost {row.lost}, kept {row.closing}")
  }

  carried = traced.carry([
    PeriodCharge { period: 0, charge: :total(:node("tank"), Fraction.from_int(60)) },
    PeriodCharge { period: 2, charge: :per_unit(:node("well"), Fraction.from_int(4)) },
  ])

  costs = carried.account(0, 2) else panic("periods 0 to 2 are in the run")
  Console.print("of {costs.added} charged, {costs.delivered} is borne and {costs.closing} is held")

  tens = costs.rounded(Fraction.from_int(10)) else panic("the step is positive")
  Console.print("in tens, {tens.delivered} is borne and {tens.closing} is held")
}
```

```text
the tank ends 0.48 river
the tank ends 0.52 well
river opened with Map { "tank": 48 } and supplied 0
  delivered Map { "farm": 24 }, lost Map { "leak": 12 }, kept Map { "tank": 12 }
well opened with Map { "tank": 12 } and supplied 40
  delivered Map { "farm": 26 }, lost Map { "leak": 13 }, kept Map { "tank": 13 }
of 220 charged, Map { "town": 24, "farm": 98 } is borne and Map { "tank": 49 } is held
in tens, Map { "town": 20, "farm": 100 } is borne and Map { "tank": 50 } is held
```

Periods are numbered from 0. A span is given by its first and last periods, and includes both.

| Call | What it gives |
|-|-|
| `RunTrace.of(run)` | The traced run. It fails with `:repeated_store`, `:store_with_role`, `:negative_stock`, `:stock_without_source` or `:no_periods`. Otherwise it names the first faulty period, with `:malformed(period, refusal)`, or with `:unbalanced(period, junctions, stores)`, which also lists the shortfall of each store that would close below zero. |
| `traced.blend_on(period, index)`, `traced.blend_at(period, name)` | A blend, or none if there's no such period, edge or node. |
| `traced.untraceable[period]` | Each circulation that neither a source nor any stock feeds. |
| `traced.table(first, last)` | A Map from each source to its `Account`, or none if the span is empty or goes outside the run. |
| `traced.carry(charges)` | The carried charges, whose `account(first, last)` gives their `Account` for a span, or none. It fails with `:unknown_period`, or with `:in_period(period, refusal)` if that period has no such place, or neither traced flow nor stock to carry the charge. |
| An `Account` | `opening` and `closing`, with each store's stock at the span's start and end; `added`, which is what was supplied or charged; and `delivered` and `lost`. The Maps leave out those who have none. |
| `account.rounded(step)` | An `Account` whose figures are multiples of the step and still add up, or none if the step isn't positive. |

A charge per unit at a store counts its opening stock and all that enters in that period. To value the opening stock, charge a total at the store in period 0. To go on in a new run, open each store with the table's `closing` amounts, and charge it the charges' `closing` amount in that way.

## Rounding a row

`rounded(step)` rounds every figure of an `Allocation` or an `Account`, including what was supplied or charged and the stock. The step is any positive Fraction, such as 0.01, 0.05 or 1000. The names keep their order, and those whose figure comes to zero are left out.

Each figure goes to the nearest multiple of the step, and a tie to the even one, **unless the row would then not add up.** In that case as few figures as possible go to the multiple on their other side. Destinations and losses move first. Only when no more of them can help does what was supplied or charged move, and stock moves last of all. A store whose exact figure is the same at both ends of the span never moves. Within each group, those that were nearest to halfway move first, and the first of equals. So 100 in three equal parts becomes 33.34, 33.33 and 33.33, where `to_fixed` would lose a cent. No figure is ever a whole step from the exact one.

Each row is rounded by itself. When stock has to move, one month's rounded closing stock can be a step from the next month's rounded opening stock. And twelve rounded months needn't add up to the rounded year. To go on in a new run, use the exact closing amounts.

## How far it goes

Exact numbers get longer with each mixing that a flow has been through, so time depends on a network's shape more than on its size. These were measured on one core, with five sources. All but the first have random four-digit amounts.

| Network | `Trace.of` | `table` | `carry` | Memory |
|-|-:|-:|-:|-:|
| A main that serves 500,000 houses (1,000,000 edges) | 5 s | 2 s | 2 s | 1.6 GB |
| 100,000 separate loops of four junctions | 2 s | 0.2 s | 0.6 s | 940 MB |
| A hub that trades both ways with 100,000 spokes | 0.8 s | 0.1 s | 0.5 s | 440 MB |
| One ring of 10,000 junctions | 1.5 s | 5 s | 3 s | 300 MB |
| A chain of 20,000 junctions, half of which mix | 2.5 s | 18 s | 7 s | 530 MB |
| A 20 by 20 mesh with flow both ways on every link | 0.5 s | 0.1 s | 0.4 s | 13 MB |
| The same, 34 by 34 | 27 s | 0.5 s | 17 s | 46 MB |

With thousands of sources, memory can grow with the square of their number, even though each share is short. These have seven-digit amounts, and were measured on a faster machine.

| Network | `Trace.of` | `table` | Memory |
|-|-:|-:|-:|
| 40,000 depots that each mix two sources of their own, and send it all to one plant | 0.3 s | 0.05 s | 270 MB |
| 10,000 such depots that each lose some | 0.8 s | 0.8 s | 870 MB |
| The same, 20,000 | 3 s | 3 s | 3 GB |
| A river that 5,000 sources join in turn | 0.6 s | 0.01 s | 1.6 GB |

In a run, the numbers get longer with each period, unless the stores are emptied. These are for 365 periods of 75 edges, with ten sources, ten destinations and losses, five stores that never empty, random four-digit readings and 15 charges in each period. They were measured on one core of the faster machine by test/year.stet, and none needs more than 150 MB.

| Each period's network | `RunTrace.of` | Twelve monthly tables | `carry` and twelve accounts | Digits in a closing stock's denominator |
|-|-:|-:|-:|-:|
| Five separate loops, each with a store | 0.1 s | 0.1 s | 0.1 s | 3,700 |
| One chain through all the stores | 0.1 s | 0.3 s | 0.2 s | 10,000 |
| One loop through all the stores | 0.3 s | 1.3 s | 0.8 s | 21,000 |
| A mesh of loops, in which nearly every junction mixes | 0.6 s | 3.1 s | 2.2 s | 37,000 |

Tables take up to twice as long if a source goes straight to the destinations too, and longer with more destinations. Each table and blend is worked out when you ask for it, and a blend late in the third run takes about 8 ms.

These runs are long or wide in other ways, and have one or two sources unless the table says otherwise. The times are from test/names.stet, test/stores.stet and slow/readings.stet, and include `RunTrace.of`.

| Run | What's asked for | Time | Memory |
|-|-|-:|-:|
| A year of 100 one-off orders a day from one tank (36,500 destinations) | Twelve tables and charges | 3 s | 130 MB |
| A year of 25 one-off lots a day into one tank (9,126 sources) | Twelve tables and charges | 2 s | 190 MB |
| A hub that trades both ways with 100 stores, for 12 periods | Twelve tables and charges | 2 s | 150 MB |
| A year through a chain of 100 stores, with one source | The year's table | 3 s | 870 MB |
| A year of quarter-hours at one tank | Twelve tables | 3 s | 260 MB |
| A year of five-minute readings at one tank | Twelve tables | 20 s | 1.1 GB |

A source, a destination or a loss costs nothing in a period whose edges don't name it. These still cost a lot:
- **Many stores.** Each takes about 2 KB in every period, even while it's idle or empty, so a year of 2,000 takes 1.6 GB. Where stores supply each other, a period's cost grows with the square of their number.
- **Mixing through many stores for long.** The chain above is quick because its figures are whole. With two sources, tracing it takes 4 s for 30 periods and 40 s for 90, and carrying a charge takes as long, even with one source.
- **Very many periods.** Once the stock is long, twice the periods take about four times as long, and so does each blend. Asking for all of a year's blends may take minutes, and far longer with frequent readings.

On the faster machine, rounding a row with 500,000 recipients takes 0.3 s (test/billing.stet), and rounding any of those years' twelve tables and accounts takes under 0.1 s.

The package sets no limit on a network or a run, so limit one that comes from outside.

## What's proved, checked and tested

Most claims are in flowtrace.stet. Those on `rounded` are in src/allocation.stet and src/account.stet, and those on arithmetic in src/fraction.stet. Their terms are defined in src/network.stet, src/run.stet and src/rounding.stet, and the longer proofs are in src/proofs/.

**Proved,** for every network and every list of charges:
- A network is refused exactly when it's malformed or one of its junctions doesn't balance. If it's well formed, the refusal names every unbalanced junction and no other node, with its true inflow, outflow and discrepancy.
- A flow is traced exactly when a source feeds it, along edges whose amounts aren't zero. Any other flow is untraceable, and `:no_flow` is given only where there's none. `blend_at` knows just the names that are in the network.
- `untraceable` lists every edge whose flow no source feeds, with the node that it enters. It lists no other edge, and no node that a source feeds.
- Blends are an even mix. A source's share at a node is its part of all that enters there, and an edge has the blend of the node that it leaves. Only one set of blends fits that rule, even with loops.
- The shares of a traced blend are positive and add up to one, and no source is listed twice.
- The table has a row for each source and for no other name. A row's total is what the source supplied. Each destination or loss has that source's share of its flow, and those amounts add up to the total.
- Charges are refused exactly when one is at an unknown place, or doesn't come to zero and has no traced flow to carry it.
- Carried charges mix evenly with the flow, and what's received adds up to what was charged. Only those downstream of a charge receive any, and nobody's amount is negative unless a charge is.
- A Fraction's `add`, `sub`, `mul`, `div` and `compare` are exact. `==` is only tested.

**Proved,** for every run and every list of charges:
- A run is refused exactly when its stores are badly declared, it has no periods, or a period is faulty. A faulty period is malformed, has an unbalanced junction or overdraws a store.
- A refusal for a faulty period names the first one. Unless that period is malformed, it lists every unbalanced junction and overdrawn store and no other, with the true amounts.
- A flow is traced exactly when a source or some stock reaches it in that period. Each period's `untraceable` lists every other edge that has flow, and nothing that's traced.
- In each period, each source's flow mixes evenly, starting from what the stores hold of it. That's the opening stock that you gave in period 0, and after that it's the source's share of the last period's closing stock. A blend gives those shares, which are positive and add up to one.
- A span has a table exactly when it's within the run and isn't empty. The table has a row for each source and for no other name, with just the figures that the even mixing gives for those periods.
- Charges are refused exactly when one is in an unknown period or place, or doesn't come to zero and has neither traced flow nor stock to carry it.
- Carried charges mix evenly with the flow and the stock, and a span's account has just the figures that gives. No flow or store holds a negative amount unless a charge is negative.
- Over any span, the opening stock plus what was added is exactly what was delivered, lost and left in store, for each source and for the charges.

**Proved,** for every row and every step:
- `rounded` gives an answer exactly when the step is positive.
- Every rounded figure is a whole multiple of the step, and is less than one step from the exact figure. A name is left out exactly when its figure comes to zero, and no name is added.
- A row that adds up, as all of the package's do, still adds up exactly. That holds within one row only: a destination's rounded figures from several sources needn't add up to what it received.
- If the nearest multiples add up, with ties going to the even one, they're the answer.
- A store whose exact figure is the same at both ends of an Account has the same rounded figure at both.

It's also proved that `Trace.of`, `RunTrace.of`, `blend_on`, `blend_at`, `table`, `carry`, `account` and `rounded` always end, and never panic apart from the cases below.

**Where the proofs stop.** They assume the claims of Stet's own packages, such as `big`. They don't limit time or memory, and a call that ends can still take minutes, as with several sources' flow through a long chain of stores. These can still cause a panic:
- An index outside your list of edges, given to a Trace's `blend_on`, or a denominator that isn't positive, given to a Fraction.
- A panic in the package `graph`, which finds the loops, and holds up to 2^30 nodes or edges.
- Running out of stack in `big`'s multiplication or division.
- One of the two checks below.

**Checked on every call,** because `big` and `graph` don't prove it. A call would panic before it gave a wrong answer, and no test has made one do so:
- Dividing by a greatest common divisor, or into a common multiple, leaves no remainder.
- The loops that `graph` finds have each node once, and come in the order of the flow.

**Only tested,** by examples worked by hand, and mostly against a separate, plain model on generated networks and runs:
- That a later period never changes an earlier one's figures, and that a new run from the closing stock and held charges gives everyone what one long run would.
- That a run's charges reach only those downstream.
- How the untraceable edges and nodes are divided into circulations, with each listed once and no node among them that has no flow.
- The order of shares, rows, recipients, stores, circulations, imbalances and shortfalls.
- Which fault a malformed network, a badly declared store or a charge is refused for, and how a refusal is worded.
- Which figures of a rounded row move when the nearest multiples don't add up: that they're as few as possible, that they go in the order given above, that unchanged stock is at its nearest multiple, and that a credit rounds to the opposite of a charge. A rounded row's order is only tested too.
- That a network or a run loads from JSON as it was saved.
- Reading, printing and rounding single Fractions, and keeping them in lowest terms, which `==` relies on.
- The time and memory that many depots feeding one plant take, and that a year's run takes, even with many one-off names. The time that frequent readings, stores that supply each other and rounding take.

The models also check the blends, the tables and the charges, in case a claim is wrong. After changing a proof, run slow/importer.sh, which releases the examples above as a user would. After changing src/ledger.stet, build and run slow/readings.stet.
