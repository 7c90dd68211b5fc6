# flowtrace

Once water, power or recycled material has been mixed, whose was it? You give this Stet package the measured amount on each edge of a network. Assuming that each node mixes its inputs evenly, it works out the blend on every edge, where each source's flow ended up, and who bears a cost or an emission. It handles recycling loops, and every answer is an exact fraction. It can also follow stock from one period to the next, and round a row for the books.

## Tracing a network

Add this folder to your project with `stet add PATH_TO_THIS_FOLDER local/flowtrace`. That and your first release each prove some of its claims again, which takes a few minutes. This program then prints the text below it.

```stet
import local/flowtrace { Edge, Fraction, Network, Trace }

fn main() {
  traced = Trace.of(Network {
    sources: ["ore", "alloy"],
    destinations: ["castings", "sheet"],
    losses: ["slag"],
    edges: [
      Edge("ore", "furnace", 60),
      Edge("furnace", "castings", 20),
      Edge("furnace", "slag", 10),
      Edge("furnace", "mill", 60),
      Edge("alloy", "mill", 20),
      Edge("mill", "furnace", 30),  // Scrap goes back.
      Edge("mill", "sheet", 50),
    ],
  })

  for circulation in traced.untraceable { Console.print("no source feeds {circulation.nodes}") }

  if traced.blend_on(5) is :traced(shares) {
    for share in shares { Console.print("the scrap is {share.fraction} {share.source}") }
  }

  for source, row in traced.table() {
    Console.print("{source}: {row.delivered}, lost {row.lost}")
  }

  costs = traced.carry([:total(:node("furnace"), Fraction.from_int(180))])
  for name, cost in costs.delivered { Console.print("{name} bears {cost.to_fixed(2)}") }
  for name, cost in costs.lost { Console.print("{cost.to_fixed(2)} was spent on {name}") }

  books = traced.table()["ore"].rounded(Fraction(1, 100)) else panic("the step is positive")
  Console.print("to post {books.total} of ore: {books.delivered}, lost {books.lost}")
}
```

```text
the scrap is 2/3 ore
the scrap is 1/3 alloy
ore: Map { "castings": 160/9, "sheet": 100/3 }, lost Map { "slag": 80/9 }
alloy: Map { "castings": 20/9, "sheet": 50/3 }, lost Map { "slag": 10/9 }
castings bears 53.33
sheet bears 100.00
26.67 was spent on slag
to post 60 of ore: Map { "castings": 17.78, "sheet": 33.33 }, lost Map { "slag": 8.89 }
```

For a longer example, run `stet run demo/main.stet` in this folder.

Flow begins at sources, and ends at destinations and losses. Any other name on an edge is a junction, which must send exactly what it receives. If a junction also produces or consumes some, give it an edge from a source or to a destination.

- `Trace.of` refuses a network that doesn't balance, and gives each junction's discrepancy. It also refuses a negative amount, flow into a source or out of a destination or a loss, and a name with two roles.
- `blend_on(index)` gives the blend on an edge, by its index in your list, and `blend_at(name)` gives the blend at a node. A blend is `:traced(shares)`, `:untraceable` or `:no_flow`.
- `table()` gives each source an `Allocation`, which says who received its flow. Its Maps leave out those who received nothing, and `received_by(name)` and `share_of(name)` answer for any one recipient.
- `carry(charges)` gives an `Allocation` of the charges. Each is a `:total` or a rate `:per_unit`, at a `:node` or an `:edge`, and may be negative. It's refused if its place is unknown, or if no traced flow could carry it.

For an amount that isn't whole, write `Edge { from, to, amount }`, with `Fraction(25, 2)` or `Fraction.parse("12.5")`. In this folder, `stet doc flowtrace.stet` lists the calls and types, and [NOTES.md](NOTES.md) has the finer rules.

## Tracing a run of periods

A store is a junction that may keep flow. In each period it mixes its opening stock evenly with all that enters, and what leaves and what stays both have that blend. The stock still belongs to its sources, and holds its share of the charges.

```stet
import local/flowtrace { Edge, Fraction, PeriodCharge, Run, RunTrace, Store }

fn main() {
  traced = RunTrace.of(Run {
    sources: ["river", "well"],
    destinations: ["town", "farm"],
    losses: ["leak"],
    stores: [Store { name: "tank", opening: Map.of_pairs([("well", Fraction.from_int(20))]) }],
    periods: [
      [Edge("river", "tank", 80), Edge("tank", "town", 40)],
      [],
      [Edge("well", "tank", 40), Edge("tank", "farm", 50), Edge("tank", "leak", 25)],
    ],
  })

  if traced.blend_at(2, "tank") is some(:traced(shares)) {
    for share in shares { Console.print("the tank ends {share.fraction} {share.source}") }
  }

  rows = traced.table(1, 2) else panic("periods 1 to 2 are in the run")
  for source, row in rows {
    Console.print("{source} opened with {row.opening} and supplied {row.added}")
    Console.print("  delivered {row.delivered}, lost {row.lost}, kept {row.closing}")
  }

  carried = traced.carry([
    PeriodCharge { period: 0, charge: :total(:node("tank"), Fraction.from_int(60)) },
    PeriodCharge { period: 2, charge: :per_unit(:node("well"), Fraction.from_int(4)) },
  ])

  costs = carried.account(0, 2) else panic("periods 0 to 2 are in the run")
  Console.print("of {costs.added} charged, {costs.delivered} is borne and {costs.closing} is held")

  tens = costs.rounded(Fraction.from_int(10)) else panic("the step is positive")
  Console.print("in tens, {tens.delivered} is borne and {tens.closing} is held")
}
```

```text
the tank ends 0.48 river
the tank ends 0.52 well
river opened with Map { "tank": 48 } and supplied 0
  delivered Map { "farm": 24 }, lost Map { "leak": 12 }, kept Map { "tank": 12 }
well opened with Map { "tank": 12 } and supplied 40
  delivered Map { "farm": 26 }, lost Map { "leak": 13 }, kept Map { "tank": 13 }
of 220 charged, Map { "town": 24, "farm": 98 } is borne and Map { "tank": 49 } is held
in tens, Map { "town": 20, "farm": 100 } is borne and Map { "tank": 50 } is held
```

Periods are numbered from 0, and an edge is known by its period and its index in that period's list. A span is given by its first and last periods, and includes both. One that's empty or goes outside the run has no table. Each row is an `Account`, which leaves out the stores and recipients that have nothing.

`RunTrace.of` refuses a run that has badly declared stores or no periods. Otherwise it names the first faulty period, if there is one, with its unbalanced junctions and the stores that would close below zero.

A charge per unit at a store counts its opening stock and all that enters in that period. To value the opening stock, charge a total at the store in period 0. To go on in a new run, open each store with the table's exact `closing` amounts, and charge it the charges' `closing` amount in that way.

## Rounding a row

`rounded(step)` rounds every figure of an `Allocation` or an `Account` to a multiple of any positive step. The names keep their order, and those whose figure comes to zero are left out. So 100 in three equal parts becomes 33.34, 33.33 and 33.33, where rounding each with `to_fixed` would lose a cent.

Each figure goes to the nearest multiple, and a tie to the even one, unless the row would then not add up. In that case as few figures as possible go to the multiple on their other side. Destinations and losses move first, then what was supplied or charged, and stock last. Within each group, those that were nearest to halfway move first. Stock that's the same at both ends of the span never moves.

## What's proved, and what's only tested

These are **proved** for every network, run and list of charges:
- A network or a run is refused exactly when it's malformed, a junction doesn't balance or a store is overdrawn. A refusal for balance lists just the nodes at fault, with their true amounts. In a run, it's for the first faulty period.
- A flow is traced exactly when a source or some stock feeds it. `untraceable` lists every other edge that has flow, and nothing that's traced.
- Blends are an even mix, and each period opens with the stock that the last one closed with. A traced blend's shares are positive and add up to one.
- A table has a row for each source, with just the figures that even mixing gives. A source's opening stock and supply are exactly what was delivered, lost and left in store.
- Charges are refused exactly when one is at an unknown place or period, or doesn't come to zero and has no traced flow or stock to carry it. They mix evenly, are accounted for in full, and give nobody a negative amount unless one is negative. In a single network, they reach only those downstream.
- Every rounded figure is a multiple of the step, and is less than one step from the exact one. A row that adds up still does, and unchanged stock stays unchanged. If the nearest multiples add up, they're the answer.
- A Fraction's `add`, `sub`, `mul`, `div` and `compare` are exact.
- The calls that trace, give blends, tables and accounts, carry charges and round rows always end. They never panic, apart from the cases under [Limits and warnings](#limits-and-warnings).

The proofs assume the claims of Stet's own packages. Two things that `big` and `graph` don't prove are **checked on every call**: that dividing by a common factor leaves no remainder, and that the loops are found in the order of the flow, with each node once.

These are **only tested**, by examples worked by hand, and mostly against separate, plain models on generated inputs:
- A later period never changes an earlier one's figures, and going on in a new run gives everyone what one long run would.
- A run's charges reach only those downstream.
- The untraceable edges and nodes are divided into the right circulations.
- Lists and Maps are in the right order, and a malformed input or a bad charge is refused for the right fault, in the right words.
- The right figures of a rounded row move, and a credit rounds to just the opposite of the same charge.
- A network or a run loads from JSON as it was saved.
- Single Fractions are read, printed and rounded correctly, and are kept in lowest terms, which `==` relies on.
- Large inputs of some shapes keep within limits on time and memory.

## Limits and warnings

- **Check the spelling of a source that you give to a blend's `share_of`.** It gives zero for a misspelled name, just as for a source that contributed nothing.
- **Each row is rounded by itself.** The rounded rows of several sources or months needn't add up to their rounded total. One month's rounded closing stock can be a step from the next month's rounded opening stock.
- **The package sets no limit on size,** so limit a network or a run that comes from outside. `Fraction.parse` reads at most 5,000 digits, unless you give it a larger `max_digits`.
- **Time depends on shape more than on size,** because exact numbers get longer with each mixing. A main with a million edges takes seconds, and so does a year of daily readings with five stores. But a 34 by 34 mesh of two-way links takes half a minute, and tracing two sources through a chain of 100 stores for 90 periods takes longer still. Once the stock is long, twice the periods take about four times as long, and asking for all of a year's blends may take minutes or far longer.
- **Memory can run to gigabytes** with thousands of sources, where it can grow with the square of their number. Every store also costs about 2 KB in every period, even while it's idle. [TIMINGS.md](TIMINGS.md) has the measurements.
- **A call panics** if you give a Trace's `blend_on` an index outside your list, or give a Fraction a denominator that isn't positive. It would also panic if one of the two checks above failed, if `big` ran out of stack, or if `graph` panicked, as it does past 2^30 nodes or edges.

To change the package, begin with [MAINTAINING.md](MAINTAINING.md).
