# Reviews

## 2027-01-09, at 45cebab
One bug, which is of speed. I saw no wrong answer and no panic.

### What I tried
- 6,000 generated networks and runs, against a model of my own in Python. They had up to 35 periods, loops, unfed circulation, emptied stores, idle edges, credits, many ties, amounts from 1e-25 to 1e30, and names such as "", "+" and two spellings of "é". Every blend, circulation, table, charge and rounded row agreed, in order too, and the same inputs were refused. Some 14,000 of the rounded rows had a figure that moved.
- 30,000 Fractions, which were read, printed, rounded, made floats and sent through JSON, and some 40 odd texts. All were right.
- The times of runs with many sources, destinations or stores, and the gaps that README.md and NOTES.md name.

### Bug: a short run's tables take minutes if many stores supply each other
**Input.** A central store trades both ways with 100 depots for 12 periods, with 302 edges in each. The sources are river and well, and the destination is town. The store hub opens with 1,000,000 of well, and each of the stores t0 to t99 with 100,000 of well. With n = 100, period p has these edges:

```stet
fn period(p: Int, n: Int) -> List<Edge> {
  var edges: List<Edge> = [Edge("river", "hub", 3000 * n + p), Edge("well", "hub", 2000 * n + 7 * p)]
  for i in 0..n {
    r = (7919 * i + 104729 * p + 31 * i * p) % 9000
    edges.push(Edge("hub", "t{i}", 1000 + r))
    edges.push(Edge("t{i}", "hub", 100 + r % 887))
    edges.push(Edge("t{i}", "town", 1000 + r % 4999))
  }

  edges
}
```

Trace the run, and ask for each period's table, `table(p, p)`.

**The right answer** is those tables in a second or two. The package itself gives them in that time if each period is opened as a new run from the last one's closing stock, which rule 9 says is the same. The figures aren't long: in all, town receives about 449001.493684541329 of river, with a denominator of 4,500 digits.

**What it did.** It gave the same total, but took two minutes, and far longer with more depots. These are from `stet build`, and include the tracing:

| Depots | Twelve `table(p, p)` | One `table(0, 11)` | Twelve runs of one period, with their tables |
|-:|-:|-:|-:|
| 50 | 6.3 s | 0.6 s | 0.2 s |
| 100 | 123 s | 12 s | 1.1 s |
| 200 | stopped after 500 s | 241 s, 774 MB | 8.3 s, 48 MB |

On a like network of 100 stores, the charges' `account(0, 11)` took as long as the table.

It's as slow with just one source, where every blend is 1 and the table is plain sums of the readings. I put 100 stores in a chain from the source to one destination, each opening with 1,000,000, and gave them 365 periods of random four-digit readings. `RunTrace.of` took 68 s, and `table(0, 364)` another 351 s.

README.md does warn that stores that supply each other cost more, but its worst figure is 13 s.

### For the owner to decide
README.md or NOTES.md allows each of these, but each could hurt a user.
1. **Rounding can change the stock of a store that nothing touched.** A tank opens with 10.45 of river and has no edges, while river sends 3.3, 3.3 and 3.4 straight to three destinations. At a step of 1, the tank opens with 10 and closes with 11, and it opens the next period with 10 again. So a unit is booked into the tank and then vanishes. Moving the 3.4 to 4 would also add up. (NOTES.md, question 2.)
2. **Rounding can change what was charged.** A charge of 20,600 in two equal parts, at a step of 1,000, is shown as 20,000 charged, though the nearest is 21,000. (The same question.)
3. **A rounded table needn't match what a destination received, and the same name always takes the odd step.** Three sources each send 1 to a junction, which sends 1 each to town, farm and mill. At a step of 1, every row gives town 1, so the table shows town with 3, and farm and mill with nothing. Each source's row can add up to a step to that gap.
4. **A closing stock that's saved as JSON may not load again.** A chain of three stores, with four edges a day and four-digit readings, passes 5,000 digits in its second year. `json.encode` writes the next Run without complaint, and `json.decode` refuses it. README.md puts this limit down to "a very large network", and advises going on from the exact closing amounts, which it says have up to 37,000 digits after a year. They can still be read as text, by `Fraction.parse` with a larger `max_digits`.
5. **An edited Account that doesn't add up can come back looking as if it did.** With 3 added, and 1.1 delivered to each of x and y, a step of 1 gives x 2 and y 1. Nothing shows that 0.8 was missing.

## 2027-01-09, at d964a2f
Two more bugs, of memory and of speed, both in runs with a single store. I saw no wrong answer and no panic.

### What I tried
All of it was from another project, which took the package by `stet add`.
- 12,000 generated networks and runs, against a new model in Python, this time mostly for refusals. Of those, 3,268 were refused and 4,535 had a charge refused, often with several faults at once. The fault that's named, its wording and the order of its details all agreed, as did every circulation, table and account, and spans out to the limits of an Int.
- Eight tasks reading one RunTrace at once, a 6,000-digit decimal read back from JSON as text, and slow/importer.sh. All were right.
- The time and memory of shapes that the last review left: very many periods, very many names of which each period uses a few, idle periods, one-way grids, 17-digit readings, charges with odd denominators, and asking for every blend.

Both bugs use the sources river and well, and one store, tank, that opens with 1,000,000 of well. The figures are from `stet build`, with up to three programs running on four cores.

### Bug 1: a year of orders from one tank takes many gigabytes
**Input.** The tank fills k orders a day for 365 days. Each order is a destination, from order0 up, so it has just one edge in the whole run. Day p has these edges:

```stet
fn day(p: Int, k: Int) -> List<Edge> {
  [Edge("river", "tank", 300 * k + p), Edge("well", "tank", 250 * k + 7 * p % 100)]
    + List.filled_by(k, i => Edge("tank", "order{p * k + i}", 100 + 7919 * (p * k + i) % 900))
}
```

Trace the run, and ask for twelve monthly tables.

**The right answer** is those tables in a few hundred megabytes at most. The package itself gives them in that if each month is opened as a new run from the last one's closing stock, with only that month's orders declared. With k = 100 there are 37,230 edges, the longest denominator has under 1,500 digits, and the tank ends with about 602695.4602 of river.

**What it did.** Where it finished, the tables' checksums were the same. But `RunTrace.of` alone takes about 600 bytes for each destination in each period, whether or not that period names it:

| Orders a day | One run | Twelve monthly runs |
|-:|-:|-:|
| 25 | 2.3 GB, 4 s | 23 MB, 0.6 s |
| 100 | 8 GB, 14 s | 89 MB, 2 s |
| 300 | I stopped `RunTrace.of` at 14 GB, on course for about 24 | 285 MB, 6 s |

So an ordinary machine runs out of memory on 2 MB of readings. With one order in each period, 2,000 periods of two edges take 2.2 GB. Sources do it too: a silo that takes in 100 new lots a day for a year, each a source, takes 6.7 GB.

README.md says only that a run's tables take "longer with more destinations". It gives a year's run 150 MB, and a single network with 500,000 destinations 1.6 GB.

### Bug 2: a year of five-minute readings at one tank takes ten minutes to trace
**Input.** The one destination is town, and there are 105,120 periods. Period p has these edges:

```stet
fn reading(p: Int) -> List<Edge> {
  [
    Edge("river", "tank", 1000 + 7919 * p % 8999),
    Edge("well", "tank", 1000 + 104729 * p % 8999),
    Edge("tank", "town", 2000 + 6007 * p % 17999),
  ]
}
```

Trace the run, and ask for the tables of its twelve equal spans.

**The right answer** is those tables in some seconds. The figures are long, at up to 215,000 digits, but 15 lines of plain Python work out the same exact tables from the readings in under 7 s. The tank ends with about 754722.7094 of river.

**What it did.** The tables' checksums were the same, but `RunTrace.of` took nearly ten minutes before anything could be asked. Three times the periods cost 18 times as much:

| Readings | Periods | `RunTrace.of` | Twelve tables | All of it in Python |
|-|-:|-:|-:|-:|
| Hourly | 8,760 | 1 s | 0.2 s | not timed |
| Every 15 minutes | 35,040 | 33 s | 1.5 s | 1.1 s |
| Every 5 minutes | 105,120 | 583 s, 1.7 GB | 9 s | 6.6 s |

Opening each month as a new run doesn't help: that took 593 s. On a like run of 35,040 periods, `carry` and its accounts took another 35 s. README.md says that the numbers get longer with each period, but times nothing past 365 periods, and puts its warning of minutes down to many stores.

### For the owner to decide
1. **A year's blends take far longer than its tables.** SPEC.md promises the blend on every edge. I took a run of the size that the ticket on runs named: 365 periods of 75 edges, ten sources, and five stores in a two-way ring. Tracing it, twelve tables and the charges take under 4 s, but `blend_on` for every edge takes 40 s. README.md gives 8 ms for one late blend, and no total. Edges that leave one node have the same blend, so a caller can save much of that by asking `blend_at` once for each node.
