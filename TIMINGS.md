# Timings

These show which shapes of input are costly. They're from optimized builds on one core of two machines, a slower and a faster one, whose details weren't recorded. So compare figures only within a table, and time a change against the old code on your own machine.

## Networks

Exact numbers get longer with each mixing that a flow has been through, so time depends on a network's shape more than on its size. These were measured on the slower machine, with five sources. All but the first have random four-digit amounts.

| Network | `Trace.of` | `table` | `carry` | Memory |
|-|-:|-:|-:|-:|
| A main that serves 500,000 houses (1,000,000 edges) | 5 s | 2 s | 2 s | 1.6 GB |
| 100,000 separate loops of four junctions | 2 s | 0.2 s | 0.6 s | 940 MB |
| A hub that trades both ways with 100,000 spokes | 0.8 s | 0.1 s | 0.5 s | 440 MB |
| One ring of 10,000 junctions | 1.5 s | 5 s | 3 s | 300 MB |
| A chain of 20,000 junctions, half of which mix | 2.5 s | 18 s | 7 s | 530 MB |
| A 20 by 20 mesh with flow both ways on every link | 0.5 s | 0.1 s | 0.4 s | 13 MB |
| The same, 34 by 34 | 27 s | 0.5 s | 17 s | 46 MB |

With thousands of sources, memory can grow with the square of their number, even though each share is short. These have seven-digit amounts, and were measured on the faster machine.

| Network | `Trace.of` | `table` | Memory |
|-|-:|-:|-:|
| 40,000 depots that each mix two sources of their own, and send it all to one plant | 0.3 s | 0.05 s | 270 MB |
| 10,000 such depots that each lose some | 0.8 s | 0.8 s | 870 MB |
| The same, 20,000 | 3 s | 3 s | 3 GB |
| A river that 5,000 sources join in turn | 0.6 s | 0.01 s | 1.6 GB |

## Runs

In a run, the numbers get longer with each period, unless the stores are emptied. These are for 365 periods of 75 edges, with ten sources, ten destinations and losses, five stores that never empty, random four-digit readings and 15 charges in each period. They were measured on the faster machine by test/year.stet, and none needs more than 150 MB.

| Each period's network | `RunTrace.of` | Twelve monthly tables | `carry` and twelve accounts | Digits in a closing stock's denominator |
|-|-:|-:|-:|-:|
| Five separate loops, each with a store | 0.1 s | 0.1 s | 0.1 s | 3,700 |
| One chain through all the stores | 0.1 s | 0.3 s | 0.2 s | 10,000 |
| One loop through all the stores | 0.3 s | 1.3 s | 0.8 s | 21,000 |
| A mesh of loops, in which nearly every junction mixes | 0.6 s | 3.1 s | 2.2 s | 37,000 |

Tables take up to twice as long if a source goes straight to the destinations too, and longer with more destinations. Each table and blend is worked out when you ask for it, and a blend late in the third run takes about 8 ms.

These runs are long or wide in other ways, and have one or two sources unless the table says otherwise. The times are from test/names.stet, test/stores.stet and slow/readings.stet, and include `RunTrace.of`.

| Run | What's asked for | Time | Memory |
|-|-|-:|-:|
| A year of 100 one-off orders a day from one tank (36,500 destinations) | Twelve tables and charges | 3 s | 130 MB |
| A year of 25 one-off lots a day into one tank (9,126 sources) | Twelve tables and charges | 2 s | 190 MB |
| A hub that trades both ways with 100 stores, for 12 periods | Twelve tables and charges | 2 s | 150 MB |
| A year through a chain of 100 stores, with one source | The year's table | 3 s | 870 MB |
| A year of quarter-hours at one tank | Twelve tables | 3 s | 260 MB |
| A year of five-minute readings at one tank | Twelve tables | 20 s | 1.1 GB |

A source, a destination or a loss costs nothing in a period whose edges don't name it. These still cost a lot:
- **Many stores.** Each takes about 2 KB in every period, even while it's idle or empty, so a year of 2,000 takes 1.6 GB. Where stores supply each other, a period's cost grows with the square of their number.
- **Mixing through many stores for long.** The chain above is quick because its figures are whole. With two sources, tracing it takes 4 s for 30 periods and 40 s for 90, and carrying a charge takes as long, even with one source.
- **Very many periods.** Once the stock is long, twice the periods take about four times as long, and so does each blend. Asking for all of a year's blends may take minutes, and far longer with frequent readings.

## Rounding

On the faster machine, rounding a row with 500,000 recipients takes 0.3 s (test/billing.stet), and rounding any of those years' twelve tables and accounts takes under 0.1 s.
