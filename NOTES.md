# Notes

## Rules that must always hold
1. All that a source supplied turns up among the destinations and losses, no more and no less. Over any span of a run, its opening stock plus what it supplied is exactly what was delivered, lost and left in store. So it is for charges.
2. The shares on every traced edge add up to exactly one, and none is negative.
3. What leaves a node is an even mix of what entered it, however often it has been round a loop. A store mixes its opening stock in too, and what stays there has the same blend as what leaves.
4. If a node doesn't balance, I get no answer, and I'm told which node and by how much. A network that balances is never called unbalanced. A store needn't balance, but it never closes below zero.
5. Circulation that no source feeds is reported as untraceable, and is never put down to a source. Stock still belongs to its sources, so it feeds a loop, and a store is never shown as a source.
6. A cost that I add is received only by those downstream of where I added it. What reaches a store is held with the stock, and leaves with it in proportion.
7. Nothing is rounded until I ask for it. Then every figure is a whole multiple of the step, and is less than one step from the exact figure, so one that's already a multiple never changes.
8. A store whose exact figure is the same at both ends of a span has the same rounded figure at both.
9. A later period's flows and charges never change an earlier period's figures.
10. If I stop, and open a new run with the closing stock and the held charges, everyone receives exactly what they would in one long run.
11. A network or a run that I save as JSON loads again exactly.

## Other rules
- Untraceable circulation doesn't stop the rest of the network from being traced.
- Balance is exact, with no tolerance. The caller records a gap between meters as a loss or a source of its own.
- Names are compared exactly, so "Town" and "town" are two nodes. A name may be repeated within one list.
- Several edges may join the same two nodes, and an edge may return to the node that it left.
- An edge of amount zero is accepted whichever way it points. It has no blend, and doesn't feed a loop.
- A source, a destination or a loss needn't have an edge. Such a source has a row whose total is zero.
- A malformed network or period is refused for its first fault, before its balance is looked at.
- A discrepancy is inflow minus outflow.
- Shares, rows, recipients and stores are in the order declared. Unbalanced junctions, overdrawn stores and a circulation's nodes are in the order that the edges first name them. A circulation's edges are in ascending order.
- A loss bears its share of a charge like any destination. That isn't charged on to the destinations.
- A charge per unit counts every pass, so flow that goes round a loop twice pays twice.
- A charge that comes to zero is accepted at any place that exists, but not in a period that doesn't.
- If several charges can't be carried, the refusal is for the first in the list, whatever its period.

### Runs
- A run is refused for the first store that's repeated or has another role, then for the first bad opening stock, then for having no periods, and then for its first faulty period.
- Opening stock from a name that isn't a source is refused even if it's zero.
- A name in two of the lists of sources, destinations and losses is a fault of period 0.
- Only a store's closing stock has to be zero or more, so it may send on what enters in the same period.
- Every period has all the sources, destinations, losses and stores, and just the junctions that its own edges name. An empty store that nothing enters has no flow.

### Rounded rows
- Of figures in one group that were equally near to halfway, the first moves: destinations before losses, closing stock before opening stock, and names in the row's order.
- A recipient that's left out of a rounded Allocation is still known to `received_by`, which gives zero. `share_of` divides the rounded figures.
- An Account that a caller built or edited so that it doesn't add up is rounded like any other. If no moves that are allowed can make it add up, each figure stays at its nearest multiple.

### Fractions
- `Fraction.parse` also refuses a number whose last digit is more than `max_digits` places from the units, such as 1e5001 or 1.5e-5000.
- JSON and other formats raise that limit to the length of the number's text, so they refuse only an exponent that goes past both. The error says to write the number out in full.
- A caller's JSON type can hold a Network or a Run, but not a Charge.
- A Fraction prints as a decimal if that's exact, and otherwise as a ratio. `to_fixed` rounds a tie to even unless it's told otherwise.
