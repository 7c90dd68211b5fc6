# Notes

## Open questions
None.

## Rules that must always hold
1. All that a source supplied turns up among the destinations and losses, no more and no less. Over any span of a run, its opening stock plus what it supplied is exactly what was delivered, lost and left in store. So it is for charges.
2. The shares on every traced edge add up to exactly one, and none is negative.
3. What leaves a node is an even mix of what entered it, however often it has been round a loop. A store mixes its opening stock in too, and what stays there has the same blend as what leaves.
4. If a node doesn't balance, I get no answer, and I'm told which node and by how much. A network that balances is never called unbalanced. A store needn't balance, but it never closes below zero.
5. Circulation that no source feeds is reported as untraceable, and is never put down to a source. Stock still belongs to its sources, so it feeds a loop, and a store is never shown as a source.
6. A cost that I add is received in full, and only by those downstream of where I added it. What reaches a store is held with the stock, and leaves with it in proportion.
7. Nothing is rounded until I ask for it.
8. A later period's flows and charges never change an earlier period's figures.
9. If I stop, and open a new run with the closing stock and the held charges, everyone receives exactly what they would in one long run.
10. Every rounded figure is a whole multiple of the step, and is less than one step from the exact figure. So a figure that's already a multiple never changes.
11. A network or a run that I save as JSON loads again exactly.
12. A store whose exact figure is the same at both ends of a span has the same rounded figure at both.

## Other rules
- A loss bears its share of a charge like any destination. That isn't charged on to the destinations.
- Untraceable circulation doesn't stop the rest of the network from being traced.
- Balance is exact, with no tolerance. The caller records a gap between meters as a loss or a source of its own.
- Names are compared exactly, so "Town" and "town" are two nodes. A name may be repeated within one list.
- Several edges may join the same two nodes, and an edge may return to the node that it left.
- An edge of amount zero is accepted whichever way it points. It has no blend, and doesn't feed a loop.
- A source, a destination or a loss needn't have an edge. Such a source has a row whose total is zero.
- A malformed network is refused for its first fault, before its balance is looked at.
- A discrepancy is inflow minus outflow. Unbalanced junctions are listed in the order that the edges first name them.
- Shares, rows and recipients are in the order declared. A traced blend gives a share of zero for any name that didn't contribute to it, even one that isn't a source.
- A circulation's nodes are in the order that the edges first name them, and its edges are in ascending order.
- If several charges can't be carried, the refusal is for the first.
- A charge per unit counts every pass, so flow that goes round a loop twice pays twice.
- A charge that comes to zero is accepted at any place that exists.
- `Fraction.parse` refuses a number of more than 5,000 digits, or one whose last digit is more than 5,000 places from the units, such as 1e5001 or 1.5e-5000. Its caller can raise the limit.
- JSON and other formats raise that limit to the length of the number's text, so they refuse only an exponent that goes past both. The error says to write the number out in full.
- A caller's JSON type can hold a Network or a Run, but not a Charge.
- A Fraction prints as a decimal if that's exact, and otherwise as a ratio. `to_fixed` rounds a tie to even unless it's told otherwise, and amounts that it rounds one by one may not add up.

### Runs
- A span is given by its first and last periods, and includes both. One that's empty or goes outside the run has no table.
- A run is refused for the first store that's repeated or has another role, then for the first bad opening stock, then for having no periods, and then for its first faulty period.
- Opening stock from a name that isn't a source is refused even if it's zero.
- A name in two of the lists of sources, destinations and losses is a fault of period 0.
- A malformed period is refused before its balance is looked at. Otherwise one refusal lists its unbalanced junctions and its overdrawn stores, each in the order that the edges first name them.
- Only a store's closing stock has to be zero or more, so it may send on what enters in the same period.
- Every period has all the sources, destinations, losses and stores, and just the junctions that its own edges name. An empty store that nothing enters has no flow.
- An edge is known by its period, and its index in that period's list.
- A charge per unit at a store counts its opening stock and all that enters in that period.
- If several of a run's charges can't be carried, the refusal is for the first in the list, whatever its period. A charge in a period that doesn't exist is refused even if it's zero.
- A row lists stores in the order declared, and leaves out those that hold none of the source or of the charges.

### Rounded rows
- Each figure goes to the nearest multiple of the step, and a tie to the even one. If the row then doesn't add up, as few figures as possible move to the multiple on their other side.
- Destinations and losses move first, however near to a multiple they were. When no more of them can help, what was supplied or charged moves, and then stock that changed.
- Within each of those groups, the figure that was nearest to halfway moves first. Of those that were equally near, the first moves: destinations before losses, closing stock before opening stock, and names in the row's order.
- A credit rounds to just the opposite of the same charge.
- Each row is rounded by itself, so the rounded rows of several sources or months needn't add up to the rounding of their total.
- A recipient that's left out of a rounded Allocation is still known to `received_by`, which gives zero. `share_of` divides the rounded figures.
- An Account that a caller built or edited so that it doesn't add up is rounded in the same way. If no moves that are allowed can make it add up, each figure stays at its nearest multiple.
