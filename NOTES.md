# Notes

## Open questions
- **Do losses bear cost?** SPEC.md carries a quantity "to whoever received the flow". Here a loss takes its share like any destination, and is marked as a loss. It isn't charged on to the destinations, since SPEC.md doesn't say which of them would pay.
- **Does untraceable circulation stop the trace?** SPEC.md refuses unbalanced nodes, but only "reports" circulation. So the rest of the network is still traced.
- **How close is balanced?** Exactly. Real meters seldom agree, but any tolerance would break rule 1, so the caller records the gap as a loss or a source of its own.
- **How many sources must it handle?** SPEC.md gives no sizes. With thousands, memory can grow with their square (README.md has figures), because every node's blend is kept, and its shares have one common denominator. Keeping each share apart would mend the leaking depots but slow down loops, and the solver would have to be proved again.
- **Should JSON read back every answer?** It writes any Fraction, but reads at most 5,000 digits, so that a long number from outside can't tie the program up. A chain of 20,000 junctions gives longer answers than that.
- **Should a misspelled source have a share?** A blend's `share_of` gives it zero, while an Allocation's gives none for an unknown name. To tell the two apart, each Blend would have to carry the sources' names.
- **Should charges be readable from JSON?** A caller's JSON type can hold a Network, but one that holds a Charge doesn't compile, since a Place prints as words and has no JSON form. Giving it one would fix a format that SPEC.md doesn't ask for.

## Rules that must always hold
1. All that a source supplied turns up among the destinations and losses, no more and no less.
2. The shares on every traced edge add up to exactly one, and none is negative.
3. What leaves a node is an even mix of what entered it, however often it has been round a loop.
4. If a node doesn't balance, I get no answer, and I'm told which node and by how much. A network that balances is never called unbalanced.
5. Circulation that no source feeds is reported as untraceable, and is never put down to a source.
6. A cost that I add is received in full, and only by those downstream of where I added it.
7. Nothing is rounded until I ask for it.

## Other rules
- Names are compared exactly, so "Town" and "town" are two nodes. A name may be repeated within one list.
- Several edges may join the same two nodes, and an edge may return to the node that it left.
- An edge of amount zero is accepted whichever way it points. It has no blend, and doesn't feed a loop.
- A source, a destination or a loss needn't have an edge. Such a source has a row whose total is zero.
- A malformed network is refused for its first fault, before its balance is looked at.
- A discrepancy is inflow minus outflow. Unbalanced junctions are listed in the order that the edges first name them.
- Shares, rows and recipients are in the order declared. A traced blend gives a share of zero for any name that didn't contribute to it, even one that isn't a source.
- A circulation's nodes are in the order that the edges first name them, and its edges are in ascending order.
- If several charges can't be carried, the refusal is for the first.
- A charge per unit counts every pass, so flow that goes round a loop twice pays twice.
- A charge that comes to zero is accepted at any place that exists.
- `Fraction.parse`, and so JSON, refuses a number of more than 5,000 digits, or one whose last digit is more than 5,000 places from the units, such as 1e5001 or 1.5e-5000. JSON's error names the limit. A caller of `parse` can raise the limit.
- A Fraction prints as a decimal if that's exact, and otherwise as a ratio. `to_fixed` rounds a tie to even unless it's told otherwise, and rounded amounts may not add up.
