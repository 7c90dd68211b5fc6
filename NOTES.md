# Notes

## Open questions
- **Do losses bear cost?** SPEC.md carries a quantity "to whoever received the flow". Here a loss takes its share like any destination, and is marked as a loss. It isn't charged on to the destinations, since SPEC.md doesn't say which of them would pay.
- **Does untraceable circulation stop the trace?** SPEC.md refuses unbalanced nodes, but only "reports" circulation. So the rest of the network is still traced.
- **How close is balanced?** Exactly. Real meters seldom agree, but any tolerance would break rule 1, so the caller records the gap as a loss or a source of its own.

## Rules that must always hold
1. All that a source supplied turns up among the destinations and losses, no more and no less.
2. The shares on every traced edge add up to exactly one, and none is negative.
3. What leaves a node is an even mix of what entered it, however often it has been round a loop.
4. If a node doesn't balance, I get no answer, and I'm told which node and by how much. A network that balances is never called unbalanced.
5. Circulation that no source feeds is reported as untraceable, and is never put down to a source.
6. A cost that I add is received in full, and only by those downstream of where I added it.
7. Nothing is rounded until I ask for it.
