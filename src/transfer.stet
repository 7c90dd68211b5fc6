// Where one or more consecutive periods send what the stores hold at their start, and what's added
// during them. Origin n stands for what store n holds at the start.

import ./combination { Combination }

pub data Transfer {
  // What each store holds at the end.
  kept: List<Combination>,
  // What each destination and loss receives.
  received: List<Combination>,
}

// These periods, followed by the ones that come next.
pub fn Transfer.then(self, later: Transfer) -> Transfer {
  require later.received.size == @received.size

  Transfer {
    kept: later.kept.map(held => held.expanded(@kept)),
    received: List.filled_by(@received.size, end => Combination.total([
      @received[end],
      later.received[end].expanded(@kept),
    ])),
  }
}
