// Bounds on what a positive Combination comes to.

part of combination

// The term's own part is no more than the whole, and a gap between two valuations shows in their
// totals.
proof fn weighed_gap(
  entries: [MapEntry<Term, Integer>],
  low: Valuation,
  high: Valuation,
  factor: Int,
  at: Int,
) {
  require have_positive_nodes(entries), low.scale == 0, high.scale == 0
  require every node: Int { low.node(node) <= factor * high.node(node) }
  claim factor * weighed(entries, high) - weighed(entries, low)
    >= if entries.get(at) is some(entry) {
      entry.value.value() * (factor * high.at(entry.key) - low.at(entry.key))
    } else {
      0
    }

  if not entries.is_empty() {
    weighed_gap(entries[..entries.size - 1], low, high, factor, at)
  }
}

pub proof fn gap_shows(
  value: Combination,
  low: Valuation,
  high: Valuation,
  factor: Int,
  node: Int,
) {
  require 0 <= node <= Int.max_value()
  require value.is_positive(), low.scale == 0, high.scale == 0
  require every other: Int { low.node(other) <= factor * high.node(other) }
  claim factor * value.weighed(high) - value.weighed(low)
    >= value.weight(:node(node)) * (factor * high.node(node) - low.node(node))

  spec entries = value.weights.entry_list()

  weighed_gap(
    entries,
    low,
    high,
    factor,
    entries.find_where(entry => entry.key == :node(node)) else -1,
  )
}

// Numbers for the nodes that none of them is below zero, with nothing for the origins.
pub spec fn Valuation.is_ceiling(self) -> Bool {
  @scale == 0 and every level in @nodes { level >= 0 }
}

// Whether it's positive, and comes to less than the node's ceiling.
pub spec fn Combination.is_under(self, node: Int, ceiling: Valuation) -> Bool {
  @is_positive() and @compared(node, ceiling) == 1
}

// Such a node can't be made of nothing but itself.
pub proof fn under_means_solvable(value: Combination, node: Int, ceiling: Valuation) {
  require 0 <= node <= Int.max_value()
  require ceiling.is_ceiling(), value.is_under(node, ceiling)
  claim value.weight(:node(node)) < value.divisor.value()

  spec nothing = Valuation { nodes: [], origin: 0, scale: 0 }
  gap_shows(value, nothing, ceiling, 1, node)
  weighed_alone(value.weights.entry_list(), nothing, -1)
  unfold value.compared(node, ceiling)
}
