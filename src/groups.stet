// A division of some numbered nodes into groups.

pub type Groups { pub readonly members: List<List<Int>>, pub readonly group_of: List<Int> }
  claim are_listed_once(@members, @group_of)
  claim every node, group in @group_of { 0 <= group < @members.size and @members[group].has(node) }

spec fn are_listed_once(members: [List<Int>], group_of: [Int]) -> Bool {
  every group, nodes in members { is_listed_once(nodes, group, group_of) }
}

spec fn is_listed_once(nodes: [Int], group: Int, group_of: [Int]) -> Bool {
  every at, node in nodes {
    0 <= node < group_of.size and group_of[node] == group and not nodes[..at].has(node)
  }
}

// Returns none unless the lists have each of the nodes once, and nothing else.
pub fn Groups.of(take members: List<List<Int>>, node_count: Size) -> Groups? {
  claim if result is some(groups) { groups.group_of.size == node_count }

  var group_of = List.filled(node_count, unplaced)
  for group, nodes in members {
    invariant every node, found in group_of {
      found == unplaced or (0 <= found < group and members[found].has(node))
    }

    for member in nodes {
      invariant group_of.size == node_count and are_listed_once(members[..group], group_of)

      if group_of.get(member) != unplaced { return none }
      group_of[member] = group
    }
  }

  if group_of.has(unplaced) { return none }
  Groups { members, group_of }
}

const unplaced = -1
