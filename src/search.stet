// Finds the nodes that flow can get to. The package graph can too, but its claims don't say how
// each node was reached, which the proofs about mixing need.

// Gives each node that can be reached its position in a breadth-first search, and the rest none.
// `receivers` has the nodes that each one leads to.
pub fn ranks(is_start: [Bool], receivers: [List<Int>]) -> List<Int?> {
  proved require is_start.size == receivers.size
  proved require every list in receivers {
    every node in list { 0 <= node < receivers.size }
  }

  claim result.size == receivers.size
  claim every node, rank in result {
    if rank is some(position) {
      position >= 0
        and (every next in receivers[node] { result[next] is not none })
        and (is_start[node] or follows_another(node, result, receivers))
    } else {
      not is_start[node]
    }
  }

  claim terminates

  var found = List<Int>(), ranked = List<Int?>.filled(receivers.size, none)
  for node, starts in is_start {
    invariant every other, rank in ranked {
      (rank is not none) == (other < node and is_start[other])
    }

    if starts {
      ranked[node] = found.size
      found.push(node)
    }
  }

  // No node is found twice.
  for done in 0..receivers.size {
    invariant done <= found.size and is_index(ranked, found) and ranked.size == receivers.size

    sender = found.get(done) else break
    for at, node in receivers[sender] {
      invariant is_search(ranked, done, is_start, receivers)
      invariant every next in receivers[sender][..at] { ranked[next] is not none }
      invariant found.size == ranked.count(rank => rank is not none)

      if ranked[node] is none {
        ranked[node] = found.size
        found.push(node)
      }
    }
  }

  ranked
}

// Whether a node of lower rank leads to this one.
pub spec fn follows_another(node: Int, ranked: [Int?], receivers: [List<Int>]) -> Bool {
  ranked.get(node) is some(some(own)) and any sender, rank in ranked {
    rank is some(earlier)
      and earlier < own
      and receivers.get(sender) is some(list)
      and list.has(node)
  }
}

spec fn is_index(ranked: [Int?], found: [Int]) -> Bool {
  (every position, node in found { 0 <= node < ranked.size and ranked[node] == position })
    and every node, rank in ranked {
      if rank is some(position) { 0 <= position < found.size and found[position] == node }
    }
}

// Whether this is a search in which the first `done` nodes have been followed.
spec fn is_search(ranked: [Int?], done: Int, is_start: [Bool], receivers: [List<Int>]) -> Bool {
  ranked.size == receivers.size and ranked.size == is_start.size and every node, rank in ranked {
    if rank is some(position) {
      (is_start[node] or follows_another(node, ranked, receivers))
        and if position < done {
          every next in receivers[node] { ranked.get(next) is some(some(_)) }
        }
    } else {
      not is_start[node]
    }
  }
}
