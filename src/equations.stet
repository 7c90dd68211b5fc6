// Solves a system of exact linear equations, one loop at a time.

import ./combination { Combination }

// `node = value`, where the value doesn't mention the node.
data Row { node: Int, value: Combination }

// Given what each node equals in terms of other nodes and origins, returns it in terms of origins
// alone. Each node is in one of the groups, and mentions only its own group and earlier ones.
//
// The equations have to describe mixing: a node's coefficients on nodes are positive and add up to
// at most 1, and every loop takes something in. Then there's one solution, whatever the pivots.
pub fn solve(equations: [Combination], groups: [List<Int>]) -> List<Combination> {
  var values = List<Combination?>.filled(equations.size, none)
  for group in groups {
    if group is [node] {
      values[node] = isolate(node, equations[node].substitute(values))
    } else {
      solve_loop(equations, group, edit values)
    }
  }

  values.map(value => value else panic("every node is in a group"))
}

// Gaussian elimination, in rounds. A round removes many nodes at once, so that a hub's long row is
// rewritten once for all of its spokes, and the numbers in a long ring grow evenly.
fn solve_loop(equations: [Combination], group: [Int], edit values: [Combination?]) {
  var rows = group.map(node => Row { node, value: equations[node] }), eliminated = List<Int>()
  while not rows.is_empty() {
    for edit row in rows { row.value = isolate(row.node, row.value.substitute(values)) }
    pivots = choose_pivots(rows)
    for row in rows {
      if not pivots.has(row.node) { continue }
      values[row.node] = row.value
      eliminated.push(row.node)
    }

    rows.retain(row => not pivots.has(row.node))
  }

  // Each value mentions only nodes that were eliminated after it.
  for node in reverse eliminated {
    values[node] = (values[node] else panic("a pivot has a value")).substitute(values)
  }

  if group.any(node => values[node] != equations[node].substitute(values)) {
    panic("a loop's solution satisfies its equations")
  }
}

fn isolate(node: Int, value: Combination) -> Combination {
  value.solved_for(node) else panic("every loop takes something in")
}

// Chooses at least one node, and no two that mention each other. It prefers those whose removal
// adds the fewest terms to the other rows, which is Markowitz's rule.
fn choose_pivots(rows: [Row]) -> Set<Int> {
  require not rows.is_empty()

  inputs = rows.map(row => row.value.nodes())
  var user_counts = Map<Int, Int>()
  for mentioned in inputs {
    for node in mentioned { user_counts.increment(node) }
  }

  costs = List.filled_by(rows.size, at => inputs[at].size * (user_counts.get(rows[at].node) else 0))
  var cheapest_first = List.filled_by(rows.size, at => at)
  cheapest_first.sort_by_int(at => costs[at])

  var pivots = Set<Int>(), needed = Set<Int>()
  for at in cheapest_first[..rows.size.ceil_div(2)] {
    if needed.has(rows[at].node) or inputs[at].any(node => pivots.has(node)) { continue }
    pivots.add(rows[at].node)
    needed.extend(inputs[at])
  }

  pivots
}
