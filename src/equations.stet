// Solves a system of exact linear equations, one loop at a time.

part proofs/elimination

import ./combination { Combination, Valuation }
import ./groups { Groups }
import ./whole

// `node = value`, where the value doesn't mention the node.
data Row { node: Int, value: Combination }

// Whether each node equals its item of the list.
pub spec fn are_true(equations: [Combination], x: Valuation) -> Bool {
  every node, equation in equations { equation.compared(node, x) == 0 }
}

// Whether each equation mentions only its own group and earlier ones.
pub spec fn are_in_order(equations: [Combination], groups: Groups) -> Bool {
  groups.group_of.size == equations.size and every node, equation in equations {
    every other: Int {
      if equation.mentions(other) {
        0 <= other < equations.size and groups.group_of[other] <= groups.group_of[node]
      }
    }
  }
}

pub spec fn are_under(equations: [Combination], ceiling: Valuation) -> Bool {
  ceiling.is_ceiling() and every node, equation in equations { equation.is_under(node, ceiling) }
}

// Given what each node equals in terms of other nodes and origins, returns it in terms of origins
// alone.
//
// The equations have to describe mixing, so that every loop takes something in. The ceiling shows
// that they do: each node's equation comes to less than the node's own number there. That stays
// true as they're rearranged, and so there's one solution, whatever the pivots.
pub fn solve(
  equations: [Combination],
  groups: Groups,
  ceiling: ProofOnly<Valuation>,
) -> List<Combination> {
  proved require are_in_order(equations, groups), are_under(equations, ceiling)
  claim never panics except [whole.divide_exactly, "deep recursion"]
  claim terminates
  claim result.size == equations.size and every value in result { value.is_solved() }
  claim every x: Valuation {
    if are_true(result, x) { are_true(equations, x) }
  }

  var values = List<Combination?>.filled(equations.size, none)
  for at, group in groups.members {
    invariant are_solutions(values, equations) and all_under(values, ceiling)
    invariant every node, value in values { (value is not none) == (groups.group_of[node] < at) }

    prove is_next(group, equations, values)
    if group is [node] {
      solve_one(equations, node, edit values, ceiling)
    } else {
      solve_loop(equations, group, edit values, ceiling)
    }
  }

  prove every node, value in values {
    groups.group_of[node] < groups.members.size and value is not none
  }

  values.map(value => value else never)
}

fn solve_one(
  equations: [Combination],
  node: Int,
  edit values: [Combination?],
  ceiling: ProofOnly<Valuation>,
) {
  proved require are_under(equations, ceiling), all_under(values, ceiling)
  proved require are_solutions(values, equations), is_next([node], equations, values)
  claim all_under(values, ceiling)
  claim are_solutions(values, equations) and has_gained(values, old values, [node])

  values[node] = simplified(node, equations[node], values, ceiling)
}

// Gaussian elimination, in rounds. A round removes many nodes at once, so that a hub's long row is
// rewritten once for all of its spokes, and the numbers in a long ring grow evenly.
fn solve_loop(
  equations: [Combination],
  group: [Int],
  edit values: [Combination?],
  ceiling: ProofOnly<Valuation>,
) {
  proved require are_under(equations, ceiling), all_under(values, ceiling)
  proved require are_solutions(values, equations), is_next(group, equations, values)
  claim all_under(values, ceiling)
  claim are_solutions(values, equations) and has_gained(values, old values, group)

  var rows = group.map(node => Row { node, value: equations[node] }), eliminated = List<Int>()

  for round in 0..group.size {
    invariant rows.size <= group.size - round
    invariant is_split(group, rows, eliminated, values, old values)
    invariant is_triangular(eliminated, values, group)
    invariant every x: Valuation {
      if all_hold(values, x) and rows_hold(rows, x) { group_holds(group, equations, x) }
    }

    // One substitution clears the last round's pivots from a row, and each row stays solvable.
    invariant every row in rows { is_one_step_from_open(row.value, values, group) }
    invariant all_under(values, ceiling) and rows_under(rows, ceiling)

    if rows.is_empty() { break }
    simplify(edit rows, values, proof_only(group), ceiling)
    eliminate(
      choose_pivots(rows),
      edit rows,
      edit eliminated,
      edit values,
      proof_only(group),
      proof_only(old values),
      ceiling,
    )
  }

  substitute_back(eliminated, edit values, proof_only(group), ceiling)
}

// Puts the known values into `node = value`, and takes the node out of the right side.
fn simplified(
  node: Int,
  value: Combination,
  values: [Combination?],
  ceiling: ProofOnly<Valuation>,
) -> Combination {
  proved require node >= 0, all_under(values, ceiling), value.is_under(node, ceiling)
  proved require every other: Int {
    if value.mentions(other) { 0 <= other < values.size }
  }

  claim result.is_under(node, ceiling)
  claim every x: Valuation {
    if all_hold(values, x) { result.compared(node, x) == value.compared(node, x) }
  }

  claim every other: Int {
    if result.mentions(other) { other != node and value.leads_to(other, values) }
  }

  substituted = value.substitute(values)
  proof combination.under_means_solvable(substituted, node, ceiling)
  substituted.solved_for(node) else never
}

fn simplify(
  edit rows: [Row],
  values: [Combination?],
  group: ProofOnly<List<Int>>,
  ceiling: ProofOnly<Valuation>,
) {
  proved require all_under(values, ceiling), rows_under(rows, ceiling)
  proved require every row in rows {
    row.node >= 0 and is_one_step_from_open(row.value, values, group)
  }

  claim rows_under(rows, ceiling)
  claim rows.size == (old rows).size
    and every at, row in rows { row.is_simpler_than((old rows)[at], values, group) }

  for at, edit row in rows {
    invariant every other, done in rows {
      if other < at {
        done.is_simpler_than((old rows)[other], values, group)
      } else {
        identical(done, (old rows)[other])
      }
    }

    row.value = simplified(row.node, row.value, values, ceiling)
  }
}

// Moves the pivots' rows into `values`.
fn eliminate(
  pivots: Set<Int>,
  edit rows: List<Row>,
  edit eliminated: List<Int>,
  edit values: [Combination?],
  group: ProofOnly<List<Int>>,
  start: ProofOnly<List<Combination?>>,
  ceiling: ProofOnly<Valuation>,
) {
  proved require all_under(values, ceiling), rows_under(rows, ceiling)
  proved require is_split(group, rows, eliminated, values, start),
    is_triangular(eliminated, values, group)
  proved require are_pivots(pivots, rows), every row in rows { is_open(row.value, values, group) }
  claim all_under(values, ceiling) and rows_under(rows, ceiling)
  claim is_split(group, rows, eliminated, values, start)
    and is_triangular(eliminated, values, group)
  claim every row in rows { is_one_step_from_open(row.value, values, group) }
  claim every x: Valuation {
    if all_hold(values, x) and rows_hold(rows, x) {
      all_hold(old values, x) and rows_hold(old rows, x)
    }
  }

  claim rows.size < (old rows).size

  for at, row in rows {
    invariant all_under(values, ceiling)
    invariant has_moved(rows[..at], pivots, values, old values)
    invariant is_triangular(eliminated, values, group)
    invariant every node: Int {
      eliminated.has(node)
        == ((old eliminated).has(node) or (pivots.has(node) and has_row(rows[..at], node)))
    }

    if not pivots.has(row.node) { continue }
    values[row.node] = row.value
    eliminated.push(row.node)
  }

  rows.retain(row => not pivots.has(row.node))
}

// Each value mentions only nodes that were eliminated after it, so the last is solved already.
fn substitute_back(
  eliminated: [Int],
  edit values: [Combination?],
  group: ProofOnly<List<Int>>,
  ceiling: ProofOnly<Valuation>,
) {
  proved require all_under(values, ceiling), every node in group { 0 <= node < values.size }
  proved require is_triangular(eliminated, values, group),
    every node in group { eliminated.has(node) }
  claim all_under(values, ceiling)
  claim values.size == (old values).size and every node, value in values {
    if eliminated.has(node) {
      value is some(found) and found.is_solved()
    } else {
      identical(value, (old values)[node])
    }
  }

  claim every x: Valuation {
    if all_hold(values, x) { all_hold(old values, x) }
  }

  for at, node in reverse eliminated {
    invariant values.size == (old values).size and every other, value in values {
      if eliminated[at..].has(other) {
        value is some(found) and found.is_solved()
      } else {
        identical(value, (old values)[other])
      }
    }

    // Whatever satisfies the new values satisfied the old ones.
    invariant every x: Valuation {
      if all_hold(values, x) { all_hold(old values, x) }
    }

    invariant all_under(values, ceiling)

    pivot = values[node] else never
    prove pivot.has_values_within(values, ceiling, 1)
    prove every other: Int {
      if pivot.mentions(other) { eliminated[at + 1..].has(other) and other != node }
    }

    values[node] = pivot.substitute(values)
  }
}

// Chooses at least one node, and no two that mention each other. It prefers those whose removal
// adds the fewest terms to the other rows, which is Markowitz's rule.
fn choose_pivots(rows: [Row]) -> Set<Int> {
  require not rows.is_empty()
  proved require are_distinct(rows), every row in rows { not row.value.mentions(row.node) }
  claim are_pivots(result, rows)

  inputs = rows.map(row => row.value.nodes())
  var user_counts = Map<Int, Int>()
  for mentioned in inputs {
    for node in mentioned { user_counts.increment(node) }
  }

  // Any pivots give the same answer, so costs that are too large to count may as well tie.
  costs = List.filled_by(
    rows.size,
    at => inputs[at].size.saturating_mul(user_counts.get(rows[at].node) else 0),
  )
  var cheapest_first = List.filled_by(rows.size, at => at)
  cheapest_first.sort_by_int(at => costs[at])

  var pivots = Set<Int>(), needed = Set<Int>()
  for tried, at in cheapest_first[..rows.size.ceil_div(2)] {
    invariant if tried == 0 {
      pivots.is_empty() and needed.is_empty()
    } else {
      any row in rows { pivots.has(row.node) }
    }

    invariant every node in needed { not pivots.has(node) }
    invariant every row in rows {
      if pivots.has(row.node) {
        every node: Int {
          if row.value.mentions(node) { needed.has(node) }
        }
      }
    }

    if needed.has(rows[at].node) or inputs[at].any(node => pivots.has(node)) { continue }
    pivots.add(rows[at].node)
    needed.extend(inputs[at])
  }

  pivots
}
