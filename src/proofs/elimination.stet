// What's true at each stage of the elimination.

part of equations

spec fn all_hold(values: [Combination?], x: Valuation) -> Bool {
  every node, found in values {
    if found is some(value) { value.compared(node, x) == 0 }
  }
}

spec fn rows_hold(rows: [Row], x: Valuation) -> Bool {
  every row in rows { row.value.compared(row.node, x) == 0 }
}

spec fn group_holds(group: [Int], equations: [Combination], x: Valuation) -> Bool {
  every node in group {
    equations.get(node) is some(equation) and equation.compared(node, x) == 0
  }
}

// Between groups, the values mention no nodes, and they satisfy the equations of the nodes that
// have one.
spec fn are_solutions(values: [Combination?], equations: [Combination]) -> Bool {
  values.size == equations.size
    and (every found in values {
      if found is some(value) { value.is_solved() }
    })
    and every x: Valuation {
      if all_hold(values, x) {
        every node, found in values {
          if found is not none { equations[node].compared(node, x) == 0 }
        }
      }
    }
}

// Whether the group is still to be solved, and needs no other that is.
spec fn is_next(group: [Int], equations: [Combination], values: [Combination?]) -> Bool {
  every at, node in group {
    not group[..at].has(node)
      and values.get(node) is some(none)
      and equations.get(node) is some(equation)
      and every other: Int {
        if equation.mentions(other) { group.has(other) or values.get(other) is some(some(_)) }
      }
  }
}

spec fn has_gained(values: [Combination?], before: [Combination?], group: [Int]) -> Bool {
  values.size == before.size and every node, value in values {
    (value is not none) == (before[node] is not none or group.has(node))
  }
}

spec fn has_row(rows: [Row], node: Int) -> Bool {
  any row in rows { row.node == node }
}

spec fn are_distinct(rows: [Row]) -> Bool {
  every i in 0..rows.size {
    every j in 0..i { rows[i].node != rows[j].node }
  }
}

// Each node of the group has either a row or a value, and no other node's value has changed.
spec fn is_split(
  group: [Int],
  rows: [Row],
  eliminated: [Int],
  values: [Combination?],
  start: [Combination?],
) -> Bool {
  values.size == start.size
    and are_distinct(rows)
    and (every row in rows { group.has(row.node) and values.get(row.node) is some(none) })
    and (every node in group { has_row(rows, node) or eliminated.has(node) })
    and (every node in eliminated { group.has(node) })
    and every node, value in values { group.has(node) or identical(value, start[node]) }
}

// Each eliminated node's value mentions only nodes of the group that were still left after it.
spec fn is_triangular(eliminated: [Int], values: [Combination?], group: [Int]) -> Bool {
  every at, node in eliminated {
    not eliminated[..at].has(node) and values.get(node) is some(some(value)) and every other: Int {
      if value.mentions(other) { group.has(other) and not eliminated[..at + 1].has(other) }
    }
  }
}

// Whether it mentions only nodes of the group that have no value yet.
spec fn is_open(value: Combination, values: [Combination?], group: [Int]) -> Bool {
  every node: Int {
    if value.mentions(node) { group.has(node) and values.get(node) is some(none) }
  }
}

// Whether one substitution would make it open.
spec fn is_one_step_from_open(value: Combination, values: [Combination?], group: [Int]) -> Bool {
  every node: Int {
    if value.mentions(node) {
      0 <= node < values.size
        and if values[node] is some(known) {
          is_open(known, values, group)
        } else {
          group.has(node)
        }
    }
  }
}

spec fn Row.is_simpler_than(self, before: Row, values: [Combination?], group: [Int]) -> Bool {
  @node == before.node
    and is_open(@value, values, group)
    and not @value.mentions(@node)
    and every x: Valuation {
      if all_hold(values, x) { @value.compared(@node, x) == before.value.compared(@node, x) }
    }
}

spec fn are_pivots(pivots: Set<Int>, rows: [Row]) -> Bool {
  (any row in rows { pivots.has(row.node) }) and every row in rows {
    if pivots.has(row.node) {
      every node: Int {
        if row.value.mentions(node) { not pivots.has(node) }
      }
    }
  }
}

spec fn has_moved(
  rows: [Row],
  pivots: Set<Int>,
  values: [Combination?],
  before: [Combination?],
) -> Bool {
  values.size == before.size
    and (every row in rows {
      if pivots.has(row.node) {
        values.get(row.node) is some(some(value)) and identical(value, row.value)
      }
    })
    and every node, value in values {
      (pivots.has(node) and has_row(rows, node)) or identical(value, before[node])
    }
}

spec fn all_under(values: [Combination?], ceiling: Valuation) -> Bool {
  ceiling.is_ceiling() and every node, found in values {
    if found is some(value) { value.is_under(node, ceiling) }
  }
}

spec fn rows_under(rows: [Row], ceiling: Valuation) -> Bool {
  every row in rows { row.value.is_under(row.node, ceiling) }
}
