// Why multiplying out is substituting.

part of combination

spec fn value_in(values: [Combination?], term: Term) -> Combination? {
  if term is :node(node) and values.get(node) is some(some(value)) { value } else { none }
}

spec fn has_added(
  after: Map<Term, Integer>,
  before: Map<Term, Integer>,
  value: Combination,
  scale: Int,
) -> Bool {
  (every x: Valuation {
    weighed(after.entry_list(), x) == weighed(before.entry_list(), x) + scale * value.weighed(x)
  })
    and every term: Term {
      weight_in(after, term) == weight_in(before, term) + scale * value.weight(term)
    }
}

spec fn is_within(term: Term, values: [Combination?], x: Valuation, limit: Int) -> Bool {
  if term is :node(node) and value_in(values, term) is some(value) {
    0 <= value.compared(node, x) <= limit
  } else {
    true
  }
}

spec fn are_within(
  entries: [MapEntry<Term, Integer>],
  values: [Combination?],
  x: Valuation,
  limit: Int,
) -> Bool {
  every entry in entries { is_within(entry.key, values, x, limit) }
}

spec fn have_positive_nodes(entries: [MapEntry<Term, Integer>]) -> Bool {
  every entry in entries {
    if entry.key is :node(_) { entry.value.value() > 0 }
  }
}

spec fn yields(term: Term, node: Int, values: [Combination?]) -> Bool {
  if value_in(values, term) is some(value) { value.mentions(node) } else { term == :node(node) }
}

// Whether the weights are `common` times these entries, with the values put in.
spec fn is_expansion(
  weights: Map<Term, Integer>,
  entries: [MapEntry<Term, Integer>],
  values: [Combination?],
  common: Int,
) -> Bool {
  (every x: Valuation {
    if are_within(entries, values, x, 0) {
      weighed(weights.entry_list(), x) == common * weighed(entries, x)
    }
  })
    and (every x: Valuation {
      if have_positive_nodes(entries) and are_within(entries, values, x, 1) {
        weighed(weights.entry_list(), x) <= common * weighed(entries, x)
      }
    })
    and (if have_positive_nodes(entries) and are_positive(values) {
      every node: Int { weight_in(weights, :node(node)) >= 0 }
    })
    and every node: Int {
      if weight_in(weights, :node(node)) != 0 {
        any entry in entries { yields(entry.key, node, values) }
      }
    }
}

proof fn value_expands(
  before: Map<Term, Integer>,
  after: Map<Term, Integer>,
  entries: [MapEntry<Term, Integer>],
  values: [Combination?],
  common: Int,
  scale: Int,
) {
  require common > 0,
    entries.size > 0,
    is_expansion(before, entries[..entries.size - 1], values, common)
  require entries.last() is some(last)
    and value_in(values, last.key) is some(value)
    and scale * value.divisor.value() == last.value.value() * common
    and has_added(after, before, value, scale)
  claim is_expansion(after, entries, values, common)

  spec earlier = entries[..entries.size - 1]
  spec last = entries[entries.size - 1]
  if last.key is :node(node) and value_in(values, last.key) is some(value) {
    prove if last.value.value() > 0 { scale > 0 }
    prove every x: Valuation {
      (if value.compared(node, x) == 0 {
        shortfall(after, entries, common, x) == shortfall(before, earlier, common, x)
      })
        and if last.value.value() > 0 and value.compared(node, x) >= 0 {
          shortfall(after, entries, common, x) >= shortfall(before, earlier, common, x)
        }
    } by {
      prove weighed(entries, x) == weighed(earlier, x) + last.value.value() * x.node(node)
      gap_grows(
        weighed(earlier, x),
        weighed(before.entry_list(), x),
        last.value.value(),
        x.node(node),
        value.weighed(x),
        value.divisor.value(),
        common,
        scale,
      )
    }

    prove if have_positive_nodes(entries) {
      last.value.value() > 0 and have_positive_nodes(earlier)
    }
  }
}

// How far the expansion falls short of the entries that it stands for.
spec fn shortfall(
  weights: Map<Term, Integer>,
  entries: [MapEntry<Term, Integer>],
  common: Int,
  x: Valuation,
) -> Int {
  common * weighed(entries, x) - weighed(weights.entry_list(), x)
}

proof fn gap_grows(
  total: Int,
  expanded: Int,
  weight: Int,
  level: Int,
  value: Int,
  divisor: Int,
  common: Int,
  scale: Int,
) {
  require scale * divisor == weight * common

  spec before = common * total - expanded
  spec after = common * (total + weight * level) - (expanded + scale * value)
  claim if level * divisor == value { after == before }
  claim if scale > 0 and level * divisor >= value { after >= before }
}

proof fn term_expands(
  before: Map<Term, Integer>,
  after: Map<Term, Integer>,
  entries: [MapEntry<Term, Integer>],
  values: [Combination?],
  common: Int,
) {
  require common > 0,
    entries.size > 0,
    is_expansion(before, entries[..entries.size - 1], values, common)
  require entries.last() is some(last)
    and value_in(values, last.key) is none
    and (every x: Valuation {
      weighed(after.entry_list(), x)
        == weighed(before.entry_list(), x) + last.value.value() * common * x.at(last.key)
    })
    and every term: Term {
      weight_in(after, term)
        == weight_in(before, term) + if term == last.key { last.value.value() * common } else { 0 }
    }

  claim is_expansion(after, entries, values, common)
}

proof fn expanding_substitutes(
  original: Combination,
  values: [Combination?],
  expanded: Map<Term, Integer>,
  common: Int,
  after: Combination,
) {
  require values.size <= Size.max_items()
  require common > 0, is_expansion(expanded, original.weights.entry_list(), values, common)
  require every node: Int {
    if original.mentions(node) { 0 <= node < values.size }
  }

  require every x: Valuation {
    after.weighed(x) * (original.divisor.value() * common)
      == weighed(expanded.entry_list(), x) * after.divisor.value()
  }

  require every term: Term {
    after.weight(term).sign() == weight_in(expanded, term).sign()
  }

  claim after.is_substitution(original, values)

  spec entries = original.weights.entry_list()
  prove every entry in entries {
    original.weight(entry.key) == entry.value.value() and entry.value.value() != 0
  }

  prove if original.is_positive() { have_positive_nodes(entries) }
  prove every x: Valuation {
    if original.has_values_within(values, x, 0) { are_within(entries, values, x, 0) }
  }

  prove every x: Valuation {
    if original.has_values_within(values, x, 1) { are_within(entries, values, x, 1) }
  }

  prove every x: Valuation {
    every node: Int {
      compares_alike(
        after.compared(node, x),
        original.compared(node, x),
        weighed(expanded.entry_list(), x),
        common * original.weighed(x),
      )
    }
  } by {
    comparisons_follow(original, after, weighed(expanded.entry_list(), x), common, x)
  }
}

spec fn compares_alike(after: Int, before: Int, expanded: Int, original: Int) -> Bool {
  (if expanded == original { after == before }) and (if expanded <= original { after >= before })
}

proof fn comparisons_follow(
  original: Combination,
  after: Combination,
  expanded: Int,
  common: Int,
  x: Valuation,
) {
  require common > 0,
    after.weighed(x) * (original.divisor.value() * common) == expanded * after.divisor.value()
  claim every node: Int {
    compares_alike(
      after.compared(node, x),
      original.compared(node, x),
      expanded,
      common * original.weighed(x),
    )
  } by {
    spec level = x.node(node)
    spec divisor = original.divisor.value()
    signs_agree(level, after.weighed(x), after.divisor.value(), expanded, divisor * common)
  }
}

// A node that only passes on what another sends has that one's value.
proof fn copying_substitutes(
  original: Combination,
  values: [Combination?],
  term: Term,
  value: Combination,
) {
  require values.size <= Size.max_items()
  require original.weights.size == 1, original.weights.get(term) == original.divisor
  require identical(value_in(values, term), value)
  claim value.is_substitution(original, values)

  prove every x: Valuation { original.weighed(x) == original.divisor.value() * x.at(term) }

  if term is :node(copied) {
    prove every x: Valuation {
      every node: Int {
        compares_alike(
          value.compared(node, x),
          original.compared(node, x),
          0,
          value.compared(copied, x),
        )
      }
    }
  }
}
