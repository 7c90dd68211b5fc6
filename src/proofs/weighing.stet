// What a Combination's weights come to, and how arithmetic on them changes that.

part of combination

spec fn weight_in(weights: Map<Term, Integer>, term: Term) -> Int {
  if weights.get(term) is some(weight) { weight.value() } else { 0 }
}

spec fn weighed(entries: [MapEntry<Term, Integer>], x: Valuation) -> Int {
  entries.sum(entry => entry.value.value() * x.at(entry.key))
}

proof fn weighed_scales(
  small: [MapEntry<Term, Integer>],
  large: [MapEntry<Term, Integer>],
  factor: Int,
  x: Valuation,
) {
  require small.size == large.size
  require every at, entry in small {
    entry.key == large[at].key and entry.value.value() * factor == large[at].value.value()
  }

  claim weighed(small, x) * factor == weighed(large, x)

  if not small.is_empty() {
    weighed_scales(small[..small.size - 1], large[..large.size - 1], factor, x)
  }
}

proof fn part_adds(so_far: Int, top: Int, bottom: Int, scale: Int, divisor: Int, value: Int) {
  require bottom > 0, divisor > 0, scale * bottom == divisor
  claim Ratio(so_far + top * scale * value, divisor)
    == Ratio(so_far, divisor).plus(Ratio(top, bottom).times(ratio.of(value)))

  ratio.product_of_quotients(top, bottom, value, 1)
  ratio.equal_by_crossing(top * value, bottom, top * scale * value, divisor)
  ratio.tops_add(so_far, top * scale * value, divisor)
}

// If a / b is c / d, a level is on the same side of both.
proof fn signs_agree(level: Int, a: Int, b: Int, c: Int, d: Int) {
  require b > 0, d > 0, a * d == c * b
  claim (level * b - a).sign() == (level * d - c).sign()
}

proof fn weighed_alone(entries: [MapEntry<Term, Integer>], x: Valuation, at: Int) {
  require every other, entry in entries { other == at or x.at(entry.key) == 0 }
  claim weighed(entries, x)
    == if entries.get(at) is some(entry) { entry.value.value() * x.at(entry.key) } else { 0 }

  if not entries.is_empty() { weighed_alone(entries[..entries.size - 1], x, at) }
}

pub proof fn solved_weighs(value: Combination, x: Valuation) {
  require value.is_solved()
  claim value.weighed(x) == value.weight(:origin(x.origin)) * x.scale

  spec entries = value.weights.entry_list()
  weighed_alone(entries, x, entries.find_where(entry => entry.key == :origin(x.origin)) else -1)
}

// How much of an origin each of these solved values has, over a common denominator.
pub spec fn valuation_of(values: [Combination], origin: Int) -> Valuation {
  opaque

  require Int.min_value() <= origin <= Int.max_value()
  claim result.origin == origin and result.scale > 0 and result.nodes.size == values.size
  claim every node, value in values {
    result.nodes[node] * value.divisor.value() == value.weight(:origin(origin)) * result.scale
  }

  last = values.last() else return Valuation { nodes: [], origin, scale: 1 }
  before = valuation_of(values[..values.size - 1], origin)
  Valuation {
    nodes: before.nodes.map(top => top * last.divisor.value())
      + [last.weight(:origin(origin)) * before.scale],
    origin,
    scale: before.scale * last.divisor.value(),
  }
}

pub proof fn valuation_fits(values: [Combination], origin: Int, node: Int) {
  require Int.min_value() <= origin <= Int.max_value()
  require 0 <= node < values.size, values[node].is_solved()
  claim values[node].compared(node, valuation_of(values, origin)) == 0
  claim ratio.of(valuation_of(values, origin).node(node))
    == values[node].part(origin).times(ratio.of(valuation_of(values, origin).scale))

  spec x = valuation_of(values, origin)
  spec value = values[node]
  solved_weighs(value, x)
  ratio.product_of_quotients(value.weight(:origin(origin)), value.divisor.value(), x.scale, 1)
  ratio.equal_by_crossing(
    x.node(node),
    1,
    value.weight(:origin(origin)) * x.scale,
    value.divisor.value(),
  )
}

pub proof fn true_means_equal(equation: Combination, node: Int, x: Valuation) {
  claim (equation.compared(node, x) == 0)
    == (Ratio(equation.weighed(x), equation.divisor.value()) == ratio.of(x.node(node)))

  ratio.equal_by_crossing(equation.weighed(x), equation.divisor.value(), x.node(node), 1)
}
