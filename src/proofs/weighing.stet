// What a Combination's weights come to, and how arithmetic on them changes that.

part of combination

spec fn weight_in(weights: Map<Term, Integer>, term: Term) -> Int {
  if weights.get(term) is some(weight) { weight.value() } else { 0 }
}

spec fn weighed(entries: [MapEntry<Term, Integer>], x: Valuation) -> Int {
  entries.sum(entry => entry.value.value() * x.at(entry.key))
}

proof fn weighed_scales(
  small: [MapEntry<Term, Integer>],
  large: [MapEntry<Term, Integer>],
  factor: Int,
  x: Valuation,
) {
  require small.size == large.size
  require every at, entry in small {
    entry.key == large[at].key and entry.value.value() * factor == large[at].value.value()
  }

  claim weighed(small, x) * factor == weighed(large, x)

  if not small.is_empty() {
    weighed_scales(small[..small.size - 1], large[..large.size - 1], factor, x)
  }
}

proof fn part_adds(so_far: Int, top: Int, bottom: Int, scale: Int, divisor: Int, value: Int) {
  require bottom > 0, divisor > 0, scale * bottom == divisor
  claim Ratio(so_far + top * scale * value, divisor)
    == Ratio(so_far, divisor).plus(Ratio(top, bottom).times(ratio.of(value)))

  ratio.product_of_quotients(top, bottom, value, 1)
  ratio.equal_by_crossing(top * value, bottom, top * scale * value, divisor)
  ratio.tops_add(so_far, top * scale * value, divisor)
}

// If a / b is c / d, a level is on the same side of both.
proof fn signs_agree(level: Int, a: Int, b: Int, c: Int, d: Int) {
  require b > 0, d > 0, a * d == c * b
  claim (level * b - a).sign() == (level * d - c).sign()
}
