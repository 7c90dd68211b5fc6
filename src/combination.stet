// Linear combinations, such as "2/5 of what node 3 holds, plus 3/5 of what came from source 0".

part combination_sums, proofs/bounds, proofs/substitution, proofs/weighing, proofs/worth

import big { Integer }
import ./fraction { Fraction }
import ./ratio { Ratio }
import ./whole

// A node's contents are unknown until it's solved. An origin is what they're finally expressed in.
pub type Term = node(Int) | origin(Int)

// Each term's coefficient is its weight over the divisor. Having one divisor means that a step
// takes about one long gcd, where a Fraction for each term would take several per term.
//
// No weight is zero, and no factor is common to the divisor and all the weights, so `==` compares
// values. The weights are shared, since all the nodes on a branch that only splits have the same.
pub type Combination {
  pub readonly weights: Frozen<Map<Term, Integer>>,
  pub readonly divisor: Integer,
}
  claim @divisor.value() > 0
  claim every _, weight in @weights.value { weight.value() != 0 }

// A number for each node, and for one origin. Whole numbers will do, since a solution can be
// scaled up.
pub spec data Valuation { nodes: List<Int>, origin: Int, scale: Int }
  where Int.min_value() <= origin <= Int.max_value()

pub spec fn Valuation.node(self, node: Int) -> Int { @nodes.get(node) else 0 }

pub spec fn Valuation.at(self, term: Term) -> Int {
  match term {
    :node(node) => @node(node)
    :origin(origin) => if origin == @origin { @scale } else { 0 }
  }
}

pub spec fn Combination.weight(self, term: Term) -> Int { weight_in(@weights.value, term) }

pub spec fn Combination.part(self, origin: Int) -> Ratio {
  Ratio(@weight(:origin(origin)), @divisor.value())
}

pub spec fn Combination.mentions(self, node: Int) -> Bool { @weight(:node(node)) != 0 }

pub spec fn Combination.is_solved(self) -> Bool {
  every node: Int { not @mentions(node) }
}

// Whether it takes a positive part of each node that it mentions.
pub spec fn Combination.is_positive(self) -> Bool {
  every node: Int { @weight(:node(node)) >= 0 }
}

// What it comes to, times its divisor.
pub spec fn Combination.weighed(self, x: Valuation) -> Int { weighed(@weights.entry_list(), x) }

// Returns 0 if `node = self` is true of these numbers, 1 if the node is more, and -1 if it's less.
pub spec fn Combination.compared(self, node: Int, x: Valuation) -> Int {
  opaque

  claim -1 <= result <= 1

  (x.node(node) * @divisor.value() - @weighed(x)).sign()
}

pub spec fn total_of(parts: [(Term, Fraction)], x: Valuation) -> Ratio {
  ratio.sum(parts, part => part.1.value().times(ratio.of(x.at(part.0))))
}

// Adds up the parts, which may repeat a term.
pub fn Combination.of(parts: [(Term, Fraction)]) -> Combination {
  claim every x: Valuation {
    Ratio(result.weighed(x), result.divisor.value()) == total_of(parts, x)
  }

  claim every term: Term {
    if has_positive_parts(parts, term) { result.weight(term).sign() == Int(has_part(parts, term)) }
  }

  var divisor = Integer.from_int(1)
  for (_, coefficient) in parts { divisor = whole.lcm(divisor, coefficient.denominator) }

  var weights = Map<Term, Integer>()
  for at, (term, coefficient) in parts {
    invariant every x: Valuation {
      Ratio(weighed(weights.entry_list(), x), divisor.value()) == total_of(parts[..at], x)
    }

    invariant every other: Term {
      if has_positive_parts(parts[..at], other) {
        weight_in(weights, other).sign() == Int(has_part(parts[..at], other))
      }
    }

    scale = whole.divide_exactly(divisor, coefficient.denominator)
    spec before = weights
    add_weight(edit weights, term, coefficient.numerator.mul(scale))
    prove every x: Valuation {
      Ratio(weighed(weights.entry_list(), x), divisor.value()) == total_of(parts[..at + 1], x)
    } by {
      part_adds(
        weighed(before.entry_list(), x),
        coefficient.numerator.value(),
        coefficient.denominator.value(),
        scale.value(),
        divisor.value(),
        x.at(term),
      )
    }
  }

  spec added = weights
  sum = reduced(weights, divisor)
  prove every x: Valuation {
    Ratio(sum.weighed(x), sum.divisor.value()) == total_of(parts, x)
  } by {
    ratio.equal_by_crossing(
      sum.weighed(x),
      sum.divisor.value(),
      weighed(added.entry_list(), x),
      divisor.value(),
    )
  }

  sum
}

pub spec fn has_part(parts: [(Term, Fraction)], term: Term) -> Bool {
  any part in parts { part.0 == term }
}

pub spec fn has_positive_parts(parts: [(Term, Fraction)], term: Term) -> Bool {
  every part in parts {
    if part.0 == term { part.1.value().top > 0 }
  }
}

// The nodes that it mentions.
pub fn Combination.nodes(self) -> List<Int> {
  claim every node: Int { result.has(node) == @mentions(node) }

  @weights.filter_map((term, _) => if term is :node(node) { node } else { none })
}

// The origins that it mentions, in ascending order, with their weights.
pub fn Combination.origins(self) -> List<(Int, Integer)> {
  claim every item in result {
    item.1.value() == @weight(:origin(item.0)) and item.1.value() != 0
  }

  claim every origin: Int {
    if @weight(:origin(origin)) != 0 {
      any item in result { item.0 == origin }
    }
  }

  claim every i in 0..result.size {
    every j in 0..i { result[j].0 < result[i].0 }
  }

  var found = List<(Int, Integer)>()
  for term, weight in @weights.value {
    invariant every item in found {
      item.1.value() == @weight(:origin(item.0))
        and item.1.value() != 0
        and not _rest.has(:origin(item.0))
    }

    invariant every origin: Int {
      if @weight(:origin(origin)) != 0 and not _rest.has(:origin(origin)) {
        any item in found { item.0 == origin }
      }
    }

    invariant every i in 0..found.size {
      every j in 0..i { found[j].0 != found[i].0 }
    }

    if term is :origin(origin) { found.push((origin, weight)) }
  }

  found.sort_by_int(((origin, _)) => origin)
  found
}

// Replaces each node that has a value with that value. `values` has an item for every node.
pub fn Combination.substitute(self, values: [Combination?]) -> Combination {
  proved require every node: Int {
    if @mentions(node) { 0 <= node < values.size }
  }

  claim result.is_substitution(self, values)

  var common = Integer.from_int(1), is_changed = false
  for term, weight in @weights.value {
    invariant common.value() > 0
    invariant is_changed or every node: Int {
      if @mentions(node) and not _rest.has(:node(node)) { values[node] is none }
    }

    value = value_of(term, values) else continue
    if @weights.size == 1 and weight == @divisor {
      proof copying_substitutes(self, values, term, value)
      return value
    }

    // A node that sends all of its flow here has its divisor in its weight. Unless that's canceled
    // first, `common` gets longer with each such node, however short the answer is.
    common = whole.lcm(common, whole.cancel(weight, value.divisor).right)
    is_changed = true
  }

  if not is_changed { return self }

  var weights = Map<Term, Integer>()
  spec entries = @weights.entry_list()
  for at in 0..@weights.size {
    invariant is_expansion(weights, entries[..at], values, common.value())

    term = @weights.key_at(at)
    weight = @weights.value_at(at)
    spec before = weights
    if value_of(term, values) is some(value) {
      scale = whole.divide_exactly(weight.mul(common), value.divisor)
      add_multiple(edit weights, value, scale)
      proof value_expands(before, weights, entries[..at + 1], values, common.value(), scale.value())
    } else {
      add_weight(edit weights, term, weight.mul(common))
      proof term_expands(before, weights, entries[..at + 1], values, common.value())
    }
  }

  spec expanded = weights
  substituted = reduced(weights, @divisor.mul(common))
  proof expanding_substitutes(self, values, expanded, common.value(), substituted)
  substituted
}

// What `substitute` promises of its result, which is self.
pub spec fn Combination.is_substitution(
  self,
  original: Combination,
  values: [Combination?],
) -> Bool {
  // Where the values are true, nothing has changed.
  (every x: Valuation {
    if original.has_values_within(values, x, 0) {
      every node: Int { @compared(node, x) == original.compared(node, x) }
    }
  })
    // Replacing nodes with what's no greater doesn't make it greater.
    and (every x: Valuation {
      if original.is_positive() and original.has_values_within(values, x, 1) {
        every node: Int { @compared(node, x) >= original.compared(node, x) }
      }
    })
    and (if original.is_positive() and are_positive(values) { @is_positive() })
    and every node: Int {
      if @mentions(node) { original.leads_to(node, values) }
    }
}

// Whether each node that it mentions equals its value, or may also exceed it if `limit` is 1.
pub spec fn Combination.has_values_within(
  self,
  values: [Combination?],
  x: Valuation,
  limit: Int,
) -> Bool {
  every node, found in values {
    if @mentions(node) and found is some(value) { 0 <= value.compared(node, x) <= limit }
  }
}

pub spec fn are_positive(values: [Combination?]) -> Bool {
  every found in values {
    if found is some(value) { value.is_positive() }
  }
}

pub spec fn Combination.leads_to(self, node: Int, values: [Combination?]) -> Bool {
  (@mentions(node) and values.get(node) is some(none)) or any other, found in values {
    @mentions(other) and found is some(value) and value.mentions(node)
  }
}

// Rearranges `node = self` so that the node is only on the left. Returns none if its coefficient is
// 1 or more, which describes a node that takes in nothing but its own output.
pub fn Combination.solved_for(self, node: Int) -> Combination? {
  claim (result is not none) == (@weight(:node(node)) < @divisor.value())
  claim if result is some(solved) {
    every x: Valuation { solved.compared(node, x) == @compared(node, x) }
  }

  claim if result is some(solved) {
    every other: Int {
      solved.weight(:node(other)).sign()
        == if other == node { 0 } else { @weight(:node(other)).sign() }
    }
  }

  own = @weights.get(Term.node(node)) else return self
  divisor = @divisor.sub(own)
  if divisor.sign() <= 0 { return none }
  var weights = copy @weights.value
  _ = weights.swap_remove(Term.node(node))
  spec others = weights
  solved = reduced(weights, divisor)
  prove every x: Valuation { solved.compared(node, x) == @compared(node, x) } by {
    prove weighed(others.entry_list(), x) == @weighed(x) - own.value() * x.node(node)
    signs_agree(
      x.node(node),
      solved.weighed(x),
      solved.divisor.value(),
      weighed(others.entry_list(), x),
      divisor.value(),
    )
    prove x.node(node) * divisor.value() - weighed(others.entry_list(), x)
      == x.node(node) * @divisor.value() - @weighed(x)
    unfold solved.compared(node, x)
    unfold @compared(node, x)
  }

  solved
}

fn value_of(term: Term, values: [Combination?]) -> read Combination? {
  proved require if term is :node(node) { 0 <= node < values.size }
  claim identical(result, value_in(values, term))

  :node(node) = term else return none
  try values[node]
}

fn add_weight(edit weights: Map<Term, Integer>, term: Term, take weight: Integer) {
  claim every x: Valuation {
    weighed(weights.entry_list(), x)
      == weighed((old weights).entry_list(), x) + (old weight).value() * x.at(term)
  }

  claim every other: Term {
    weight_in(weights, other)
      == weight_in(old weights, other) + if other == term { (old weight).value() } else { 0 }
  }

  if edit weights.get(term) is some(sum) { sum = sum.add(weight) } else { weights[term] = weight }
}

fn add_multiple(edit weights: Map<Term, Integer>, value: Combination, scale: Integer) {
  claim has_added(weights, old weights, value, scale.value())

  spec entries = value.weights.entry_list()
  for at in 0..value.weights.size {
    invariant every x: Valuation {
      weighed(weights.entry_list(), x)
        == weighed((old weights).entry_list(), x) + scale.value() * weighed(entries[..at], x)
    }

    invariant every term: Term {
      weight_in(weights, term)
        == weight_in(old weights, term)
          + if entries[..at].any(entry => entry.key == term) {
            scale.value() * value.weight(term)
          } else {
            0
          }
    }

    add_weight(edit weights, value.weights.key_at(at), value.weights.value_at(at).mul(scale))
  }
}

fn reduced(take weights: Map<Term, Integer>, divisor: Integer) -> Combination {
  require divisor.sign() > 0
  claim every x: Valuation {
    result.weighed(x) * divisor.value()
      == weighed((old weights).entry_list(), x) * result.divisor.value()
  }

  claim every term: Term {
    result.weight(term).sign() == weight_in(old weights, term).sign()
  }

  claim every term: Term {
    result.weight(term) * divisor.value() == weight_in(old weights, term) * result.divisor.value()
  }

  weights.retain((_, weight) => not weight.is_zero())
  prove every x: Valuation {
    weighed(weights.entry_list(), x) == weighed((old weights).entry_list(), x)
  }

  prove every term: Term { weight_in(weights, term) == weight_in(old weights, term) }
  var factor = whole.gcd(divisor, mingled(weights))
  for _, weight in weights {
    factor = whole.gcd(factor, weight)
    if factor.to_int() == 1 { return Combination { weights: Frozen.of(weights), divisor } }
  }

  rest = whole.divide_exactly(divisor, factor)
  divide_weights(edit weights, factor)
  Combination { weights: Frozen.of(weights), divisor: rest }
}

// A number that has every factor that's common to the weights, and seldom many more. One long gcd
// with it does nearly all the work, where each weight in turn might remove only a small factor.
// Their plain sum wouldn't do, since a blend's weights add up to its divisor.
fn mingled(weights: Map<Term, Integer>) -> Integer {
  var sum = Integer.from_int(0)
  for at in 0..weights.size { sum = sum.add(weights.value_at(at).mul_int(at + 1)) }

  sum
}

fn divide_weights(edit weights: Map<Term, Integer>, factor: Integer) {
  claim every x: Valuation {
    weighed(weights.entry_list(), x) * factor.value() == weighed((old weights).entry_list(), x)
  } by {
    weighed_scales(weights.entry_list(), (old weights).entry_list(), factor.value(), x)
  }

  claim every term: Term {
    weight_in(weights, term) * factor.value() == weight_in(old weights, term)
  }

  claim every term: Term { weights.has(term) == (old weights).has(term) }

  for at in 0..weights.size {
    invariant weights.size == (old weights).size
    invariant every other, entry in weights.entry_list() {
      before = (old weights).entry_list()[other]
      entry.key == before.key
        and entry.value.value() * (if other < at { factor.value() } else { 1 })
          == before.value.value()
    }

    edit weight = weights.value_at(at)
    weight = whole.divide_exactly(weight, factor)
  }
}
