// Linear combinations, such as "2/5 of what node 3 holds, plus 3/5 of what came from source 0".

import big { Integer }
import ./fraction { Fraction }
import ./whole

// A node's contents are unknown until it's solved. An origin is what they're finally expressed in.
pub type Term = node(Int) | origin(Int)

// Each term's coefficient is its weight over the divisor. Having one divisor means that a step
// takes about one long gcd, where a Fraction for each term would take several per term.
//
// No weight is zero, and no factor is common to the divisor and all the weights, so `==` compares
// values. The weights are shared, since all the nodes on a branch that only splits have the same.
pub type Combination {
  pub readonly weights: Frozen<Map<Term, Integer>>,
  pub readonly divisor: Integer,
}
  claim @divisor.value() > 0

// Adds up the parts, which may repeat a term.
pub fn Combination.of(parts: [(Term, Fraction)]) -> Combination {
  var divisor = Integer.from_int(1)
  for (_, coefficient) in parts { divisor = whole.lcm(divisor, coefficient.denominator) }

  var weights = Map<Term, Integer>()
  for (term, coefficient) in parts {
    scale = whole.divide_exactly(divisor, coefficient.denominator)
    add_weight(edit weights, term, coefficient.numerator.mul(scale))
  }

  reduced(weights, divisor)
}

pub fn Combination.coefficient(self, term: Term) -> Fraction {
  weight = @weights.get(term) else return Fraction.zero()
  Fraction.from_big(weight, @divisor)
}

// The nodes that it mentions.
pub fn Combination.nodes(self) -> List<Int> {
  @weights.filter_map((term, _) => if term is :node(node) { node } else { none })
}

// The origins that it mentions, in ascending order, with their weights.
pub fn Combination.origins(self) -> List<(Int, Integer)> {
  var found = List<(Int, Integer)>()
  for term, weight in @weights.value {
    if term is :origin(origin) { found.push((origin, weight)) }
  }

  found.sort_by_int(((origin, _)) => origin)
  found
}

// Replaces each node that has a value with that value. `values` has an item for every node.
pub fn Combination.substitute(self, values: [Combination?]) -> Combination {
  var common = Integer.from_int(1), is_changed = false
  for term, weight in @weights.value {
    value = value_of(term, values) else continue
    if @weights.size == 1 and weight == @divisor { return value }
    common = whole.lcm(common, value.divisor)
    is_changed = true
  }

  if not is_changed { return self }

  var weights = Map<Term, Integer>()
  for term, weight in @weights.value {
    if value_of(term, values) is some(value) {
      scale = weight.mul(whole.divide_exactly(common, value.divisor))
      for inner, part in value.weights.value { add_weight(edit weights, inner, part.mul(scale)) }
    } else {
      add_weight(edit weights, term, weight.mul(common))
    }
  }

  reduced(weights, @divisor.mul(common))
}

// Rearranges `node = self` so that the node is only on the left. Returns none if its coefficient is
// 1 or more, which describes a node that takes in nothing but its own output.
pub fn Combination.solved_for(self, node: Int) -> Combination? {
  own = @weights.get(Term.node(node)) else return self
  divisor = @divisor.sub(own)
  if divisor.sign() <= 0 { return none }
  var weights = copy @weights.value
  _ = weights.swap_remove(Term.node(node))
  reduced(weights, divisor)
}

fn value_of(term: Term, values: [Combination?]) -> read Combination? {
  :node(node) = term else return none
  try values[node]
}

fn add_weight(edit weights: Map<Term, Integer>, term: Term, take weight: Integer) {
  if edit weights.get(term) is some(sum) { sum = sum.add(weight) } else { weights[term] = weight }
}

fn reduced(take weights: Map<Term, Integer>, divisor: Integer) -> Combination {
  require divisor.sign() > 0

  weights.retain((_, weight) => not weight.is_zero())
  var factor = divisor
  for _, weight in weights {
    factor = whole.gcd(factor, weight)
    if factor.to_int() == 1 { return Combination { weights: Frozen.of(weights), divisor } }
  }

  for _, edit weight in weights { weight = whole.divide_exactly(weight, factor) }
  Combination { weights: Frozen.of(weights), divisor: whole.divide_exactly(divisor, factor) }
}
