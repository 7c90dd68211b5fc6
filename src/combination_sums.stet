// Arithmetic on combinations that are in terms of origins.

part of combination

// Whether every origin that it mentions is in `low..high`.
pub spec fn Combination.is_within(self, low: Int, high: Int) -> Bool {
  every origin: Int { @weight(:origin(origin)) == 0 or low <= origin < high }
}

// An amount of one origin.
pub fn Combination.single(origin: Int, amount: Fraction) -> Combination {
  claim every other: Int {
    result.part(other) == if other == origin { amount.value() } else { ratio.of(0) }
  }

  claim result.is_within(origin, origin + 1)

  var weights = Map<Term, Integer>()
  if not amount.is_zero() { weights[:origin(origin)] = amount.numerator }
  Combination { weights: Frozen.of(weights), divisor: amount.denominator }
}

pub fn Combination.total(values: [Combination]) -> Combination {
  claim every origin: Int {
    result.part(origin) == ratio.sum(values, value => value.part(origin))
  }

  one = Integer.from_int(1)
  parts = values.map(value => (one, value))
  sum = weighted_sum(parts, one)
  prove every origin: Int {
    sum.part(origin) == ratio.sum(values, value => value.part(origin))
  } by {
    prove every value in values { ratio.of(1).times(value.part(origin)) == value.part(origin) } by {
      ratio.identities(value.part(origin))
    }

    weighted_as_sum(parts, 1, origin, values, value => value.part(origin))
  }

  sum
}

pub fn Combination.scaled(self, factor: Fraction) -> Combination {
  claim every origin: Int { result.part(origin) == factor.value().times(@part(origin)) }
  claim every origin: Int {
    @weight(:origin(origin)) != 0 or result.weight(:origin(origin)) == 0
  }

  weighted_sum([(factor.numerator, self)], factor.denominator)
}

// Replaces each of the first origins with its item of `values`, and leaves the others.
pub fn Combination.expanded(self, values: [Combination]) -> Combination {
  claim result.is_expansion_of(self, values)

  origins = @origins()
  parts = origins.map(((origin, weight)) => (weight, replacement(origin, values)))
  sum = weighted_sum(parts, @divisor)
  prove every origin: Int { sum.part(origin) == @expanded_part(values, origin) } by {
    sum_expands(self, values, origins, parts, origin)
  }

  sum
}

fn replacement(origin: Int, values: [Combination]) -> Combination {
  claim every other: Int { result.part(other) == replaced_part(origin, values, other) }

  values.get(origin) else Combination.single(origin, Fraction.from_int(1))
}

// Adds up each value times its weight, and divides that by the divisor.
fn weighted_sum(parts: [(Integer, Combination)], divisor: Integer) -> Combination {
  require divisor.sign() > 0
  claim every origin: Int {
    result.part(origin) == weighted_part(parts, divisor.value(), origin)
  }

  var common = Integer.from_int(1)
  for (_, value) in parts { common = whole.lcm(common, value.divisor) }

  var weights = Map<Term, Integer>()
  spec bottom = divisor.value() * common.value()
  for at, (weight, value) in parts {
    invariant every origin: Int {
      Ratio(weight_in(weights, :origin(origin)), bottom)
        == weighted_part(parts[..at], divisor.value(), origin)
    }

    scale = whole.divide_exactly(common, value.divisor)
    spec before = weights
    add_multiple(edit weights, value, weight.mul(scale))
    prove every origin: Int {
      Ratio(weight_in(weights, :origin(origin)), bottom)
        == weighted_part(parts[..at + 1], divisor.value(), origin)
    } by {
      multiple_adds(
        weight_in(before, :origin(origin)),
        weight.value(),
        divisor.value(),
        value.weight(:origin(origin)),
        value.divisor.value(),
        scale.value(),
        common.value(),
      )
    }
  }

  spec added = weights
  sum = reduced(weights, divisor.mul(common))
  prove every origin: Int {
    sum.part(origin) == weighted_part(parts, divisor.value(), origin)
  } by {
    spec term = Term.origin(origin)
    ratio.equal_by_crossing(sum.weight(term), sum.divisor.value(), weight_in(added, term), bottom)
  }

  sum
}

// How much it has of each origin that it mentions, in ascending order.
pub fn Combination.parts(self) -> List<(Int, Fraction)> {
  claim every item in result { item.1.value() == @part(item.0) and item.1.value().top != 0 }
  claim every origin: Int {
    @part(origin).top == 0 or any item in result { item.0 == origin }
  }

  claim every i in 0..result.size {
    every j in 0..i { result[j].0 < result[i].0 }
  }

  origins = @origins()
  amounts = Fraction.all_over(origins.map(((_, weight)) => weight), @divisor)
  List.filled_by(origins.size, at => (origins[at].0, amounts[at]))
}

// Roughly how many bits it takes to write, which is a guide to what arithmetic on it will cost.
pub fn Combination.bulk(self) -> F64 {
  var bits = F64(@divisor.magnitude.bit_length())
  for _, weight in @weights.value { bits += F64(weight.magnitude.bit_length()) }

  bits
}

pub fn total_bulk(values: [Combination]) -> F64 { values.sum(value => value.bulk()) }
