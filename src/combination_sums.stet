// Arithmetic on combinations that are in terms of origins.

part of combination

// An amount of one origin.
pub fn Combination.single(origin: Int, amount: Fraction) -> Combination {
  var weights = Map<Term, Integer>()
  if not amount.is_zero() { weights[:origin(origin)] = amount.numerator }
  Combination { weights: Frozen.of(weights), divisor: amount.denominator }
}

pub fn Combination.total(values: [Combination]) -> Combination {
  weighted_sum(values.map(value => (Integer.from_int(1), value)), Integer.from_int(1))
}

pub fn Combination.scaled(self, factor: Fraction) -> Combination {
  weighted_sum([(factor.numerator, self)], factor.denominator)
}

// Replaces each of the first origins with its item of `values`, and leaves the others.
pub fn Combination.expanded(self, values: [Combination]) -> Combination {
  parts = @origins().map(((origin, weight)) => {
    (weight, values.get(origin) else Combination.single(origin, Fraction.from_int(1)))
  })

  weighted_sum(parts, @divisor)
}

// Adds up each value times its weight, and divides that by the divisor.
fn weighted_sum(parts: [(Integer, Combination)], divisor: Integer) -> Combination {
  require divisor.sign() > 0

  var common = Integer.from_int(1)
  for (_, value) in parts { common = whole.lcm(common, value.divisor) }

  var weights = Map<Term, Integer>()
  for (weight, value) in parts {
    add_multiple(edit weights, value, weight.mul(whole.divide_exactly(common, value.divisor)))
  }

  reduced(weights, divisor.mul(common))
}

// How much it has of each origin that it mentions, in ascending order.
pub fn Combination.parts(self) -> List<(Int, Fraction)> {
  origins = @origins()
  amounts = Fraction.all_over(origins.map(((_, weight)) => weight), @divisor)
  List.filled_by(origins.size, at => (origins[at].0, amounts[at]))
}
