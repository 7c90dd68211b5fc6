// What a Combination comes to, when its first origins stand for amounts that are held.

part of combination

// `part`, for a proof's numbers, which have no limit.
pub spec fn Combination.any_part(self, origin: Int) -> Ratio {
  if Int.min_value() <= origin <= Int.max_value() { @part(origin) } else { ratio.of(0) }
}

// The sum of each amount times its origin's part.
pub spec fn Combination.drawn(self, held: [Ratio]) -> Ratio {
  last = held.last() else return ratio.of(0)
  @drawn(held[..held.size - 1]).plus(@any_part(held.size - 1).times(last))
}

// How much it has of a later origin, if `held` is how much of that each of the first ones has.
pub spec fn Combination.worth(self, held: [Ratio], origin: Int) -> Ratio {
  @drawn(held).plus(@any_part(origin))
}

pub spec fn worths(values: [Combination], held: [Ratio], origin: Int) -> [Ratio] {
  opaque

  claim result.size == values.size
  claim every at, value in values { result[at] == value.worth(held, origin) }

  values.map(value => value.worth(held, origin))
}

pub spec fn parts_in(values: [Combination], origin: Int) -> [Ratio] {
  opaque

  claim result.size == values.size
    and every at, value in values { result[at] == value.any_part(origin) }

  values.map(value => value.any_part(origin))
}

pub spec fn Combination.is_expansion_of(
  self,
  original: Combination,
  values: [Combination],
) -> Bool {
  every origin: Int { @part(origin) == original.expanded_part(values, origin) }
}

spec fn Combination.expanded_part(self, values: [Combination], origin: Int) -> Ratio {
  drawn = @drawn(parts_in(values, origin))
  if 0 <= origin < values.size { drawn } else { drawn.plus(@part(origin)) }
}

spec fn replaced_part(origin: Int, values: [Combination], other: Int) -> Ratio {
  if values.get(origin) is some(value) {
    value.any_part(other)
  } else {
    ratio.of(Int(origin == other))
  }
}

spec fn weighted_part(parts: [(Integer, Combination)], divisor: Int, origin: Int) -> Ratio {
  require divisor > 0

  last = parts.last() else return ratio.of(0)
  weighted_part(parts[..parts.size - 1], divisor, origin)
    .plus(Ratio(last.0.value(), divisor).times(last.1.any_part(origin)))
}

proof fn multiple_adds(
  so_far: Int,
  weight: Int,
  divisor: Int,
  top: Int,
  bottom: Int,
  scale: Int,
  common: Int,
) {
  require divisor > 0, bottom > 0, common > 0, scale * bottom == common
  claim Ratio(so_far + weight * scale * top, divisor * common)
    == Ratio(so_far, divisor * common).plus(Ratio(weight, divisor).times(Ratio(top, bottom)))

  ratio.product_of_quotients(weight, divisor, top, bottom)
  ratio.equal_by_crossing(weight * top, divisor * bottom, weight * scale * top, divisor * common)
  ratio.tops_add(so_far, weight * scale * top, divisor * common)
}

spec fn are_ascending(origins: [(Int, Integer)]) -> Bool {
  every i in 0..origins.size {
    every j in 0..i { origins[j].0 < origins[i].0 }
  }
}

// Whether the list has each origin that the value mentions, once.
spec fn are_origins_of(origins: [(Int, Integer)], value: Combination) -> Bool {
  are_ascending(origins) and every origin: Int {
    value.weight(:origin(origin)) == 0 or any item in origins { item.0 == origin }
  }
}

spec fn picked(origins: [(Int, Integer)], origin: Int, amount: Ratio) -> Ratio {
  ratio.sum(origins, item => if item.0 == origin { amount } else { ratio.of(0) })
}

proof fn picked_once(origins: [(Int, Integer)], origin: Int, amount: Ratio) {
  require are_ascending(origins)
  claim picked(origins, origin, amount)
    == if origins.any(item => item.0 == origin) { amount } else { ratio.of(0) }

  if not origins.is_empty() { picked_once(origins[..origins.size - 1], origin, amount) }
}

spec fn Combination.drawn_by(self, origin: Int, held: [Ratio]) -> Ratio {
  if held.get(origin) is some(amount) { @any_part(origin).times(amount) } else { ratio.of(0) }
}

// The origins that it doesn't mention can be left out of what it draws.
proof fn drawn_by_origins(value: Combination, origins: [(Int, Integer)], held: [Ratio]) {
  require are_origins_of(origins, value), held.size <= Size.max_items()
  claim ratio.sum(origins, item => value.drawn_by(item.0, held)) == value.drawn(held)

  if held.last() is some(last) {
    spec at = held.size - 1
    spec amount = value.part(at).times(last)
    spec earlier = held[..at]
    drawn_by_origins(value, origins, earlier)
    picked_once(origins, at, amount)
    ratio.sums_add(
      origins,
      item => value.drawn_by(item.0, earlier),
      item => if item.0 == at { amount } else { ratio.of(0) },
      item => value.drawn_by(item.0, held),
    )
  } else {
    ratio.sign_of_total(origins, item => value.drawn_by(item.0, held))
  }
}

proof fn weighted_as_sum<T: Exact>(
  parts: [(Integer, Combination)],
  divisor: Int,
  origin: Int,
  items: [T],
  term: fn(T) -> Ratio,
) {
  require divisor > 0, parts.size == items.size
  require every at, part in parts {
    term(items[at]) == Ratio(part.0.value(), divisor).times(part.1.any_part(origin))
  }

  claim weighted_part(parts, divisor, origin) == ratio.sum(items, term)

  if not parts.is_empty() {
    weighted_as_sum(parts[..parts.size - 1], divisor, origin, items[..parts.size - 1], term)
  }
}

proof fn sum_expands(
  value: Combination,
  values: [Combination],
  origins: [(Int, Integer)],
  parts: [(Integer, Combination)],
  origin: Int,
) {
  require Int.min_value() <= origin <= Int.max_value(), values.size <= Size.max_items()
  require are_origins_of(origins, value), parts.size == origins.size
  require every at, part in parts {
    Ratio(part.0.value(), value.divisor.value()) == value.any_part(origins[at].0)
      and part.1.any_part(origin) == replaced_part(origins[at].0, values, origin)
  }

  claim weighted_part(parts, value.divisor.value(), origin) == value.expanded_part(values, origin)

  spec held = parts_in(values, origin)
  spec own = if 0 <= origin < values.size { ratio.of(0) } else { value.part(origin) }

  weighted_as_sum(
    parts,
    value.divisor.value(),
    origin,
    origins,
    item => value.any_part(item.0).times(replaced_part(item.0, values, origin)),
  )
  drawn_by_origins(value, origins, held)
  picked_once(origins, origin, own)
  ratio.identities(own)
  ratio.sums_add(
    origins,
    item => value.drawn_by(item.0, held),
    item => if item.0 == origin { own } else { ratio.of(0) },
    item => value.any_part(item.0).times(replaced_part(item.0, values, origin)),
  )
}

proof fn drawn_is_linear(value: Combination, a: [Ratio], b: [Ratio], factor: Ratio, both: [Ratio]) {
  require a.size == both.size, b.size == both.size
  require every at, amount in both { amount == a[at].plus(b[at].times(factor)) }
  claim value.drawn(both) == value.drawn(a).plus(value.drawn(b).times(factor))

  if not both.is_empty() {
    spec at = both.size - 1
    spec part = value.any_part(at)
    drawn_is_linear(value, a[..at], b[..at], factor, both[..at])
    ratio.distributes(part, a[at], b[at].times(factor))
    ratio.times_regroups(part, b[at], factor)
    ratio.distributes(factor, value.drawn(b[..at]), part.times(b[at]))
    ratio.pairs_regroup(
      value.drawn(a[..at]),
      value.drawn(b[..at]).times(factor),
      part.times(a[at]),
      part.times(b[at]).times(factor),
    )
  }
}

pub proof fn draws_nothing(value: Combination, held: [Ratio]) {
  require every at, amount in held { amount.top == 0 or value.any_part(at).top == 0 }
  claim value.drawn(held).top == 0

  if not held.is_empty() { draws_nothing(value, held[..held.size - 1]) }
}

spec fn draws(values: [Combination], held: [Ratio]) -> [Ratio] {
  opaque

  claim result.size == values.size and every at, value in values { result[at] == value.drawn(held) }

  values.map(value => value.drawn(held))
}

proof fn expansion_draws(
  after: Combination,
  original: Combination,
  values: [Combination],
  held: [Ratio],
) {
  require after.is_expansion_of(original, values), held.size <= values.size <= Size.max_items()
  claim after.drawn(held) == original.drawn(draws(values, held))

  if held.last() is some(last) {
    spec at = held.size - 1
    expansion_draws(after, original, values, held[..at])
    drawn_is_linear(
      original,
      draws(values, held[..at]),
      parts_in(values, at),
      last,
      draws(values, held),
    )
  } else {
    draws_nothing(original, draws(values, held))
  }
}

// Expanding a combination is the same as working out what the values are worth first.
pub proof fn expansion_is_worth(
  after: Combination,
  original: Combination,
  values: [Combination],
  held: [Ratio],
  origin: Int,
) {
  require after.is_expansion_of(original, values), values.size <= Size.max_items()
  require held.size == values.size, values.size <= origin <= Int.max_value()
  claim after.worth(held, origin) == original.worth(worths(values, held, origin), origin)

  spec parts = parts_in(values, origin)
  expansion_draws(after, original, values, held)
  drawn_is_linear(original, draws(values, held), parts, ratio.of(1), worths(values, held, origin))
  ratio.identities(original.drawn(parts))
  ratio.plus_regroups(after.drawn(held), original.drawn(parts), original.part(origin))
}

// An expansion mentions only origins that the values do, or that weren't replaced.
pub proof fn expansion_is_within(
  after: Combination,
  original: Combination,
  values: [Combination],
  low: Int,
  high: Int,
) {
  require after.is_expansion_of(original, values), original.is_within(0, high)
  require low <= values.size <= Size.max_items()
  require every value in values { value.is_within(low, high) }
  claim after.is_within(low, high)

  prove every origin: Int { low <= origin < high or after.part(origin).top == 0 } by {
    if not (low <= origin < high) { draws_nothing(original, parts_in(values, origin)) }
  }
}

pub proof fn worth_adds(
  a: Combination,
  b: Combination,
  sum: Combination,
  held: [Ratio],
  origin: Int,
) {
  require every other: Int { sum.part(other) == a.part(other).plus(b.part(other)) }
  require held.size <= Size.max_items(), Int.min_value() <= origin <= Int.max_value()
  claim sum.drawn(held) == a.drawn(held).plus(b.drawn(held))
  claim sum.worth(held, origin) == a.worth(held, origin).plus(b.worth(held, origin))

  if held.last() is some(last) {
    spec at = held.size - 1
    worth_adds(a, b, sum, held[..at], origin)
    ratio.distributes(last, a.part(at), b.part(at))
    ratio.pairs_regroup(
      a.drawn(held[..at]),
      b.drawn(held[..at]),
      a.part(at).times(last),
      b.part(at).times(last),
    )
  }

  ratio.pairs_regroup(a.drawn(held), b.drawn(held), a.part(origin), b.part(origin))
}

pub proof fn worth_scales(
  value: Combination,
  factor: Ratio,
  scaled: Combination,
  held: [Ratio],
  origin: Int,
) {
  require every other: Int { scaled.part(other) == factor.times(value.part(other)) }
  require held.size <= Size.max_items(), Int.min_value() <= origin <= Int.max_value()
  claim scaled.drawn(held) == factor.times(value.drawn(held))
  claim scaled.worth(held, origin) == value.worth(held, origin).times(factor)

  if held.last() is some(last) {
    spec at = held.size - 1
    worth_scales(value, factor, scaled, held[..at], origin)
    ratio.times_regroups(factor, value.part(at), last)
    ratio.distributes(factor, value.drawn(held[..at]), value.part(at).times(last))
  }

  ratio.distributes(factor, value.drawn(held), value.part(origin))
}
