// Rearranging sums.

part of ratio

pub proof fn sums_agree<T: Exact>(items: [T], f: fn(T) -> Ratio, g: fn(T) -> Ratio) {
  require every item in items { f(item) == g(item) }
  claim sum(items, f) == sum(items, g)

  if not items.is_empty() { sums_agree(items[..items.size - 1], f, g) }
}

pub proof fn sums_add<T: Exact>(
  items: [T],
  f: fn(T) -> Ratio,
  g: fn(T) -> Ratio,
  both: fn(T) -> Ratio,
) {
  require every item in items { both(item) == f(item).plus(g(item)) }
  claim sum(items, both) == sum(items, f).plus(sum(items, g))

  if not items.is_empty() {
    spec before = items[..items.size - 1]
    spec last = items[items.size - 1]
    sums_add(before, f, g, both)
    pairs_regroup(sum(before, f), sum(before, g), f(last), g(last))
  }
}

pub proof fn sum_scales<T: Exact>(
  items: [T],
  f: fn(T) -> Ratio,
  factor: Ratio,
  scaled: fn(T) -> Ratio,
) {
  require every item in items { scaled(item) == f(item).times(factor) }
  claim sum(items, scaled) == sum(items, f).times(factor)

  if not items.is_empty() {
    spec before = items[..items.size - 1]
    sum_scales(before, f, factor, scaled)
    distributes(factor, sum(before, f), f(items[items.size - 1]))
  }
}

pub proof fn sign_of_total<T: Exact>(items: [T], f: fn(T) -> Ratio) {
  require every item in items { f(item).top >= 0 }
  claim sum(items, f).top >= 0
  claim (sum(items, f).top == 0) == every item in items { f(item).top == 0 }

  if not items.is_empty() { sign_of_total(items[..items.size - 1], f) }
}

pub proof fn sum_of_one<T: Exact>(items: [T], f: fn(T) -> Ratio, at: Int) {
  require 0 <= at < items.size, every other, item in items { other == at or f(item).top == 0 }
  claim sum(items, f) == f(items[at])

  spec before = items[..items.size - 1]
  if at < before.size { sum_of_one(before, f, at) }
}

// The sum of the items that are filed under a name.
pub spec fn subtotal<T: Exact>(
  items: [T],
  name_of: fn(T) -> Text,
  term: fn(T) -> Ratio,
  name: Text,
) -> Ratio {
  sum(items, item => if name_of(item) == name { term(item) } else { of(0) })
}

pub spec fn are_distinct(names: [Text]) -> Bool {
  every i in 0..names.size {
    every j in 0..i { names[i] != names[j] }
  }
}

pub proof fn subtotals_add_up<T: Exact>(
  items: [T],
  name_of: fn(T) -> Text,
  term: fn(T) -> Ratio,
  names: [Text],
  part: fn(Text) -> Ratio,
) {
  require are_distinct(names), every item in items { names.has(name_of(item)) }
  require every name in names { part(name) == subtotal(items, name_of, term, name) }
  decreases items.size
  claim sum(names, part) == sum(items, term)

  if items.is_empty() {
    sign_of_total(names, part)
  } else {
    spec before = items[..items.size - 1]
    spec last = items[items.size - 1]
    subtotals_add_up(before, name_of, term, names, name => subtotal(before, name_of, term, name))
    sums_add(
      names,
      name => subtotal(before, name_of, term, name),
      name => if name_of(last) == name { term(last) } else { of(0) },
      part,
    )
    sum_of_one(
      names,
      name => if name_of(last) == name { term(last) } else { of(0) },
      names.find(name_of(last)) else 0,
    )
  }
}

pub proof fn sums_match<T: Exact, U: Exact>(
  left: [T],
  f: fn(T) -> Ratio,
  right: [U],
  g: fn(U) -> Ratio,
) {
  require left.size == right.size, every at, item in left { f(item) == g(right[at]) }
  claim sum(left, f) == sum(right, g)

  if not left.is_empty() {
    sums_match(left[..left.size - 1], f, right[..right.size - 1], g)
  }
}

// Names whose terms are zero can be left out of a sum.
pub proof fn sum_skips_zeros(few: [Text], all: [Text], f: fn(Text) -> Ratio) {
  require are_distinct(few), are_distinct(all), every name in few { all.has(name) }
  require every name in all { few.has(name) or f(name).top == 0 }
  claim sum(few, f) == sum(all, f)

  prove every name in all { f(name) == subtotal(few, item => item, f, name) } by {
    subtotal_of_distinct(few, f, name)
  }

  subtotals_add_up(few, item => item, f, all, f)
}

proof fn subtotal_of_distinct(names: [Text], f: fn(Text) -> Ratio, name: Text) {
  require are_distinct(names)
  claim subtotal(names, item => item, f, name) == if names.has(name) { f(name) } else { of(0) }

  if not names.is_empty() { subtotal_of_distinct(names[..names.size - 1], f, name) }
}

pub proof fn sums_join<T: Exact>(left: [T], right: [T], f: fn(T) -> Ratio) {
  claim sum(left + right, f) == sum(left, f).plus(sum(right, f))

  if not right.is_empty() {
    spec before = right[..right.size - 1]
    sums_join(left, before, f)
    plus_regroups(sum(left, f), sum(before, f), f(right[right.size - 1]))
  }
}

// The names of either list, once each.
pub spec fn union(left: [Text], right: [Text]) -> [Text] {
  require are_distinct(left)
  decreases right.size
  claim are_distinct(result)
  claim every name: Text { result.has(name) == (left.has(name) or right.has(name)) }

  last = right.last() else return left
  before = union(left, right[..right.size - 1])
  if before.has(last) { before } else { before + [last] }
}
