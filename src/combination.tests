// With so few terms and such small numbers, terms often repeat and cancel.
type Index = Int where 0 <= it <= 2
type Top = Int where -6 <= it <= 6
type Bottom = Int where 1 <= it <= 12
data Part { is_node: Bool, index: Index, top: Top, bottom: Bottom }

fn parts_of(parts: [Part]) -> List<(Term, Fraction)> {
  parts.map(part => {
    term: Term = if part.is_node { :node(part.index) } else { :origin(part.index) }
    (term, Fraction(part.top, part.bottom))
  })
}

test "a coefficient is the sum of its term's parts" (parts: List<Part>, index: Index) {
  var sum = Fraction.zero()
  for (term, coefficient) in parts_of(parts) {
    if term == :origin(index) { sum.increase(coefficient) }
  }

  found = Combination.of(parts_of(parts))
  weight = found.weights.get(Term.origin(index)) else Integer.from_int(0)
  expect Fraction.from_big(weight, found.divisor) == sum
}

test "substituting is multiplying out" (outer: List<Part>, first: List<Part>, second: List<Part>) {
  inner = [parts_of(first), parts_of(second)]
  var expanded = List<(Term, Fraction)>()
  for (term, coefficient) in parts_of(outer) {
    if term is :node(node) and node < 2 {
      for (replacement, share) in inner[node] {
        expanded.push((replacement, share.mul(coefficient)))
      }
    } else {
      expanded.push((term, coefficient))
    }
  }

  values: List<Combination?> = [Combination.of(inner[0]), Combination.of(inner[1]), none]
  expect Combination.of(parts_of(outer)).substitute(values) == Combination.of(expanded)
}

test "x = x/2 + a/8 + 3b/8 gives x = a/4 + 3b/4" {
  mixed = Combination.of([
    (:node(0), Fraction(1, 2)),
    (:origin(0), Fraction(1, 8)),
    (:origin(1), Fraction(3, 8)),
  ])

  expect mixed.solved_for(0)
    == Combination.of([(:origin(1), Fraction(3, 4)), (:origin(0), Fraction(1, 4))])
  expect mixed.solved_for(1) == mixed
}

test "x = x has no single solution" {
  expect Combination.of([(:node(0), Fraction.from_int(1))]).solved_for(0) is none
}

fn of_origins(tops: [Int], bottom: Int) -> Combination {
  Combination.total(
    List.filled_by(tops.size, origin => Combination.single(origin, Fraction(tops[origin], bottom)))
  )
}

test "combinations are added and scaled origin by origin" {
  sum = Combination.total([of_origins([1, 1, 3], 2), of_origins([1, -3], 6)])
  expect "{sum.parts()}" == "[(0, 2/3), (2, 1.5)]"
  expect sum.scaled(Fraction(-6, 5)) == of_origins([-4, 0, -9], 5)
  expect sum.scaled(Fraction.zero()) == Combination.total([])
}

test "expanding replaces the first origins once, and leaves the rest" {
  swapped = [of_origins([0, 1], 1), of_origins([1, 0, 2], 3)]
  expect of_origins([1, 3, 5], 7).expanded(swapped) == of_origins([1, 1, 7], 7)
}
