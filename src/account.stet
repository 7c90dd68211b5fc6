// What became of a source's flow, or of the charges, over a span of periods.

import ./combination { Combination }
import ./fraction { Fraction }

// The maps are in the order declared, and leave out those who have none of it.
pub data Account {
  // What each store held at the span's start.
  opening: Map<Text, Fraction>,
  // What the source supplied, or what was charged.
  added: Fraction,
  delivered: Map<Text, Fraction>,
  lost: Map<Text, Fraction>,
  // What each store held at the span's end.
  closing: Map<Text, Fraction>,
}

// Given what each name has, returns who has how much of each origin. The origins are the `count`
// that begin at `first`.
pub fn by_origin(
  names: [Text],
  values: [Combination],
  first: Size,
  count: Size,
) -> List<Map<Text, Fraction>> {
  require values.size == names.size

  var amounts = List.filled(count, Map<Text, Fraction>())
  for at, name in names {
    for (origin, amount) in values[at].parts() { amounts[origin - first][name] = amount }
  }

  amounts
}
