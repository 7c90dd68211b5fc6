// Terms for claims about a Map of who has how much, in which a name that's left out has nothing.

import ./fraction { Fraction }
import ./ratio { Ratio }

pub spec fn amount_in(amounts: Map<Text, Fraction>, name: Text) -> Ratio {
  if amounts.get(name) is some(amount) { amount.value() } else { ratio.of(0) }
}

// Whether the name has what's due to it, and is left out just if that's zero.
pub spec fn has_just(amounts: Map<Text, Fraction>, name: Text, due: Ratio) -> Bool {
  amount_in(amounts, name) == due and amounts.has(name) == (due.top != 0)
}

pub proof fn values_add_up(amounts: Map<Text, Fraction>, names: [Text]) {
  require ratio.are_distinct(names), every name, _ in amounts { names.has(name) }
  claim fraction.total(amounts.values()) == ratio.sum(names, name => amount_in(amounts, name))

  ratio.sum_skips_zeros(amounts.keys(), names, name => amount_in(amounts, name))
  ratio.sums_match(
    amounts.values(),
    amount => amount.value(),
    amounts.keys(),
    name => amount_in(amounts, name),
  )
}
