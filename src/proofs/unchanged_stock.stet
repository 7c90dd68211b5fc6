// Why an account's unchanged stock can be rounded before the rest of it.

part of account

spec fn fixed_amount(
  stock: Map<Text, Fraction>,
  other_end: Map<Text, Fraction>,
  name: Text,
  step: Fraction,
) -> Ratio {
  amount = stock.get(name) else return ratio.of(0)
  is_unchanged = other_end.get(name) is some(other) and other.value() == amount.value()
  if is_unchanged { rounding.nearest(amount, step) } else { amount.value() }
}

// Whether just the stores that are the same at the other end have gone to their nearest multiples.
spec fn is_fixed(
  fixed: Map<Text, Fraction>,
  stock: Map<Text, Fraction>,
  other_end: Map<Text, Fraction>,
  step: Fraction,
) -> Bool {
  fixed.keys() == stock.keys() and every name: Text {
    fixed.has(name) == stock.has(name)
      and amount_in(fixed, name) == fixed_amount(stock, other_end, name, step)
  }
}

proof fn fixing_keeps_steps(
  fixed: Map<Text, Fraction>,
  stock: Map<Text, Fraction>,
  other_end: Map<Text, Fraction>,
  step: Fraction,
) {
  require step.numerator.value() > 0, is_fixed(fixed, stock, other_end, step)
  claim every name, amount in stock {
    fixed.get(name) is some(found) and nearest_steps(found, step) == nearest_steps(amount, step)
  }

  claim steps_in(fixed, step) == steps_in(stock, step)

  prove every name, amount in stock {
    fixed.get(name) is some(found) and nearest_steps(found, step) == nearest_steps(amount, step)
  } by {
    if fixed.get(name) is some(found) {
      rounding.nearest_is_by_value(found, amount, step)
      rounding.multiple_is_nearest(found, nearest_steps(amount, step), step)
    }
  }

  rounding.steps_agree(fixed.values(), stock.values(), step)
}

// Both sides of the row change by the same amount.
proof fn fixing_keeps_sums(exact: Account, fixed: Account, step: Fraction) {
  require step.numerator.value() > 0
  require is_fixed(fixed.opening, exact.opening, exact.closing, step)
  require is_fixed(fixed.closing, exact.closing, exact.opening, step)
  require identical(fixed, Account { ..exact, opening: fixed.opening, closing: fixed.closing })
  claim fixed.nearest_add_up(step) == exact.nearest_add_up(step)
  claim every store: Text {
    if exact.is_unchanged(store) { fixed.is_unchanged(store) }
  }

  claim if exact.adds_up() { fixed.adds_up() }

  fixing_keeps_steps(fixed.opening, exact.opening, exact.closing, step)
  fixing_keeps_steps(fixed.closing, exact.closing, exact.opening, step)
  prove every store: Text {
    shift(fixed.opening, exact.opening, store) == shift(fixed.closing, exact.closing, store)
  } by {
    ratio.negation_cancels(amount_in(exact.opening, store))
    ratio.negation_cancels(amount_in(exact.closing, store))
    if exact.opening.get(store) is some(before) and exact.closing.get(store) is some(after) {
      rounding.nearest_is_by_value(before, after, step)
    }
  }

  spec names = ratio.union(exact.opening.keys(), exact.closing.keys())
  total_shifts(fixed.opening, exact.opening, names)
  total_shifts(fixed.closing, exact.closing, names)
  prove every store: Text {
    if exact.is_unchanged(store) { fixed.is_unchanged(store) }
  } by {
    ratio.difference_undoes(amount_in(fixed.opening, store), amount_in(exact.opening, store))
    ratio.difference_undoes(amount_in(fixed.closing, store), amount_in(exact.closing, store))
  }

  ratio.sums_agree(
    names,
    name => shift(fixed.opening, exact.opening, name),
    name => shift(fixed.closing, exact.closing, name),
  )
  spec moved = ratio.sum(names, name => shift(fixed.opening, exact.opening, name))
  ratio.plus_regroups(moved, total(exact.opening), exact.added.value())
  ratio.plus_regroups(total(exact.delivered).plus(total(exact.lost)), total(exact.closing), moved)
  ratio.commutes(moved, total(exact.closing))
  ratio.commutes(moved, total(exact.opening).plus(exact.added.value()))
}

spec fn shift(fixed: Map<Text, Fraction>, stock: Map<Text, Fraction>, name: Text) -> Ratio {
  amount_in(fixed, name).minus(amount_in(stock, name))
}

proof fn total_shifts(fixed: Map<Text, Fraction>, stock: Map<Text, Fraction>, names: [Text]) {
  require ratio.are_distinct(names),
    fixed.keys() == stock.keys(),
    every name, _ in stock { names.has(name) }
  claim total(fixed) == ratio.sum(names, name => shift(fixed, stock, name)).plus(total(stock))

  values_add_up(fixed, names)
  values_add_up(stock, names)
  prove every name in names {
    amount_in(fixed, name) == shift(fixed, stock, name).plus(amount_in(stock, name))
  } by {
    ratio.difference_undoes(amount_in(fixed, name), amount_in(stock, name))
  }

  ratio.sums_add(
    names,
    name => shift(fixed, stock, name),
    name => amount_in(stock, name),
    name => amount_in(fixed, name),
  )
}

proof fn fixed_stock_is_rounded(
  found: Map<Text, Fraction>,
  fixed: Map<Text, Fraction>,
  stock: Map<Text, Fraction>,
  other_end: Map<Text, Fraction>,
  step: Fraction,
  is_plain: Bool,
) {
  require step.numerator.value() > 0, is_fixed(fixed, stock, other_end, step)
  require round_amounts(found, fixed, step, is_plain)
  claim round_amounts(found, stock, step, is_plain)
  claim every name: Text {
    if amount_in(stock, name) == amount_in(other_end, name) {
      amount_in(found, name) == amount_in(fixed, name)
    }
  }

  fixing_keeps_steps(fixed, stock, other_end, step)
  prove every name, amount in stock {
    rounds(amount_in(found, name), amount, step, is_plain)
      and if amount.value() == amount_in(other_end, name) {
        amount_in(found, name) == amount_in(fixed, name)
      }
  } by {
    rounding.nearest_is_rounded(amount, step)
    rounding.multiple_stays(amount_in(found, name), nearest_steps(amount, step), step.value())
    rounding.multiple_stays(amount_in(found, name), 0, step.value())
  }
}
