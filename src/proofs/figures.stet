// Why rounding an account's figures, as one list, rounds the account.

part of account

spec fn Account.get(self, slot: Slot) -> Fraction? {
  match slot {
    :delivered(name) => @delivered.get(name)
    :lost(name) => @lost.get(name)
    :closing(name) => @closing.get(name)
    :opening(name) => @opening.get(name)
    :added => @added
  }
}

spec fn Account.amount(self, slot: Slot) -> Ratio {
  if @get(slot) is some(found) { found.value() } else { ratio.of(0) }
}

spec fn Account.is_unchanged_at(self, slot: Slot) -> Bool {
  slot is :closing(store) | :opening(store) and @is_unchanged(store)
}

// The slots that it has a figure for, in the order of `figures`.
spec fn Account.slots(self) -> [Slot] {
  @delivered.keys().map(name => Slot.delivered(name))
    + @lost.keys().map(name => Slot.lost(name))
    + @closing.keys().map(name => Slot.closing(name))
    + @opening.keys().map(name => Slot.opening(name))
    + [Slot.added]
}

// Whether the list has each of its figures once, and lets all but unchanged stock move.
spec fn Account.has_figures(self, figures: [Figure]) -> Bool {
  figures.size == @slots().size
    and figures.all_distinct(figure => figure.slot)
    and (every at, figure in figures {
      figure.slot == @slots()[at]
        and identical(@get(figure.slot), some(figure.amount))
        and (figure.turn == :unchanged_stock) == @is_unchanged_at(figure.slot)
    })
    and (every slot: Slot {
      @get(slot) is none or any figure in figures { figure.slot == slot }
    })
}

// Whether it has these figures and no others, and leaves out the names that have nothing.
spec fn Account.is_made_of(self, figures: [Figure]) -> Bool {
  (every figure in figures { @amount(figure.slot) == figure.amount.value() }) and every slot: Slot {
    if @amount(slot).top == 0 {
      slot == :added or @get(slot) is none
    } else {
      any figure in figures { figure.slot == slot }
    }
  }
}

// What a slot's figure counts for when the row is made to add up.
spec fn Account.counted(self, slot: Slot, step: Fraction) -> Ratio {
  amount = @get(slot) else return ratio.of(0)
  if @is_unchanged_at(slot) { rounding.nearest(amount, step) } else { amount.value() }
}

proof fn unchanged_counts_alike(row: Account, store: Text, step: Fraction) {
  // A proof's text has no limit, but a Slot's does. A name that's in the row is known to fit.
  require step.numerator.value() > 0, row.opening.has(store) or row.closing.has(store)
  claim if row.is_unchanged(store) {
    row.counted(:opening(store), step) == row.counted(:closing(store), step)
  }

  // An edited Account may list a zero at one end, and leave the store out at the other.
  if row.opening.get(store) is some(first) { rounding.zero_is_nearest(first, step) }
  if row.closing.get(store) is some(last) {
    rounding.zero_is_nearest(last, step)
    if row.opening.get(store) is some(first) { rounding.nearest_is_by_value(first, last, step) }
  }
}

proof fn steps_match(figures: [Figure], amounts: [Fraction], is_incoming: Bool, step: Fraction) {
  require figures.size == amounts.size
  require every at, figure in figures {
    identical(figure.amount, amounts[at]) and figure.slot.is_incoming() == is_incoming
  }

  spec steps = amounts.sum(amount => nearest_steps(amount, step))
  claim rounding.excess_steps(figures, step) == if is_incoming { -steps } else { steps }

  if not figures.is_empty() {
    steps_match(figures[..figures.size - 1], amounts[..amounts.size - 1], is_incoming, step)
  }
}

proof fn steps_add_up(row: Account, figures: [Figure], step: Fraction) {
  require row.has_figures(figures)
  claim (rounding.excess_steps(figures, step) == 0) == row.nearest_add_up(step)

  spec went = row.delivered.values() + row.lost.values() + row.closing.values()
  spec came = row.opening.values() + [row.added]
  steps_match(figures[..went.size], went, false, step)
  steps_match(figures[went.size..], came, true, step)
  prove identical(figures, figures[..went.size] + figures[went.size..])
}

proof fn figures_are_rounded(
  exact: Account,
  before: [Figure],
  after: [Figure],
  found: Account,
  step: Fraction,
) {
  require step.numerator.value() > 0, exact.has_figures(before), after.size == before.size
  require every at, figure in after {
    figure.is_rounding_of(before[at], step, rounding.excess_steps(before, step) == 0)
  }

  require found.is_made_of(after)
  claim found.is_rounding_of(exact, step)
  claim every store: Text {
    if exact.is_unchanged(store) { found.is_unchanged(store) }
  }

  spec is_plain = exact.nearest_add_up(step)
  steps_add_up(exact, before, step)
  prove every slot: Slot { found.rounds_at(slot, exact, step, is_plain) }
  prove found.rounds_at(:added, exact, step, is_plain)
  prove every name: Text {
    found.rounds_at(:delivered(name), exact, step, is_plain)
      and found.rounds_at(:lost(name), exact, step, is_plain)
      and found.rounds_at(:closing(name), exact, step, is_plain)
      and found.rounds_at(:opening(name), exact, step, is_plain)
  }

  prove every store: Text {
    if exact.is_unchanged(store) { found.is_unchanged(store) }
  } by {
    if exact.opening.has(store) or exact.closing.has(store) {
      unchanged_counts_alike(exact, store, step)
    }
  }
}

spec fn Account.rounds_at(
  self,
  slot: Slot,
  exact: Account,
  step: Fraction,
  is_plain: Bool,
) -> Bool {
  amount = exact.get(slot) else return @get(slot) is none
  rounds(@amount(slot), amount, step, is_plain or exact.is_unchanged_at(slot))
    and (slot == :added or @get(slot) is none or @amount(slot).top != 0)
}

// The totals of the two sides of the row, if each slot had this amount.
spec fn Account.came(self, amount: fn(Slot) -> Ratio) -> Ratio {
  ratio.sum(@opening.keys(), name => amount(:opening(name))).plus(amount(:added))
}

spec fn Account.went(self, amount: fn(Slot) -> Ratio) -> Ratio {
  ratio
    .sum(@delivered.keys(), name => amount(:delivered(name)))
    .plus(ratio.sum(@lost.keys(), name => amount(:lost(name))))
    .plus(ratio.sum(@closing.keys(), name => amount(:closing(name))))
}

proof fn slots_add_up(row: Account, amount: fn(Slot) -> Ratio) {
  claim (ratio.sum(row.slots(), slot => slot.signed(amount(slot))) == ratio.of(0))
    == (row.came(amount) == row.went(amount))

  spec delivered = row.delivered.keys().map(name => Slot.delivered(name))
  spec lost = row.lost.keys().map(name => Slot.lost(name))
  spec closing = row.closing.keys().map(name => Slot.closing(name))
  spec opening = row.opening.keys().map(name => Slot.opening(name))
  ratio.sums_match(delivered, amount, row.delivered.keys(), name => amount(:delivered(name)))
  ratio.sums_match(lost, amount, row.lost.keys(), name => amount(:lost(name)))
  ratio.sums_match(closing, amount, row.closing.keys(), name => amount(:closing(name)))
  ratio.sums_match(opening, amount, row.opening.keys(), name => amount(:opening(name)))
  ratio.sums_join(delivered, lost, amount)

  // With the closing stock, that's all that went.
  ratio.sums_join(delivered + lost, closing, amount)
  sides_cancel(row.slots(), delivered + lost + closing, opening + [Slot.added], amount)
}

proof fn sides_cancel(all: [Slot], went: [Slot], came: [Slot], amount: fn(Slot) -> Ratio) {
  require all == went + came
  require every slot in went { not slot.is_incoming() }
  require every slot in came { slot.is_incoming() }
  claim (ratio.sum(all, slot => slot.signed(amount(slot))) == ratio.of(0))
    == (ratio.sum(came, amount) == ratio.sum(went, amount))

  ratio.sums_join(went, came, slot => slot.signed(amount(slot)))
  ratio.sums_agree(went, amount, slot => slot.signed(amount(slot)))
  ratio.sum_scales(came, amount, ratio.of(-1), slot => slot.signed(amount(slot)))
  ratio.difference_undoes(ratio.sum(went, amount), ratio.sum(came, amount))
}

// A row that has no name that the exact one lacks can be added up over the exact one's slots.
proof fn sides_are_totals(row: Account, exact: Account) {
  require every name, _ in row.delivered { exact.delivered.has(name) }
  require every name, _ in row.lost { exact.lost.has(name) }
  require every name, _ in row.closing { exact.closing.has(name) }
  require every name, _ in row.opening { exact.opening.has(name) }
  claim row.adds_up()
    == (exact.came(slot => row.amount(slot)) == exact.went(slot => row.amount(slot)))

  column_adds_up(row.delivered, exact.delivered.keys(), name => row.amount(:delivered(name)))
  column_adds_up(row.lost, exact.lost.keys(), name => row.amount(:lost(name)))
  column_adds_up(row.closing, exact.closing.keys(), name => row.amount(:closing(name)))
  column_adds_up(row.opening, exact.opening.keys(), name => row.amount(:opening(name)))
}

proof fn column_adds_up(amounts: Map<Text, Fraction>, names: [Text], amount: fn(Text) -> Ratio) {
  require ratio.are_distinct(names), every name, _ in amounts { names.has(name) }
  require every name in names { amount(name) == amount_in(amounts, name) }
  claim ratio.sum(names, amount) == total(amounts)

  values_add_up(amounts, names)
  ratio.sums_agree(names, amount, name => amount_in(amounts, name))
}

proof fn column_shifts(
  stock: Map<Text, Fraction>,
  names: [Text],
  counted: fn(Text) -> Ratio,
  shift: fn(Text) -> Ratio,
) {
  require ratio.are_distinct(names), every name, _ in stock { names.has(name) }
  require every name in names {
    shift(name) == counted(name).minus(amount_in(stock, name))
      and (stock.has(name) or counted(name).top == 0)
  }

  claim ratio.sum(stock.keys(), counted) == ratio.sum(names, shift).plus(total(stock))

  values_add_up(stock, names)
  ratio.sum_skips_zeros(stock.keys(), names, counted)
  prove every name in names { counted(name) == shift(name).plus(amount_in(stock, name)) } by {
    ratio.difference_undoes(counted(name), amount_in(stock, name))
  }

  ratio.sums_add(names, shift, name => amount_in(stock, name), counted)
}

spec fn Account.shift(self, slot: Slot, step: Fraction) -> Ratio {
  @counted(slot, step).minus(@amount(slot))
}

// Counting unchanged stock as rounded shifts both sides of the row by the same amount.
proof fn counted_adds_up(row: Account, step: Fraction) {
  require step.numerator.value() > 0, row.adds_up()
  claim row.came(slot => row.counted(slot, step)) == row.went(slot => row.counted(slot, step))

  spec stores = ratio.union(row.opening.keys(), row.closing.keys())
  prove every store in stores {
    row.shift(:closing(store), step) == row.shift(:opening(store), step)
  } by {
    unchanged_counts_alike(row, store, step)
    ratio.negation_cancels(amount_in(row.opening, store))
    ratio.negation_cancels(amount_in(row.closing, store))
  }

  column_adds_up(row.delivered, row.delivered.keys(), name => row.counted(:delivered(name), step))
  column_adds_up(row.lost, row.lost.keys(), name => row.counted(:lost(name), step))
  column_shifts(
    row.closing,
    stores,
    name => row.counted(:closing(name), step),
    name => row.shift(:opening(name), step),
  )
  column_shifts(
    row.opening,
    stores,
    name => row.counted(:opening(name), step),
    name => row.shift(:opening(name), step),
  )

  spec moved = ratio.sum(stores, name => row.shift(:opening(name), step))
  ratio.plus_regroups(moved, total(row.opening), row.added.value())
  ratio.plus_regroups(total(row.delivered).plus(total(row.lost)), total(row.closing), moved)
  ratio.commutes(moved, total(row.closing))
  ratio.commutes(moved, total(row.opening).plus(row.added.value()))
}

proof fn figures_add_up(
  exact: Account,
  before: [Figure],
  after: [Figure],
  found: Account,
  step: Fraction,
) {
  require step.numerator.value() > 0, exact.has_figures(before), after.size == before.size
  require every at, figure in after { figure.slot == before[at].slot }
  require found.is_made_of(after), found.is_rounding_of(exact, step)
  claim if exact.adds_up() {
    ratio.sum(before, figure => figure.slot.signed(figure.counted(step))) == ratio.of(0)
  }

  claim found.adds_up()
    == (ratio.sum(after, figure => figure.slot.signed(figure.amount.value())) == ratio.of(0))

  if exact.adds_up() { counted_adds_up(exact, step) }
  slots_add_up(exact, slot => exact.counted(slot, step))
  ratio.sums_match(
    before,
    figure => figure.slot.signed(figure.counted(step)),
    exact.slots(),
    slot => slot.signed(exact.counted(slot, step)),
  )

  sides_are_totals(found, exact)
  slots_add_up(exact, slot => found.amount(slot))
  ratio.sums_match(
    after,
    figure => figure.slot.signed(figure.amount.value()),
    exact.slots(),
    slot => slot.signed(found.amount(slot)),
  )
}
