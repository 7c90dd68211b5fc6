// Why an Allocation's maps add up to its total.

part of allocation

spec fn is_before(layout: Layout, name: Text, limit: Int) -> Bool {
  layout.numbers.get(name) is some(number) and number < limit
}

// Whether it has what's due to the nodes whose numbers are below the limit, and nothing else.
spec fn Tally.is_filled(
  self,
  layout: Layout,
  values: [Combination],
  origin: Int,
  limit: Int,
) -> Bool {
  every name: Text {
    due = if is_before(layout, name, limit) {
      layout.network.receipt(name, level_at(layout, values, origin, name))
    } else {
      ratio.of(0)
    }

    has_just(
      @delivered,
      name,
      if layout.network.destinations.has(name) { due } else { ratio.of(0) },
    ) and has_just(@lost, name, if layout.network.losses.has(name) { due } else { ratio.of(0) })
  }
}

proof fn tally_adds_up(tally: Tally, layout: Layout, values: [Combination], origin: Int) {
  require 0 <= origin <= Size.max_items()
  require tally.is_filled(layout, values, origin, layout.nodes.size)
  claim fraction.total(tally.delivered.values() + tally.lost.values()) == ratio.sum(
    layout.names(),
    name => layout.network.receipt(name, level_at(layout, values, origin, name)),
  )

  values_add_up(tally.delivered, layout.names())
  values_add_up(tally.lost, layout.names())
  ratio.sums_join(tally.delivered.values(), tally.lost.values(), amount => amount.value())
  ratio.sums_add(
    layout.names(),
    name => amount_in(tally.delivered, name),
    name => amount_in(tally.lost, name),
    name => layout.network.receipt(name, level_at(layout, values, origin, name)),
  )
}

proof fn rounded_receipts_add_up(
  exact: Allocation,
  sides: Sides,
  delivered: Map<Text, Fraction>,
  lost: Map<Text, Fraction>,
  step: Fraction,
) {
  spec (split, is_plain) = (exact.delivered.size, exact.nearest_add_up(step))

  require rounding.round_each(
    sides.went,
    exact.delivered.values() + exact.lost.values(),
    step,
    is_plain,
  )
  require have_figures(delivered, exact.delivered, sides.went[..split])
  require have_figures(lost, exact.lost, sides.went[split..])

  claim round_amounts(delivered, exact.delivered, step, is_plain)
  claim round_amounts(lost, exact.lost, step, is_plain)
  claim fraction.total(delivered.values() + lost.values()) == fraction.total(sides.went)

  rounding.names_keep_figures(delivered, exact.delivered, sides.went[..split], step, is_plain)
  rounding.names_keep_figures(lost, exact.lost, sides.went[split..], step, is_plain)
  rounding.totals_split(sides.went, split)
  ratio.sums_join(delivered.values(), lost.values(), amount => amount.value())
}
