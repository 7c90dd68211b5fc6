// Why an Allocation's maps add up to its total.

part of allocation

spec fn is_before(layout: Layout, name: Text, limit: Int) -> Bool {
  layout.numbers.get(name) is some(number) and number < limit
}

// Whether it has what's due to the nodes whose numbers are below the limit, and nothing else.
spec fn Tally.is_filled(
  self,
  layout: Layout,
  values: [Combination],
  origin: Int,
  limit: Int,
) -> Bool {
  every name: Text {
    due = if is_before(layout, name, limit) {
      layout.network.receipt(name, level_at(layout, values, origin, name))
    } else {
      ratio.of(0)
    }

    has_just(
      @delivered,
      name,
      if layout.network.destinations.has(name) { due } else { ratio.of(0) },
    ) and has_just(@lost, name, if layout.network.losses.has(name) { due } else { ratio.of(0) })
  }
}

proof fn tally_adds_up(tally: Tally, layout: Layout, values: [Combination], origin: Int) {
  require 0 <= origin <= Size.max_items()
  require tally.is_filled(layout, values, origin, layout.nodes.size)
  claim fraction.total(tally.delivered.values() + tally.lost.values()) == ratio.sum(
    layout.names(),
    name => layout.network.receipt(name, level_at(layout, values, origin, name)),
  )

  values_add_up(tally.delivered, layout.names())
  values_add_up(tally.lost, layout.names())
  ratio.sums_join(tally.delivered.values(), tally.lost.values(), amount => amount.value())
  ratio.sums_add(
    layout.names(),
    name => amount_in(tally.delivered, name),
    name => amount_in(tally.lost, name),
    name => layout.network.receipt(name, level_at(layout, values, origin, name)),
  )
}

proof fn rounds_without_stock(row: Allocation, exact: Account, found: Account, step: Fraction) {
  require exact.opening.is_empty(), exact.closing.is_empty(), identical(exact.added, row.total)
  require identical(exact.delivered, row.delivered), identical(exact.lost, row.lost)
  require found.is_rounding_of(exact, step), if exact.adds_up() { found.adds_up() }
  claim exact.nearest_add_up(step) == row.nearest_add_up(step)
  claim found.added.value() == fraction.total(found.delivered.values() + found.lost.values())

  values_add_up(exact.opening, [])
  values_add_up(exact.closing, [])
  values_add_up(found.opening, [])
  values_add_up(found.closing, [])
  ratio.sums_join(exact.delivered.values(), exact.lost.values(), amount => amount.value())
  ratio.sums_join(found.delivered.values(), found.lost.values(), amount => amount.value())
}
