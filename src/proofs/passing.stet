// Why a period's solution holds whatever the stores turn out to have held.

part of solution

// How much of an origin the solver is told of at a node.
spec fn unit_at(
  period: Period,
  stores: [Text],
  added: [Injection],
  origin: Int,
  name: Text,
) -> Ratio {
  if stores.get(origin) is some(store) {
    ratio.of(Int(store == name and period.run.stock(period.number, name).top != 0))
  } else {
    mixing.added_at(period.layout, added, origin, name)
  }
}

spec fn are_injections(
  all: [Injection],
  period: Period,
  stores: [Text],
  added: [Injection],
) -> Bool {
  every origin: Int {
    every name: Text {
      mixing.added_at(period.layout, all, origin, name)
        == unit_at(period, stores, added, origin, name)
    }
  }
}

spec fn are_levels(
  levels: [Combination],
  period: Period,
  stores: [Text],
  added: [Injection],
) -> Bool {
  opaque

  levels.size == period.layout.nodes.size and every origin: Int {
    period.layout.network.mixes_evenly(
      name => unit_at(period, stores, added, origin, name),
      name => level_at(period.layout, levels, origin, name),
    )
  }
}

proof fn levels_are_solved(
  period: Period,
  stores: [Text],
  added: [Injection],
  all: [Injection],
  levels: [Combination],
) {
  require are_injections(all, period, stores, added), levels.size == period.layout.nodes.size
  require every origin: Int {
    period.layout.network.mixes_evenly(
      name => mixing.added_at(period.layout, all, origin, name),
      name => level_at(period.layout, levels, origin, name),
    )
  }

  claim are_levels(levels, period, stores, added)
}

proof fn levels_are_within(
  period: Period,
  stores: [Text],
  added: [Injection],
  levels: [Combination],
  limit: Int,
) {
  require are_levels(levels, period, stores, added), stores.size <= limit
  require are_additions(added, period, stores.size, limit)
  claim every level in levels { level.is_within(0, limit) }

  spec layout = period.layout
  prove every origin: Int {
    if not (0 <= origin < limit) {
      every level in levels { level.weight(:origin(origin)) == 0 }
    }
  } by {
    prove every name: Text { unit_at(period, stores, added, origin, name).top == 0 } by {
      mixing.nothing_is_injected(added, layout.numbers.get(name) else 0, origin)
    }

    network.only_goes_downstream(
      layout.network,
      layout.names(),
      name => unit_at(period, stores, added, origin, name),
      name => level_at(period.layout, levels, origin, name),
    )
    prove every node, level in levels {
      level_at(layout, levels, origin, layout.nodes[node].name) == level.part(origin)
    }
  }
}

pub spec fn Solution.solves(self, schedule: Schedule, period: Period, count: Int) -> Bool {
  limit = schedule.origin(count)
  @levels.size == period.layout.nodes.size
    and (every level in @levels { level.is_within(0, limit) })
    and @transfer.fits(schedule, count)
    and are_additions(@added, period, schedule.origin(0), limit)
    and are_levels(@levels, period, schedule.stores, @added)
    and (every at, store in schedule.stores {
      is_scaled(
        @transfer.kept[at],
        @levels,
        period,
        store,
        period.run.stock(period.number + 1, store),
      )
    })
    and ends_get_their_flow(@transfer.received, @levels, period)
}

// Whether each end that's in use receives all of its node's flow.
spec fn ends_get_their_flow(received: Receipts, levels: [Combination], period: Period) -> Bool {
  every end: Text {
    received.has(end) == (period.run.is_end(end) and period.run.is_in_use(period.number, end))
      and if received.get(end) is some(value) {
        is_scaled(value, levels, period, end, period.run.throughput(period.number, end))
      }
  }
}

// Whether the value is this amount of a node's flow.
spec fn is_scaled(
  value: Combination,
  levels: [Combination],
  period: Period,
  name: Text,
  amount: Ratio,
) -> Bool {
  period.layout.numbers.get(name) is some(node)
    and levels.get(node) is some(level)
    and every origin: Int { value.part(origin) == amount.times(level.part(origin)) }
}

// An empty store holds none of it.
internal spec fn Passage.is_valid(self) -> Bool {
  opaque

  identical(@period.run, @schedule.run)
    and @solution.solves(@schedule, @period, @count)
    and @amounts.size == @schedule.stores.size
    and @amounts.size <= @origin <= Int.max_value()
    and every at, amount in @amounts {
      amount.top == 0 or @period.run.stock(@period.number, @schedule.stores[at]).top != 0
    }
}

internal spec fn Passage.booked_level(self, name: Text) -> Ratio {
  @drawn_at(@amounts, name).plus(@own_level(@origin, name))
}

spec fn Passage.own_level(self, origin: Int, name: Text) -> Ratio {
  if @period.layout.numbers.get(name) is some(node) and @solution.levels.get(node) is some(level) {
    level.any_part(origin)
  } else {
    ratio.of(0)
  }
}

spec fn Passage.drawn_at(self, held: [Ratio], name: Text) -> Ratio {
  if @period.layout.numbers.get(name) is some(node) and @solution.levels.get(node) is some(level) {
    level.drawn(held)
  } else {
    ratio.of(0)
  }
}

spec fn Passage.held_in(self, held: [Ratio], name: Text) -> Ratio {
  Levels { nodes: @schedule.stores, values: held }.at(name)
}

spec fn Passage.unit(self, origin: Int, name: Text) -> Ratio {
  unit_at(@period, @schedule.stores, @solution.added, origin, name)
}

proof fn origin_mixes(passage: Passage, origin: Int) {
  require passage.is_valid(), 0 <= origin <= Int.max_value()
  claim passage.period.layout.network.mixes_evenly(
    name => passage.unit(origin, name),
    name => passage.own_level(origin, name),
  )

  spec period = passage.period
  spec stores = passage.schedule.stores
  spec added = passage.solution.added
  spec levels = passage.solution.levels
  network.mixes_alike(
    period.layout.network,
    name => unit_at(period, stores, added, origin, name),
    name => level_at(period.layout, levels, origin, name),
    name => passage.unit(origin, name),
    name => passage.own_level(origin, name),
  )
}

// The stock in the first few stores mixes evenly, since that of each one does.
proof fn stock_mixes(passage: Passage, held: [Ratio]) {
  require passage.is_valid(), held.size <= passage.amounts.size
  require every at, amount in held { amount == passage.amounts[at] }
  claim passage.period.layout.network.mixes_evenly(
    name => passage.held_in(held, name),
    name => passage.drawn_at(held, name),
  )

  spec booked = passage.period.layout.network
  if held.last() is some(last) {
    spec at = held.size - 1
    spec earlier = held[..at]
    stock_mixes(passage, earlier)
    origin_mixes(passage, at)
    network.mixes_scale(
      booked,
      name => passage.unit(at, name),
      name => passage.own_level(at, name),
      last,
    )
    prove every name: Text {
      passage.held_in(held, name)
        == passage.held_in(earlier, name).plus(passage.unit(at, name).times(last))
    } by {
      ratio.identities(last)
    }

    network.mixes_add(
      booked,
      name => passage.held_in(earlier, name),
      name => passage.drawn_at(earlier, name),
      name => passage.unit(at, name).times(last),
      name => passage.own_level(at, name).times(last),
      name => passage.held_in(held, name),
      name => passage.drawn_at(held, name),
    )
  } else {
    prove every node: Text {
      network.brought(booked.edges, node, name => passage.drawn_at(held, name)).top == 0
    } by {
      network.brought_evenly(booked.edges, node, name => passage.drawn_at(held, name), ratio.of(0))
    }
  }
}

pub proof fn passage_mixes(passage: Passage) {
  require passage.is_valid()
  claim passage.period.mixes_as_booked(
    name => passage.held(name).plus(passage.added(name)),
    name => passage.booked_level(name),
  )
  claim passage.is_even_mix()

  spec period = passage.period
  spec held = passage.amounts
  stock_mixes(passage, held)
  origin_mixes(passage, passage.origin)
  network.mixes_add(
    period.layout.network,
    name => passage.held_in(held, name),
    name => passage.drawn_at(held, name),
    name => passage.unit(passage.origin, name),
    name => passage.own_level(passage.origin, name),
    name => passage.held(name).plus(passage.added(name)),
    name => passage.booked_level(name),
  )
  prove every name: Text {
    if not period.run.has_node(period.number, name) {
      passage.added(name).top == 0 and passage.held(name).top == 0
    }
  } by {
    if period.layout.numbers.get(name) is some(node) {
      mixing.nothing_is_injected(passage.solution.added, node, passage.origin)
    }
  }

  mixes_as_given(
    period,
    name => passage.held(name).plus(passage.added(name)),
    name => passage.booked_level(name),
    name => passage.level(name),
  )
}

pub proof fn passage_is_never_negative(passage: Passage) {
  require passage.is_valid()
  require every node: Text { passage.held(node).top >= 0 and passage.added(node).top >= 0 }
  claim every node: Text { passage.level(node).top >= 0 }

  passage_mixes(passage)
  network.never_negative(
    passage.period.layout.network,
    passage.period.layout.names(),
    name => passage.held(name).plus(passage.added(name)),
    name => passage.booked_level(name),
    _ => true,
  )
}

internal spec fn Passage.closing_amounts(self) -> [Ratio] {
  combination.worths(@solution.transfer.kept, @amounts, @origin)
}

proof fn scaled_is_worth(passage: Passage, name: Text, amount: Ratio, value: Combination) {
  require passage.is_valid(),
    is_scaled(value, passage.solution.levels, passage.period, name, amount)
  claim value.worth(passage.amounts, passage.origin) == passage.booked_level(name).times(amount)

  if passage.period.layout.numbers.get(name) is some(node) {
    combination.worth_scales(
      passage.solution.levels[node],
      amount,
      value,
      passage.amounts,
      passage.origin,
    )
  }
}

pub proof fn transfer_is_true(passage: Passage) {
  require passage.is_valid()

  spec schedule = passage.schedule
  claim passage.closing_amounts().size == schedule.stores.size
    and every at, store in schedule.stores { passage.closing_amounts()[at] == passage.kept(store) }
  claim every end in schedule.ends() {
    receipt_of(passage.solution.transfer.received, end, passage.amounts, passage.origin)
      == passage.received(end)
  }

  spec period = passage.period
  spec transfer = passage.solution.transfer
  prove passage.solution.solves(schedule, period, passage.count)
    and identical(period.run, schedule.run)
  prove every at, store in schedule.stores { passage.closing_amounts()[at] == passage.kept(store) }

  prove every end in schedule.ends() {
    receipt_of(transfer.received, end, passage.amounts, passage.origin) == passage.received(end)
  } by {
    if transfer.received.get(end) is some(value) {
      scaled_is_worth(passage, end, period.run.throughput(period.number, end), value)
    } else {
      unused_has_no_flow(period.run, period.number, end)
    }
  }
}

proof fn additions_add_up(period: Period, added: [Injection], origin: Int) {
  require every injection in added { 0 <= injection.node < period.layout.nodes.size }
  claim ratio.sum(
    period.layout.names(),
    name => mixing.added_at(period.layout, added, origin, name),
  ) == added_in_all(added, origin)

  spec layout = period.layout
  if added.last() is some(last) {
    spec before = added[..added.size - 1]
    spec name = layout.nodes[last.node].name
    spec amount = if last.origin == origin { last.quantity.value() } else { ratio.of(0) }
    additions_add_up(period, before, origin)
    ratio.sums_add(
      layout.names(),
      other => mixing.added_at(period.layout, before, origin, other),
      other => if other == name { amount } else { ratio.of(0) },
      other => mixing.added_at(period.layout, added, origin, other),
    )
    ratio.sum_of_one(
      layout.names(),
      other => if other == name { amount } else { ratio.of(0) },
      last.node,
    )
  } else {
    ratio.sign_of_total(
      layout.names(),
      other => mixing.added_at(period.layout, added, origin, other),
    )
  }
}

proof fn entering_adds_up(passage: Passage) {
  require passage.is_valid()
  claim ratio.sum(
    passage.period.layout.names(),
    name => passage.held(name).plus(passage.added(name)),
  ) == ratio.total(passage.amounts).plus(passage.total_added())

  spec period = passage.period
  spec names = period.layout.names()
  spec stores = passage.schedule.stores
  spec added = passage.solution.added
  spec origin = passage.origin
  ratio.sum_skips_zeros(stores, names, name => passage.held(name))
  ratio.sums_match(stores, name => passage.held(name), passage.amounts, amount => amount)
  additions_add_up(period, added, origin)
  ratio.sums_add(
    names,
    name => passage.held(name),
    name => mixing.added_at(period.layout, added, origin, name),
    name => passage.held(name).plus(passage.added(name)),
  )
}

// What the stores held and what was added is what was received and what they still hold.
pub proof fn passage_adds_up(passage: Passage) {
  require passage.is_valid()
  claim ratio.total(passage.amounts).plus(passage.total_added())
    == ratio
      .sum(passage.schedule.ends(), end => passage.received(end))
      .plus(ratio.total(passage.closing_amounts()))

  spec period = passage.period
  spec schedule = passage.schedule
  spec ends = schedule.ends()
  prove identical(period.run, schedule.run)
  passage_mixes(passage)
  transfer_is_true(passage)
  entering_adds_up(passage)
  nothing_is_lost(
    period,
    ends,
    name => passage.held(name).plus(passage.added(name)),
    name => passage.booked_level(name),
  )
  prove every end in ends { period.run.has_node(period.number, end) }
  ratio.sums_agree(
    ends,
    end => passage.booked_level(end).times(period.run.throughput(period.number, end)),
    end => passage.received(end),
  )
  closing_adds_up(period, name => passage.booked_level(name), passage.closing_amounts())
}
