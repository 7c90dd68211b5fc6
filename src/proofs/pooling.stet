// Why the shares of a traced flow in a run are positive, and add up to one.

part of supplies

spec fn passage_of(journal: Journal, period: Int, source: Text) -> Passage? {
  thing = try journal.schedule.sources().find(source)
  if 0 <= period < journal.solutions.size { journal.course(thing).at(period) } else { none }
}

// The sum over some sources of what's held at a node, supplied there, or in a unit of its flow.
spec fn all_held(journal: Journal, period: Int, sources: [Text], node: Text) -> Ratio {
  ratio.sum(sources, source => held_at(journal, period, source, node))
}

spec fn held_at(journal: Journal, period: Int, source: Text, node: Text) -> Ratio {
  if passage_of(journal, period, source) is some(found) { found.held(node) } else { ratio.of(0) }
}

spec fn all_levels(journal: Journal, period: Int, sources: [Text], node: Text) -> Ratio {
  ratio.sum(sources, source => level_at(journal, period, source, node))
}

spec fn level_at(journal: Journal, period: Int, source: Text, node: Text) -> Ratio {
  if passage_of(journal, period, source) is some(found) {
    found.booked_level(node)
  } else {
    ratio.of(0)
  }
}

spec fn all_entering(journal: Journal, period: Int, sources: [Text], node: Text) -> Ratio {
  supplied = journal.schedule.run.measured(period).supply(node, node)
  all_held(journal, period, sources, node)
    .plus(if sources.has(node) { supplied } else { ratio.of(0) })
}

// Several sources mix as if they were one.
proof fn sources_pool(journal: Journal, period: Int, sources: [Text]) {
  require follows_sources(journal), 0 <= period < journal.solutions.size
  require ratio.are_distinct(sources),
    every source in sources { journal.schedule.sources().has(source) }
  claim journal.schedule.periods[period].layout.network.mixes_evenly(
    node => all_entering(journal, period, sources, node),
    node => all_levels(journal, period, sources, node),
  )

  spec booked = journal.schedule.periods[period].layout.network
  if sources.last() is some(last) and journal.schedule.sources().find(last) is some(thing) {
    spec before = sources[..sources.size - 1]
    spec passage = journal.course(thing).at(period)
    spec measured = journal.schedule.run.measured(period)
    sources_pool(journal, period, before)
    passages_are_valid(journal.course(thing), period)
    passage_mixes(passage)
    prove every node: Text { passage.added(node) == measured.supply(last, node) }
    prove every node: Text {
      all_entering(journal, period, sources, node)
        == all_entering(journal, period, before, node)
          .plus(passage.held(node).plus(passage.added(node)))
    } by {
      ratio.pairs_regroup(
        all_held(journal, period, before, node),
        if before.has(node) { measured.supply(node, node) } else { ratio.of(0) },
        passage.held(node),
        passage.added(node),
      )
    }

    network.mixes_add(
      booked,
      node => all_entering(journal, period, before, node),
      node => all_levels(journal, period, before, node),
      node => passage.held(node).plus(passage.added(node)),
      node => passage.booked_level(node),
      node => all_entering(journal, period, sources, node),
      node => all_levels(journal, period, sources, node),
    )
  } else {
    prove every node: Text {
      network.brought(booked.edges, node, other => all_levels(journal, period, sources, other)).top
        == 0
    } by {
      network.brought_evenly(
        booked.edges,
        node,
        other => all_levels(journal, period, sources, other),
        ratio.of(0),
      )
    }
  }
}

proof fn opening_is_all_held(journal: Journal, node: Text) {
  require follows_sources(journal)
  claim all_held(journal, 0, journal.schedule.sources(), node)
    == journal.schedule.run.stock(0, node)

  spec sources = journal.schedule.sources()
  if journal.schedule.run.stores.first_where(found => found.name == node) is some(store) {
    values_add_up(store.opening, sources)
    ratio.sums_agree(
      sources,
      source => held_at(journal, 0, source, node),
      source => amount_in(store.opening, source),
    )
  } else {
    ratio.sign_of_total(sources, source => held_at(journal, 0, source, node))
  }
}

// All the stock belongs to the sources, and so all of every fed flow does.
proof fn sources_fill(journal: Journal, period: Int) {
  require follows_sources(journal), 0 <= period < journal.solutions.size
  decreases period
  claim every node: Text {
    if journal.schedule.run.is_fed(period, node) {
      all_levels(journal, period, journal.schedule.sources(), node) == ratio.of(1)
    }
  }

  spec run = journal.schedule.run
  spec sources = journal.schedule.sources()
  if period > 0 { sources_fill(journal, period - 1) }
  prove every node: Text {
    all_held(journal, period, sources, node) == run.stock(period, node)
  } by {
    if period == 0 {
      opening_is_all_held(journal, node)
    } else {
      stock_is_all_held(journal, period, node)
    }
  }

  sources_pool(journal, period, sources)
  fed_flow_is_full(
    journal.schedule.periods[period],
    node => all_entering(journal, period, sources, node),
    node => all_levels(journal, period, sources, node),
  )
}

proof fn stock_is_all_held(journal: Journal, period: Int, node: Text) {
  spec run = journal.schedule.run
  spec sources = journal.schedule.sources()
  spec last = period - 1

  require 0 < period < journal.solutions.size
  require if run.is_fed(last, node) { all_levels(journal, last, sources, node) == ratio.of(1) }

  claim all_held(journal, period, sources, node) == run.stock(period, node)

  spec stock = run.stock(period, node)
  prove every source in sources {
    held_at(journal, period, source, node) == level_at(journal, last, source, node).times(stock)
  } by {
    if sources.find(source) is some(thing) { stock_carries(journal.course(thing), last) }
  }

  ratio.sum_scales(
    sources,
    source => level_at(journal, last, source, node),
    stock,
    source => held_at(journal, period, source, node),
  )
  closing_stock_is_fed(journal.schedule.periods[last], node)
  ratio.identities(stock)
}

proof fn parts_add_up(journal: Journal, period: Int, name: Text, shares: [Share]) {
  require follows_sources(journal), 0 <= period < journal.solutions.size
  require journal.schedule.run.is_fed(period, name), journal.schedule.run.has_node(period, name)
  require blend.are_parts(shares, source => part_at(journal, period, name, source))
  require every share in shares { journal.schedule.sources().has(share.source) }
  claim ratio.sum(shares, share => share.fraction.value()) == ratio.of(1)

  spec sources = journal.schedule.sources()
  spec listed = shares.map(share => share.source)
  sources_fill(journal, period)
  ratio.sums_agree(
    sources,
    source => part_at(journal, period, name, source),
    source => level_at(journal, period, source, name),
  )
  ratio.sum_skips_zeros(listed, sources, source => part_at(journal, period, name, source))
  ratio.sums_match(
    shares,
    share => share.fraction.value(),
    listed,
    source => part_at(journal, period, name, source),
  )
}

proof fn supply_is_never_negative(course: Course, source: Text) {
  require is_of_source(course, source)
  claim course.is_never_negative()

  spec run = course.run()
  prove every store: Text { course.at(0).held(store).top >= 0 }
  prove every period in 0..run.periods.size {
    every node: Text { course.at(period).added(node).top >= 0 }
  } by {
    spec booked = course.journal.schedule.periods[period]
    is_well_formed(booked)
    network.signs_of_totals(run.measured(period).edges, source)
  }

  course_is_never_negative(course)
}
