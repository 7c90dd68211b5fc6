// Whose a flow is.

part proofs/shares

import ./allocation
import ./combination { Combination }
import ./fraction { Fraction }
import ./layout { Layout }
import ./mixing { Injection, level_at }
import ./network
import ./ratio { Ratio }

// A traced flow has a share for each source that contributes to it, in the order declared.
pub type Blend = traced(List<Share>) | untraceable | no_flow

pub data Share { source: Text, fraction: Fraction }

// The fraction that came from a source, or none if this isn't a traced flow.
pub fn Blend.share_of(self, source: Str) -> Fraction? {
  claim (result is not none) == (self is :traced(_))
  claim if self is :traced(shares) and result is some(found) {
    if shares.any(share => share.source == source) {
      any share in shares {
        share.source == source and share.fraction.value() == found.value()
      }
    } else {
      found.value().top == 0
    }
  }

  :traced(shares) = self else return none
  shares.first_where(share => share.source == source)?.fraction else Fraction.zero()
}

// If it's traced, its shares are all positive and add up to one.
pub spec fn Blend.is_whole(self) -> Bool {
  if self is :traced(shares) {
    total(shares) == ratio.of(1) and every share in shares { share.fraction.value().top > 0 }
  } else {
    true
  }
}

spec fn total(shares: [Share]) -> Ratio { ratio.sum(shares, share => share.fraction.value()) }

// If it's traced, it lists once each source whose `part` isn't zero, and gives it that part.
pub spec fn Blend.has_parts(self, part: fn(Text) -> Ratio) -> Bool {
  if self is :traced(shares) { are_parts(shares, part) } else { true }
}

pub spec fn are_parts(shares: [Share], part: fn(Text) -> Ratio) -> Bool {
  (every share in shares { share.fraction.value() == part(share.source) })
    and (every source: Text {
      part(source).top == 0 or any share in shares { share.source == source }
    })
    and ratio.are_distinct(shares.map(share => share.source))
}

// The part of a node's flow that came from a source.
pub spec fn part_at(layout: Layout, levels: [Combination], node: Text, source: Text) -> Ratio {
  level_at(layout, levels, layout.numbers.get(source) else -1, node)
}

pub spec fn are_source_levels(values: [Combination], layout: Layout) -> Bool {
  opaque

  values.size == layout.nodes.size and every origin: Int {
    layout.network.mixes_evenly(
      node => supply_at(layout, origin, node),
      node => level_at(layout, values, origin, node),
    )
  }
}

// Returns each node's level of every source. Its origins are the numbers of the sources.
pub fn source_levels(layout: Layout) -> List<Combination> {
  claim are_source_levels(result, layout)

  var supplies = List<Injection>()
  for number, node in layout.nodes {
    invariant mixing.are_at_fed_nodes(supplies, layout)
    invariant every at: Int {
      every origin: Int {
        mixing.injected(supplies, at, origin)
          == if at == origin and 0 <= at < number {
            supply_at(layout, at, layout.nodes[at].name)
          } else {
            ratio.of(0)
          }
      }
    }

    proof network.reaches_itself(layout.network, node.name)
    proof network.passes_on(layout.network, node.name)
    if node.role == :source and node.is_fed {
      supplies.push(Injection { node: number, origin: number, quantity: node.throughput })
    }
  }

  values = mixing.levels(layout, supplies)
  prove every origin: Int {
    layout.network.mixes_evenly(
      node => supply_at(layout, origin, node),
      node => level_at(layout, values, origin, node),
    )
  } by {
    network.mixes_alike(
      layout.network,
      node => mixing.added_at(layout, supplies, origin, node),
      node => level_at(layout, values, origin, node),
      node => supply_at(layout, origin, node),
      node => level_at(layout, values, origin, node),
    )
  }

  values
}

pub fn at_node(layout: Layout, levels: [Combination], node: Int) -> Blend {
  proved require 0 <= node < layout.nodes.size, are_source_levels(levels, layout)
  claim result.is_whole()
  claim (result is :no_flow) == (layout.nodes[node].throughput.value().top == 0)
  claim (result is :traced(_)) == layout.nodes[node].is_fed
  claim result.has_parts(source => part_at(layout, levels, layout.nodes[node].name, source))

  if layout.nodes[node].throughput.is_zero() { return :no_flow }
  if not layout.nodes[node].is_fed { return :untraceable }

  proof origins_are_sources(layout, levels, node)
  level = levels[node]
  origins = level.origins()
  shares = origins.map(((source, weight)) => {
    Share { source: layout.nodes[source].name, fraction: Fraction.from_big(weight, level.divisor) }
  })

  spec name = layout.nodes[node].name
  prove every at, share in shares {
    share.source == layout.nodes[origins[at].0].name
      and share.fraction.value() == level.part(origins[at].0)
  }

  prove every share in shares {
    share.fraction.value() == part_at(layout, levels, name, share.source)
      and share.fraction.value().top > 0
  }

  prove are_parts(shares, source => part_at(layout, levels, name, source))
  proof shares_add_up(layout, levels, name, shares)
  :traced(shares)
}
