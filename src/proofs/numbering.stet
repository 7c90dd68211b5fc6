// Steps in the proof that a Layout is true to its network.

part of layout

proof fn has_no_flow_yet(edges: [Edge], node: Text) {
  require every edge in edges { edge.from != node and edge.to != node }
  claim inflow(edges, node) == ratio.of(0) and outflow(edges, node) == ratio.of(0)
  claim inlets(edges, node) == []
}

spec fn are_receivers(receivers: [List<Int>], links: [Link]) -> Bool {
  (every link in links {
    if link.has_flow() { receivers.get(link.from) is some(list) and list.has(link.to) }
  })
    and every from, list in receivers {
      every to in list {
        any link in links { link.from == from and link.to == to and link.has_flow() }
      }
    }
}

// What a search from the sources establishes, in terms of the links.
spec fn is_search_of(draft: Draft, ranks: [Int?]) -> Bool {
  ranks.size == draft.nodes.size
    and (every link in draft.links {
      if link.has_flow() and ranks.get(link.from) is some(some(_)) {
        ranks.get(link.to) is some(some(_))
      }
    })
    and every number, node in draft.nodes {
      is_supplying = node.role == :source and node.throughput.value().top != 0
      if ranks[number] is some(own) {
        own >= 0
          and (is_supplying or any link in draft.links {
            link.to == number
              and link.has_flow()
              and ranks.get(link.from) is some(some(earlier))
              and earlier < own
          })
      } else {
        not is_supplying
      }
    }
}

proof fn ranked_is_fed(draft: Draft, network: Network, ranks: [Int?], number: Int) {
  require network.is_well_formed(), network.is_balanced(), draft.describes(network, network.edges)
  require is_search_of(draft, ranks), 0 <= number < ranks.size
  decreases ranks[number] else 0
  claim if ranks[number] is not none { network.is_fed(draft.nodes[number].name) }

  spec name = draft.nodes[number].name
  if ranks[number] is some(own) {
    signs_of_totals(network.edges, name)
    reaches_itself(network, name)
    prove every at, link in draft.links {
      if link.to == number
          and link.has_flow()
          and ranks[link.from] is some(earlier)
          and earlier < own {
        network.is_fed(name)
      }
    } by {
      ranked_is_fed(draft, network, ranks, link.from)
      feeds_along(network, at)
    }
  }
}

proof fn fed_is_ranked(draft: Draft, network: Network, ranks: [Int?], number: Int) {
  require network.is_well_formed(), draft.describes(network, network.edges)
  require every name in network.sources { draft.numbers.has(name) }
  require is_search_of(draft, ranks), 0 <= number < ranks.size
  claim if network.is_fed(draft.nodes[number].name) { ranks[number] is not none }

  spec name = draft.nodes[number].name
  prove every at, edge in network.edges {
    if edge.has_flow() and is_found(draft, ranks, edge.from) { is_found(draft, ranks, edge.to) }
  } by {
    signs_of_totals(network.edges, edge.from)
    prove ranks[draft.links[at].from] is not none
    prove ranks[draft.links[at].to] is not none
  }

  prove every source in network.sources {
    if network.reaches(source, name) { is_found(draft, ranks, name) }
  } by {
    stays_inside(network, other => is_found(draft, ranks, other), source, name)
  }
}

// An idle source has no rank, but it counts here, since it leads nowhere.
spec fn is_found(draft: Draft, ranks: [Int?], name: Text) -> Bool {
  draft.numbers.get(name) is some(number)
    and draft.nodes.get(number) is some(node)
    and (node.role == :source or ranks.get(number) is some(some(_)))
}

spec fn are_in_range(nodes: [Node], links: [Link]) -> Bool {
  (every node in nodes {
    every inlet in node.inlets { 0 <= inlet < links.size }
  }) and every link in links { 0 <= link.from < nodes.size and 0 <= link.to < nodes.size }
}
