// A network with its nodes numbered, and its shape worked out.

part proofs/numbering

import graph
import ./fraction { Fraction }
import ./groups { Groups }
import ./network {
  Edge, Network, feeds_along, inflow, inlets, outflow, reaches_itself, signs_of_totals,
  stays_inside, unfed_flow_is_closed,
}
import ./ratio { Ratio }
import ./search

pub type Role = source | destination | loss | junction

pub data Node {
  name: Text,
  role: Role,
  // What a source sends, or what any other node receives.
  throughput: Fraction = Fraction.zero(),
  // The indexes of the links that bring it something.
  inlets: List<Int> = [],
  // Whether any flow from a source gets here.
  is_fed: Bool = false,
}

// An edge between numbered nodes. It has the same index as its Edge.
pub data Link { from: Int, to: Int, amount: Fraction }

pub spec fn Link.has_flow(self) -> Bool { @amount.value().top != 0 }

pub type Layout {
  pub readonly network: ProofOnly<Network>,
  // The sources come first, then the destinations and the losses, each in the order declared.
  pub readonly nodes: List<Node>,
  pub readonly source_count: Size,
  pub readonly links: List<Link>,
  pub readonly numbers: Map<Text, Int>,
  // Nodes that flow into each other form a group, and any other node is a group by itself. A group
  // comes after all those that supply it, and its members are in ascending order.
  pub readonly groups: Groups,
  // The order in which a search from the sources found the nodes.
  pub readonly ranks: ProofOnly<List<Int?>>,
}
  claim @network.is_well_formed() and @network.is_balanced()
  claim is_numbering(@numbers, @nodes)
  claim every name: Text { @numbers.has(name) == @network.has_node(name) }
  claim @source_count <= @nodes.size
  claim every number, node in @nodes { (node.role == :source) == (number < @source_count) }
  claim are_links_for(@links, @network.edges, @nodes)
  claim every node in @nodes { node.is_true_of(@network, @network.edges) }
  claim every node in @nodes { node.is_fed == @network.is_fed(node.name) }
  claim are_ranks_for(@ranks, @nodes, @links)
  claim @groups.group_of.size == @nodes.size and are_in_flow_order(@groups, @links)

spec fn are_in_flow_order(groups: Groups, links: [Link]) -> Bool {
  every link in links {
    if link.has_flow() {
      (groups.group_of.get(link.from) else 0) <= (groups.group_of.get(link.to) else 0)
    }
  }
}

// Each node that's fed has a rank, and is a source or is supplied by a node of lower rank.
spec fn are_ranks_for(ranks: [Int?], nodes: [Node], links: [Link]) -> Bool {
  ranks.size == nodes.size and every number, node in nodes {
    node.is_fed == (ranks[number] is not none)
      and if ranks[number] is some(own) {
        own >= 0
          and (node.role == :source or any link in links {
            link.to == number
              and link.has_flow()
              and ranks.get(link.from) is some(some(earlier))
              and earlier < own
          })
      }
  }
}

spec fn is_numbering(numbers: Map<Text, Int>, nodes: [Node]) -> Bool {
  (every number, node in nodes { numbers.get(node.name) == number })
    and every name, number in numbers { 0 <= number < nodes.size and nodes[number].name == name }
}

spec fn are_links_for(links: [Link], edges: [Edge], nodes: [Node]) -> Bool {
  links.size == edges.size and every at, link in links {
    0 <= link.from < nodes.size
      and nodes[link.from].name == edges[at].from
      and 0 <= link.to < nodes.size
      and nodes[link.to].name == edges[at].to
      and identical(link.amount, edges[at].amount)
  }
}

// Whether the node has its declared role, and the flow that these edges give it.
spec fn Node.is_true_of(self, network: Network, edges: [Edge]) -> Bool {
  @role == role_of(network, @name)
    and @throughput.value()
      == (if @role == :source { outflow(edges, @name) } else { inflow(edges, @name) })
    and @inlets == inlets(edges, @name)
}

spec fn role_of(network: Network, name: Text) -> Role {
  if network.sources.has(name) { return :source }
  if network.destinations.has(name) { return :destination }
  if network.losses.has(name) { :loss } else { :junction }
}

// Flow that goes round and round without having come from any source. `edges` has their indexes.
pub data Circulation { nodes: List<Text>, edges: List<Int> }

// Whether these have every edge whose flow no source feeds, and nothing that a source does feed.
pub spec fn are_untraceable(circulations: [Circulation], network: Network) -> Bool {
  (every circulation in circulations { circulation.is_unfed(network) })
    and every index, edge in network.edges {
      if edge.has_flow() and not network.is_fed(edge.from) {
        any circulation in circulations { circulation.has_edge(index, edge) }
      }
    }
}

spec fn Circulation.is_unfed(self, network: Network) -> Bool {
  (every name in @nodes { not network.is_fed(name) }) and every index in @edges {
    network.edges.get(index) is some(edge) and edge.has_flow() and not network.is_fed(edge.from)
  }
}

spec fn Circulation.has_edge(self, index: Int, edge: Edge) -> Bool {
  @edges.has(index) and @nodes.has(edge.to)
}

pub spec fn Layout.names(self) -> [Text] {
  claim result.size == @nodes.size and every number, node in @nodes { result[number] == node.name }
  claim @network.has_nodes(result)

  @nodes.map(node => node.name)
}

pub fn Layout.of(network: Network) -> Layout {
  proved require network.is_well_formed() and network.is_balanced()
  claim identical(result.network, network)

  var draft = Draft {}
  draft.declare(network.sources, :source, proof_only(network))
  source_count = draft.nodes.size
  spec sources = draft
  draft.declare(network.destinations, :destination, proof_only(network))
  draft.declare(network.losses, :loss, proof_only(network))
  for at, edge in network.edges {
    invariant draft.describes(network, network.edges[..at]) and draft.extends(sources)
    invariant every name: Text {
      draft.numbers.has(name)
        == (not network.is_junction(name)
          or any done in network.edges[..at] { done.from == name or done.to == name })
    }

    from = draft.number(edge.from, :junction, proof_only(network))
    to = draft.number(edge.to, :junction, proof_only(network))
    draft.add_link(Link { from, to, amount: edge.amount }, proof_only(network))
  }

  ranks = draft.mark_fed(proof_only(network))
  Draft { nodes, links, numbers } = take draft
  groups = find_groups(nodes, links)
  Layout { network: proof_only(network), nodes, source_count, links, numbers, groups, ranks }
}

// The flow through a node or along an edge. `fed_node` is the number of that node, or of the one
// that the edge enters, unless no source feeds it.
pub data Site { flow: Fraction, fed_node: Int? }

// Whether it has this flow, and leads to the node of this name just if that's fed.
pub spec fn Site.has(self, flow: Ratio, name: Text, is_fed: Bool, layout: Layout) -> Bool {
  @flow.value() == flow
    and (@fed_node is not none) == is_fed
    and if @fed_node is some(node) {
      layout.numbers.get(name) == node and layout.nodes[node].is_fed
    }
}

pub fn Layout.site_at(self, node: Int) -> Site {
  proved require 0 <= node < @nodes.size

  @site(node, @nodes[node].throughput)
}

pub fn Layout.site_on(self, edge: Int) -> Site? {
  link = try @links.get(edge)
  @site(link.to, link.amount)
}

fn Layout.site(self, node: Int, flow: Fraction) -> Site {
  proved require 0 <= node < @nodes.size

  Site { flow, fed_node: if @nodes[node].is_fed { node } else { none } }
}

// In a balanced network, a group that gets nothing from a source can't send anything out either.
// So each is a closed circulation, unless it has no flow at all.
pub fn Layout.circulations(self) -> List<Circulation> {
  claim are_untraceable(result, @network)

  proof unfed_flow_is_closed(@network, @names())
  var found = List<Circulation>()
  for at, group in @groups.members {
    invariant every circulation in found {
      circulation.is_unfed(@network) and circulation.edges.size > 0
    }

    invariant every index, link in @links {
      if link.has_flow() and not @nodes[link.to].is_fed and @groups.group_of[link.to] < at {
        any circulation in found { circulation.has_edge(index, @network.edges[index]) }
      }
    }

    if @circulation_of(group) is some(circulation) { found.push(circulation) }
  }

  found.sort_by_int(circulation => circulation.edges[0])
  found
}

fn Layout.circulation_of(self, group: [Int]) -> Circulation? {
  proved require every node in group { 0 <= node < @nodes.size }
  claim if result is some(found) { found.is_unfed(@network) and found.edges.size > 0 }
  claim every index, link in @links {
    if link.has_flow() and not @nodes[link.to].is_fed and group.has(link.to) {
      result is some(found) and found.has_edge(index, @network.edges[index])
    }
  }

  var nodes = List<Text>(), edges = List<Int>()
  for at, number in group {
    invariant every index in edges {
      0 <= index < @links.size and @links[index].has_flow() and not @nodes[@links[index].to].is_fed
    }

    invariant every index, link in @links {
      if link.has_flow() and not @nodes[link.to].is_fed and group[..at].has(link.to) {
        edges.has(index) and nodes.has(@nodes[link.to].name)
      }
    }

    node = @nodes[number]
    if node.is_fed { continue }
    nodes.push(node.name)
    edges.extend(node.inlets)
  }

  if edges.is_empty() { return none }
  proof unfed_flow_is_closed(@network, @names())
  Circulation { nodes, edges: edges.sorted() }
}

// A layout that has only the first of the network's edges.
data Draft { nodes: List<Node> = [], links: List<Link> = [], numbers: Map<Text, Int> = Map() }

spec fn Draft.describes(self, network: Network, edges: [Edge]) -> Bool {
  is_numbering(@numbers, @nodes)
    and are_links_for(@links, edges, @nodes)
    and every node in @nodes { node.is_true_of(network, edges) }
}

spec fn Draft.is_start_of(self, network: Network) -> Bool {
  @links.size <= network.edges.size and @describes(network, network.edges[..@links.size])
}

// Whether the nodes that it had before still have their numbers.
spec fn Draft.extends(self, before: Draft) -> Bool {
  before.nodes.size <= @nodes.size
    and every number, node in before.nodes { @nodes[number].name == node.name }
}

fn Draft.declare(edit self, names: [Text], role: Role, network: ProofOnly<Network>) {
  proved require @is_start_of(network), every name in names { role_of(network, name) == role }
  claim @is_start_of(network) and @links.size == old @links.size and @extends(old self)
  claim every name: Text {
    @numbers.has(name) == ((old @numbers).has(name) or names.has(name))
  }

  for added in names { _ = @number(added, role, network) }
}

// Returns a name's number. If the name is new, it's added with this role.
fn Draft.number(edit self, name: Text, role: Role, network: ProofOnly<Network>) -> Int {
  proved require @is_start_of(network), @numbers.has(name) or role_of(network, name) == role
  claim @is_start_of(network) and @links.size == old @links.size and @extends(old self)
  claim @numbers.get(name) == result
  claim every other: Text {
    other == name or @numbers.get(other) == (old @numbers).get(other)
  }

  claim if (old @numbers).get(name) is some(number) { result == number }

  if @numbers.get(name) is some(number) { return number }
  proof has_no_flow_yet(network.edges[..@links.size], name)
  @numbers[name] = @nodes.size
  @nodes.push(Node { name, role })
  @nodes.size - 1
}

fn Draft.add_link(edit self, take link: Link, network: ProofOnly<Network>) {
  proved require @is_start_of(network), @links.size < network.edges.size, network.is_well_formed()
  proved require @numbers.get(network.edges[@links.size].from) == link.from
  proved require @numbers.get(network.edges[@links.size].to) == link.to
  proved require identical(network.edges[@links.size].amount, link.amount)
  claim @is_start_of(network) and @links.size == old @links.size + 1 and @extends(old self)
  claim identical(@numbers, old @numbers)

  // A link that carried nothing doesn't connect its ends, so it can't feed a loop.
  if not link.amount.is_zero() {
    @nodes[link.to].inlets.push(@links.size)
    @nodes[link.to].throughput.increase(link.amount)
    edit sender = @nodes[link.from]
    if sender.role == :source { sender.throughput.increase(link.amount) }
  }

  @links.push(link)
}

fn Draft.mark_fed(edit self, network: ProofOnly<Network>) -> ProofOnly<List<Int?>> {
  proved require @describes(network, network.edges), network.is_well_formed(), network.is_balanced()
  proved require every name in network.sources { @numbers.has(name) }
  claim @describes(network, network.edges) and identical(@numbers, old @numbers)
  claim every node in @nodes { node.is_fed == network.is_fed(node.name) }
  claim @extends(old self)
  claim are_ranks_for(result, @nodes, @links)

  is_supplying = @nodes.map(node => node.role == :source and not node.throughput.is_zero())
  ranks = search.ranks(is_supplying, receivers_of(@links, @nodes.size))
  prove is_search_of(self, ranks)
  prove every number, node in @nodes {
    (ranks[number] is not none) == network.is_fed(node.name)
  } by {
    ranked_is_fed(self, network, ranks, number)
    fed_is_ranked(self, network, ranks, number)
  }

  for number, edit node in @nodes { node.is_fed = ranks[number] is not none }

  proof_only(ranks)
}

// For each node, those that it sends something to.
fn receivers_of(links: [Link], node_count: Size) -> List<List<Int>> {
  proved require every link in links { 0 <= link.from < node_count }
  claim result.size == node_count and are_receivers(result, links)

  var receivers = List.filled(node_count, List<Int>())
  for at, link in links {
    invariant receivers.size == node_count and are_receivers(receivers, links[..at])

    if not link.amount.is_zero() { receivers[link.from].push(link.to) }
  }

  receivers
}

// The package graph's components aren't proved, so what the proofs need of them is checked.
fn find_groups(nodes: [Node], links: [Link]) -> Groups {
  proved require are_in_range(nodes, links)
  claim result.group_of.size == nodes.size and are_in_flow_order(result, links)

  suppliers = graph.Graph.of(nodes, (edit edges, node) => {
    for inlet in node.inlets { edges.add(links[inlet].from) }
  })

  components = suppliers.strongly_connected_components().to_lists().map(group => group.sorted())
  groups = Groups.of(components, nodes.size) else panic("each node is in one component")
  if links.any(
    link => not link.amount.is_zero() and groups.group_of[link.from] > groups.group_of[link.to]
  ) {
    panic("a component comes after those that supply it")
  }

  groups
}
