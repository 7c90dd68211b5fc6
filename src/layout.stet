// A network with its nodes numbered, and its shape worked out.

part proofs/numbering

import graph
import ./fraction { Fraction }
import ./network { Edge, Network, inflow, inlets, outflow }
import ./ratio

pub type Role = source | destination | loss | junction

pub data Node {
  name: Text,
  role: Role,
  // What a source sends, or what any other node receives.
  throughput: Fraction = Fraction.zero(),
  // The indexes of the links that bring it something.
  inlets: List<Int> = [],
  // Whether any flow from a source gets here.
  is_fed: Bool = false,
}

// An edge between numbered nodes. It has the same index as its Edge.
pub data Link { from: Int, to: Int, amount: Fraction }

pub type Layout {
  pub readonly network: ProofOnly<Network>,
  // The sources come first, then the destinations and the losses, each in the order declared.
  pub readonly nodes: List<Node>,
  pub readonly links: List<Link>,
  pub readonly numbers: Map<Text, Int>,
  // Nodes that flow into each other form a group, and any other node is a group by itself. A group
  // comes after all those that supply it, and its members are in ascending order.
  pub readonly groups: List<List<Int>>,
}
  claim @network.is_well_formed() and @network.is_balanced()
  claim is_numbering(@numbers, @nodes)
  claim every name: Text { @numbers.has(name) == @network.has_node(name) }
  claim are_links_for(@links, @network.edges, @nodes)
  claim every node in @nodes { node.is_true_of(@network, @network.edges) }

spec fn is_numbering(numbers: Map<Text, Int>, nodes: [Node]) -> Bool {
  (every number, node in nodes { numbers.get(node.name) == number })
    and every name, number in numbers { 0 <= number < nodes.size and nodes[number].name == name }
}

spec fn are_links_for(links: [Link], edges: [Edge], nodes: [Node]) -> Bool {
  links.size == edges.size and every at, link in links {
    0 <= link.from < nodes.size
      and nodes[link.from].name == edges[at].from
      and 0 <= link.to < nodes.size
      and nodes[link.to].name == edges[at].to
      and identical(link.amount, edges[at].amount)
  }
}

// Whether the node has its declared role, and the flow that these edges give it.
spec fn Node.is_true_of(self, network: Network, edges: [Edge]) -> Bool {
  @role == role_of(network, @name)
    and @throughput.value()
      == (if @role == :source { outflow(edges, @name) } else { inflow(edges, @name) })
    and @inlets == inlets(edges, @name)
}

spec fn role_of(network: Network, name: Text) -> Role {
  if network.sources.has(name) { return :source }
  if network.destinations.has(name) { return :destination }
  if network.losses.has(name) { :loss } else { :junction }
}

// Flow that goes round and round without having come from any source. `edges` has their indexes.
pub data Circulation { nodes: List<Text>, edges: List<Int> }

pub fn Layout.of(network: Network) -> Layout {
  proved require network.is_well_formed() and network.is_balanced()
  claim identical(result.network, network)

  var draft = Draft {}
  draft.declare(network.sources, :source, proof_only(network))
  draft.declare(network.destinations, :destination, proof_only(network))
  draft.declare(network.losses, :loss, proof_only(network))
  for at, edge in network.edges {
    invariant draft.describes(network, network.edges[..at])
    invariant every name: Text {
      draft.numbers.has(name)
        == (not network.is_junction(name)
          or any done in network.edges[..at] { done.from == name or done.to == name })
    }

    from = draft.number(edge.from, :junction, proof_only(network))
    to = draft.number(edge.to, :junction, proof_only(network))
    draft.add_link(Link { from, to, amount: edge.amount }, proof_only(network))
  }

  groups = draft.find_groups()
  Draft { nodes, links, numbers } = take draft
  Layout { network: proof_only(network), nodes, links, numbers, groups }
}

// In a balanced network, a group that gets nothing from a source can't send anything out either.
// So each is a closed circulation, unless it has no flow at all.
pub fn Layout.circulations(self) -> List<Circulation> {
  var found = List<Circulation>()
  for group in @groups {
    if @nodes[group[0]].is_fed { continue }
    edges = group.flat_map(node => @nodes[node].inlets).sorted()
    if edges.is_empty() { continue }
    found.push(Circulation { nodes: group.map(node => @nodes[node].name), edges })
  }

  found.sort_by_int(circulation => circulation.edges[0])
  found
}

// A layout that has only the first of the network's edges.
data Draft { nodes: List<Node> = [], links: List<Link> = [], numbers: Map<Text, Int> = Map() }

spec fn Draft.describes(self, network: Network, edges: [Edge]) -> Bool {
  is_numbering(@numbers, @nodes)
    and are_links_for(@links, edges, @nodes)
    and every node in @nodes { node.is_true_of(network, edges) }
}

spec fn Draft.is_start_of(self, network: Network) -> Bool {
  @links.size <= network.edges.size and @describes(network, network.edges[..@links.size])
}

fn Draft.declare(edit self, names: [Text], role: Role, network: ProofOnly<Network>) {
  proved require @is_start_of(network), every name in names { role_of(network, name) == role }
  claim @is_start_of(network) and @links.size == old @links.size
  claim every name: Text {
    @numbers.has(name) == ((old @numbers).has(name) or names.has(name))
  }

  for at, added in names {
    invariant @is_start_of(network) and @links.size == old @links.size
    invariant every name: Text {
      @numbers.has(name) == ((old @numbers).has(name) or names[..at].has(name))
    }

    _ = @number(added, role, network)
  }
}

// Returns a name's number. If the name is new, it's added with this role.
fn Draft.number(edit self, name: Text, role: Role, network: ProofOnly<Network>) -> Int {
  proved require @is_start_of(network), @numbers.has(name) or role_of(network, name) == role
  claim @is_start_of(network) and @links.size == old @links.size
  claim @numbers.get(name) == result
  claim every other: Text {
    other == name or @numbers.get(other) == (old @numbers).get(other)
  }

  claim if (old @numbers).get(name) is some(number) { result == number }

  if @numbers.get(name) is some(number) { return number }
  proof has_no_flow_yet(network.edges[..@links.size], name)
  @numbers[name] = @nodes.size
  @nodes.push(Node { name, role })
  @nodes.size - 1
}

fn Draft.add_link(edit self, take link: Link, network: ProofOnly<Network>) {
  proved require @is_start_of(network), @links.size < network.edges.size, network.is_well_formed()
  proved require @numbers.get(network.edges[@links.size].from) == link.from
  proved require @numbers.get(network.edges[@links.size].to) == link.to
  proved require identical(network.edges[@links.size].amount, link.amount)
  claim @is_start_of(network) and @links.size == old @links.size + 1
  claim identical(@numbers, old @numbers)

  // A link that carried nothing doesn't connect its ends, so it can't feed a loop.
  if not link.amount.is_zero() {
    @nodes[link.to].inlets.push(@links.size)
    @nodes[link.to].throughput.increase(link.amount)
    edit sender = @nodes[link.from]
    if sender.role == :source {
      sender.throughput.increase(link.amount)
      sender.is_fed = true
    }
  }

  @links.push(link)
}

fn Draft.find_groups(edit self) -> List<List<Int>> {
  suppliers = graph.Graph.of(@nodes, (edit edges, node) => {
    for inlet in node.inlets { edges.add(@links[inlet].from) }
  })

  is_fed = suppliers.ancestors(@nodes.map(node => node.is_fed))
  for number, edit node in @nodes { node.is_fed = is_fed[number] }
  suppliers.strongly_connected_components().to_lists().map(group => group.sorted())
}
