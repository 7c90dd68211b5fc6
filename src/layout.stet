// A network with its nodes numbered, and its shape worked out.

import graph
import ./fraction { Fraction }
import ./network { Network }

pub type Role = source | destination | loss | junction

pub data Node {
  name: Text,
  role: Role,
  // What a source sends, or what any other node receives.
  throughput: Fraction = Fraction.zero(),
  // The indexes of the links that bring it something.
  inlets: List<Int> = [],
  // Whether any flow from a source gets here.
  is_fed: Bool = false,
}

// An edge between numbered nodes. It has the same index as its Edge.
pub data Link { from: Int, to: Int, amount: Fraction }

pub type Layout {
  // The sources come first, then the destinations and the losses, each in the order declared.
  pub readonly nodes: List<Node> = [],
  pub readonly links: List<Link> = [],
  pub readonly numbers: Map<Text, Int> = Map(),
  // Nodes that flow into each other form a group, and any other node is a group by itself. A group
  // comes after all those that supply it, and its members are in ascending order.
  pub readonly groups: List<List<Int>> = [],
}

// Flow that goes round and round without having come from any source. `edges` has their indexes.
pub data Circulation { nodes: List<Text>, edges: List<Int> }

// The network must have passed `refusal.check`.
pub fn Layout.of(network: Network) -> Layout {
  var layout = Layout {}
  for name in network.sources { _ = layout.number(name, :source) }
  for name in network.destinations { _ = layout.number(name, :destination) }
  for name in network.losses { _ = layout.number(name, :loss) }
  for edge in network.edges {
    from = layout.number(edge.from, :junction)
    to = layout.number(edge.to, :junction)
    layout.add_link(Link { from, to, amount: edge.amount })
  }

  layout.find_groups()
  layout
}

// In a balanced network, a group that gets nothing from a source can't send anything out either.
// So each is a closed circulation, unless it has no flow at all.
pub fn Layout.circulations(self) -> List<Circulation> {
  var found = List<Circulation>()
  for group in @groups {
    if @nodes[group[0]].is_fed { continue }
    edges = group.flat_map(node => @nodes[node].inlets).sorted()
    if edges.is_empty() { continue }
    found.push(Circulation { nodes: group.map(node => @nodes[node].name), edges })
  }

  found.sort_by_int(circulation => circulation.edges[0])
  found
}

// Returns a name's number. If the name is new, it's added with this role.
fn Layout.number(edit self, name: Str, role: Role) -> Int {
  if @numbers.get(name) is some(number) { return number }
  @numbers[name] = @nodes.size
  @nodes.push(Node { name, role })
  @nodes.size - 1
}

fn Layout.add_link(edit self, take link: Link) {
  // A link that carried nothing doesn't connect its ends, so it can't feed a loop.
  if not link.amount.is_zero() {
    @nodes[link.to].inlets.push(@links.size)
    @nodes[link.to].throughput.increase(link.amount)
    edit sender = @nodes[link.from]
    if sender.role == :source {
      sender.throughput.increase(link.amount)
      sender.is_fed = true
    }
  }

  @links.push(link)
}

fn Layout.find_groups(edit self) {
  suppliers = graph.Graph.of(@nodes, (edit edges, node) => {
    for inlet in node.inlets { edges.add(@links[inlet].from) }
  })

  is_fed = suppliers.ancestors(@nodes.map(node => node.is_fed))
  for number, edit node in @nodes { node.is_fed = is_fed[number] }
  @groups = suppliers.strongly_connected_components().to_lists().map(group => group.sorted())
}
