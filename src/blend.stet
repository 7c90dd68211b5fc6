// Whose a flow is.

import big { Integer }
import ./combination { Combination }
import ./fraction { Fraction }
import ./layout { Layout }
import ./mixing { Injection }
import ./ratio { Ratio }

// A traced flow has a share for each source that contributes to it, in the order declared.
pub type Blend = traced(List<Share>) | untraceable | no_flow

pub data Share { source: Text, fraction: Fraction }

// The fraction that came from a source, or none if this isn't a traced flow.
pub fn Blend.share_of(self, source: Str) -> Fraction? {
  :traced(shares) = self else return none
  shares.first_where(share => share.source == source)?.fraction else Fraction.zero()
}

// If it's traced, its shares are all positive and add up to one.
pub spec fn Blend.is_whole(self) -> Bool {
  if self is :traced(shares) {
    total(shares) == ratio.of(1) and every share in shares { share.fraction.value().top > 0 }
  } else {
    true
  }
}

spec fn total(shares: [Share]) -> Ratio {
  last = shares.last() else return ratio.of(0)
  total(shares[..shares.size - 1]).plus(last.fraction.value())
}

// Returns what each node's flow is made of. Its origins are the numbers of the sources.
pub fn compositions(layout: Layout) -> List<Combination> {
  var supplies = List<Injection>()
  for number, node in layout.nodes {
    if node.role == :source and node.is_fed {
      supplies.push(Injection { node: number, origin: number, quantity: node.throughput })
    }
  }

  mixing.concentrations(layout, supplies)
}

// The blend at a node, given its composition.
pub fn at_node(layout: Layout, node: Int, composition: Combination) -> Blend {
  proved require 0 <= node < layout.nodes.size
  claim result.is_whole()
  claim (result is :no_flow) == (layout.nodes[node].throughput.value().top == 0)
  claim (result is :traced(_)) == layout.nodes[node].is_fed

  if layout.nodes[node].throughput.is_zero() { return :no_flow }
  if not layout.nodes[node].is_fed { return :untraceable }

  divisor = composition.divisor
  var shares = List<Share>(), sum = Integer.from_int(0)
  for (source, weight) in composition.origins() {
    invariant total(shares) == Ratio(sum.value(), divisor.value())
    invariant every share in shares { share.fraction.value().top > 0 }

    if weight.sign() <= 0 { panic("a share is positive") }
    fraction = Fraction.from_big(weight, divisor)
    proof ratio.tops_add(sum.value(), weight.value(), divisor.value())
    shares.push(Share { source: layout.nodes[source].name, fraction })
    sum = sum.add(weight)
  }

  if sum.compare(divisor) != 0 { panic("the shares add up to one") }
  proof ratio.equal_by_crossing(sum.value(), divisor.value(), 1, 1)
  :traced(shares)
}
