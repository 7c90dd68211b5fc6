// A town's water, in megalitres a day. Part of the sewage is reclaimed and piped back to the
// factory, and part of that returns to the sewer again.

import flowtrace { Allocation, Blend, Edge, Fraction, Network, Trace }
import unicode

fn town() -> Network {
  Network {
    sources: ["river", "wells"],
    destinations: ["gardens", "farms", "sea"],
    losses: ["leaks", "steam"],
    edges: [
      Edge("river", "waterworks", 70),
      Edge("wells", "waterworks", 10),
      Edge("waterworks", "leaks", 8),
      Edge("waterworks", "homes", 72),
      Edge("homes", "gardens", 12),
      Edge("homes", "sewer", 60),
      Edge("wells", "factory", 20),
      Edge("factory", "steam", 10),
      Edge("factory", "sewer", 30),
      Edge("sewer", "sea", 40),
      Edge("sewer", "reclaimer", 50),
      Edge("reclaimer", "farms", 30),
      Edge("reclaimer", "factory", 20),
      Edge("pond", "fountain", 2),
      Edge("fountain", "pond", 2),
    ],
  }
}

fn describe(blend: Blend) -> Text {
  match blend {
    :traced(shares) => shares.map(share => "{share.source} {share.fraction}").join(", ")
    :untraceable => "untraceable"
    :no_flow => "no flow"
  }
}

// Prints a line for each allocation, with a column for each destination and loss.
fn print_table(network: Network, rows: Map<Text, Allocation>) {
  recipients = network.destinations + network.losses
  var lines: List<List<Text>> = [[""] + recipients + ["total"]]
  for label, row in rows {
    amounts = recipients.map(name => row.received_by(name) else panic("it's a recipient"))
    lines.push([label] + (amounts + [row.total]).map(amount => amount.to_fixed(2)))
  }

  Console.print(unicode.format_table(lines, [:left] + List.filled(recipients.size + 1, :right)))
}

fn main() {
  network = town()
  traced = Trace.of(network)

  Console.print("The blend on each edge")
  var blends = List<List<Text>>()
  for index, edge in network.edges {
    blends.push(["{edge.from} -> {edge.to}", "{edge.amount}", describe(traced.blend_on(index))])
  }

  Console.print(unicode.format_table(blends, [:left, :right]))
  for circulation in traced.untraceable {
    Console.print("No source feeds the loop through {circulation.nodes.join(", ")}.\n")
  }

  Console.print("Where each source's water went")
  print_table(network, traced.table())

  Console.print("Who bears the pumping, the reclaiming and the waterworks' upkeep")
  costs = traced.carry([
    :per_unit(:node("wells"), Fraction.from_int(4)),
    :per_unit(:node("reclaimer"), Fraction(5, 2)),
    :total(:node("waterworks"), Fraction.from_int(400)),
  ])

  print_table(network, Map.of_pairs([("cost", costs)]))

  Console.print("With one meter misread")
  var misread = copy network
  misread.edges[3].amount = Fraction(715, 10)
  _ = Trace.of(misread) catch refusal { Console.print("{refusal}") }
}
