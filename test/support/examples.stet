// What the tests and the scripts share. It isn't a .tests file, since a script can't import one.

import flowtrace { Blend, Edge, Fraction, Run, Store }

// A store that opens with these amounts of sources.
pub fn holding(name: Str, amounts: [(Text, Int)]) -> Store {
  Store { name, opening: Map.of(amounts, ((source, amount)) => (source, Fraction(amount, 1))) }
}

pub fn waterworks() -> Run {
  Run {
    sources: ["river", "well"],
    destinations: ["town", "farm"],
    losses: ["leak"],
    stores: [holding("tank", [("well", 20)])],
    periods: [
      [Edge("river", "tank", 80), Edge("tank", "town", 40)],
      [],
      [Edge("well", "tank", 40), Edge("tank", "farm", 50), Edge("tank", "leak", 25)],
    ],
  }
}

pub fn describe(found: Blend?) -> Text {
  match found else return "unknown" {
    :traced(shares) => shares.map(share => "{share.source} {share.fraction}").join(", ")
    :untraceable => "untraceable"
    :no_flow => "no flow"
  }
}
