// Where one or more consecutive periods send what the stores hold at their start, and what's added
// during them. Origin n stands for what store n holds at the start.

import ./combination { Combination, worths }
import ./ratio { Ratio }
import ./schedule { Schedule }

// What each destination and loss receives. Any that's left out receives nothing.
pub type Receipts = Map<Text, Combination>

// How much of an origin an end receives, if `held` is how much of that each store starts with.
pub spec fn receipt_of(received: Receipts, end: Text, held: [Ratio], origin: Int) -> Ratio {
  if received.get(end) is some(value) { value.worth(held, origin) } else { ratio.of(0) }
}

pub data Transfer {
  // What each store holds at the end.
  kept: List<Combination>,
  received: Receipts,
}

// Whether it has the schedule's stores, and mentions only those and `count` things.
pub spec fn Transfer.fits(self, schedule: Schedule, count: Int) -> Bool {
  @kept.size == schedule.stores.size and @is_within(schedule.origin(count))
}

spec fn Transfer.is_within(self, limit: Int) -> Bool {
  (every value in @kept { value.is_within(0, limit) })
    and every _, value in @received { value.is_within(0, limit) }
}

// These periods, followed by the ones that come next.
pub fn Transfer.then(self, later: Transfer) -> Transfer {
  claim result.is_join_of(self, later)

  var received = copy @received
  add_receipts(edit received, later.received, @kept)
  Transfer { kept: all_expanded(later.kept, @kept), received }
}

// Puts what the stores held into values that are in terms of that.
pub fn all_expanded(values: [Combination], held: [Combination]) -> List<Combination> {
  claim are_expansions(result, values, held)

  values.map(value => value.expanded(held))
}

pub spec fn are_expansions(
  found: [Combination],
  values: [Combination],
  held: [Combination],
) -> Bool {
  found.size == values.size and every at, value in found { value.is_expansion_of(values[at], held) }
}

// Adds later receipts, which are in terms of what the stores then held.
pub fn add_receipts(edit received: Receipts, later: Receipts, held: [Combination]) {
  claim every end: Text {
    is_sum(received.get(end), (old received).get(end), later.get(end), held)
  }

  for end, more in later {
    invariant every name: Text {
      if _rest.has(name) {
        identical(received.get(name), (old received).get(name))
      } else {
        is_sum(received.get(name), (old received).get(name), later.get(name), held)
      }
    }

    sum = plus_expanded(received.get(end), more, held)
    received[end] = sum
  }
}

fn plus_expanded(first: read Combination?, more: Combination, held: [Combination]) -> Combination {
  claim is_sum(result, first, more, held)

  expanded = more.expanded(held)
  before = first else return expanded
  Combination.total([before, expanded])
}

pub spec fn Transfer.is_join_of(self, earlier: Transfer, later: Transfer) -> Bool {
  are_expansions(@kept, later.kept, earlier.kept) and every end: Text {
    is_sum(@received.get(end), earlier.received.get(end), later.received.get(end), earlier.kept)
  }
}

// Whether the sum is the first, plus the second with the stock put in. Either may be missing.
pub spec fn is_sum(
  sum: Combination?,
  first: Combination?,
  second: Combination?,
  held: [Combination],
) -> Bool {
  more = second else return identical(sum, first)
  value = sum else return false
  before = first else return value.is_expansion_of(more, held)
  any expanded: Combination {
    expanded.is_expansion_of(more, held) and every origin: Int {
      value.part(origin) == before.part(origin).plus(expanded.part(origin))
    }
  }
}

pub proof fn join_fits(
  joined: Transfer,
  earlier: Transfer,
  later: Transfer,
  schedule: Schedule,
  count: Int,
) {
  require joined.is_join_of(earlier, later),
    earlier.fits(schedule, count),
    later.fits(schedule, count)
  claim joined.fits(schedule, count)

  spec limit = schedule.origin(count)
  prove every at, value in joined.kept { value.is_within(0, limit) } by {
    combination.expansion_is_within(value, later.kept[at], earlier.kept, 0, limit)
  }

  prove every end, value in joined.received { value.is_within(0, limit) } by {
    sum_is_within(value, earlier.received.get(end), later.received.get(end), earlier.kept, 0, limit)
  }
}

pub proof fn sum_is_within(
  sum: Combination,
  first: Combination?,
  second: Combination?,
  kept: [Combination],
  low: Int,
  high: Int,
) {
  require is_sum(sum, first, second, kept), low <= kept.size <= Size.max_items()
  require if first is some(before) { before.is_within(low, high) }
  require if second is some(more) { more.is_within(0, high) }
  require every value in kept { value.is_within(low, high) }
  claim sum.is_within(low, high)

  if second is some(more) {
    if first is some(before) {
      prove every expanded: Combination {
        if expanded.is_expansion_of(more, kept) { expanded.is_within(low, high) }
      } by {
        combination.expansion_is_within(expanded, more, kept, low, high)
      }

      prove every origin: Int { low <= origin < high or sum.part(origin).top == 0 }
    } else {
      combination.expansion_is_within(sum, more, kept, low, high)
    }
  }
}

// Joining two transfers is the same as making one after the other.
pub proof fn join_is_worth(
  joined: Transfer,
  earlier: Transfer,
  later: Transfer,
  held: [Ratio],
  origin: Int,
) {
  require joined.is_join_of(earlier, later)
  require held.size == earlier.kept.size, held.size <= origin <= Int.max_value()

  spec between = worths(earlier.kept, held, origin)
  claim worths(joined.kept, held, origin) == worths(later.kept, between, origin)
  claim every end: Text {
    receipt_of(joined.received, end, held, origin)
      == receipt_of(earlier.received, end, held, origin)
        .plus(receipt_of(later.received, end, between, origin))
  } by {
    sum_is_worth(joined.received, earlier.received, later.received, end, earlier.kept, held, origin)
  }

  // This gives the first claim, on what's kept.
  expansions_are_worth(joined.kept, later.kept, earlier.kept, held, origin)
}

pub proof fn expansions_are_worth(
  joined: [Combination],
  later: [Combination],
  earlier: [Combination],
  held: [Ratio],
  origin: Int,
) {
  require are_expansions(joined, later, earlier)
  require held.size == earlier.size <= Size.max_items(), held.size <= origin <= Int.max_value()

  spec between = worths(earlier, held, origin)
  claim worths(joined, held, origin) == worths(later, between, origin)

  prove every at, value in joined {
    value.worth(held, origin) == later[at].worth(between, origin)
  } by {
    combination.expansion_is_worth(value, later[at], earlier, held, origin)
  }
}

pub proof fn sum_is_worth(
  sum: Receipts,
  first: Receipts,
  second: Receipts,
  end: Text,
  kept: [Combination],
  held: [Ratio],
  origin: Int,
) {
  require is_sum(sum.get(end), first.get(end), second.get(end), kept)
  require held.size == kept.size <= Size.max_items(), held.size <= origin <= Int.max_value()

  spec between = worths(kept, held, origin)
  claim receipt_of(sum, end, held, origin)
    == receipt_of(first, end, held, origin).plus(receipt_of(second, end, between, origin))

  if sum.get(end) is some(value) and second.get(end) is some(more) {
    if first.get(end) is some(before) {
      prove every expanded: Combination {
        if expanded.is_expansion_of(more, kept) and every other: Int {
          value.part(other) == before.part(other).plus(expanded.part(other))
        } {
          value.worth(held, origin) == before.worth(held, origin).plus(more.worth(between, origin))
        }
      } by {
        combination.expansion_is_worth(expanded, more, kept, held, origin)
        combination.worth_adds(before, expanded, value, held, origin)
      }
    } else {
      combination.expansion_is_worth(value, more, kept, held, origin)
    }
  }
}
