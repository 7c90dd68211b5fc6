// Where one or more consecutive periods send what the stores hold at their start, and what's added
// during them. Origin n stands for what store n holds at the start.

import ./combination { Combination, worths }
import ./ratio { Ratio }
import ./schedule { Schedule }

pub data Transfer {
  // What each store holds at the end.
  kept: List<Combination>,
  // What each destination and loss receives.
  received: List<Combination>,
}

// Whether it has the schedule's stores and ends, and mentions only the stores and `count` things.
pub spec fn Transfer.fits(self, schedule: Schedule, count: Int) -> Bool {
  @kept.size == schedule.stores.size
    and @received.size == schedule.destinations.size + schedule.losses.size
    and @is_within(schedule.stores.size + count)
}

spec fn Transfer.is_within(self, limit: Int) -> Bool {
  (every value in @kept { value.is_within(0, limit) })
    and every value in @received { value.is_within(0, limit) }
}

// These periods, followed by the ones that come next.
pub fn Transfer.then(self, later: Transfer) -> Transfer {
  require later.received.size == @received.size
  claim result.is_join_of(self, later)

  var received = List<Combination>()

  for at, more in later.received {
    invariant received.size == at
    invariant every done, value in received {
      is_sum(value, @received[done], later.received[done], @kept)
    }

    received.push(Combination.total([@received[at], more.expanded(@kept)]))
  }

  Transfer { kept: later.kept.map(held => held.expanded(@kept)), received }
}

pub spec fn Transfer.is_join_of(self, earlier: Transfer, later: Transfer) -> Bool {
  @kept.size == later.kept.size
    and @received.size == earlier.received.size
    and @received.size == later.received.size
    and (every at, value in @kept { value.is_expansion_of(later.kept[at], earlier.kept) })
    and every at, value in @received {
      is_sum(value, earlier.received[at], later.received[at], earlier.kept)
    }
}

// Whether the value is the first, plus the second with the stock put in.
spec fn is_sum(
  value: Combination,
  first: Combination,
  second: Combination,
  kept: [Combination],
) -> Bool {
  any expanded: Combination {
    expanded.is_expansion_of(second, kept) and every origin: Int {
      value.part(origin) == first.part(origin).plus(expanded.part(origin))
    }
  }
}

pub proof fn join_fits(
  joined: Transfer,
  earlier: Transfer,
  later: Transfer,
  schedule: Schedule,
  count: Int,
) {
  require joined.is_join_of(earlier, later),
    earlier.fits(schedule, count),
    later.fits(schedule, count)
  claim joined.fits(schedule, count)

  spec limit = schedule.stores.size + count
  prove every at, value in joined.kept { value.is_within(0, limit) } by {
    combination.expansion_is_within(value, later.kept[at], earlier.kept, 0, limit)
  }

  prove every at, value in joined.received { value.is_within(0, limit) } by {
    prove every expanded: Combination {
      if expanded.is_expansion_of(later.received[at], earlier.kept) { expanded.is_within(0, limit) }
    } by {
      combination.expansion_is_within(expanded, later.received[at], earlier.kept, 0, limit)
    }
  }
}

// Joining two transfers is the same as making one after the other.
pub proof fn join_is_worth(
  joined: Transfer,
  earlier: Transfer,
  later: Transfer,
  held: [Ratio],
  origin: Int,
) {
  require joined.is_join_of(earlier, later)
  require held.size == earlier.kept.size, held.size <= origin <= Int.max_value()

  spec between = worths(earlier.kept, held, origin)
  claim worths(joined.kept, held, origin) == worths(later.kept, between, origin)
  claim every at, value in joined.received {
    value.worth(held, origin)
      == earlier.received[at].worth(held, origin).plus(later.received[at].worth(between, origin))
  } by {
    prove every expanded: Combination {
      if expanded.is_expansion_of(later.received[at], earlier.kept) and every other: Int {
        value.part(other) == earlier.received[at].part(other).plus(expanded.part(other))
      } {
        value.worth(held, origin) == earlier.received[at].worth(held, origin)
          .plus(later.received[at].worth(between, origin))
      }
    } by {
      combination.expansion_is_worth(expanded, later.received[at], earlier.kept, held, origin)
      combination.worth_adds(earlier.received[at], expanded, value, held, origin)
    }
  }
}
