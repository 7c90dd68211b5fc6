// Every period of a run, solved, with what the stores held at first. It follows `count` things,
// whose origins come after the stores'.

part proofs/spans

import ./combination { Combination, parts_in, worths }
import ./fraction { Fraction }
import ./mixing { Injection }
import ./network { Levels }
import ./ratio { Ratio }
import ./run { Run }
import ./schedule { Schedule }
import ./solution {
  Passage, Solution, are_additions, passage_adds_up, passage_is_never_negative, passage_mixes,
  transfer_is_true,
}
import ./transfer { Receipts, Transfer, receipt_of }

pub type Journal {
  pub readonly schedule: Frozen<Schedule>,
  pub readonly count: Size,
  pub readonly opening: List<Combination>,
  pub readonly solutions: List<Solution>,
}
  claim is_opening(@opening, @schedule, @count)
  claim @solutions.size == @schedule.periods.size
  claim every at, solution in @solutions {
    solution.solves(@schedule, @schedule.periods[at], @count)
  }

// The first origin that it doesn't use.
pub spec fn Journal.limit(self) -> Int { @schedule.origin(@count) }

// Each store has only the things that are followed, and none of them if it's empty.
pub spec fn is_opening(opening: [Combination], schedule: Schedule, count: Int) -> Bool {
  opening.size == schedule.stores.size and every at, held in opening {
    held.is_within(schedule.origin(0), schedule.origin(count))
      and (schedule.run.stock(0, schedule.stores[at]).top != 0 or held.is_within(0, 0))
  }
}

pub spec fn are_added(added: [List<Injection>], schedule: Schedule, count: Int) -> Bool {
  added.size == schedule.periods.size and every at, injections in added {
    are_additions(injections, schedule.periods[at], schedule.origin(0), schedule.origin(count))
  }
}

// `opening` has what each store holds at first, and `added` what enters the flow in each period.
pub fn Journal.of(
  schedule: Frozen<Schedule>,
  count: Size,
  take opening: List<Combination>,
  added: [List<Injection>],
) -> Journal {
  proved require is_opening(opening, schedule, count), are_added(added, schedule, count)
  claim identical(result.schedule, schedule) and result.count == count
  claim identical(result.opening, old opening)
  claim every at, solution in result.solutions { identical(solution.added, added[at]) }

  var solutions = List<Solution>()
  for at, injections in added {
    invariant solutions.size == at and every done, solution in solutions {
      solution.solves(schedule, schedule.periods[done], count)
        and identical(solution.added, added[done])
    }

    solutions.push(Solution.of(schedule, at, injections, count))
  }

  Journal { schedule, count, opening, solutions }
}

// The way of one thing through the run, for use in claims.
pub spec type Course { internal journal: Journal, internal origin: Int }
  where journal.schedule.stores.size <= origin <= Int.max_value()

pub spec fn Journal.course(self, thing: Int) -> Course {
  require 0 <= thing <= Size.largest()

  Course { journal: self, origin: @schedule.origin(thing) }
}

pub spec fn Course.run(self) -> Run { @journal.schedule.run }

pub spec fn Course.at(self, period: Int) -> Passage {
  require 0 <= period < @journal.solutions.size

  Passage {
    schedule: @journal.schedule,
    period: @journal.schedule.periods[period],
    solution: @journal.solutions[period],
    count: @journal.count,
    amounts: @amounts(period),
    origin: @origin,
  }
}

// What a destination or a loss receives in the periods `first..stop`.
pub spec fn Course.received(self, first: Int, stop: Int, name: Text) -> Ratio {
  decreases stop

  if not (0 <= first < stop <= @journal.solutions.size) { return ratio.of(0) }
  @received(first, stop - 1, name).plus(@at(stop - 1).received(name))
}

// What's supplied or charged in the periods `first..stop`.
pub spec fn Course.added(self, first: Int, stop: Int) -> Ratio {
  decreases stop

  if not (0 <= first < stop <= @journal.solutions.size) { return ratio.of(0) }
  @added(first, stop - 1).plus(@at(stop - 1).total_added())
}

// Whether it mixes evenly in every period, and each period opens with what the last one kept.
pub spec fn Course.is_even_mix(self) -> Bool {
  (every period in 0..@journal.solutions.size { @at(period).is_even_mix() })
    and every period in 1..@journal.solutions.size {
      every store: Text { @at(period).held(store) == @at(period - 1).kept(store) }
    }
}

// Whether no flow and no store ever holds a negative amount of it.
pub spec fn Course.is_never_negative(self) -> Bool {
  every period in 0..@journal.solutions.size {
    every node: Text {
      @at(period).level(node).top >= 0 and @at(period).held(node).top >= 0
    }
  }
}

// The transfer over the periods `first..stop`. Joining halves keeps most of the work on short
// numbers, where a period at a time wouldn't.
pub fn Journal.across(self, first: Int, stop: Int) -> Transfer {
  require 0 <= first < stop <= @solutions.size
  claim @has_transfer(result, first, stop)
  decreases stop - first

  if stop == first + 1 {
    proof period_transfers(self, first)
    return @solutions[first].transfer
  }

  middle = first + (stop - first) / 2
  earlier = @across(first, middle)
  later = @across(middle, stop)
  joined = earlier.then(later)
  proof spans_join(self, earlier, later, joined, first, middle, stop)
  joined
}

// What that transfer keeps in the stores, without the work of finding its receipts.
pub fn Journal.kept_across(self, first: Int, stop: Int) -> List<Combination> {
  require 0 <= first < stop <= @solutions.size
  claim @keeps(result, first, stop)
  decreases stop - first

  if stop == first + 1 {
    // One period's own transfer is true of its stock too.
    proof period_transfers(self, first)
    return @solutions[first].transfer.kept
  }

  middle = first + (stop - first) / 2
  earlier = @kept_across(first, middle)
  later = @kept_across(middle, stop)
  joined = transfer.all_expanded(later, earlier)
  proof kept_joins(self, earlier, later, joined, first, middle, stop)
  joined
}

// How much of each thing is added in the periods `first..stop`.
pub fn Journal.added(self, first: Int, stop: Int) -> List<Fraction> {
  require 0 <= first < stop <= @solutions.size
  claim result.size == @count
  claim every thing, total in result { total.value() == @course(thing).added(first, stop) }

  var totals = List.filled(@count, Fraction.zero())
  for period in first..stop {
    invariant totals.size == @count
    invariant every thing, total in totals { total.value() == @course(thing).added(first, period) }

    add_to(edit totals, @solutions[period].added, @schedule)
  }

  totals
}

fn add_to(edit totals: [Fraction], added: [Injection], schedule: Schedule) {
  proved require every injection in added {
    schedule.origin(0) <= injection.origin < schedule.origin(totals.size)
  }

  claim every thing, total in totals {
    total.value()
      == (old totals)[thing].value().plus(solution.added_in_all(added, schedule.origin(thing)))
  }

  for at, injection in added {
    invariant every thing, total in totals {
      total.value() == (old totals)[thing].value()
        .plus(solution.added_in_all(added[..at], schedule.origin(thing)))
    }

    followed = schedule.thing_of(injection.origin)
    proof ratio.plus_regroups(
      (old totals)[followed].value(),
      solution.added_in_all(added[..at], injection.origin),
      injection.quantity.value(),
    )
    totals[followed].increase(injection.quantity)
  }
}
