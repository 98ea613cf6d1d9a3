// Counts the ways to roll each total. Every way is equally likely, so a total's chance is its share
// of all the ways, and the counting needs only whole numbers.
part proofs/tally

import big { Integer, Nat }
import ./whole { Whole }

// `ways[i]` is the number of ways to roll `lowest + i`. It's zero for a total that can't be rolled.
pub data Tally { lowest: Integer, ways: List<Nat> } where ways.size > 0

// Counts the partial outcomes as they're tracked, to check the forecast that the limit relies on.
pub data Meter { outcomes: Int = 0 }

pub spec fn sum_of(ways: [Nat]) -> Int { ways.sum(count => count.value()) }

// The number of ways to roll the total at index `at`, which may be outside the list.
pub spec fn ways_at(ways: [Nat], at: Int) -> Int {
  if 0 <= at < ways.size { ways[at].value() } else { 0 }
}

// The number of ways to pick a roll from each list so that their indexes add up to `at`.
pub spec fn pairs_making(first: [Nat], second: [Nat], at: Int) -> Int {
  if second.size == 0 { return 0 }
  last = second.size - 1
  pairs_making(first, second[..last], at) + ways_at(first, at - last) * second[last].value()
}

pub spec fn Tally.ways_to_roll(self, total: Int) -> Int { ways_at(@ways, total - @lowest.value()) }

// The number of ways to pick `count` rolls, one after another, whose indexes add up to `at`.
pub spec fn picks_making(ways: [Nat], count: Int, at: Int) -> Int {
  decreases count

  if count <= 0 {
    return if at == 0 { 1 } else { 0 }
  }

  range_list(0, ways.size)
    .sum(index => ways_at(ways, index) * picks_making(ways, count - 1, at - index))
}

// A total that involves no dice.
pub fn Tally.certain(take total: Integer) -> Tally {
  claim result.lowest == old total and result.ways.size == 1 and sum_of(result.ways) == 1

  Tally { lowest: total, ways: [Nat.from_u64(1)] }
}

pub fn add_up(ways: [Nat]) -> Nat {
  claim result.value() == sum_of(ways)

  var sum = Nat.zero()
  for count in ways { sum = sum.add(count) }
  sum
}

// Extends each partial outcome in `source` by a step that adds `shift` to its total and can happen
// in `factor` ways, and adds the results to `target`.
pub fn extend_into(edit target: [Nat], source: [Nat], shift: Int, factor: Nat, edit meter: Meter) {
  require 0 <= shift <= target.size - source.size
  claim meter.outcomes == old meter.outcomes + source.size
  claim every at in 0..target.size {
    target[at].value() == (old target)[at].value() + ways_at(source, at - shift) * factor.value()
  }

  claim sum_of(target) == sum_of(old target) + sum_of(source) * factor.value()

  meter.outcomes += source.size
  for index, count in source {
    target[shift + index] = target[shift + index].add(count.mul(factor))
  }
}

// The sum of two independent rolls.
pub fn Tally.plus(self, other: Tally, edit meter: Meter) -> Tally {
  claim meter.outcomes == old meter.outcomes + @ways.size * other.ways.size
  claim result.lowest.value() == @lowest.value() + other.lowest.value()
  claim result.ways.size == @ways.size + other.ways.size - 1
  claim every at in 0..result.ways.size {
    result.ways[at].value() == pairs_making(@ways, other.ways, at)
  }

  // No pair of rolls is lost or counted twice.
  claim sum_of(result.ways) == sum_of(@ways) * sum_of(other.ways)

  var ways = List.filled(@ways.size + other.ways.size - 1, Nat.zero())
  for shift, factor in other.ways {
    invariant every at in 0..ways.size {
      ways[at].value() == pairs_making(@ways, other.ways[..shift], at)
    }

    invariant sum_of(ways) == sum_of(@ways) * sum_of(other.ways[..shift])

    extend_into(edit ways, @ways, shift, factor, edit meter)
  }

  Tally { lowest: @lowest.add(other.lowest), ways }
}

// The partial outcomes that `repeated` goes through, for a roll that has this many `values`.
pub spec fn outcomes_to_repeat(values: Int, count: Int) -> Int {
  if count <= 0 { return 0 }
  outcomes_to_repeat(values, count - 1) + ((count - 1) * (values - 1) + 1) * values
}

// The sum of `count` independent rolls.
pub fn Tally.repeated(self, count: Int, edit meter: Meter) -> Tally {
  require count >= 0
  claim meter.outcomes == old meter.outcomes + outcomes_to_repeat(@ways.size, count)
  claim result.lowest.value() == count * @lowest.value()
  claim result.ways.size == count * (@ways.size - 1) + 1
  claim every at: Whole {
    ways_at(result.ways, at.value) == picks_making(@ways, count, at.value)
  }

  claim sum_of(result.ways) == big.power(sum_of(@ways), count)

  var sum = Tally.certain(Integer.from_int(0))
  for done in 0..count {
    // The sum has the ways for the rolls so far.
    invariant every at: Whole {
      ways_at(sum.ways, at.value) == picks_making(@ways, done, at.value)
    }

    invariant sum.ways.size == done * (@ways.size - 1) + 1

    spec before = sum.ways
    sum = sum.plus(self, edit meter)
    prove every at: Whole {
      ways_at(sum.ways, at.value) == picks_making(@ways, done + 1, at.value)
    } by {
      no_pairs_outside(before, @ways, at.value)
      one_more_pick(before, @ways, done, @ways.size, at.value)
    }
  }

  sum
}

// The same rolls, with the sign of each total reversed.
pub fn Tally.negated(self) -> Tally {
  claim result.lowest.value() == -(@lowest.value() + @ways.size - 1)
  claim result.ways == @ways.reversed()
  claim sum_of(result.ways) == sum_of(@ways)

  Tally { lowest: @lowest.add_int(@ways.size - 1).neg(), ways: @ways.reversed() }
}
