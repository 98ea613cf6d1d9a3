// Counts the totals of a pool that keeps only some of its dice, without listing its rolls.
//
// The count goes through a die's values from the lowest up, and decides how many of the dice show
// each one. The first dice to be placed are the ones that are kept, so a partial outcome is just
// how many dice are placed and their total. Once enough are placed, the rest may show anything
// higher. To keep the highest dice, it's given the values in reverse order. What a kept die adds to
// the total, its points, may be its value or its score.
part proofs/keep_rows, proofs/keep_step

import big { Integer, Nat }
import ./binomial { binomial, next_binomial, none_to_choose }
import ./expression { End, Keep }
import ./fraction { divide_exactly }
import ./meaning { first_dice, inserted }
import ./scores { Scores, points_at }
import ./tally { Meter, Tally, add_up, extend_into, sum_of, ways_at }
import ./whole { Whole }

// The number of ways for `left` more dice to join a ranked `hand`, so that the points of its lowest
// `kept` add up to `at`. Here a die shows an index of `ways` and `points`, from `least` up.
pub spec fn hands_making(
  ways: [Nat],
  points: [Int],
  least: Int,
  hand: [Int],
  left: Int,
  kept: Int,
  at: Int,
) -> Int {
  decreases left

  if left <= 0 {
    return if first_dice(hand, kept).sum(index => points_at(points, index)) == at { 1 } else { 0 }
  }

  range_list(least, ways.size).sum(index => {
    ways_at(ways, index)
      * hands_making(ways, points, least, inserted(hand, index, :lowest), left - 1, kept, at)
  })
}

// In a sum, a die's points are how far it is from the value that the keep rule prefers.
pub spec fn indexes_of(ways: [Nat]) -> [Int] { range_list(0, ways.size) }

// The partial outcomes that keeping goes through, for a die that has this many `values`.
pub spec fn outcomes_to_keep(values: Int, kept: Int) -> Int {
  if values <= 0 { return 0 }
  outcomes_to_keep(values - 1, kept) + outcomes_in_last_rows(values - 1, kept, kept)
}

// At one value, each total in a row goes on in as many ways as the row needs dice. No die so far
// has added more than `most`.
pub spec fn outcomes_in_last_rows(most: Int, kept: Int, rows: Int) -> Int {
  if rows <= 0 { return 0 }
  outcomes_in_last_rows(most, kept, rows - 1) + ((kept - rows) * most + 1) * rows
}

spec fn outcomes_within(most: [Int], kept: Int) -> Int {
  most.sum(each => outcomes_in_last_rows(each, kept, kept))
}

// The same items, starting from the end that a keep rule prefers.
pub spec fn best_first<T: Exact>(items: [T], end: End) -> [T] {
  if end == :lowest { items } else { items.reversed() }
}

// The sum of the dice that are kept, out of `count`.
pub fn keep_sum(die: Tally, count: Int, keep: Keep, edit meter: Meter) -> Tally {
  require keep.count <= count
  claim meter.outcomes == old meter.outcomes + outcomes_to_keep(die.ways.size, keep.count)
  claim result.lowest.value() == keep.count * die.lowest.value()
  claim result.ways.size == keep.count * (die.ways.size - 1) + 1
  claim every at: Whole {
    ways_at(best_first(result.ways, keep.end), at.value) == hands_making(
      best_first(die.ways, keep.end),
      indexes_of(die.ways),
      0,
      [],
      count,
      keep.count,
      at.value,
    )
  }

  claim sum_of(result.ways) == big.power(sum_of(die.ways), count)

  // The points count from the best value, so the highest dice's totals come out in reverse order.
  points = List.filled_by(die.ways.size, index => index)
  ways = match keep.end {
    :lowest => keep_first(die.ways, points, points, count, keep.count, edit meter)
    :highest =>
      keep_first(die.ways.reversed(), points, points, count, keep.count, edit meter).reversed()
  }

  Tally { lowest: die.lowest.mul_int(keep.count), ways }
}

// The score of the dice that are kept, which are still chosen by their values.
pub fn keep_scores(die: Tally, scores: Scores, count: Int, keep: Keep, edit meter: Meter) -> Tally {
  require keep.count <= count, scores.points.size == die.ways.size
  claim meter.outcomes
    == old meter.outcomes
      + die.ways.size * outcomes_in_last_rows(scores.spread, keep.count, keep.count)
  claim result.lowest.value() == keep.count * scores.lowest
  claim result.ways.size == keep.count * scores.spread + 1
  claim every at: Whole {
    ways_at(result.ways, at.value) == hands_making(
      best_first(die.ways, keep.end),
      best_first(scores.points, keep.end),
      0,
      [],
      count,
      keep.count,
      at.value,
    )
  }

  claim sum_of(result.ways) == big.power(sum_of(die.ways), count)

  most = List.filled(die.ways.size, scores.spread)
  ways = match keep.end {
    :lowest => keep_first(die.ways, scores.points, most, count, keep.count, edit meter)
    :highest =>
      keep_first(die.ways.reversed(), scores.points.reversed(), most, count, keep.count, edit meter)
  }

  Tally { lowest: Integer.from_int(scores.lowest).mul_int(keep.count), ways }
}

// The ways for each total of the points of the `kept` dice that come first in `die`, which has the
// ways for each value. No value up to `i` has more points than `most[i]`.
fn keep_first(
  die: [Nat],
  points: [Int],
  most: [Int],
  count: Int,
  kept: Int,
  edit meter: Meter,
) -> List<Nat> {
  require 1 <= kept <= count, die.size > 0, points.size == die.size, most.size == die.size
  proved require every at in 0..die.size { 0 <= points[at] <= most[at] }
  proved require every later in 0..die.size {
    every at in 0..later { most[at] <= most[later] }
  }

  claim meter.outcomes == old meter.outcomes + outcomes_within(most, kept)
  claim result.size == kept * most[die.size - 1] + 1
  claim every at: Whole {
    ways_at(result, at.value) == hands_making(die, points, 0, [], count, kept, at.value)
  }

  // No roll is lost or counted twice. This is checked below, on every call.
  claim sum_of(result) == big.power(sum_of(die), count)

  // `partial[placed][i]` is the number of ways for that many dice to have `i` points.
  var partial = List.filled(kept, List<Nat>())
  partial[0].push(Nat.from_u64(1))
  var finished = List.filled(kept * most[die.size - 1] + 1, Nat.zero())
  var higher = add_up(die)

  // The ways that are finished, and those that `partial` would go on to, are always all of them.
  spec problem = Problem { ways: die, points, count, kept }
  proof problem.starts(Progress { finished, partial })
  prove every at in 0..=die.size { ways_from(die, at) == sum_of(die[at..]) }
  for value, ways in die {
    invariant partial.size == kept and higher.value() == ways_from(die, value)
    invariant problem.misses_nothing(Progress { finished, partial }, value, kept)
    invariant value == die.size or rows_fit(partial, most[value])
    invariant meter.outcomes == old meter.outcomes + outcomes_within(most[..value], kept)

    higher = higher.checked_sub(ways) else panic("a sum includes each of its parts")

    // Outcomes only move to later rows, so going backward doesn't place a value twice.
    for placed in reverse 0..kept {
      invariant partial.size == kept and rows_fit(partial, most[value])
      invariant meter.outcomes
        == old meter.outcomes
          + outcomes_within(most[..value], kept)
          + outcomes_in_last_rows(most[value], kept, kept - placed)
      invariant problem.misses_nothing(Progress { finished, partial }, value, placed)

      spec with_row = Progress { finished, partial }
      var row = replace(edit partial[placed], [])
      row.grow_to(placed * most[value] + 1, Nat.zero())
      needed = kept - placed
      spec tracked = meter.outcomes
      prove row.size == placed * most[value] + 1
      prove outcomes_in_last_rows(most[value], kept, needed)
        == outcomes_in_last_rows(most[value], kept, needed - 1) + row.size * needed
      step = Step(count - placed, needed, ways, higher)
      extend_into(edit finished, row, needed * points[value], step.enough, edit meter)
      proof problem.takes_row(with_row, Progress { finished, partial }, row, placed, value)
      for showing in 1..needed {
        invariant partial.size == kept
          and partial[placed].size == 0
          and rows_fit(partial, most[value])
        invariant meter.outcomes == tracked + row.size * showing
        invariant problem.misses_row(Progress { finished, partial }, row, placed, value, showing)

        spec before = Progress { finished, partial }
        edit target = partial[placed + showing]
        extend_into(edit target, row, showing * points[value], step.exactly[showing], edit meter)
        proof problem.sends_row(before, Progress { finished, partial }, row, placed, value, showing)
      }

      proof problem.puts_row_back(Progress { finished, partial }, row, placed, value)
      partial[placed] = row  // These are the outcomes in which no die shows the value.
    }

    proof problem.moves_to_next_value(Progress { finished, partial }, value)
  }

  proof problem.ends(Progress { finished, partial })
  if add_up(finished).compare(add_up(die).pow(count)) != 0 { panic("a roll was miscounted") }
  finished
}

// The ways for the dice that aren't placed yet to show one value.
// - `exactly[n]`: n of them show it, which is too few. The others stay unplaced.
// - `enough`: as many as are needed show it, or more, and the others show something higher.
type Step { exactly: List<Nat>, enough: Nat }

// One die has `ways` to show the value, and `higher` ways to show something above it.
fn Step.new(unplaced: Int, needed: Int, ways: Nat, higher: Nat) -> Step {
  require 0 <= needed <= unplaced
  claim result.exactly.size == needed
  claim every showing, count in result.exactly {
    count.value() == ways_for_exactly(ways.value(), unplaced, showing)
  }

  claim result.enough.value() == ways_for_enough(ways.value(), higher.value(), unplaced, 0, needed)

  // Far more dice may be dropped than kept, so `enough` is found by taking away the other cases.
  var exactly = List<Nat>(), enough = ways.add(higher).pow(unplaced)
  var choices = Nat.from_u64(1)  // This is the number of ways to choose which dice show the value.
  for showing in 0..needed {
    invariant exactly.size == showing and choices.value() == binomial(unplaced, showing)
    invariant enough.value() == ways_for_enough(ways.value(), higher.value(), unplaced, 0, showing)

    proof exactly_by_formula(ways.value(), unplaced, showing)
    proof next_binomial(unplaced, showing)
    exactly.push(choices.mul(ways.pow(showing)))
    too_few = exactly[showing].mul(higher.pow(unplaced - showing))
    enough = enough.checked_sub(too_few) else panic("the cases don't overlap")
    choices = divide_exactly(
      choices.mul(Nat.from_u64(u64(unplaced - showing))),
      Nat.from_u64(u64(showing + 1)),
    )
  }

  Step { exactly, enough }
}
