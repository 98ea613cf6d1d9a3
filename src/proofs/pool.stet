// Connects the counting, which works on the indexes of a list of ways, with what an expression
// means.
part of counting

// A die's values as the counting sees them, starting from `end`. The one at an index is worth that
// many `points` more than `base`, or less if it `counts_down`.
spec data Listing { end: End, ways: List<Nat>, points: List<Int>, base: Int, counts_down: Bool }

spec fn Listing.worth(self, index: Int) -> Int {
  if @counts_down { @base - points_at(@points, index) } else { @base + points_at(@points, index) }
}

spec fn Listing.lists(self, pool: Pool) -> Bool {
  @ways.size == top_value(pool.die) and every at in 0..@ways.size {
    ways_at(@ways, at) == die_ways(pool.die, value_at(pool.die, @end, at))
      and @worth(at) == worth(pool, value_at(pool.die, @end, at))
  }
}

// The points of `dice` dice, if they're worth `total`.
spec fn Listing.points_for(self, dice: Int, total: Int) -> Int {
  if @counts_down { dice * @base - total } else { total - dice * @base }
}

spec fn is_plain_pool(pool: Pool, die: Listing, grouped: [Nat]) -> Bool {
  pool.keep is none
    and die.lists(pool)
    and die.end == :lowest
    and not die.counts_down
    and is_grouped(grouped, die.ways, die.points)
}

proof fn plain_pool_is_picks(
  pool: Pool,
  die: Listing,
  grouped: [Nat],
  hand: [Int],
  left: Int,
  total: Int,
) {
  require is_plain_pool(pool, die, grouped), left >= 0
  decreases (left, die.ways.size + 1)

  spec at = die.points_for(left, total - total_of(pool, hand))
  claim ways_to_finish(pool, hand, left, total) == picks_making(grouped, left, at)

  if left > 0 {
    next_die_is_a_pick(pool, die, grouped, hand, left - 1, die.ways.size, total)
    picks_by_points(die, grouped, left - 1, at)
  }
}

// The ways for the next die to show an index below `last`, and `left` more to bring the points to
// `at`.
spec fn picks_after(die: Listing, grouped: [Nat], left: Int, last: Int, at: Int) -> Int {
  range_list(0, last).sum(
    index => ways_at(die.ways, index)
      * picks_making(grouped, left, at - points_at(die.points, index))
  )
}

// The same for the next die's values up to `last`, with `left` dice after it.
proof fn next_die_is_a_pick(
  pool: Pool,
  die: Listing,
  grouped: [Nat],
  hand: [Int],
  left: Int,
  last: Int,
  total: Int,
) {
  require is_plain_pool(pool, die, grouped), left >= 0, 0 <= last <= die.ways.size
  decreases (left + 1, last)

  spec at = die.points_for(left + 1, total - total_of(pool, hand))
  claim range_list(1, last + 1).sum(value => {
    die_ways(pool.die, value) * ways_to_finish(pool, hand + [value], left, total)
  }) == picks_after(die, grouped, left, last, at)

  if last == 0 { return }
  next_die_is_a_pick(pool, die, grouped, hand, left, last - 1, total)
  plain_pool_is_picks(pool, die, grouped, hand + [last], left, total)
  prove die_ways(pool.die, last) == ways_at(die.ways, last - 1)
    and worth(pool, last) == die.worth(last - 1)
  prove total_of(pool, hand + [last]) == total_of(pool, hand) + worth(pool, last)
}

// The same ways, sorted by that die's points, for those below `end`.
spec fn grouped_picks(
  die: Listing,
  grouped: [Nat],
  left: Int,
  last: Int,
  end: Int,
  at: Int,
) -> Int {
  range_list(0, end).sum(
    points => ways_for_points(die.ways, die.points, last, points)
      * picks_making(grouped, left, at - points)
  )
}

// It's the same to try each of a die's values, or each number of points that it can add.
proof fn picks_by_points(die: Listing, grouped: [Nat], left: Int, at: Int) {
  require is_grouped(grouped, die.ways, die.points), left >= 0
  claim picks_after(die, grouped, left, die.ways.size, at) == picks_making(grouped, left + 1, at)

  values_join_their_groups(die, grouped, left, die.ways.size, at)
}

proof fn values_join_their_groups(die: Listing, grouped: [Nat], left: Int, last: Int, at: Int) {
  require 0 <= last <= die.points.size, every points in die.points { 0 <= points < grouped.size }
  decreases last
  claim picks_after(die, grouped, left, last, at)
    == grouped_picks(die, grouped, left, last, grouped.size, at)

  value_joins_its_group(die, grouped, left, last, grouped.size, at)
  if last > 0 { values_join_their_groups(die, grouped, left, last - 1, at) }
}

proof fn value_joins_its_group(
  die: Listing,
  grouped: [Nat],
  left: Int,
  last: Int,
  end: Int,
  at: Int,
) {
  require last >= 0, end >= 0
  decreases end

  spec points = points_at(die.points, last - 1)
  claim grouped_picks(die, grouped, left, last, end, at)
    == if last == 0 {
      0
    } else {
      grouped_picks(die, grouped, left, last - 1, end, at)
        + if 0 <= points < end {
          ways_at(die.ways, last - 1) * picks_making(grouped, left, at - points)
        } else {
          0
        }
    }

  if end > 0 { value_joins_its_group(die, grouped, left, last, end - 1, at) }
}

// A keep rule counts with the indexes of a list that starts from the value that it prefers.
spec fn value_at(die: Die, end: End, index: Int) -> Int {
  match end {
    :lowest => index + 1
    :highest => top_value(die) - index
  }
}

spec fn are_indexes_of(indexes: [Int], hand: [Int], die: Die, end: End) -> Bool {
  indexes.size == hand.size and every at in 0..hand.size {
    0 <= indexes[at] < top_value(die) and hand[at] == value_at(die, end, indexes[at])
  }
}

proof fn indexes_rank_alike(indexes: [Int], hand: [Int], die: Die, end: End, index: Int) {
  require are_indexes_of(indexes, hand, die, end), 0 <= index < top_value(die)
  claim are_indexes_of(
    inserted(indexes, index, :lowest),
    inserted(hand, value_at(die, end, index), end),
    die,
    end,
  )

  if hand.size > 0 { indexes_rank_alike(indexes[1..], hand[1..], die, end, index) }
}

proof fn points_add_up_alike(pool: Pool, die: Listing, indexes: [Int], hand: [Int], count: Int) {
  require die.lists(pool), are_indexes_of(indexes, hand, pool.die, die.end), 0 <= count <= hand.size
  decreases count
  claim indexes[..count].sum(index => points_at(die.points, index))
    == die.points_for(count, hand[..count].sum(value => worth(pool, value)))

  if count == 0 { return }
  points_add_up_alike(pool, die, indexes, hand, count - 1)
}

// The part of `hands_making` in which the next die shows an index in `from..to`.
spec fn hands_after(
  die: Listing,
  hand: [Int],
  left: Int,
  kept: Int,
  at: Int,
  from: Int,
  to: Int,
) -> Int {
  opaque
  range_list(from, to).sum(index => {
    ways_at(die.ways, index)
      * hands_making(die.ways, die.points, 0, inserted(hand, index, :lowest), left, kept, at)
  })
}

proof fn hands_after_either_end(
  die: Listing,
  hand: [Int],
  left: Int,
  kept: Int,
  at: Int,
  from: Int,
  to: Int,
) {
  require from < to

  spec all = hands_after(die, hand, left, kept, at, from, to)
  claim all
    == hands_after(die, hand, left, kept, at, from + 1, to)
      + ways_at(die.ways, from) * hands_making(
        die.ways,
        die.points,
        0,
        inserted(hand, from, :lowest),
        left,
        kept,
        at,
      )
  claim all
    == hands_after(die, hand, left, kept, at, from, to - 1)
      + ways_at(die.ways, to - 1) * hands_making(
        die.ways,
        die.points,
        0,
        inserted(hand, to - 1, :lowest),
        left,
        kept,
        at,
      )

  prove range_list(from, to) == [from] + range_list(from + 1, to)
}

// The pool has rolled `hand`, which is `indexes` once it's ranked.
spec fn is_kept_hand(pool: Pool, keep: Keep, die: Listing, hand: [Int], indexes: [Int]) -> Bool {
  pool.keep == keep
    and die.end == keep.end
    and die.lists(pool)
    and are_indexes_of(indexes, ranked(hand, keep.end), pool.die, keep.end)
}

proof fn kept_pool_is_hands(
  pool: Pool,
  keep: Keep,
  die: Listing,
  hand: [Int],
  indexes: [Int],
  left: Int,
  total: Int,
) {
  require is_kept_hand(pool, keep, die, hand, indexes), left >= 0, hand.size + left >= keep.count
  decreases (left, die.ways.size + 1)
  claim ways_to_finish(pool, hand, left, total) == hands_making(
    die.ways,
    die.points,
    0,
    indexes,
    left,
    keep.count,
    die.points_for(keep.count, total),
  )

  if left == 0 {
    points_add_up_alike(pool, die, indexes, ranked(hand, keep.end), keep.count)
  } else {
    next_die_joins_the_hand(pool, keep, die, hand, indexes, left - 1, die.ways.size, total)
  }
}

// The same for the next die's values up to `last`, with `left` dice after it.
proof fn next_die_joins_the_hand(
  pool: Pool,
  keep: Keep,
  die: Listing,
  hand: [Int],
  indexes: [Int],
  left: Int,
  last: Int,
  total: Int,
) {
  require is_kept_hand(pool, keep, die, hand, indexes),
    left >= 0,
    hand.size + left + 1 >= keep.count
  require 0 <= last <= die.ways.size
  decreases (left + 1, last)

  spec at = die.points_for(keep.count, total)
  spec first = if keep.end == :lowest { 0 } else { die.ways.size - last }
  claim range_list(1, last + 1).sum(value => {
    die_ways(pool.die, value) * ways_to_finish(pool, hand + [value], left, total)
  }) == hands_after(die, indexes, left, keep.count, at, first, first + last)

  if last == 0 { return }
  next_die_joins_the_hand(pool, keep, die, hand, indexes, left, last - 1, total)
  next = if keep.end == :lowest { last - 1 } else { first }
  indexes_rank_alike(indexes, ranked(hand, keep.end), pool.die, keep.end, next)
  kept_pool_is_hands(pool, keep, die, hand + [last], inserted(indexes, next, :lowest), left, total)
  prove die_ways(pool.die, last) == ways_at(die.ways, next)
  hands_after_either_end(die, indexes, left, keep.count, at, first, first + last)
}

spec fn lists_die(ways: [Nat], pool: Pool) -> Bool {
  ways.size == top_value(pool.die)
    and every at, count in ways { count.value() == die_ways(pool.die, at + 1) }
}

// This is what `repeated` and `keep_sum` claim.
spec fn is_summed(sum: Tally, pool: Pool, ways: [Nat]) -> Bool {
  match pool.keep {
    none => sum.lowest.value() == pool.count and every at: Whole {
      ways_at(sum.ways, at.value) == picks_making(ways, pool.count, at.value)
    }
    some(keep) => sum.lowest.value() == keep.count
      and sum.ways.size == keep.count * (ways.size - 1) + 1
      and every at: Whole {
        ways_at(best_first(sum.ways, keep.end), at.value) == hands_making(
          best_first(ways, keep.end),
          indexes_of(ways),
          0,
          [],
          pool.count,
          keep.count,
          at.value,
        )
      }
  }
}

proof fn summed_as_meant(sum: Tally, pool: Pool, ways: [Nat], total: Int) {
  require pool.scoring is none, lists_die(ways, pool), is_summed(sum, pool, ways)
  claim sum.ways_to_roll(total) == pool_ways(pool, total)

  end = pool.keep?.end else End.lowest
  counts_down = end == :highest
  base = if counts_down { ways.size } else { 1 }
  die = Listing { end, ways: best_first(ways, end), points: indexes_of(ways), base, counts_down }
  if pool.keep is some(keep) {
    kept_pool_is_hands(pool, keep, die, [], [], pool.count, total)
  } else {
    // In a sum, each value is a group of its own.
    prove every at in 0..ways.size {
      ways_for_points(ways, die.points, ways.size, at) == ways_at(ways, at)
    }

    plain_pool_is_picks(pool, die, ways, [], pool.count, total)
  }
}

// This is what `Scores.of` claims.
spec fn lists_scores(scores: Scores, pool: Pool) -> Bool {
  scores.points.size == top_value(pool.die)
    and every at, points in scores.points { scores.lowest + points == worth(pool, at + 1) }
}

// This is what `repeated` and `keep_scores` claim. Without a keep rule, `grouped` has the ways for
// one die to get each score.
spec fn is_scored(score: Tally, pool: Pool, ways: [Nat], scores: Scores, grouped: [Nat]) -> Bool {
  match pool.keep {
    none => score.lowest.value() == pool.count * scores.lowest
      and is_grouped(grouped, ways, scores.points)
      and every at: Whole {
        ways_at(score.ways, at.value) == picks_making(grouped, pool.count, at.value)
      }
    some(keep) => score.lowest.value() == keep.count * scores.lowest and every at: Whole {
      ways_at(score.ways, at.value) == hands_making(
        best_first(ways, keep.end),
        best_first(scores.points, keep.end),
        0,
        [],
        pool.count,
        keep.count,
        at.value,
      )
    }
  }
}

proof fn scored_as_meant(
  score: Tally,
  pool: Pool,
  ways: [Nat],
  scores: Scores,
  grouped: [Nat],
  total: Int,
) {
  require lists_die(ways, pool), lists_scores(scores, pool)
  require is_scored(score, pool, ways, scores, grouped)
  claim score.ways_to_roll(total) == pool_ways(pool, total)

  end = pool.keep?.end else End.lowest
  die = Listing {
    end,
    ways: best_first(ways, end),
    points: best_first(scores.points, end),
    base: scores.lowest,
    counts_down: false,
  }

  if pool.keep is some(keep) {
    kept_pool_is_hands(pool, keep, die, [], [], pool.count, total)
  } else {
    plain_pool_is_picks(pool, die, grouped, [], pool.count, total)
  }
}
