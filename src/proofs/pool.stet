// Connects the counting, which works on the indexes of a list of ways, with what an expression
// means.
part of calculator

spec fn lists_die(ways: [Nat], pool: Pool) -> Bool {
  ways.size == top_value(pool.die)
    and every at, count in ways { count.value() == die_ways(pool.die, at + 1) }
}

proof fn plain_pool_is_picks(pool: Pool, ways: [Nat], hand: [Int], left: Int, total: Int) {
  require pool.keep is none, lists_die(ways, pool), left >= 0
  decreases (left, ways.size + 1)
  claim ways_to_finish(pool, hand, left, total)
    == picks_making(ways, left, total - hand.sum() - left)

  if left > 0 {
    next_die_is_a_pick(pool, ways, hand, left - 1, ways.size, total)
  }
}

// The same for the next die's values up to `last`, with `left` dice after it.
proof fn next_die_is_a_pick(
  pool: Pool,
  ways: [Nat],
  hand: [Int],
  left: Int,
  last: Int,
  total: Int,
) {
  require pool.keep is none, lists_die(ways, pool), left >= 0, 0 <= last <= ways.size
  decreases (left + 1, last)

  spec at = total - hand.sum() - (left + 1)
  claim range_list(1, last + 1).sum(value => {
    die_ways(pool.die, value) * ways_to_finish(pool, hand + [value], left, total)
  })
    == range_list(0, last).sum(index => ways_at(ways, index) * picks_making(ways, left, at - index))

  if last == 0 { return }
  next_die_is_a_pick(pool, ways, hand, left, last - 1, total)
  plain_pool_is_picks(pool, ways, hand + [last], left, total)
}

// A keep rule counts with the indexes of a list that starts from the value that it prefers.
spec fn value_at(die: Die, end: End, index: Int) -> Int {
  match end {
    :lowest => index + 1
    :highest => top_value(die) - index
  }
}

spec fn lists_ranked_die(ways: [Nat], die: Die, end: End) -> Bool {
  ways.size == top_value(die)
    and every at, count in ways { count.value() == die_ways(die, value_at(die, end, at)) }
}

spec fn are_indexes_of(indexes: [Int], hand: [Int], die: Die, end: End) -> Bool {
  indexes.size == hand.size
    and every at in 0..hand.size { hand[at] == value_at(die, end, indexes[at]) }
}

// What the indexes of the kept dice add up to, if their values add up to `total`.
spec fn index_total(die: Die, keep: Keep, total: Int) -> Int {
  match keep.end {
    :lowest => total - keep.count
    :highest => keep.count * top_value(die) - total
  }
}

proof fn indexes_rank_alike(indexes: [Int], hand: [Int], die: Die, end: End, index: Int) {
  require are_indexes_of(indexes, hand, die, end)
  claim are_indexes_of(
    inserted(indexes, index, :lowest),
    inserted(hand, value_at(die, end, index), end),
    die,
    end,
  )

  if hand.size > 0 { indexes_rank_alike(indexes[1..], hand[1..], die, end, index) }
}

proof fn indexes_add_up_alike(indexes: [Int], hand: [Int], die: Die, end: End, count: Int) {
  require are_indexes_of(indexes, hand, die, end), 0 <= count <= hand.size
  decreases count
  claim hand[..count].sum() == match end {
    :lowest => indexes[..count].sum() + count
    :highest => count * top_value(die) - indexes[..count].sum()
  }

  if count > 0 { indexes_add_up_alike(indexes, hand, die, end, count - 1) }
}

// The part of `hands_making` in which the next die shows an index in `from..to`.
spec fn hands_after(
  ways: [Nat],
  hand: [Int],
  left: Int,
  kept: Int,
  at: Int,
  from: Int,
  to: Int,
) -> Int {
  opaque
  range_list(from, to).sum(index => {
    ways_at(ways, index)
      * hands_making(ways, indexes_of(ways), 0, inserted(hand, index, :lowest), left, kept, at)
  })
}

proof fn hands_after_either_end(
  ways: [Nat],
  hand: [Int],
  left: Int,
  kept: Int,
  at: Int,
  from: Int,
  to: Int,
) {
  require from < to

  spec all = hands_after(ways, hand, left, kept, at, from, to)
  claim all
    == hands_after(ways, hand, left, kept, at, from + 1, to)
      + ways_at(ways, from) * hands_making(
        ways,
        indexes_of(ways),
        0,
        inserted(hand, from, :lowest),
        left,
        kept,
        at,
      )
  claim all
    == hands_after(ways, hand, left, kept, at, from, to - 1)
      + ways_at(ways, to - 1) * hands_making(
        ways,
        indexes_of(ways),
        0,
        inserted(hand, to - 1, :lowest),
        left,
        kept,
        at,
      )

  prove range_list(from, to) == [from] + range_list(from + 1, to)
}

// The pool has rolled `hand`, which is `indexes` once it's ranked.
spec fn is_kept_hand(pool: Pool, keep: Keep, ways: [Nat], hand: [Int], indexes: [Int]) -> Bool {
  pool.keep == keep
    and lists_ranked_die(ways, pool.die, keep.end)
    and are_indexes_of(indexes, ranked(hand, keep.end), pool.die, keep.end)
}

proof fn kept_pool_is_hands(
  pool: Pool,
  keep: Keep,
  ways: [Nat],
  hand: [Int],
  indexes: [Int],
  left: Int,
  total: Int,
) {
  require is_kept_hand(pool, keep, ways, hand, indexes), left >= 0, hand.size + left >= keep.count
  decreases (left, ways.size + 1)
  claim ways_to_finish(pool, hand, left, total) == hands_making(
    ways,
    indexes_of(ways),
    0,
    indexes,
    left,
    keep.count,
    index_total(pool.die, keep, total),
  )

  if left == 0 {
    indexes_add_up_alike(indexes, ranked(hand, keep.end), pool.die, keep.end, keep.count)
  } else {
    next_die_joins_the_hand(pool, keep, ways, hand, indexes, left - 1, ways.size, total)
  }
}

// The same for the next die's values up to `last`, with `left` dice after it.
proof fn next_die_joins_the_hand(
  pool: Pool,
  keep: Keep,
  ways: [Nat],
  hand: [Int],
  indexes: [Int],
  left: Int,
  last: Int,
  total: Int,
) {
  require is_kept_hand(pool, keep, ways, hand, indexes),
    left >= 0,
    hand.size + left + 1 >= keep.count
  require 0 <= last <= ways.size
  decreases (left + 1, last)

  spec at = index_total(pool.die, keep, total)
  spec first = if keep.end == :lowest { 0 } else { ways.size - last }
  claim range_list(1, last + 1).sum(value => {
    die_ways(pool.die, value) * ways_to_finish(pool, hand + [value], left, total)
  }) == hands_after(ways, indexes, left, keep.count, at, first, first + last)

  if last == 0 { return }
  next_die_joins_the_hand(pool, keep, ways, hand, indexes, left, last - 1, total)
  next = if keep.end == :lowest { last - 1 } else { first }
  indexes_rank_alike(indexes, ranked(hand, keep.end), pool.die, keep.end, next)
  prove ranked(hand + [last], keep.end) == inserted(ranked(hand, keep.end), last, keep.end)
  kept_pool_is_hands(pool, keep, ways, hand + [last], inserted(indexes, next, :lowest), left, total)
  prove die_ways(pool.die, last) == ways_at(ways, next)
  hands_after_either_end(ways, indexes, left, keep.count, at, first, first + last)
}

// This is what `repeated`, `keep_lowest` and `keep_highest` claim.
spec fn is_counted(sum: Tally, pool: Pool, ways: [Nat]) -> Bool {
  match pool.keep {
    none => sum.lowest.value() == pool.count and every at: Whole {
      ways_at(sum.ways, at.value) == picks_making(ways, pool.count, at.value)
    }
    some(keep) if keep.end == :lowest => sum.lowest.value() == keep.count and every at: Whole {
      ways_at(sum.ways, at.value)
        == hands_making(ways, indexes_of(ways), 0, [], pool.count, keep.count, at.value)
    }
    some(keep) => every at: Whole {
      sum.ways_to_roll(keep.count * ways.size - at.value)
        == hands_making(ways.reversed(), indexes_of(ways), 0, [], pool.count, keep.count, at.value)
    }
  }
}

proof fn counted_as_meant(sum: Tally, pool: Pool, ways: [Nat], total: Int) {
  require lists_die(ways, pool), is_counted(sum, pool, ways)
  claim sum.ways_to_roll(total) == pool_ways(pool, total)

  if pool.keep is some(keep) {
    best_first = if keep.end == :lowest { ways } else { ways.reversed() }
    kept_pool_is_hands(pool, keep, best_first, [], [], pool.count, total)
  } else {
    plain_pool_is_picks(pool, ways, [], pool.count, total)
  }
}
