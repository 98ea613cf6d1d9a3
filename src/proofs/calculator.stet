// Connects the counting, which works on the indexes of a list of ways, with what an expression
// means.
part of calculator

spec fn lists_die(ways: [Nat], pool: Pool) -> Bool {
  ways.size == top_value(pool.die)
    and every at, count in ways { count.value() == die_ways(pool.die, at + 1) }
}

proof fn plain_pool_is_picks(pool: Pool, ways: [Nat], hand: [Int], left: Int, total: Int) {
  require pool.keep is none, lists_die(ways, pool), left >= 0
  decreases (left, ways.size + 1)
  claim ways_to_finish(pool, hand, left, total)
    == picks_making(ways, left, total - hand.sum() - left)

  if left > 0 {
    next_die_is_a_pick(pool, ways, hand, left - 1, ways.size, total)
  }
}

// The same for the next die's values up to `last`, with `left` dice after it.
proof fn next_die_is_a_pick(
  pool: Pool,
  ways: [Nat],
  hand: [Int],
  left: Int,
  last: Int,
  total: Int,
) {
  require pool.keep is none, lists_die(ways, pool), left >= 0, 0 <= last <= ways.size
  decreases (left + 1, last)

  spec at = total - hand.sum() - (left + 1)
  claim range_list(1, last + 1).sum(value => {
    die_ways(pool.die, value) * ways_to_finish(pool, hand + [value], left, total)
  })
    == range_list(0, last).sum(index => ways_at(ways, index) * picks_making(ways, left, at - index))

  if last == 0 { return }
  next_die_is_a_pick(pool, ways, hand, left, last - 1, total)
  plain_pool_is_picks(pool, ways, hand + [last], left, total)
}
