part of tally

pub proof fn no_pairs_outside(first: [Nat], second: [Nat], at: Int) {
  claim if at < 0 or at >= first.size + second.size - 1 { pairs_making(first, second, at) == 0 }

  if second.size > 0 { no_pairs_outside(first, second[..second.size - 1], at) }
}

// Pairing `count` picks with one more, from the indexes below `end`.
proof fn one_more_pick(picked: [Nat], ways: [Nat], count: Int, end: Int, at: Int) {
  require every each: Whole {
    ways_at(picked, each.value) == picks_making(ways, count, each.value)
  }

  require 0 <= end <= ways.size
  decreases end
  claim pairs_making(picked, ways[..end], at)
    == range_list(0, end).sum(index => ways_at(ways, index) * picks_making(ways, count, at - index))

  if end == 0 { return }
  one_more_pick(picked, ways, count, end - 1, at)
}
