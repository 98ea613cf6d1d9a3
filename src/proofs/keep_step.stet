// Why a pool can be counted a value at a time: its rolls can be sorted into cases, by how many of
// the dice show the least value. `splits_by_least_value` says so, and the rest leads up to it.
//
// The proof decides one die at a time whether it shows that value. So it has `free` dice, which
// still may, and `above` dice, which are known to show more.
part of keep

// The ways for `showing` of the `free` dice to show a value, which one die has `ways` to do.
spec fn ways_for_exactly(ways: Int, free: Int, showing: Int) -> Int {
  decreases free
  claim if showing < 0 { result == 0 }

  if free <= 0 {
    return if showing == 0 { 1 } else { 0 }
  }

  ways * ways_for_exactly(ways, free - 1, showing - 1) + ways_for_exactly(ways, free - 1, showing)
}

// The rolls in which at least `needed` dice show it. One die has `higher` ways to show more.
spec fn ways_for_enough(ways: Int, higher: Int, free: Int, above: Int, needed: Int) -> Int {
  decreases needed

  if needed <= 0 {
    return big.power(ways + higher, free) * big.power(higher, above)
  }

  too_few = needed - 1
  ways_for_enough(ways, higher, free, above, too_few)
    - ways_for_exactly(ways, free, too_few) * big.power(higher, free + above - too_few)
}

proof fn exactly_by_formula(ways: Int, free: Int, showing: Int) {
  decreases free
  claim ways_for_exactly(ways, free, showing) == binomial(free, showing) * big.power(ways, showing)

  if free <= 0 { return }
  exactly_by_formula(ways, free - 1, showing - 1)
  exactly_by_formula(ways, free - 1, showing)
}

// The next free die either shows the value, or shows more.
proof fn enough_by_next_die(ways: Int, higher: Int, free: Int, above: Int, needed: Int) {
  require free >= 1, above >= 0, needed >= 0
  decreases needed
  claim ways_for_enough(ways, higher, free, above, needed)
    == ways * ways_for_enough(ways, higher, free - 1, above, needed - 1)
      + ways_for_enough(ways, higher, free - 1, above + 1, needed)

  if needed > 0 { enough_by_next_die(ways, higher, free, above, needed - 1) }
}

proof fn never_enough(ways: Int, higher: Int, above: Int, needed: Int) {
  require needed >= 1
  decreases needed
  claim ways_for_enough(ways, higher, 0, above, needed) == 0

  if needed > 1 { never_enough(ways, higher, above, needed - 1) }
}

spec fn ways_from(ways: [Nat], least: Int) -> Int {
  range_list(least, ways.size).sum(index => ways_at(ways, index))
}

// The same as `hands_making`, but the first `above` dice show more than `least`.
spec fn mixed_hands(
  ways: [Nat],
  points: [Int],
  least: Int,
  hand: [Int],
  free: Int,
  above: Int,
  kept: Int,
  at: Int,
) -> Int {
  decreases above

  if above <= 0 {
    return hands_making(ways, points, least, hand, free, kept, at)
  }

  range_list(least + 1, ways.size).sum(index => {
    ways_at(ways, index)
      * mixed_hands(ways, points, least, inserted(hand, index, :lowest), free, above - 1, kept, at)
  })
}

// No later die beats one that shows the least value, so it's sure to be kept.
proof fn least_die_is_kept(
  ways: [Nat],
  points: [Int],
  least: Int,
  hand: [Int],
  left: Int,
  kept: Int,
  at: Int,
) {
  require kept >= 1, every die in hand { die >= least }
  decreases left
  claim hands_making(ways, points, least, [least] + hand, left, kept, at)
    == hands_making(ways, points, least, hand, left, kept - 1, at - points_at(points, least))

  if left <= 0 { return }
  prove every index in least..ways.size {
    hands_making(ways, points, least, inserted([least] + hand, index, :lowest), left - 1, kept, at)
      == hands_making(
        ways,
        points,
        least,
        inserted(hand, index, :lowest),
        left - 1,
        kept - 1,
        at - points_at(points, least),
      )
  } by {
    least_die_is_kept(ways, points, least, inserted(hand, index, :lowest), left - 1, kept, at)
  }
}

// The next free die either shows the least value and is kept, or shows more.
proof fn mixed_by_next_die(
  ways: [Nat],
  points: [Int],
  least: Int,
  hand: [Int],
  free: Int,
  above: Int,
  kept: Int,
  at: Int,
) {
  require least < ways.size, free >= 1, above >= 0, kept >= 1, every die in hand { die >= least }
  decreases (above, ways.size - least + 1)
  claim mixed_hands(ways, points, least, hand, free, above, kept, at)
    == ways_at(ways, least) * mixed_hands(
      ways,
      points,
      least,
      hand,
      free - 1,
      above,
      kept - 1,
      at - points_at(points, least),
    ) + mixed_hands(ways, points, least, hand, free - 1, above + 1, kept, at)

  if above == 0 {
    prove inserted(hand, least, :lowest) == [least] + hand
    least_die_is_kept(ways, points, least, hand, free - 1, kept, at)
    sum_same(
      range_list(least + 1, ways.size),
      index => ways_at(ways, index)
        * mixed_hands(ways, points, least, inserted(hand, index, :lowest), free - 1, 0, kept, at),
      index => ways_at(ways, index)
        * hands_making(ways, points, least, inserted(hand, index, :lowest), free - 1, kept, at),
    )
    prove range_list(least, ways.size) == [least] + range_list(least + 1, ways.size)
  } else {
    mixed_by_next_die_up_to(ways, points, least, hand, free, above - 1, kept, at, ways.size)
  }
}

// The same, after one more die that shows an index below `end`.
proof fn mixed_by_next_die_up_to(
  ways: [Nat],
  points: [Int],
  least: Int,
  hand: [Int],
  free: Int,
  above: Int,
  kept: Int,
  at: Int,
  end: Int,
) {
  require least < end <= ways.size,
    free >= 1,
    above >= 0,
    kept >= 1,
    every die in hand { die >= least }
  decreases (above + 1, end - least)
  claim range_list(least + 1, end).sum(index => {
    ways_at(ways, index)
      * mixed_hands(ways, points, least, inserted(hand, index, :lowest), free, above, kept, at)
  })
    == ways_at(ways, least) * range_list(least + 1, end).sum(index => {
      ways_at(ways, index) * mixed_hands(
        ways,
        points,
        least,
        inserted(hand, index, :lowest),
        free - 1,
        above,
        kept - 1,
        at - points_at(points, least),
      )
    })
      + range_list(least + 1, end).sum(index => {
        ways_at(ways, index) * mixed_hands(
          ways,
          points,
          least,
          inserted(hand, index, :lowest),
          free - 1,
          above + 1,
          kept,
          at,
        )
      })

  if end == least + 1 { return }
  mixed_by_next_die_up_to(ways, points, least, hand, free, above, kept, at, end - 1)
  mixed_by_next_die(ways, points, least, inserted(hand, end - 1, :lowest), free, above, kept, at)
}

proof fn mixed_with_none_free(
  ways: [Nat],
  points: [Int],
  least: Int,
  hand: [Int],
  above: Int,
  kept: Int,
  at: Int,
) {
  decreases above
  claim mixed_hands(ways, points, least, hand, 0, above, kept, at)
    == hands_making(ways, points, least + 1, hand, above, kept, at)

  if above <= 0 { return }
  prove every index in least + 1..ways.size {
    mixed_hands(ways, points, least, inserted(hand, index, :lowest), 0, above - 1, kept, at)
      == hands_making(ways, points, least + 1, inserted(hand, index, :lowest), above - 1, kept, at)
  } by {
    mixed_with_none_free(ways, points, least, inserted(hand, index, :lowest), above - 1, kept, at)
  }
}

// Once no more dice are needed, every roll of the rest adds nothing.
proof fn mixed_with_none_kept(
  ways: [Nat],
  points: [Int],
  least: Int,
  hand: [Int],
  free: Int,
  above: Int,
  at: Int,
) {
  require free >= 0, above >= 0
  decreases free + above
  claim mixed_hands(ways, points, least, hand, free, above, 0, at)
    == if at == 0 {
      big.power(ways_from(ways, least), free) * big.power(ways_from(ways, least + 1), above)
    } else {
      0
    }

  if above > 0 {
    rest = if at == 0 {
      big.power(ways_from(ways, least), free) * big.power(ways_from(ways, least + 1), above - 1)
    } else {
      0
    }

    prove every index in least + 1..ways.size {
      mixed_hands(ways, points, least, inserted(hand, index, :lowest), free, above - 1, 0, at)
        == rest
    } by {
      mixed_with_none_kept(ways, points, least, inserted(hand, index, :lowest), free, above - 1, at)
    }

    sum_scaled(
      range_list(least + 1, ways.size),
      rest,
      index => ways_at(ways, index),
      index => {
        ways_at(ways, index)
          * mixed_hands(ways, points, least, inserted(hand, index, :lowest), free, above - 1, 0, at)
      },
    )
  } else if free > 0 {
    rest = if at == 0 { big.power(ways_from(ways, least), free - 1) } else { 0 }
    prove every index in least..ways.size {
      hands_making(ways, points, least, inserted(hand, index, :lowest), free - 1, 0, at) == rest
    } by {
      mixed_with_none_kept(ways, points, least, inserted(hand, index, :lowest), free - 1, 0, at)
    }

    sum_scaled(
      range_list(least, ways.size),
      rest,
      index => ways_at(ways, index),
      index => {
        ways_at(ways, index)
          * hands_making(ways, points, least, inserted(hand, index, :lowest), free - 1, 0, at)
      },
    )
  }
}

// The rolls in which fewer than `limit` dice show the least value, and higher dice fill the hand.
spec fn hands_with_fewer(
  ways: [Nat],
  points: [Int],
  least: Int,
  free: Int,
  above: Int,
  kept: Int,
  at: Int,
  limit: Int,
) -> Int {
  decreases limit

  if limit <= 0 { return 0 }
  showing = limit - 1
  hands_with_fewer(ways, points, least, free, above, kept, at, showing)
    + ways_for_exactly(ways_at(ways, least), free, showing) * hands_making(
      ways,
      points,
      least + 1,
      [],
      free + above - showing,
      kept - showing,
      at - showing * points_at(points, least),
    )
}

proof fn fewer_by_next_die(
  ways: [Nat],
  points: [Int],
  least: Int,
  free: Int,
  above: Int,
  kept: Int,
  at: Int,
  limit: Int,
) {
  require free >= 1
  decreases limit
  claim hands_with_fewer(ways, points, least, free, above, kept, at, limit)
    == ways_at(ways, least) * hands_with_fewer(
      ways,
      points,
      least,
      free - 1,
      above,
      kept - 1,
      at - points_at(points, least),
      limit - 1,
    ) + hands_with_fewer(ways, points, least, free - 1, above + 1, kept, at, limit)

  if limit > 0 {
    fewer_by_next_die(ways, points, least, free, above, kept, at, limit - 1)
  }
}

proof fn fewer_with_none_free(
  ways: [Nat],
  points: [Int],
  least: Int,
  above: Int,
  kept: Int,
  at: Int,
  limit: Int,
) {
  require limit >= 1
  decreases limit
  claim hands_with_fewer(ways, points, least, 0, above, kept, at, limit)
    == hands_making(ways, points, least + 1, [], above, kept, at)

  if limit > 1 {
    fewer_with_none_free(ways, points, least, above, kept, at, limit - 1)
  }
}

// Either too few dice show the least value, or enough do to fill the hand with it.
proof fn splits_by_least_value(
  ways: [Nat],
  points: [Int],
  least: Int,
  free: Int,
  above: Int,
  kept: Int,
  at: Int,
) {
  require least < ways.size, free >= 0, above >= 0, kept >= 0
  decreases free

  spec showing = ways_at(ways, least)
  spec higher = ways_from(ways, least + 1)
  claim mixed_hands(ways, points, least, [], free, above, kept, at)
    == hands_with_fewer(ways, points, least, free, above, kept, at, kept)
      + if at == kept * points_at(points, least) {
        ways_for_enough(showing, higher, free, above, kept)
      } else {
        0
      }

  if kept == 0 {
    mixed_with_none_kept(ways, points, least, [], free, above, at)
  } else if free == 0 {
    mixed_with_none_free(ways, points, least, [], above, kept, at)
    fewer_with_none_free(ways, points, least, above, kept, at, kept)
    never_enough(showing, higher, above, kept)
  } else {
    mixed_by_next_die(ways, points, least, [], free, above, kept, at)
    fewer_by_next_die(ways, points, least, free, above, kept, at, kept)
    enough_by_next_die(showing, higher, free, above, kept)
    splits_by_least_value(
      ways,
      points,
      least,
      free - 1,
      above,
      kept - 1,
      at - points_at(points, least),
    )
    splits_by_least_value(ways, points, least, free - 1, above + 1, kept, at)
  }
}
