// What an expression means: the rules in README.md, as counts of equally likely ways for the dice
// to fall. These definitions try every face of every roll, and only claims use them. The counting
// code is proved to agree with them, so they mustn't call it.
import big
import ./expression { Die, End, Keep, Pool, Scoring, Term }

pub spec fn faces_of(sides: Int) -> List<Int> { range_list(1, sides + 1) }

// The ways for a die to show `face` after any reroll.
pub spec fn ways_to_settle(die: Die, face: Int) -> Int {
  match die.reroll {
    none => 1

    // A way is a first roll and a second one, which is ignored if the first stands.
    some(:once(rerolled)) => faces_of(die.sides).sum(first => {
      faces_of(die.sides).count(second => face == if rerolled.has(first) { second } else { first })
    })

    // Only the last roll matters, and it can be any face that stands. `rerolling_comes_to_this`, in
    // proofs/die.stet, shows that no other chances fit the rule.
    some(:repeatedly(rerolled)) => if rerolled.has(face) { 0 } else { 1 }
  }
}

// The ways for a die that shows `face`, with `extra` rolls left, to end up worth `value`. All of
// those rolls are made, and the ones that the die hasn't earned are ignored.
pub spec fn ways_to_explode(sides: Int, face: Int, extra: Int, value: Int) -> Int {
  decreases extra

  if extra <= 0 {
    return if face == value { 1 } else { 0 }
  }

  if face != sides {
    return sides * ways_to_explode(sides, face, extra - 1, value)
  }

  faces_of(sides).sum(next => ways_to_explode(sides, next, extra - 1, value - face))
}

// The ways for a die to be worth `value`. It's rerolled first, and then it may explode.
pub spec fn die_ways(die: Die, value: Int) -> Int {
  faces_of(die.sides).sum(face => {
    ways_to_settle(die, face) * ways_to_explode(die.sides, face, die.explosions, value)
  })
}

// No die is worth more than this, or less than 1.
pub spec fn top_value(die: Die) -> Int { die.sides * (die.explosions + 1) }

pub spec fn face_score(scoring: Scoring, face: Int) -> Int {
  if scoring.successes.has(face) { return 1 }
  if scoring.doubles.has(face) { return 2 }
  if scoring.failures.has(face) { -1 } else { 0 }
}

// What a die's rolls score, if they add up to `value`. Every roll but the last is the top face, so
// the value tells what they were. `rolls_score_as_their_value`, in proofs/scores.stet, shows that
// scoring each roll as it's made comes to the same.
pub spec fn die_score(scoring: Scoring, sides: Int, value: Int) -> Int {
  decreases value

  if not (1 <= sides < value) { return face_score(scoring, value) }
  face_score(scoring, sides) + die_score(scoring, sides, value - sides)
}

pub spec fn beats(value: Int, other: Int, end: End) -> Bool {
  match end {
    :highest => value > other
    :lowest => value < other
  }
}

pub spec fn is_ranked(hand: [Int], end: End) -> Bool {
  every later in 0..hand.size {
    every earlier in 0..later { not beats(hand[later], hand[earlier], end) }
  }
}

// Puts a die into a hand, after those that beat it.
pub spec fn inserted(hand: [Int], value: Int, end: End) -> [Int] {
  claim result.size == hand.size + 1 and is_permutation(result, hand + [value])
  claim if is_ranked(hand, end) { is_ranked(result, end) }

  if hand.size == 0 or not beats(hand[0], value, end) { return [value] + hand }
  [hand[0]] + inserted(hand[1..], value, end)
}

// The same dice, starting with those that a keep rule prefers.
pub spec fn ranked(hand: [Int], end: End) -> [Int] {
  claim result.size == hand.size and is_permutation(result, hand) and is_ranked(result, end)

  last = hand.last() else return []
  inserted(ranked(hand[..hand.size - 1], end), last, end)
}

pub spec fn first_dice(hand: [Int], count: Int) -> [Int] { hand[..max(min(count, hand.size), 0)] }

// What a die that ends on `value` adds to its pool, if it's kept.
pub spec fn worth(pool: Pool, value: Int) -> Int {
  if pool.scoring is some(scoring) { die_score(scoring, pool.die.sides, value) } else { value }
}

// What a pool's dice come to. Keeping sees each die's final value, and scoring comes after it.
pub spec fn total_of(pool: Pool, hand: [Int]) -> Int {
  kept = if pool.keep is some(rule) { first_dice(ranked(hand, rule.end), rule.count) } else { hand }
  kept.sum(value => worth(pool, value))
}

// The ways for a pool to come to `total`, once it has rolled `hand` and has `left` dice to go.
pub spec fn ways_to_finish(pool: Pool, hand: [Int], left: Int, total: Int) -> Int {
  decreases left

  if left <= 0 {
    return if total_of(pool, hand) == total { 1 } else { 0 }
  }

  range_list(1, top_value(pool.die) + 1).sum(value => {
    die_ways(pool.die, value) * ways_to_finish(pool, hand + [value], left - 1, total)
  })
}

pub spec fn pool_ways(pool: Pool, total: Int) -> Int { ways_to_finish(pool, [], pool.count, total) }

// No pool comes to more than this, or less than its negative, since a roll adds at least 1 to a
// die's value and scores at most 2.
pub spec fn pool_bound(pool: Pool) -> Int { 2 * pool.count * top_value(pool.die) }

// The ways for the terms to add up to `total`.
pub spec fn ways_to_total(terms: [Term], total: Int) -> Int {
  last = terms.last() else return if total == 0 { 1 } else { 0 }
  earlier = terms[..terms.size - 1]
  match last.operand {
    :number(number) => ways_to_total(earlier, total - signed(last, number))
    :pool(pool) => range_list(-pool_bound(pool), pool_bound(pool) + 1).sum(value => {
      pool_ways(pool, value) * ways_to_total(earlier, total - signed(last, value))
    })
  }
}

pub spec fn signed(term: Term, value: Int) -> Int {
  if term.is_subtracted { -value } else { value }
}

pub spec fn all_die_ways(die: Die) -> Int {
  range_list(1, top_value(die) + 1).sum(value => die_ways(die, value))
}

// The ways for all of the dice to fall, whatever their total.
pub spec fn all_ways(terms: [Term]) -> Int {
  last = terms.last() else return 1
  earlier = all_ways(terms[..terms.size - 1])
  if last.operand is :pool(pool) {
    earlier * big.power(all_die_ways(pool.die), pool.count)
  } else {
    earlier
  }
}

// The ways for `first` to come to `lead` more than `second`. However `second` falls, `first` has to
// total that much and the lead.
pub spec fn ways_to_lead(first: [Term], second: [Term], lead: Int) -> Int {
  last = second.last() else return ways_to_total(first, lead)
  earlier = second[..second.size - 1]
  match last.operand {
    :number(number) => ways_to_lead(first, earlier, lead + signed(last, number))
    :pool(pool) => range_list(-pool_bound(pool), pool_bound(pool) + 1).sum(value => {
      pool_ways(pool, value) * ways_to_lead(first, earlier, lead + signed(last, value))
    })
  }
}

// No total of the terms is further than this from zero.
pub spec fn total_bound(terms: [Term]) -> Int {
  terms.sum(term => match term.operand {
    :number(number) => max(number, -number)
    :pool(pool) => pool_bound(pool)
  })
}

pub spec fn ways_to_be_higher(first: [Term], second: [Term]) -> Int {
  range_list(1, total_bound(first) + total_bound(second) + 1)
    .sum(lead => ways_to_lead(first, second, lead))
}

pub spec fn ways_to_be_lower(first: [Term], second: [Term]) -> Int {
  range_list(-total_bound(first) - total_bound(second), 0)
    .sum(lead => ways_to_lead(first, second, lead))
}
