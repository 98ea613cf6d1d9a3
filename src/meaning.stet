// What an expression means: the rules in README.md, as counts of equally likely ways for the dice
// to fall. These definitions try every face of every roll, and only claims use them. The counting
// code is proved to agree with them, so they mustn't call it.
import ./expression { Die }

pub spec fn faces_of(sides: Int) -> List<Int> { range_list(1, sides + 1) }

// The ways for a die to show `face` after any reroll.
pub spec fn ways_to_settle(die: Die, face: Int) -> Int {
  match die.reroll {
    none => 1

    // A way is a first roll and a second one, which is ignored if the first stands.
    some(:once(rerolled)) => faces_of(die.sides).sum(first => {
      faces_of(die.sides).count(second => face == if rerolled.has(first) { second } else { first })
    })

    // Only the last roll matters, and it can be any face that stands.
    some(:repeatedly(rerolled)) => if rerolled.has(face) { 0 } else { 1 }
  }
}

// The ways for a die that shows `face`, with `extra` rolls left, to end up worth `value`. All of
// those rolls are made, and the ones that the die hasn't earned are ignored.
pub spec fn ways_to_explode(sides: Int, face: Int, extra: Int, value: Int) -> Int {
  decreases extra

  if extra <= 0 {
    return if face == value { 1 } else { 0 }
  }

  if face != sides {
    return sides * ways_to_explode(sides, face, extra - 1, value)
  }

  faces_of(sides).sum(next => ways_to_explode(sides, next, extra - 1, value - face))
}

// The ways for a die to be worth `value`. It's rerolled first, and then it may explode.
pub spec fn die_ways(die: Die, value: Int) -> Int {
  faces_of(die.sides).sum(face => {
    ways_to_settle(die, face) * ways_to_explode(die.sides, face, die.explosions, value)
  })
}

// No die is worth more than this, or less than 1.
pub spec fn top_value(die: Die) -> Int { die.sides * (die.explosions + 1) }
