// Counts the ways to roll each value on one die.
part proofs/die

import big { Integer, Nat }
import ./expression { Die }
import ./faces { Faces, covers, faces_covered }
import ./meaning { all_die_ways, die_ways, faces_of, top_value, ways_to_explode, ways_to_settle }
import ./tally { Tally, ways_at }

// The reroll comes first, and the face that it settles on decides whether the die explodes.
pub fn tally_die(die: Die) -> Tally {
  claim result.lowest.value() == 1 and result.ways.size == top_value(die)
  claim every at, ways in result.ways { ways.value() == die_ways(die, at + 1) }

  settled = ways_after_reroll(die)
  prove every value in 1..=top_value(die) {
    die_ways(die, value) == exploded(settled, die.explosions, value)
  } by {
    die_is_exploded(die, settled, value)
  }

  Tally { lowest: Integer.from_int(1), ways: explode(settled, die.explosions) }
}

// The ways for the die to settle on each face.
fn ways_after_reroll(die: Die) -> List<Nat> {
  claim result.size == die.sides
  claim every at, ways in result { ways.value() == ways_to_settle(die, at + 1) } by {
    if die.reroll is some(:once(faces)) { settles_after_one_reroll(die, faces, at + 1) }
  }

  match die.reroll {
    none => List.filled(die.sides, Nat.from_u64(1))

    // A way is a pair of rolls. Any face can come second, after each rerolled face. A face that
    // stands can also come first, whatever the unused second roll is.
    some(:once(faces)) => ways_by_face(die, faces, faces.count(), faces.count() + die.sides)

    // However long it takes, the faces that stand are all equally likely.
    some(:repeatedly(faces)) => ways_by_face(die, faces, 0, 1)
  }
}

fn ways_by_face(die: Die, rerolled: Faces, if_rerolled: Int, otherwise: Int) -> List<Nat> {
  claim result.size == die.sides
  claim every at, ways in result {
    ways.value() == if rerolled.has(at + 1) { if_rerolled } else { otherwise }
  }

  var ways = List.filled(die.sides, Nat.from_u64(u64(otherwise)))
  for done, range in rerolled.ranges {
    invariant every at in 0..ways.size {
      ways[at].value()
        == if covers(rerolled.ranges[..done], at + 1) { if_rerolled } else { otherwise }
    }

    for index in range.low - 1..range.high { ways[index] = Nat.from_u64(u64(if_rerolled)) }
  }

  ways
}

// The ways for the die to end on each value, given the ways for it to settle on each face. A way
// includes all of the extra rolls, used or not, so that the ways stay equally likely.
fn explode(faces: [Nat], explosions: Int) -> List<Nat> {
  require faces.size >= 1, explosions >= 0
  claim result.size == faces.size * (explosions + 1)
  claim every at, ways in result { ways.value() == exploded(faces, explosions, at + 1) }

  top = faces.size - 1
  sides = Nat.from_u64(u64(faces.size))
  unused_rolls = sides.pow(explosions)
  var ways = faces[..top].map(count => count.mul(unused_rolls))
  prove every value in 1..faces.size {
    ways_to_explode(faces.size, faces.size, explosions, value) == 0
  } by {
    top_face_range(faces.size, explosions, value)
  }

  for done in 0..explosions {
    invariant ways.size == faces.size * (done + 1) - 1

    used = done + 1
    spec start = ways.size
    ways.push(Nat.zero())  // The die can't stop on its top face while it may still explode.
    ways.grow_by(top, faces[top].mul(sides.pow(explosions - used)))
    prove every at in start..ways.size {
      ways[at].value() == exploded(faces, explosions, at + 1)
    } by {
      top_face_stops(faces.size, explosions, used, at + 1)
    }
  }

  ways.push(faces[top])
  ways
}
