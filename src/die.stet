// Counts the ways to roll each value on one die.
import big { Integer, Nat }
import ./expression { Die }
import ./faces { Faces }
import ./tally { Tally }

// The reroll comes first, and the face that it settles on decides whether the die explodes.
pub fn tally_die(die: Die) -> Tally {
  Tally { lowest: Integer.from_int(1), ways: explode(ways_after_reroll(die), die.explosions) }
}

// The ways for the die to settle on each face.
fn ways_after_reroll(die: Die) -> List<Nat> {
  match die.reroll {
    none => List.filled(die.sides, Nat.from_u64(1))

    // A way is a pair of rolls. Any face can come second, after each rerolled face. A face that
    // stands can also come first, whatever the unused second roll is.
    some(:once(faces)) => ways_by_face(die, faces, faces.count(), faces.count() + die.sides)

    // However long it takes, the faces that stand are all equally likely.
    some(:repeatedly(faces)) => ways_by_face(die, faces, 0, 1)
  }
}

fn ways_by_face(die: Die, rerolled: Faces, if_rerolled: Int, otherwise: Int) -> List<Nat> {
  var ways = List.filled(die.sides, Nat.from_u64(u64(otherwise)))
  for range in rerolled.ranges {
    for face in range.low..=range.high { ways[face - 1] = Nat.from_u64(u64(if_rerolled)) }
  }

  ways
}

// The ways for the die to end on each value, given the ways for it to settle on each face. A way
// includes all of the extra rolls, used or not, so that the ways stay equally likely.
fn explode(faces: [Nat], explosions: Int) -> List<Nat> {
  top = faces.size - 1
  sides = Nat.from_u64(u64(faces.size))
  unused_rolls = sides.pow(explosions)
  var ways = faces[..top].map(count => count.mul(unused_rolls))
  for used in 1..=explosions {
    ways.push(Nat.zero())  // The die can't stop on its top face while it may still explode.
    ways.grow_by(top, faces[top].mul(sides.pow(explosions - used)))
  }

  ways.push(faces[top])
  ways
}
