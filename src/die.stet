// Counts the ways to roll each value on one die.
import big { Integer, Nat }
import ./expression { Die }
import ./faces { Faces }
import ./tally { Tally }

pub fn tally_die(die: Die) -> Tally {
  Tally { lowest: Integer.from_int(1), ways: ways_after_reroll(die) }
}

// The ways for the die to settle on each face.
fn ways_after_reroll(die: Die) -> List<Nat> {
  match die.reroll {
    none => List.filled(die.sides, Nat.from_u64(1))

    // A way is a pair of rolls. Any face can come second, after each rerolled face. A face that
    // stands can also come first, whatever the unused second roll is.
    some(:once(faces)) => ways_by_face(die, faces, faces.count(), faces.count() + die.sides)

    // However long it takes, the faces that stand are all equally likely.
    some(:repeatedly(faces)) => ways_by_face(die, faces, 0, 1)
  }
}

fn ways_by_face(die: Die, rerolled: Faces, if_rerolled: Int, otherwise: Int) -> List<Nat> {
  var ways = List.filled(die.sides, Nat.from_u64(u64(otherwise)))
  for range in rerolled.ranges {
    for face in range.low..=range.high { ways[face - 1] = Nat.from_u64(u64(if_rerolled)) }
  }

  ways
}
