import ./die { tally_die }
import ./faces { FaceRange, Faces }
import ./helpers { tally_of }

fn only(face: Int) -> Faces { Faces([FaceRange { low: face, high: face }]) }

fn score_of_each_value(die: Die, scoring: Scoring) -> List<Int> {
  scores = Scores.of(die, scoring)
  scores.points.map(points => scores.lowest + points)
}

test "a face scores 1, 2 or -1 if it's listed, and otherwise nothing" {
  scoring = Scoring { successes: only(3), doubles: only(5), failures: only(1) }
  expect score_of_each_value(Die { sides: 5 }, scoring) == [-1, 0, 1, 0, 2]
}

test "each roll of an exploding die scores by its own face" {
  die = Die { sides: 3, explosions: 2 }
  expect score_of_each_value(die, Scoring { successes: only(3), failures: only(1) })
    == [-1, 0, 1, 0, 1, 2, 1, 2, 3]
  expect score_of_each_value(die, Scoring { doubles: only(2), failures: only(3) })
    == [0, 2, -1, -1, 1, -2, -2, 0, -3]
}

test "the values that score alike are counted together" {
  die = Die { sides: 3, explosions: 1 }
  scores = Scores.of(die, Scoring { successes: only(3), failures: only(1) })
  expect scores.tally(tally_die(die)) == tally_of(-1, [3, 4, 1, 1])
}

test "the spread of a die's scores is known however large it is" {
  most = Int.max_value()
  die = Die { sides: most, explosions: most }
  expect "{compute_score_spread(die, Scoring { successes: only(1) })}" == "1"
  expect "{compute_score_spread(die, Scoring { doubles: only(most) })}" == "18446744073709551616"
}
