// Works out what each of a die's values scores, for a pool that counts successes.
//
// A function named `compute_x` is the code that's proved to equal the spec function `x`.
part proofs/scores

import big { Integer, Nat }
import ./expression { Die, Positive, Scoring }
import ./meaning { die_score, face_score, faces_of, top_value, ways_to_explode }
import ./tally { Tally, sum_of, ways_at }

// The die's value `i + 1` scores `lowest + points[i]`.
pub data Scores { lowest: Int, spread: Int, points: List<Int> }
  where spread >= 0 and every each in points { 0 <= each <= spread }

pub spec fn points_at(points: [Int], at: Int) -> Int {
  if 0 <= at < points.size { points[at] } else { 0 }
}

fn compute_face_score(scoring: Scoring, face: Positive) -> Int {
  claim result == face_score(scoring, face)

  if scoring.successes.contains(face) { return 1 }
  if scoring.doubles.contains(face) { return 2 }
  if scoring.failures.contains(face) { -1 } else { 0 }
}

// No roll scores less than `worst_roll`, or more than `best_roll`.
pub fn worst_roll(scoring: Scoring) -> Int {
  if scoring.failures.is_empty() { 0 } else { -1 }
}

pub fn best_roll(scoring: Scoring) -> Int {
  if not scoring.doubles.is_empty() { return 2 }
  if scoring.successes.is_empty() { 0 } else { 1 }
}

// How far apart two scores of the die can be. Each explosion adds what the top face scores.
pub spec fn score_spread(die: Die, scoring: Scoring) -> Int {
  top = face_score(scoring, die.sides)
  best_roll(scoring) - worst_roll(scoring) + die.explosions * max(top, -top)
}

// This takes no time however large the die is, so the forecast of states can use it.
pub fn compute_score_spread(die: Die, scoring: Scoring) -> Integer {
  claim result.value() == score_spread(die, scoring)

  Integer.from_int(die.explosions)
    .mul_int(compute_face_score(scoring, die.sides).abs())
    .add_int(best_roll(scoring) - worst_roll(scoring))
}

pub fn Scores.of(die: Die, scoring: Scoring) -> Scores {
  claim result.spread == score_spread(die, scoring) and result.points.size == top_value(die)
  claim -top_value(die) <= result.lowest and result.lowest + result.spread <= 2 * top_value(die)
  claim every at, each in result.points {
    result.lowest + each == die_score(scoring, die.sides, at + 1)
  }

  top = compute_face_score(scoring, die.sides)
  lowest = worst_roll(scoring) + die.explosions * min(top, 0)
  var points = List<Int>()
  for explosions in 0..die.explosions + 1 {
    invariant points.size == explosions * die.sides

    for index in 0..die.sides {
      // The values come in order, and the next is that many top faces and then face `index + 1`.
      invariant points.size == explosions * die.sides + index

      proof score_after_explosions(scoring, die.sides, explosions, index + 1)
      points.push(explosions * top + compute_face_score(scoring, index + 1) - lowest)
    }
  }

  spread = compute_score_spread(die, scoring).to_int() else panic("the die's values fit in a list")
  Scores { lowest, spread, points }
}

// The ways for a die to show an index below `last` that has `wanted` points.
pub spec fn ways_for_points(ways: [Nat], points: [Int], last: Int, wanted: Int) -> Int {
  range_list(0, last).sum(at => if points_at(points, at) == wanted { ways_at(ways, at) } else { 0 })
}

// Whether `grouped` has the ways for each number of points, and leaves none out.
pub spec fn is_grouped(grouped: [Nat], ways: [Nat], points: [Int]) -> Bool {
  points.size == ways.size
    and (every each in points { 0 <= each < grouped.size })
    and every at in 0..grouped.size {
      ways_at(grouped, at) == ways_for_points(ways, points, ways.size, at)
    }
}

// Turns the ways for the die to end on each value into the ways for it to get each score.
pub fn Scores.tally(self, die: Tally) -> Tally {
  require die.ways.size == @points.size
  claim result.lowest.value() == @lowest and result.ways.size == @spread + 1
  claim is_grouped(result.ways, die.ways, @points)
  claim sum_of(result.ways) == sum_of(die.ways)

  var ways = List.filled(@spread + 1, Nat.zero())
  for at, points in @points {
    invariant every each in 0..ways.size {
      ways_at(ways, each) == ways_for_points(die.ways, @points, at, each)
    }

    ways[points] = ways[points].add(die.ways[at])
  }

  Tally { lowest: Integer.from_int(@lowest), ways }
}
