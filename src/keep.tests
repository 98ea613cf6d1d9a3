import ./helpers { tally_of }

type Weights = List<u8> where 1 <= it.size <= 6
type Count = Int where 1 <= it <= 30

test "the best three of four six-sided dice match the well-known table" {
  var meter = Meter {}
  expect keep_sum(tally_of(1, [1; 6]), 4, Keep { end: :highest, count: 3 }, edit meter)
    == tally_of(3, [1, 4, 10, 21, 38, 62, 91, 122, 148, 167, 172, 160, 131, 94, 54, 21])
}

test "the lower of two dice leans low" {
  var meter = Meter {}
  expect keep_sum(tally_of(1, [1; 4]), 2, Keep { end: :lowest, count: 1 }, edit meter)
    == tally_of(1, [7, 5, 3, 1])
}

test "keeping every die is the same as adding them up" (weights: Weights, count: Count) {
  var meter = Meter {}
  die = tally_of(-2, weights.map(weight => u64(weight)))
  keep = Keep { end: each(End.all), count }
  expect keep_sum(die, count, keep, edit meter) == die.repeated(count, edit meter)
}

test "the best of a thousand dice is a six unless none of them is" {
  var meter = Meter {}
  best = keep_sum(tally_of(1, [1; 6]), 1000, Keep { end: :highest, count: 1 }, edit meter)
  expect best.ways[0] == Nat.from_u64(1)
  expect best.ways[5].add(Nat.from_u64(5).pow(1000)) == Nat.from_u64(6).pow(1000)
}

test "dice are kept by their values, and not by their scores" {
  var meter = Meter {}
  die = tally_of(1, [1; 3])
  scores = Scores { lowest: -1, spread: 3, points: [3, 1, 0] }
  expect keep_scores(die, scores, 2, Keep { end: :highest, count: 1 }, edit meter)
    == tally_of(-1, [5, 3, 0, 1])
  expect keep_scores(die, scores, 2, Keep { end: :lowest, count: 1 }, edit meter)
    == tally_of(-1, [1, 3, 0, 5])
}

test "keeping every die is the same as adding up their scores" (
  weights: Weights,
  points: [u8; 6],
  count: Count,
) {
  var meter = Meter {}
  die = tally_of(1, weights.map(weight => u64(weight)))
  scores = Scores {
    lowest: -1,
    spread: 3,
    points: points[..weights.size].map(each => Int(each % 4)),
  }

  keep = Keep { end: each(End.all), count }
  expect keep_scores(die, scores, count, keep, edit meter)
    == scores.tally(die).repeated(count, edit meter)
}
