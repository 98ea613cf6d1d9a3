// Why a die's score can be told from its value.
part of scores

proof fn score_after_explosions(scoring: Scoring, sides: Int, explosions: Int, last: Int) {
  require explosions >= 0, 1 <= last <= sides
  decreases explosions
  claim die_score(scoring, sides, explosions * sides + last)
    == explosions * face_score(scoring, sides) + face_score(scoring, last)

  if explosions > 0 { score_after_explosions(scoring, sides, explosions - 1, last) }
}

// The same as `ways_to_explode`, but it also scores each roll by its face, as the roll is made.
pub spec fn ways_to_explode_and_score(
  scoring: Scoring,
  sides: Int,
  face: Int,
  extra: Int,
  value: Int,
  score: Int,
) -> Int {
  decreases extra

  if extra <= 0 {
    return if face == value and face_score(scoring, face) == score { 1 } else { 0 }
  }

  if face != sides {
    return sides * ways_to_explode_and_score(scoring, sides, face, extra - 1, value, score)
  }

  rest = score - face_score(scoring, face)
  faces_of(sides)
    .sum(next => ways_to_explode_and_score(scoring, sides, next, extra - 1, value - face, rest))
}

// Every way for a die to end on `value` scores `die_score`, so scoring its rolls comes to the same.
pub proof fn rolls_score_as_their_value(
  scoring: Scoring,
  sides: Int,
  face: Int,
  extra: Int,
  value: Int,
  score: Int,
) {
  require 1 <= face <= sides, extra >= 0
  decreases (extra, 0)

  spec ways = ways_to_explode(sides, face, extra, value)
  claim ways_to_explode_and_score(scoring, sides, face, extra, value, score)
    == if score == die_score(scoring, sides, value) { ways } else { 0 }
  claim if value < 1 { ways == 0 }

  if extra == 0 { return }
  if face != sides {
    rolls_score_as_their_value(scoring, sides, face, extra - 1, value, score)
  } else {
    next_rolls_score_as_their_value(
      scoring,
      sides,
      sides,
      extra - 1,
      value - face,
      score - face_score(scoring, face),
    )
  }
}

// The same for all of the next roll's faces up to `last`.
proof fn next_rolls_score_as_their_value(
  scoring: Scoring,
  sides: Int,
  last: Int,
  extra: Int,
  value: Int,
  score: Int,
) {
  require 0 <= last <= sides, extra >= 0
  decreases (extra, last + 1)

  spec ways = faces_of(last).sum(next => ways_to_explode(sides, next, extra, value))
  claim faces_of(last)
      .sum(next => ways_to_explode_and_score(scoring, sides, next, extra, value, score))
    == if score == die_score(scoring, sides, value) { ways } else { 0 }
  claim if value < 1 { ways == 0 }

  if last == 0 { return }
  next_rolls_score_as_their_value(scoring, sides, last - 1, extra, value, score)
  rolls_score_as_their_value(scoring, sides, last, extra, value, score)
}
