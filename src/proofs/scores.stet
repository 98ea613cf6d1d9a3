// Why a die's score can be told from its value.
part of scores

proof fn score_after_explosions(scoring: Scoring, sides: Int, explosions: Int, last: Int) {
  require explosions >= 0, 1 <= last <= sides
  decreases explosions
  claim die_score(scoring, sides, explosions * sides + last)
    == explosions * face_score(scoring, sides) + face_score(scoring, last)

  if explosions > 0 { score_after_explosions(scoring, sides, explosions - 1, last) }
}
