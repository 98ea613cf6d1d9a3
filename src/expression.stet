// What a dice expression says. An expression is a list of terms, which are added up.
import ./faces { Faces }

pub type Positive = Int where it >= 1

// A die that first shows one of the faces is rolled again, once or until it shows another face.
pub type Reroll = once(Faces) | repeatedly(Faces)

fn Reroll.faces(self) -> read Faces {
  match self {
    :once(faces) | :repeatedly(faces) => faces
  }
}

// `explosions` is the most extra rolls that the die may get for showing its top face. A die that's
// rerolled repeatedly needs a face that stands, or it would have no ways to fall.
pub data Die { sides: Positive, reroll: Reroll? = none, explosions: Int = 0 }
  where explosions >= 0
    and (reroll is not some(rule) or rule.faces().ranges.all(range => range.high <= sides))
    and (reroll is not some(:repeatedly(faces)) or faces.count() < sides)

pub type End = highest | lowest
pub data Keep { end: End, count: Positive }

// A roll of one of these faces scores 1, 2 or -1. A rule that isn't given has no faces.
pub data Scoring {
  successes: Faces = Faces([]),
  doubles: Faces = Faces([]),
  failures: Faces = Faces([]),
}

// With `scoring`, a pool is worth its score in place of its sum.
pub data Pool { count: Positive, die: Die, keep: Keep? = none, scoring: Scoring? = none }
  where keep is not some(rule) or rule.count <= count

pub type Operand = number(Int) | pool(Pool)
pub data Term { is_subtracted: Bool, operand: Operand }

// Asks for the totals of `terms`, or with "vs", how they compare with those of `against`.
pub data Question { terms: List<Term>, against: List<Term>? = none }
