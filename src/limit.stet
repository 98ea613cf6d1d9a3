// The limit on states, and the wording of a refusal.
import big { Integer }
import ./states { Needs }

// Within this, no list that the counting makes is longer than a list can be.
pub const highest_limit = 100_000_000_000_000

// A refusal that suggests a limit above this warns of the wait.
const highest_limit_without_warning = 500_000_000

pub type StateLimit = Int where 1 <= it <= highest_limit
pub data TooLarge { needs: Needs, limit: StateLimit }

pub fn TooLarge.explanation(self) -> Text { (@reasons() + @advice()).join("\n  ") }

fn TooLarge.reasons(self) -> List<Text> {
  states = @needs.states()
  var lines: List<Text> = [
    "this expression needs {with_commas(states)} states, and the limit is {@limit.with_commas()}",
    "A state is a partial outcome that's tracked while the odds are worked out.",
  ]

  if states != @needs.outcomes {
    weight = with_commas(@needs.states_per_outcome())
    lines.push(
      "Here each one counts as {weight}, since its numbers may have {with_commas(@needs.bits)} bits."
    )
  }

  lines
}

fn TooLarge.advice(self) -> List<Text> {
  shrink = "Use fewer dice, sides or explosions"
  suggested = @suggested_limit() else return ["{shrink}."]
  shrink_or_raise = "{shrink}, or pass --max-states {suggested}."
  if suggested <= highest_limit_without_warning { return [shrink_or_raise] }

  [
    shrink_or_raise,
    "That many states may take minutes or much longer, and nothing is printed until the counting ends.",
  ]
}

// The lowest limit that's enough, or none if even the highest isn't.
fn TooLarge.suggested_limit(self) -> StateLimit? { StateLimit.of(try @needs.states().to_int()) }

fn with_commas(number: Integer) -> Text { number.decimal().with_commas() }
