// The limit on states, and the wording of a refusal.
import big { Integer }
import ./states { Needs }

// Within this, no list that the counting makes is longer than a list can be.
pub const highest_limit = 100_000_000_000_000

// A refusal that suggests a limit above this warns of the wait.
const highest_limit_without_warning = 500_000_000

pub type StateLimit = Int where 1 <= it <= highest_limit
pub data TooLarge { needs: Needs, limit: StateLimit }

pub fn TooLarge.explanation(self) -> Text {
  states = @needs.states()
  var lines: List<Text> = [
    "this expression needs {with_commas(states)} states, and the limit is {@limit.with_commas()}",
    "A state is a partial outcome that's tracked while the odds are worked out.",
  ]

  if states != @needs.outcomes {
    weight = with_commas(@needs.states_per_outcome())
    lines.push(
      "Here each one counts as {weight}, since its numbers may have {with_commas(@needs.bits)} bits."
    )
  }

  can_raise = states.to_int() is some(count) and count <= highest_limit
  raise = if can_raise { ", or pass --max-states {states}" } else { "" }
  lines.push("Use fewer dice, sides or explosions{raise}.")
  if can_raise and states.compare(Integer.from_int(highest_limit_without_warning)) > 0 {
    lines.push(
      "That many states may take minutes or much longer, and nothing is printed until the counting ends."
    )
  }

  lines.join("\n  ")
}

fn with_commas(number: Integer) -> Text { number.decimal().with_commas() }
