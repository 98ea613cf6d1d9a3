// A shift spreads the drawn number over every order of magnitude.
test "a refusal ends with a warning exactly when the limit that it suggests is over 500,000,000" (
  number: StateLimit,
  shift: u8,
  bits: u16,
  limit: StateLimit,
) {
  outcomes = each(2 + (number >> (shift % 48)), 500_000_000, 500_000_001, 100_000_000_000_000)
  needs = Needs { outcomes: Integer.from_int(outcomes), bits: Integer.from_int(bits) }
  states = needs.states().to_int() else panic("an outcome is at most 4,295 states here")
  message = TooLarge { needs, limit: min(limit, states - 1) }.explanation()

  warning = "That many states may take minutes or much longer, and nothing is printed until the counting ends."
  if states > 100_000_000_000_000 {
    expect message.ends_with("sides or explosions.")
  } else if states > 500_000_000 {
    expect message.ends_with("pass --max-states {states}.\n  {warning}")
  } else {
    expect message.ends_with("pass --max-states {states}.")
  }
}
