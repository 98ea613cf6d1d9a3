// The state limit: what the command refuses as too large, and what a refusal says.
import server/scenarios { CommandResult, run_command }
import ../main { with_tool }

test "an expression is refused only if it needs more states than the limit" with scenarios {
  stderr = """
    dice: this expression needs 59 states, and the limit is 58
      A state is a partial outcome that's tracked while the odds are worked out.
      Use fewer dice, sides or explosions, or pass --max-states 59.

    """

  with_tool(() => {
    expect run_command("2d6 --max-states 58") == CommandResult { exit_code: 1, stderr }
    expect run_command("2d6 --max-states 59") == run_command("2d6")
    expect run_command("2d6 --max-states 0").exit_code == 2
  })
}

test "a pool that keeps dice is answered at the limit that its refusal suggests" with scenarios {
  with_tool(() => {
    outcome = run_command("4d6ro1kh3 --max-states 117")
    expect outcome.exit_code == 1 and outcome.stdout == ""
    expect outcome.stderr.ends_with("pass --max-states 118.\n")
    expect run_command("4d6ro1kh3 --max-states 118") == run_command("4d6ro1kh3")
  })
}

test "a comparison that's too large is refused, with a limit that's enough" with scenarios {
  with_tool(() => {
    outcome = run_command("400d6 vs 1000000d10cs8..10")
    expect outcome.exit_code == 1 and outcome.stdout == "" and outcome.stderr.contains("states")

    expect run_command("2d6 vs 2d6 --max-states 227").stderr.contains("pass --max-states 228.")
    expect run_command("2d6 vs 2d6 --max-states 228").exit_code == 0
  })
}

test "a refusal says when long numbers are the cause" with scenarios {
  stderr = """
    dice: this expression needs 162,000,000,000,000 states, and the limit is 5,000,000
      A state is a partial outcome that's tracked while the odds are worked out.
      Here each one counts as 9,000,000,000,000, since its numbers may have 3,000,000,000 bits.
      Use fewer dice, sides or explosions.

    """

  with_tool(() => {
    expect run_command("1000000000d6kh1") == CommandResult { exit_code: 1, stderr }
  })
}

test "rolls that can't happen don't count as long numbers" with scenarios {
  with_tool(() => {
    expect run_command("2000d1 + d20 --max-states 3000") == run_command("2000 + d20")
    expect run_command("d1e2000 --max-states 7000") == run_command("2001")
    expect run_command("1000d4rr3..4kh2 --max-states 30") == run_command("1000d2kh2")
  })
}

test "a refusal that suggests over 500,000,000 states warns of the wait" with scenarios {
  stderr = """
    dice: this expression needs 4,945,250,901 states, and the limit is 5,000,000
      A state is a partial outcome that's tracked while the odds are worked out.
      Use fewer dice, sides or explosions, or pass --max-states 4945250901.
      That many states may take minutes or much longer, and nothing is printed until the counting ends.

    """

  with_tool(() => {
    expect run_command("100d1000") == CommandResult { exit_code: 1, stderr }
    expect run_command("1+1+d166666666").stderr.ends_with("pass --max-states 500000000.\n")

    outcome =
      run_command(each("d166666667", "100d100kh100", "d100000 vs d100000 --max-states 1000000000"))
    expect outcome.exit_code == 1 and outcome.stdout == "" and outcome.stderr.contains("minutes")
  })
}
