// A "+" after a face: when it means "and up", and when it adds.
import server/scenarios { CommandResult, run_command }
import ../main { mistake, with_tool }
import ../model { Sample, Spelling }

test "a plus after a face means that face and up" with scenarios {
  successes = """
    total  probability
        0  343/1728
        1  245/576
        2  175/576
        3  125/1728
    average: 5/4 = 1 + 1/4

    """

  rerolled = """
    total  probability
        1  23/144
        2  19/48
        3  13/48
        4  7/48
        5  1/48
        6  1/144
    average: 359/144 = 2 + 71/144

    """

  exploding = """
    outcome   probability
    higher    182583581/6250000000
    equal     2004566901/25000000000
    lower     890603951/1000000000
    at least  109396049/1000000000
    at most   6067416419/6250000000

    """

  both_sides = """
    outcome   probability
    higher    235/648
    equal     161/648
    lower     7/18
    at least  11/18
    at most   413/648

    """

  with_tool(() => {
    expect run_command("3d12cs8+") == CommandResult { stdout: successes }
    expect run_command("2d6ro5+,1kl1") == CommandResult { stdout: rerolled }
    expect run_command("4d10cs8+e2cf1 vs 3") == CommandResult { stdout: exploding }
    expect run_command("'3D6CS4,5CD6+ VS d8rr7,4+'") == CommandResult { stdout: both_sides }
  })
}

test "and up gets the same odds as a range to the top face, for the same number of states" (
  sample: Sample,
  spelling: Spelling,
) with scenarios {
  open_ended = sample.text(Spelling { ..spelling, writes_and_up: true })
  written_out = sample.text(Spelling { ..spelling, writes_and_up: false })
  with_tool(() => {
    answer = run_command(open_ended)
    expect answer.exit_code == 0 and answer == run_command(written_out)

    // A refusal says how many states are needed.
    refused = run_command("{open_ended} --max-states 1")
    expect refused.exit_code == 1 and refused == run_command("{written_out} --max-states 1")
  })
}

test "a plus after a face adds if a number follows, with or without a space" with scenarios {
  stdout = """
    total  probability
        2  9/16
        3  3/8
        4  1/16
    average: 5/2 = 2 + 1/2

    """

  with_tool(() => {
    expect run_command(each("2d4cs3+2", "2d4cs3+ 2")) == CommandResult { stdout }
  })
}

test "a mistake with and up is marked, and no odds are printed" with scenarios {
  with_tool(() => {
    expect run_command("d6cs7+") == mistake("a d6 has no face 7", "d6cs", "7+")
    expect run_command("d6rr1+") == mistake("rerolling every face would never end", "d6rr", "1+")
    expect run_command("5d10cs7+cd10")
      == mistake("face 10 is already counted by an earlier rule", "5d10cs7+", "cd10")
    expect run_command("d10cs3..8+")
      == mistake("expected dice such as 2d6, or a number", "d10cs3..8+", "")
  })
}
