// These tests run the real main on a simulated machine.
import server/scenarios { CommandResult, run_command, start_command }
import ./model { Contest, Sample, Spelling }

pub fn with_tool(scene: fn()) { scenarios.run(main, autostart: false, scene) }

// What the command gives for a mistake that comes just after `before`.
fn mistake(message: Str, before: Str, rest: Str) -> CommandResult {
  shown = before.trim_start()
  stderr = "dice: {message}\n  {shown}{rest}\n  {" ".repeat(shown.size)}^\n"
  CommandResult { exit_code: 2, stderr }
}

const dash_slip =
  `a range of faces is written with "..", and to subtract, put a space before the dash`

const space_slip = "remove the space to roll that many dice, or put + or - between the two"

// Only this test spells out how a mistake is laid out. The others use `mistake`.
test "a mistake is marked, and no odds are printed" with scenarios {
  stderr = """
    dice: expected the number of sides
      2D6 + d + 1
              ^

    """

  with_tool(() => {
    expect run_command("2D6 + d + 1") == CommandResult { exit_code: 2, stderr }
    expect run_command("").exit_code == 2
    expect run_command("--help").stdout.contains("usage")
  })
}

test "a range of faces that's written with a dash is a mistake" with scenarios {
  with_tool(() => {
    expect run_command("2d6ro1-2") == mistake(dash_slip, "2d6ro1", "-2")

    outcome = run_command(each("d20rr1-4", "4d6ro1,2-3kh3", "2d6ro1-1d4", "3 + 4D6RR1,2-3KH3"))
    expect outcome.exit_code == 2 and outcome.stdout == "" and outcome.stderr.contains("range")
  })
}

test "a color code is shown harmlessly, even after the first mistake" with scenarios {
  expected = "expected a rule (ro, rr, e, kh, kl, cs, cd or cf), +, - or vs"
  with_tool(() => {
    expect run_command("'2d6\u{1b}[8m+1'") == mistake(expected, "2d6", `\x1b[8m+1`)
    expect run_command("'d0+\u{1b}[1;31m2d6\u{1b}[0m'")
      == mistake("the number of sides can't be 0", "d", `0+\x1b[1;31m2d6\x1b[0m`)
  })
}

test "nothing that's typed comes back as a control character" with scenarios {
  colors: List<Text> = ["\u{1b}[m", "\u{1b}[8m", "\u{1b}[38;5;196m", "\u{9b}8m"]
  others: List<Text> = ["\u{1b}", "\u{1b}[2J", "\u{1b}]0;title\u{7}", "\u{8}\r\t\u{7f}", "\u{202e}"]
  places: List<Text> = [
    "_", "_2d6", "2d_6", "d0 + _ _", "d6 vs d6_", "-- _", "-_", "--_", "-h_", "--help=_",
    "d6 --max-states _", "d6 --max-states=_",
  ]

  with_tool(() => {
    for code in colors + others {
      for place in places {
        outcome = run_command(place.replace("_", "'{code}'"))
        expect outcome.exit_code == 2 and outcome.stdout == ""
        expect outcome.stderr.bytes.all(byte => byte is ' '..='~' | '\n')
      }
    }
  })
}

test "a dash and a digit after any face are marked, whatever else the expression has" (
  sample: Sample,
  spelling: Spelling,
  number: u8,
) with scenarios {
  with_tool(() => {
    for (before, after) in sample.cuts_after_faces(spelling) {
      rest = "-{number}{after}"
      expect run_command(before + rest) == mistake(dash_slip, before, rest)
    }
  })
}

test "a dash subtracts after a space, before a die or after another rule" with scenarios {
  after_space = """
    total  probability
        0  1/1296
        1  7/648
        2  7/144
        3  7/81
        4  161/1296
        5  35/216
        6  245/1296
        7  49/324
        8  49/432
        9  49/648
       10  49/1296
    average: 35/6 = 5 + 5/6

    """

  before_die = """
    total  probability
        0  1/6
        1  1/3
        2  1/3
        3  1/6
    average: 3/2 = 1 + 1/2

    """

  after_keep = """
    total  probability
       -1  1/256
        0  35/256
        1  85/256
        2  135/256
    average: 177/128 = 1 + 49/128

    """

  with_tool(() => {
    expect run_command("2d6ro1 -2") == CommandResult { stdout: after_space }
    expect run_command("d4rr1-d2") == CommandResult { stdout: before_die }
    expect run_command("2d4ro1kh1-2") == CommandResult { stdout: after_keep }
  })
}

test "a space between a number of dice and its d is a mistake" with scenarios {
  with_tool(() => {
    expect run_command("d20 + 5 d6") == mistake(space_slip, "d20 + 5 ", "d6")

    outcome = run_command(each("2 D4", "'2 D4'", "5 --max-states 999 d6"))
    expect outcome.exit_code == 2 and outcome.stdout == "" and outcome.stderr.contains("space")
  })
}

test "a space after any number of dice is marked, whatever else the expression has" (
  sample: Sample,
  spelling: Spelling,
) with scenarios {
  with_tool(() => {
    for (before, after) in sample.cuts_after_counts(spelling) {
      marked = mistake(space_slip, "{before} ", after)
      expect run_command("{before} {after}") == marked
      expect run_command("'{before}\t\n{after}'") == marked
    }
  })
}

test "spaces may go between any other parts" with scenarios {
  stdout = """
    total  probability
        7  1/128
        8  1/32
        9  3/16
       10  15/32
       11  39/128
    average: 321/32 = 10 + 1/32

    """

  with_tool(() => {
    expect run_command("'2d4 ro 1 .. 2 kh 1 + 5 + d 2'") == CommandResult { stdout }
  })
}

test "two dashes may come before the expression, but are a mistake inside it" with scenarios {
  marked = mistake("expected dice such as 2d6, or a number", "5 -", "- d6")
  with_tool(() => {
    expect run_command("5 -- d6") == marked
    expect run_command("-- 5 -- d6") == marked
    expect run_command("-- 5 - d6") == run_command("5-d6")
    expect run_command("--max-states 99 -- -d6") == run_command("0-d6")
    expect run_command(each("2d6 --", "2d6 -- -1", "--", "-- -- d6")).exit_code == 2
  })
}

test "a reader that goes away ends the tool with 141" with scenarios {
  with_tool(() => {
    process = start_command("2d6")
    process.close_output()
    expect process.wait_for_exit(1m) == 141
  })
}

test "a face in two counting rules is a mistake" with scenarios {
  with_tool(() => {
    expect run_command("5d10cs7..10cd10")
      == mistake("face 10 is already counted by an earlier rule", "5d10cs7..10", "cd10")
  })
}

test "a plus after a face means that face and up" with scenarios {
  successes = """
    total  probability
        0  343/1728
        1  245/576
        2  175/576
        3  125/1728
    average: 5/4 = 1 + 1/4

    """

  rerolled = """
    total  probability
        1  23/144
        2  19/48
        3  13/48
        4  7/48
        5  1/48
        6  1/144
    average: 359/144 = 2 + 71/144

    """

  exploding = """
    outcome   probability
    higher    182583581/6250000000
    equal     2004566901/25000000000
    lower     890603951/1000000000
    at least  109396049/1000000000
    at most   6067416419/6250000000

    """

  both_sides = """
    outcome   probability
    higher    235/648
    equal     161/648
    lower     7/18
    at least  11/18
    at most   413/648

    """

  with_tool(() => {
    expect run_command("3d12cs8+") == CommandResult { stdout: successes }
    expect run_command("2d6ro5+,1kl1") == CommandResult { stdout: rerolled }
    expect run_command("4d10cs8+e2cf1 vs 3") == CommandResult { stdout: exploding }
    expect run_command("'3D6CS4,5CD6+ VS d8rr7,4+'") == CommandResult { stdout: both_sides }
  })
}

test "and up gets the same odds as a range to the top face, for the same number of states" (
  sample: Sample,
  spelling: Spelling,
) with scenarios {
  open_ended = sample.text(Spelling { ..spelling, writes_and_up: true })
  written_out = sample.text(Spelling { ..spelling, writes_and_up: false })
  with_tool(() => {
    answer = run_command(open_ended)
    expect answer.exit_code == 0 and answer == run_command(written_out)

    // A refusal says how many states are needed.
    refused = run_command("{open_ended} --max-states 1")
    expect refused.exit_code == 1 and refused == run_command("{written_out} --max-states 1")
  })
}

test "a plus after a face adds if a number follows, with or without a space" with scenarios {
  stdout = """
    total  probability
        2  9/16
        3  3/8
        4  1/16
    average: 5/2 = 2 + 1/2

    """

  with_tool(() => {
    expect run_command(each("2d4cs3+2", "2d4cs3+ 2")) == CommandResult { stdout }
  })
}

test "a mistake with and up is marked, and no odds are printed" with scenarios {
  with_tool(() => {
    expect run_command("d6cs7+") == mistake("a d6 has no face 7", "d6cs", "7+")
    expect run_command("d6rr1+") == mistake("rerolling every face would never end", "d6rr", "1+")
    expect run_command("5d10cs7+cd10")
      == mistake("face 10 is already counted by an earlier rule", "5d10cs7+", "cd10")
    expect run_command("d10cs3..8+")
      == mistake("expected dice such as 2d6, or a number", "d10cs3..8+", "")
  })
}

test "a slip anywhere on either side of vs is marked in the whole line" (
  sample: Sample,
  spelling: Spelling,
) with scenarios {
  (start, end) = each(("d6 vs", ""), ("", " vs 0d6"))
  with_tool(() => {
    for (before, after) in sample.cuts_after_faces(spelling) {
      rest = "-2{after}{end}"
      expect run_command(start + before + rest) == mistake(dash_slip, start + before, rest)
    }

    for (before, after) in sample.cuts_after_counts(spelling) {
      expect run_command("{start}{before} {after}{end}")
        == mistake(space_slip, "{start}{before} ", after + end)
    }
  })
}

test "a slip on the second side is marked in the whole line" with scenarios {
  with_tool(() => {
    expect run_command("d6 vs 8d10cs8-10") == mistake(dash_slip, "d6 vs 8d10cs8", "-10")
  })
}

test "the help lists every rule, + and vs, each with an example that works" with scenarios {
  with_tool(() => {
    help = run_command("--help").stdout
    for name in ["ro", "rr", "e", "kh", "kl", "cs", "cd", "cf", "+", "vs"] {
      line = help.lines().first_where(each => each.starts_with("{name} ")) else ""
      (example, _) = line.trim_prefix(name).trim().cut_text("  ")
      expect example.contains(name) and run_command(example).exit_code == 0
    }
  })
}

test "the number after e is how many times and never a face, and the help says so" with scenarios {
  stdout = """
    total  probability
        0  1/2
        1  3/8
        2  3/32
        3  3/128
        4  1/128
    average: 85/128

    """

  with_tool(() => {
    expect run_command("d4cs3+e3") == CommandResult { stdout }

    help = run_command(each("--help", "-h")).stdout
    expect help.contains("The number after e is how many times, and never a face.")
    expect help.contains("Only the top face can explode.")
  })
}
