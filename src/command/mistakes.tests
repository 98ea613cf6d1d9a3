// How the command marks a mistake, and the two slips, each with the lookalikes that are allowed.
// Every other mistake's message and place are in parser.tests.
import server/scenarios { CommandResult, run_command }
import ../main { mistake, with_tool }
import ../model { Sample, Spelling }

const dash_slip =
  `a range of faces is written with "..", and to subtract, put a space before the dash`

const space_slip = "remove the space to roll that many dice, or put + or - between the two"

// Only this test spells out how a mistake is laid out. The others use `mistake`.
test "a mistake is marked, and no odds are printed" with scenarios {
  stderr = """
    dice: expected the number of sides
      2D6 + d + 1
              ^

    """

  with_tool(() => {
    expect run_command("2D6 + d + 1") == CommandResult { exit_code: 2, stderr }
    expect run_command("").exit_code == 2
    expect run_command("--help").stdout.contains("usage")
  })
}

test "a face in two counting rules is a mistake" with scenarios {
  with_tool(() => {
    expect run_command("5d10cs7..10cd10")
      == mistake("face 10 is already counted by an earlier rule", "5d10cs7..10", "cd10")
  })
}

test "of two mistakes in or after a list of faces, the first is marked" with scenarios {
  with_tool(() => {
    expect run_command("d6rr1..6-2")
      == mistake("rerolling every face would never end", "d6rr", "1..6-2")
    expect run_command("d6cs6cd6,7")
      == mistake("face 6 is already counted by an earlier rule", "d6cs6", "cd6,7")
  })
}

test "a range of faces that's written with a dash is a mistake" with scenarios {
  with_tool(() => {
    expect run_command("2d6ro1-2") == mistake(dash_slip, "2d6ro1", "-2")

    outcome = run_command(each("d20rr1-4", "4d6ro1,2-3kh3", "2d6ro1-1d4", "3 + 4D6RR1,2-3KH3"))
    expect outcome.exit_code == 2 and outcome.stdout == "" and outcome.stderr.contains("range")
  })
}

test "a dash and a digit after any face are marked, whatever else the expression has" (
  sample: Sample,
  spelling: Spelling,
  number: u8,
) with scenarios {
  with_tool(() => {
    for (before, after) in sample.cuts_after_faces(spelling) {
      rest = "-{number}{after}"
      expect run_command(before + rest) == mistake(dash_slip, before, rest)
    }
  })
}

test "a dash subtracts after a space, before a die or after another rule" with scenarios {
  after_space = """
    total  probability
        0  1/1296
        1  7/648
        2  7/144
        3  7/81
        4  161/1296
        5  35/216
        6  245/1296
        7  49/324
        8  49/432
        9  49/648
       10  49/1296
    average: 35/6 = 5 + 5/6

    """

  before_die = """
    total  probability
        0  1/6
        1  1/3
        2  1/3
        3  1/6
    average: 3/2 = 1 + 1/2

    """

  after_keep = """
    total  probability
       -1  1/256
        0  35/256
        1  85/256
        2  135/256
    average: 177/128 = 1 + 49/128

    """

  with_tool(() => {
    expect run_command("2d6ro1 -2") == CommandResult { stdout: after_space }
    expect run_command("d4rr1-d2") == CommandResult { stdout: before_die }
    expect run_command("2d4ro1kh1-2") == CommandResult { stdout: after_keep }
  })
}

test "a space between a number of dice and its d is a mistake" with scenarios {
  with_tool(() => {
    expect run_command("d20 + 5 d6") == mistake(space_slip, "d20 + 5 ", "d6")

    outcome = run_command(each("2 D4", "'2 D4'", "5 --max-states 999 d6"))
    expect outcome.exit_code == 2 and outcome.stdout == "" and outcome.stderr.contains("space")
  })
}

test "a space after any number of dice is marked, whatever else the expression has" (
  sample: Sample,
  spelling: Spelling,
) with scenarios {
  with_tool(() => {
    for (before, after) in sample.cuts_after_counts(spelling) {
      marked = mistake(space_slip, "{before} ", after)
      expect run_command("{before} {after}") == marked
      expect run_command("'{before}\t\n{after}'") == marked
    }
  })
}

test "spaces may go between any other parts" with scenarios {
  stdout = """
    total  probability
        7  1/128
        8  1/32
        9  3/16
       10  15/32
       11  39/128
    average: 321/32 = 10 + 1/32

    """

  with_tool(() => {
    expect run_command("'2d4 ro 1 .. 2 kh 1 + 5 + d 2'") == CommandResult { stdout }
  })
}

test "a slip on the second side is marked in the whole line" with scenarios {
  with_tool(() => {
    expect run_command("d6 vs 8d10cs8-10") == mistake(dash_slip, "d6 vs 8d10cs8", "-10")
  })
}

test "a slip anywhere on either side of vs is marked in the whole line" (
  sample: Sample,
  spelling: Spelling,
) with scenarios {
  (start, end) = each(("d6 vs", ""), ("", " vs 0d6"))
  with_tool(() => {
    for (before, after) in sample.cuts_after_faces(spelling) {
      rest = "-2{after}{end}"
      expect run_command(start + before + rest) == mistake(dash_slip, start + before, rest)
    }

    for (before, after) in sample.cuts_after_counts(spelling) {
      expect run_command("{start}{before} {after}{end}")
        == mistake(space_slip, "{start}{before} ", after + end)
    }
  })
}
