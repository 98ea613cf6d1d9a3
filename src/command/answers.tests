// The odds that the command prints: for sums, for scores, and with "vs".
import server/scenarios { CommandResult, run_command }
import ../main { with_tool }
import ../model { Contest, Sample, Spelling }

test "it prints each total with its probability, and the average" with scenarios {
  stdout = """
    total  probability
        3  1/9
        4  2/9
        5  1/3
        6  2/9
        7  1/9
    average: 5

    """

  with_tool(() => {
    expect run_command("2d3+1") == CommandResult { stdout }
    expect run_command("2d3 + 1") == CommandResult { stdout }
    expect run_command("-d3 -d3 +9") == CommandResult { stdout }
  })
}

// The answers come from listing all 6^8 rolls of four dice and their rerolls.
test "four dice, with ones rerolled once and the best three kept" with scenarios {
  stdout = """
    total  probability
        3  1/1679616
        4  7/419904
        5  161/839808
        6  1463/559872
        7  7315/839808
        8  16723/839808
        9  65611/1679616
       10  56497/839808
       11  41209/419904
       12  216335/1679616
       13  62671/419904
       14  32585/209952
       15  232211/1679616
       16  88151/839808
       17  5831/93312
       18  14063/559872
    average: 22283789/1679616 = 13 + 448781/1679616

    """

  with_tool(() => { expect run_command("4d6ro1kh3") == CommandResult { stdout } })
}

test "a subtracted die that explodes keeps the gaps in its totals" with scenarios {
  stdout = """
    total  probability
       -9  1/27
       -8  1/27
       -7  1/27
       -5  1/9
       -4  1/9
       -2  1/3
       -1  1/3
    average: -26/9 = -2 - 8/9

    """

  with_tool(() => { expect run_command("-- -d3e2") == CommandResult { stdout } })
}

test "totals go past 64 bits" with scenarios {
  stdout = """
                   total  probability
    18446744073709551615  1/2
    18446744073709551616  1/2
    average: 36893488147419103231/2 = 18446744073709551615 + 1/2

    """

  with_tool(() => {
    expect run_command("9223372036854775807 + 9223372036854775807 + d2") == CommandResult { stdout }
  })
}

test "negative totals go past 64 bits too" with scenarios {
  stdout = """
                    total  probability
    -18446744073709551617  1/9
    -18446744073709551616  1/3
    -18446744073709551615  5/9
    average: -166020696663385964540/9 = -18446744073709551615 - 5/9

    """

  with_tool(() => {
    expect run_command("'-9223372036854775807 - 9223372036854775807 - 2d3kl1'")
      == CommandResult { stdout }
  })
}

test "a pool with counting rules is worth its score" with scenarios {
  exploding = """
    total  probability
       -2  1/100
       -1  61/500
        0  4243/10000
        1  16181/50000
        2  100441/1000000
        3  1077/62500
        4  1121/500000
        5  39/250000
        6  9/1000000
    average: 111/250

    """

  every_rule = """
    total  probability
       -2  575/4096
       -1  15/4096
        0  3379/16384
        1  675/8192
        2  46015/262144
        3  36015/262144
        4  9895/131072
        5  11925/131072
        6  10775/262144
        7  7725/262144
        8  2275/131072
    average: 250325/131072 = 1 + 119253/131072

    """

  subtracted = """
    total  probability
       -3  1/9
       -1  4/9
        1  4/9
    average: -1/3

    """

  with_tool(() => {
    expect run_command("2d10e2cs8..10cf1") == CommandResult { stdout: exploding }
    expect run_command("'3D4 CF3 KH2 CD4 E1 RO1 CS2,2'") == CommandResult { stdout: every_rule }
    expect run_command("1 - 2d6cd5,6") == CommandResult { stdout: subtracted }
  })
}

test "the lowest dice are kept by their sums, even if the top face scores -1" with scenarios {
  stdout = """
    total  probability
       -4  1/4096
       -3  3/4096
       -2  25/4096
       -1  57/2048
        0  203/1024
        1  1149/4096
        2  281/1024
        3  153/1024
        4  1/16
    average: 95/64 = 1 + 31/64

    """

  with_tool(() => {
    expect run_command("3d4e1kl2cs2cd3cf4") == CommandResult { stdout }
  })
}

test "however it's written, the output matches a model that plays out every roll" (
  sample: Sample,
  spelling: Spelling,
) with scenarios {
  with_tool(() => {
    expect run_command(sample.text(spelling)) == CommandResult { stdout: sample.report() }
  })
}

test "vs prints how the first side compares with the second" with scenarios {
  check = """
    outcome   probability
    higher    1/2
    equal     1/20
    lower     9/20
    at least  11/20
    at most   1/2

    """

  ability = """
    outcome   probability
    higher    323449/1679616
    equal     232211/1679616
    lower     3469/5184
    at least  1715/5184
    at most   1356167/1679616

    """

  never_lower = """
    outcome   probability
    higher    23/27
    equal     4/27
    lower     0
    at least  1
    at most   4/27

    """

  with_tool(() => {
    expect run_command("d20+5 vs 15") == CommandResult { stdout: check }
    expect run_command("4d6ro1kh3 vs 15") == CommandResult { stdout: ability }
    expect run_command("3d6cs5,6+2VS-d2+3") == CommandResult { stdout: never_lower }
    expect run_command("-15 vs -d20 -5") == CommandResult { stdout: check }
  })
}

test "however it's written, a comparison matches a model that plays out every roll" (
  contest: Contest,
  spelling: Spelling,
) with scenarios {
  with_tool(() => {
    expect run_command(contest.text(spelling)) == CommandResult { stdout: contest.report() }
  })
}
