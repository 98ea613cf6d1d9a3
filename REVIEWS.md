# Reviews

## 2027-01-06, a second review, at 6a898e9
No new bug was found, and no wrong odds. There are two risks for the owner to decide. The bug and
the risk in the earlier review, below, are still there.

### For the owner to decide
1. **The limit that a refusal suggests can mean minutes of silence, where seconds would do.**
   `dice 100d1000` says to pass `--max-states 4945250901`. With that, it took 450 s, and printed
   nothing while it counted. A few lines of Python, using running sums, gave the same bytes in 4 s.

   | With the suggested limit | Time | For comparison |
   |-|-|-|
   | `100d1000` | 450 s | 4 s in Python |
   | `100d100kh100` | 89 s | 4 s for `100d100`, which is the same roll |
   | `d100000 vs d100000` | stopped after 150 s | A tie is plainly 1/100000. |

   It isn't listed as a bug, since the user has to raise the limit a hundredfold or more, the spec
   leaves the method to the builder, and README.md promises no bound on time. But the refusal
   gives no hint of the wait. Should it warn of one, or should large plain pools be faster?
2. **The number after `e` can be mistaken for a face, and the table is believable.** Someone who
   wants "explode on 9 or 10" may type `8d10cs8+e9`, since the number after `ro` or `cs` is a face.
   It explodes only on 10, up to nine times, for an average of just under 8/3, where their rule
   gives 3. README.md and `--help` both say what `e` means, and that such a slip can't be caught is
   in README.md. Is that enough, or should they say that only the top face can ever explode?

### What was tried
The earlier review tried the odds and the grammar widely, so this one looked elsewhere. It used the
program that README.md's `stet release` command builds in a clean clone, except for the options,
which were tried on `stet build`'s.
- Long numbers, against Python's fractions, comparing the whole output. All matched.
  - 150 pools of up to 50,000 dice with `kh1` or `kl1`, whose fractions have up to tens of
    thousands of digits.
  - 20,000 sums of unrelated chances, to try the reducing of fractions and its checks.
  - 400 pools that keep dice and explode up to 40 times, most with rerolls and counting too.
- Rule 9 of NOTES.md: 3,000 expressions against a build of 2bebd47, from before counting and `vs`.
  Answers, states and messages were the same. Six large ones took about as long in both.
- 1,116 random mixes of rules with `vs`, each grown to the default limit. All were answered, and the
  slowest took 2.3 s. Up to 1.5 MB of arguments were answered or refused in under a second.
- 37 expressions with the limit set to just what they need. Four were stopped after 150 s, and the
  rest finished. The times are the first risk above.
- Output to a pipe, a terminal and a socket, with a reader that waits two minutes, with writes that
  don't block, and with the program suspended and resumed. Nothing was lost. Ctrl-C and `kill` end
  it while it's counting or waiting to write. With standard error closed or full, the exit codes
  are still right.
- About 50 ways to write or misplace `--max-states`, `--` and `--help`, and about 40 odd texts. None
  was misread. If `--max-states` is given twice, the last one counts. A color code in an expression
  is refused, but reaches the terminal unescaped in the message.

## 2027-01-06, at ef28777
No wrong odds were found. There's one small bug, and one risk for the owner to decide.

### Bug
1. **Help that can't be written ends with an exit code that isn't documented.** This is minor.
   - Input: `dice --help > /dev/full`.
   - Right answer: exit code 3, which README.md gives for output that couldn't be written, and which
     `dice 2d6 > /dev/full` returns.
   - What it did: printed "The program couldn't write its standard output.", and exited with 101.

### For the owner to decide
1. **"And up" is dropped without a warning if a number or a die comes next, even after a space.**
   README.md and `--help` say so, and it's the open question in NOTES.md. But the table is
   believable and is for another roll, as with the two slips that are refused.

   | Typed | Average | Probably meant | Average |
   |-|-|-|-|
   | `8d10cs8+2` or `8d10cs8+ 2` | 14/5 | `8d10cs8+ + 2` | 22/5 |
   | `8d10cs8+ 2d10cs8+` | 7/5 | `8d10cs8+ + 2d10cs8+` | 3 |

   In the second row, the same `cs8+` counts only the 8s in one pool, and 8 and up in the other.
   `8d10cs8+-2` does count 8 and up, so a penalty keeps the meaning and a bonus changes it.
   Should these be refused? They'd need an exception to rule 9, and `3d6cs5,6+2VS-d2+3` is a given
   case that has to be answered. Refusing only the form with a space after the `+` would keep that
   case, but would refuse `2d6ro1+ 3`, which is answered today.

### What was tried
All of it was on the built program.
- 6,000 generated expressions, against a new model in Python's fractions. They mixed every rule,
  "and up", `vs`, d1s, 64-bit numbers, capitals, tabs and separate arguments. Every output matched
  exactly. Each limit that a refusal suggested was enough, and one less was refused.
- 1,500 pools of up to 600 dice with `kh`, and `ro` or `cs`, against closed formulas. All matched.
- 40,000 typos, against a separate grammar. None panicked, and none was wrongly accepted or refused.
- About 100 odd inputs by hand: `+` and `-` beside faces, other tools' notation, Unicode spaces and
  dashes, invalid UTF-8, `--` and misplaced options, and the program's own output as its input.
- Output that was closed, full, over a file size limit, or piped to `head`.
- The largest expression within the default limit, in each of 75 shapes. All were answered. Those
  that took over 4 s print over 200 MB. The worst was `47d1666666kl1`, at 25 s and 843 MB of memory,
  which README.md warns of and the owner has accepted.
- The largest numbers, which are refused at once, and the highest limit. Under that limit,
  `d33333333333333` runs out of memory and exits with 102, as README.md says, and
  `d1e33333333333331` was still running when it was stopped after 40 s.
