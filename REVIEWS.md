# Reviews

## 2027-01-06, at ef28777
No wrong odds were found. There's one small bug, and one risk for the owner to decide.

### Bug
1. **Help that can't be written ends with an exit code that isn't documented.** This is minor.
   - Input: `dice --help > /dev/full`.
   - Right answer: exit code 3, which README.md gives for output that couldn't be written, and which
     `dice 2d6 > /dev/full` returns.
   - What it did: printed "The program couldn't write its standard output.", and exited with 101.

### For the owner to decide
1. **"And up" is dropped without a warning if a number or a die comes next, even after a space.**
   README.md and `--help` say so, and it's the open question in NOTES.md. But the table is
   believable and is for another roll, as with the two slips that are refused.

   | Typed | Average | Probably meant | Average |
   |-|-|-|-|
   | `8d10cs8+2` or `8d10cs8+ 2` | 14/5 | `8d10cs8+ + 2` | 22/5 |
   | `8d10cs8+ 2d10cs8+` | 7/5 | `8d10cs8+ + 2d10cs8+` | 3 |

   In the second row, the same `cs8+` counts only the 8s in one pool, and 8 and up in the other.
   `8d10cs8+-2` does count 8 and up, so a penalty keeps the meaning and a bonus changes it.
   Should these be refused? They'd need an exception to rule 9, and `3d6cs5,6+2VS-d2+3` is a given
   case that has to be answered. Refusing only the form with a space after the `+` would keep that
   case, but would refuse `2d6ro1+ 3`, which is answered today.

### What was tried
All of it was on the built program.
- 6,000 generated expressions, against a new model in Python's fractions. They mixed every rule,
  "and up", `vs`, d1s, 64-bit numbers, capitals, tabs and separate arguments. Every output matched
  exactly. Each limit that a refusal suggested was enough, and one less was refused.
- 1,500 pools of up to 600 dice with `kh`, and `ro` or `cs`, against closed formulas. All matched.
- 40,000 typos, against a separate grammar. None panicked, and none was wrongly accepted or refused.
- About 100 odd inputs by hand: `+` and `-` beside faces, other tools' notation, Unicode spaces and
  dashes, invalid UTF-8, `--` and misplaced options, and the program's own output as its input.
- Output that was closed, full, over a file size limit, or piped to `head`.
- The largest expression within the default limit, in each of 75 shapes. All were answered. Those
  that took over 4 s print over 200 MB. The worst was `47d1666666kl1`, at 25 s and 843 MB of memory,
  which README.md warns of and the owner has accepted.
- The largest numbers, which are refused at once, and the highest limit. Under that limit,
  `d33333333333333` runs out of memory and exits with 102, as README.md says, and
  `d1e33333333333331` was still running when it was stopped after 40 s.
