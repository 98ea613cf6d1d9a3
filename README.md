# dice

`dice` is a command for tabletop game designers who want to know the exact odds of a roll. You give
it a short dice expression, and it prints every possible total with its probability as a reduced
fraction, and the average. It can also count successes, and compare one roll with another. Nothing
is sampled or rounded.

## Getting started
You need the Stet toolchain. In this folder, build the command and put it on your PATH:

    $ stet release -o out/dice
    $ export PATH="$PWD/out:$PATH"

How likely is fifteen, if you roll four dice, reroll ones once and keep the best three?

    $ dice 4d6ro1kh3
    total  probability
        3  1/1679616
        4  7/419904
        5  161/839808
        6  1463/559872
        7  7315/839808
        8  16723/839808
        9  65611/1679616
       10  56497/839808
       11  41209/419904
       12  216335/1679616
       13  62671/419904
       14  32585/209952
       15  232211/1679616
       16  88151/839808
       17  5831/93312
       18  14063/559872
    average: 22283789/1679616 = 13 + 448781/1679616

The row for 15 has the answer, which is 232211/1679616, or a little under one in seven.

The arguments are joined with spaces, so an expression needs no quotes. `dice --help` lists the
rules.

## Writing an expression
An expression adds and subtracts pools and whole numbers, as in `2d20kh1 + 5 - d4`. A pool such as
`4d6` is four dice numbered from 1 to 6, and `d6` is one. Rules follow the pool:

| Rule | Example | Meaning |
|-|-|-|
| `ro` faces | `2d6ro1,2` | Reroll those faces once. The second roll stands. |
| `rr` faces | `d20rr1..4` | Reroll those faces repeatedly, until another comes up. |
| `e` times | `3d6e2` | Explode: on its top face, a die is rolled again and added, at most that many times. |
| `kh` count | `4d6kh3` | Keep that many of the highest dice. |
| `kl` count | `2d20kl1` | Keep that many of the lowest dice. |
| `cs` faces | `8d10cs8..10` | Count successes: each roll of those faces scores 1. |
| `cd` faces | `8d10cs8,9cd10` | Each roll of those faces scores 2. |
| `cf` faces | `8d10cs8..10cf1` | Each roll of those faces scores -1. |

Faces are numbers and ranges with commas between them, as in `1..3,6`. A pool can have one reroll
rule, one explode rule, one keep rule, and each of `cs`, `cd` and `cf` once. Capitals are fine, and
so are spaces between the parts, except as the sections on "and up" and on slips say.

**The number after `e` is how many times, and never a face. Only the top face can explode.** So
`8d10e9` explodes on 10, up to nine times, and "explode on 9 or 10" can't be written.

### The order of the rules
However you write them, they apply in this order:

1. **Reroll.** This applies only to each die's first roll.
2. **Explode.** A die explodes if it shows its top face after any reroll, and again each time that
   the extra roll is the top face too, up to the stated number for that die. Extra rolls are never
   rerolled. So `d6e2` goes up to 18, and can't be 6 or 12.
3. **Keep.** A die and its extra rolls count as one die, whose value is their sum. Dice are chosen
   by those sums, and never by their scores.
4. **Count.** Only the kept dice score, and a roll that was rerolled away scores nothing. A die's
   first roll and each extra roll score separately, by their faces. So under `d10e2cs8..10cf1`,
   10, 10, 8 scores 3, and 10, 1 scores 0.

Then the pools, which are independent, and the numbers are added and subtracted.

### Counting successes
A pool with `cs`, `cd` or `cf` is worth its score in place of its sum. Other faces score 0, so `cs8`
counts only the 8s, and a face can't be in two of the three lists. A score may be zero or negative,
and is added and subtracted like any other term.

### Comparing two rolls
Put `vs` between two whole expressions to see how the first compares with the second. They're rolled
independently, and either may be just a number or begin with a sign. There can be only one `vs`.

    $ dice d20+5 vs 15
    outcome   probability
    higher    1/2
    equal     1/20
    lower     9/20
    at least  11/20
    at most   1/2

All five rows are always there, with `0` for impossible and `1` for certain.

### A face "and up"
A `+` directly after a face means "and up": that face and every higher one, as far as the die's top
face, even if it explodes. So `8d10cs8+` is `8d10cs8..10`, and `8d12cs8+` is `8d12cs8..12`, with the
same odds and states. It works anywhere in any list of faces, as in `2d6ro5+,1` or
`8d10cs8+e2cf1 vs 3`. A range can't have one, so `3..8+` and `3+..8` are mistakes, and so is `8 +`.

**A `+` with a number or a die after it always adds,** even if there's a space between them. So
`8d10cs8+2` and `8d10cs8+ 2` count only the 8s, and add 2. To count 8 and up and then add or
subtract, write `8d10cs8+ + 2` or `8d10cs8+ - 2`, with or without the spaces.

### Mistakes and slips
If an expression has mistakes, the command marks the first one, and prints no odds.

Two likely slips are refused, since they'd give the odds of another roll:
- **A dash with a listed face directly before it and a digit directly after it,** as in `2d6ro1-2`
  or `8d10cs8-10`. Write `2d6ro1..2` for the range, or `2d6ro1 -2` to subtract. Every other dash
  subtracts, as in `2d6ro1-d4` and `4d6ro1kh3-2`.
- **A space between a pool's number of dice and its `d`,** as in `d20 + 5 d6`, even if they're
  separate arguments. Write `5d6` to roll five dice, or put `+` or `-` between the two.

A slip that makes another valid expression, such as `4d8` for `4d6`, can't be caught.

## Large expressions and the state limit
The command works through *states*, which are the partial outcomes on the way to an answer. It
first works out how many an expression needs, and refuses at once if that's over the limit. The
limit is 5,000,000 unless you pass `--max-states`. A refusal tells you what to pass, unless no limit
would be enough:

    $ dice 4d6ro1kh3 --max-states 100
    dice: this expression needs 118 states, and the limit is 100
      A state is a partial outcome that's tracked while the odds are worked out.
      Use fewer dice, sides or explosions, or pass --max-states 118.

The default limit is enough for `400d6`, `30d100`, `100d6kh50`, `100d10e2cs8..10cf1`,
`20d10e2kh10cs8..10` or `200d6cs5,6 vs 200d6cs5,6`, each of which takes well under a second.

**A high limit can mean a long, silent wait.** Nothing is printed until the counting ends, which may
take minutes or much longer. `100d1000` needs 4,945,250,901 states, and takes several minutes. A
refusal that suggests a limit above 500,000,000 ends with a line that warns of this.

**An answer can be huge, even within the default limit.** One with over a million long fractions
takes much more than a second. `47d1666666kl1` prints about 1 GB, and needs nearly as much memory.

### How states are counted
You don't need these details to use the command.

The odds are counted without listing every roll. A plain pool is added up a die at a time. A pool
that keeps some dice is counted a value at a time, by how many dice show that value.

A state is one partial outcome on the way: a value of a die, or a running total together with one
way to continue it. Long numbers are slower to work with, so if the number of possible rolls may
have more than 1,000 bits, each partial outcome counts as (bits / 1,000)² states, rounded up.
Each roll adds a whole number of bits: 3 for a d6, 1 for `d6rr1..4` and none for a d1. Under a keep
rule a die adds at least 1, since the ways to choose among the dice are counted too.

A pool that counts successes still has a state for each value of its die, but its running totals are
scores, which usually span far less than sums. One roll's scores are taken to run from the least to
the most that the pool's rules give, always including 0. Each explosion widens that by what the top
face scores, so a `d10e2cs8..10cf1` has 30 values, and 5 scores from -1 to 3. Its bits are the same
as for a sum.

With `vs`, one limit covers both sides. They need the states of a single expression that subtracts
each term of the second from the first, so `2d6 vs d8+1` needs as many as `2d6-d8-1`.

## Exit codes
| Code | Meaning |
|-|-|
| 0 | The answer or the help was printed. |
| 1 | The expression was refused as too large. |
| 2 | There's a mistake in the expression or the options. |
| 3 | The answer or the help couldn't be written. |
| 102 | Memory ran out, which may happen if you raise the limit beyond what your memory holds. |
| 141 | The output went to a pipe that was closed, as `head` does. No message is printed. |

A refusal or a mistake keeps its own code, even if its message can't be written.

## What's proved, and what isn't
The proofs cover the calculation: from the expression once it has been read, to the odds before
they're printed. To check what they promise, read src/meaning.stet, which says what an expression
means by trying every face of every roll.

These are proved, for any expression whose calculation finishes:
- Each probability is exactly the chance of that total, for sums and for scores, with rerolls
  applied first, then explosions, then keeping, then counting. The probabilities add up to one, and
  the average is exact.
- Every total that can be rolled is listed once, in order, and no other is.
- With `vs`, higher, equal and lower are exactly the chances that the first side's total minus the
  second's is above, at and below zero, and they add up to one. At least is higher plus equal, and
  at most is lower plus equal.
- Every fraction is in lowest terms.
- Each roll of an exploding die scores by its own face.
- `rr` gives the same odds as rerolling for as long as it takes: an equal chance for each face that
  stands.
- Overlapping or reordering the ranges in a list of faces doesn't change which faces it means.
- An expression is refused as too large exactly when it needs more states than the limit, and then
  no counting starts. The number of states that a refusal asks for is enough. With `vs`, one limit
  covers both sides.
- The states are forecast from just the partial outcomes that the counting goes through, with long
  numbers weighed by the formula above.
- The bits in that formula are enough for the number of possible rolls, and at most twice as many as
  that takes. That number includes every `ro` reroll and extra roll that a die might get, used or
  not, so `d2e10000` counts as 10,001 bits. A die under a keep rule counts as having at least two
  ways to fall.

Where the proofs stop:
- They don't show that a calculation finishes. Even within the limit, they put no bound on its time
  or memory.
- They rely on the claims of Stet's library for long numbers.
- They don't show that the checks below always pass, and they rely on the first two.

These are checked on every run, and the program stops without an answer if one fails:
- Under a keep rule, the ways that were counted add up to the number of possible rolls. So for such
  a pool, it's this check that makes the probabilities add up to one.
- The arithmetic that reduces a fraction is sound: no remainder is negative, and both of the
  fraction's parts are divided exactly.
- The forecast of partial outcomes equals the number that were really tracked.

The rest is only tested:
- **Reading the expression,** which includes marking a mistake, refusing a face in two counting
  rules, and that the order in which you write the rules doesn't matter. The parser is compared with
  a second reader on short texts and on generated typos. The two slips above are also put at every
  place that they fit in generated expressions, on either side of `vs` too, and the command has to
  mark each one and print no odds.
- **That "and up" gets the same odds and states as a range to the top face.** Both have to be read
  as the same expression, in all five rules, and give the same output on generated expressions.
- **Printing the odds,** which includes splitting the average into a whole part and the rest. The
  whole output is compared with a model that plays out every roll of small pools, written in any
  order of rules and with ranges, capitals and spaces. Scripts compare the built program with
  Python's fractions, on sums, scores and comparisons of pools of up to 20 dice, and on a few near
  the limit.
- **Reading `--max-states`, and printing a refusal,** which includes when it warns of the wait.
- **That nothing you type reaches your terminal as a control character.** Color codes and other
  control characters are put in several places in the expression and the options.
- **The exit codes when something can't be written.** A script tries answers, the help, refusals and
  mistakes with each stream full, closed, cut short or piped to nobody.
- **The exact number of bits** that each roll adds, within the proved bounds, and that a die's
  scores are taken to span no more than is said above.
- **That an expression within the limit gets its answer,** and that a refusal is quick.

Run the proofs with `stet prove`, and the tests with `stet test --scripts`, which needs Python 3.9
or later.
