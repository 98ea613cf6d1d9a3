# dice

A command that prints the exact odds of a dice expression: every possible total with its
probability as a reduced fraction, and the average. Nothing is sampled or rounded.

Build it with `stet release -o out/dice`, and put out/ on your PATH.

How likely is fifteen, if you roll four dice, reroll ones once and keep the best three?

    $ dice 4d6ro1kh3
    total  probability
        3  1/1679616
        4  7/419904
        5  161/839808
        6  1463/559872
        7  7315/839808
        8  16723/839808
        9  65611/1679616
       10  56497/839808
       11  41209/419904
       12  216335/1679616
       13  62671/419904
       14  32585/209952
       15  232211/1679616
       16  88151/839808
       17  5831/93312
       18  14063/559872
    average: 22283789/1679616 = 13 + 448781/1679616

## Expressions
An expression adds and subtracts pools and whole numbers, as in `2d20kh1 + 5 - d4`. A pool such as
`4d6` is four dice numbered from 1 to 6, and `d6` is one. Rules follow the pool:

| Rule | Example | Meaning |
|-|-|-|
| `ro` faces | `2d6ro1,2` | Reroll those faces once. The second roll stands. |
| `rr` faces | `d20rr1..4` | Reroll those faces repeatedly, until another comes up. |
| `e` times | `3d6e2` | Explode: on its top face, a die is rolled again and added, at most that many times. |
| `kh` count | `4d6kh3` | Keep that many of the highest dice. |
| `kl` count | `2d20kl1` | Keep that many of the lowest dice. |

Faces are numbers and ranges with commas between them, as in `1..3,6`. A pool can have one reroll
rule, one explode rule and one keep rule. Capitals are fine, and so are spaces between the parts,
except as below.

Two likely slips are refused, since they'd give the odds of another roll:
- **A dash with a face of a reroll rule directly before it and a digit directly after it,** as in
  `2d6ro1-2`. Write `2d6ro1..2` for the range, or `2d6ro1 -2` to subtract. Every other dash
  subtracts, as in `2d6ro1-d4` and `4d6ro1kh3-2`.
- **A space between a pool's number of dice and its `d`,** as in `d20 + 5 d6`, even if they're
  separate arguments. Write `5d6` to roll five dice, or put `+` or `-` between the two.

A slip that makes another valid expression, such as `4d8` for `4d6`, can't be caught.

### The order of the rules
However you write them, they apply in this order:

1. **Reroll.** This applies only to each die's first roll.
2. **Explode.** A die explodes if it shows its top face after any reroll, and again each time that
   the extra roll is the top face too, up to the stated number for that die. Extra rolls are never
   rerolled. So `d6e2` goes up to 18, and can't be 6 or 12.
3. **Keep.** A die and its extra rolls count as one die, whose value is their sum.

Then the pools, which are independent, and the numbers are added and subtracted.

## The state limit
The odds are counted without listing every roll. A plain pool is added up a die at a time. A pool
that keeps some dice is counted a value at a time, by how many dice show that value.

A *state* is one partial outcome on the way: a value of a die, or a running total together with one
way to continue it. Long numbers are slower to work with, so if the number of possible rolls may
have more than 1,000 bits, each partial outcome counts as (bits / 1,000)² states, rounded up.
Each roll adds a whole number of bits: 3 for a d6, 1 for `d6rr1..4` and none for a d1. Under a keep
rule a die adds at least 1, since the ways to choose among the dice are counted too.

The states are worked out by formula first, so an expression that needs too many is refused at once.
The limit is 5,000,000 unless you pass `--max-states`. That's enough for `400d6`, `30d100` or
`100d6kh50`, each of which takes well under a second. An answer with over a million long fractions
takes much more: `47d1666666kl1` prints about 1 GB, and needs nearly as much memory.

    $ dice 4d6ro1kh3 --max-states 100
    dice: this expression needs 118 states, and the limit is 100
      A state is a partial outcome that's tracked while the odds are worked out.
      Use fewer dice, sides or explosions, or pass --max-states 118.

The exit code is 0 for an answer, 1 for an expression that's too large, 2 for a mistake in the
expression or the options, and 3 if the output couldn't be written. A closed pipe, as with `| head`,
ends it quietly with 141. If you raise the limit beyond what your memory holds, the program may run
out of it, and exit with 102.

## What's proved, and what isn't
The proofs start from the expression once it has been read, and end with the odds before they're
printed. They compare those with src/meaning.stet, which says what an expression means by trying
every face of every roll, and which is the file to read if you want to check what they promise.

These are proved, for any expression whose calculation finishes:
- Each probability is exactly the chance of that total, with rerolls applied first, then explosions,
  then keeping. The probabilities add up to one, and the average is exact.
- Every total that can be rolled is listed once, in order, and no other is.
- Every fraction is in lowest terms.
- `rr` is counted as an equal chance for each face that stands, and those are the only chances that
  fit its rule: that the first roll either stands or starts the die again.
- A list of faces stands for just the faces in it, however its ranges overlap or are ordered.
- An expression is refused as too large exactly when its forecast of states is over the limit, and
  then no counting starts. The partial outcomes in that forecast are as many as the counting goes
  through, and a refusal carries the number of states that it was refused for.
- Each partial outcome counts as the states that the formula above gives. The bits in it are enough
  for the number of possible rolls, and at most twice as many as that takes. For this, a die under a
  keep rule counts as having at least two ways to fall.

Where the proofs stop:
- They don't show that a calculation finishes, in time or in memory, or that it never stops at one
  of the checks below.
- They rely on the claims of Stet's library for long numbers.

These are also checked on every run, and the program stops without an answer if one fails:
- The forecast of partial outcomes equals the number that were really tracked.
- The ways counted for a keep rule add up to the number of possible rolls.
- While a fraction is reduced, no remainder is negative, and both of its parts are divided exactly.

The rest is only tested:
- **Reading the expression,** which includes marking a mistake, and that the order in which you
  write the rules doesn't matter. The parser is compared with a second reader on short texts and on
  generated typos. The two slips above are also put at every place that they fit in generated
  expressions, and the command has to mark each one and print no odds.
- **Printing the odds.** The whole output is compared with a model that plays out every roll of
  small pools, written in any order of rules and with ranges, capitals and spaces. Scripts compare
  the built program with Python's fractions, on sums of pools of up to 20 dice and on a few near the
  limit.
- **The exact number of bits** that each roll adds, within the proved bounds.
- **That an expression within the limit gets its answer,** and that a refusal is quick.

Run the proofs with `stet prove`, and the tests with `stet test --scripts`, which needs Python 3.9
or later.
