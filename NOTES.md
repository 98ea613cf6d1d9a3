# Notes

## Open questions about the spec
None.

## Rules that must always hold
1. The odds are exact, for sums and for scores. Every total that can be rolled is listed once, with
   exactly its chance, and no other total is. The average is exact too. With `vs`, higher, equal and
   lower are exactly the chances that the first side's total minus the second's is above, at and
   below zero.
2. The probabilities of the totals add up to exactly one, and so do higher, equal and lower.
3. Every fraction is in lowest terms.
4. Rerolls apply first, then explosions, then keeping, then counting successes, whatever order I
   write them in. So a roll that's rerolled away scores nothing, each roll of an exploding die
   scores by its own face, and dice are kept by their sums and never by their scores.
5. If my expression needs more states than my limit, I'm told why before any counting starts. If it
   doesn't, I get my answer. One limit covers both sides of `vs`, and the limit that a refusal
   suggests is enough.
6. If what I type isn't an expression, or has either of these two slips anywhere in it, I'm told
   where, and never get the odds of something else:
   - a dash directly between a listed face and a digit, as in `2d6ro1-2` or `8d10cs8-10`
   - a space between a pool's number of dice and its `d`, as in `d20 + 5 d6`
7. A `+` with a number or a die after it always adds, even directly after a face, as in `8d10cs8+2`.
8. A list of faces that's written with "and up", as in `8d10cs8+`, gets exactly the same odds, for
   the same number of states, as that list written with a range to the top face.
9. Nothing that I type reaches my terminal as a control character.
10. Any output that can't be written, including the help, ends with exit code 3, except that a
    closed pipe ends it quietly. A refusal or a mistake keeps its own code, even if its message
    can't be written.

## Other rules that a user would notice
These are the ones that neither SPEC.md nor README.md gives.

### Answers
- The output has no percentages, and doesn't repeat how the expression was read.
- A whole number has no denominator, so a certain total's probability is `1`.
- The average is also given as a whole part and the rest, unless one of those is zero.

### Expressions and arguments
- A face that's listed twice in one rule counts once.
- A number in an expression is at most 9,223,372,036,854,775,807. Totals have no such bound.
- An expression may begin with `-`, so an unknown option is reported as a mistake in the expression.
- `--` may come before the expression, where it ends the options. Anywhere else, it's a mistake.

### Mistakes
- These are mistakes: no dice, no sides, `e0`, keeping none or more than are rolled, a face that the
  die doesn't have, and `rr` on every face. So are `r`, `k` and `c` alone, a rule with no number,
  and an empty side of `vs`.
- Only the first mistake is reported, so `0 d6` is marked for having no dice, and not for its space,
  and `d6rr1..6-2` for never ending, and not for its dash.
- The mistake of a face in two of `cs`, `cd` and `cf` says "already", and is marked at the `c` of
  the later rule. It's found as soon as that face or its range has been read, so `d6cs6cd6,7` is
  marked for the 6, and `d6cs6cd7,6` for the 7.
- `d10cs3..8+` and `d10cs8 +` are marked after the `+`, as sums that lack a term. `d10cs3+..8` is
  marked at its dots.
- Where a mistake's message repeats the expression, tabs and line breaks are shown as spaces. Other
  control characters are spelled out, even in a color code, as in `2d6\x1b[8m+1`.

### The state limit
- `--max-states` is from 1 to 100,000,000,000,000, which keeps every list within what Stet allows.
  If it's given twice, the last one counts.
- There's no separate limit on digits, since long numbers count as more states. So `2000d6kh1`
  tracks 18 partial outcomes but needs 648 states, and `1000000000d6kh1` is over even the highest
  limit.
- Totals that can't come up, such as 6 on `d6e1` or 0 on `d6cs1..6`, still count as states.
- Whether a refusal warns of the wait goes by the states that are needed, whatever my limit was, and
  with `vs` too. A refusal that suggests no limit has no warning.
