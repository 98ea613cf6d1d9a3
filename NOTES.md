# Notes

## Open questions about the spec
- **Do long numbers count against the state limit?** The spec wants exact answers however long the
  fractions grow, and also a prompt refusal of what's too large. `1000000000d6kh1` has only a few
  partial outcomes, but each has a count with hundreds of millions of digits. We decided that such
  a state counts as many. The price is that some quick expressions are refused: `2000d6kh1` tracks
  18 partial outcomes but needs 648 states, and `1000000000d6kh1` is over even the highest limit.
  The alternative is to count only partial outcomes, and have a separate limit on digits.
- **May the output have percentages?** The spec says that nothing is approximated, so we print no
  rounded number at all.

## Rules that must always hold
1. Every probability is exactly the chance of that total, and so is the average.
2. The probabilities add up to exactly one.
3. Every total that can be rolled is listed once, and no other total is.
4. Every fraction is in lowest terms.
5. Rerolls apply first, then explosions, then keeping, whatever order I write them in.
6. If my expression needs more states than my limit, I'm told why before any counting starts. If it
   doesn't, I get my answer.
7. If what I type isn't an expression, or has either of these two slips anywhere in it, I'm told
   where, and never get the odds of something else:
   - a dash directly between a face of a reroll rule and a digit, as in `2d6ro1-2`
   - a space between a pool's number of dice and its `d`, as in `d20 + 5 d6`

## Other rules that a user would notice
- A whole number has no denominator, so a certain total's probability is `1`.
- The average is also given as a whole part and the rest, unless one of those is zero.
- These are mistakes: no dice, no sides, `e0`, keeping none or more than are rolled, a face that the
  die doesn't have, and `rr` on every face. So are `r` and `k` alone, and a rule with no number.
- Only the first mistake is reported, so `0 d6` is marked for having no dice, and not for its space.
- A face that's listed twice for a reroll counts once.
- A number in an expression is at most 9,223,372,036,854,775,807. Totals have no such bound.
- `--max-states` is from 1 to 100,000,000,000,000, which keeps every list within what Stet allows.
- Totals that can't come up, such as 6 on `d6e1`, still count as states.
- The arguments are joined with spaces, so an expression needs no quotes and may begin with `-`. An
  unknown option is therefore reported as a mistake in the expression.
- `--` may come before the expression, where it ends the options. Anywhere else, it's a mistake.
