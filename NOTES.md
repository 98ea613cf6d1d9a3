# Notes

## Open questions about the spec
None.

## Rules that must always hold
1. Every probability is exactly the chance of that total, and so is the average.
2. The probabilities add up to exactly one.
3. Every total that can be rolled is listed once, and no other total is.
4. Every fraction is in lowest terms.
5. Rerolls apply first, then explosions, then keeping, whatever order I write them in.
6. If my expression needs more states than my limit, I'm told why before any counting starts. If it
   doesn't, I get my answer.
7. If what I type isn't an expression, or has either of these two slips anywhere in it, I'm told
   where, and never get the odds of something else:
   - a dash directly between a face of a reroll rule and a digit, as in `2d6ro1-2`
   - a space between a pool's number of dice and its `d`, as in `d20 + 5 d6`

## Other rules that a user would notice
- No rounded number is printed, so there are no percentages.
- The output doesn't repeat how the expression was read.
- A whole number has no denominator, so a certain total's probability is `1`.
- The average is also given as a whole part and the rest, unless one of those is zero.
- These are mistakes: no dice, no sides, `e0`, keeping none or more than are rolled, a face that the
  die doesn't have, and `rr` on every face. So are `r` and `k` alone, and a rule with no number.
- Only the first mistake is reported, so `0 d6` is marked for having no dice, and not for its space.
- A face that's listed twice for a reroll counts once.
- A number in an expression is at most 9,223,372,036,854,775,807. Totals have no such bound.
- `--max-states` is from 1 to 100,000,000,000,000, which keeps every list within what Stet allows.
- A partial outcome with long numbers counts as several states, and there's no separate limit on
  digits. So `2000d6kh1` tracks 18 partial outcomes but needs 648 states, and `1000000000d6kh1` is
  over even the highest limit.
- The default limit is 5,000,000 states, though it lets through some huge answers. README.md has to
  warn of those.
- Totals that can't come up, such as 6 on `d6e1`, still count as states.
- The arguments are joined with spaces, so an expression needs no quotes and may begin with `-`. An
  unknown option is therefore reported as a mistake in the expression.
- `--` may come before the expression, where it ends the options. Anywhere else, it's a mistake.
