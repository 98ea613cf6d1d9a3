# Notes

## Open questions about the spec
- **Do long numbers count against the state limit?** The spec wants exact answers however long the
  fractions grow, and also a prompt refusal of what's too large. `1000000000d6kh1` has only a few
  partial outcomes, but each has a count with hundreds of millions of digits. We decided that such
  a state counts as many. There's no separate limit on digits, so a higher state limit always lets
  the expression through.
- **May the output have percentages?** The spec says that nothing is approximated, so we print no
  rounded number at all.

## Rules that must always hold
1. Every probability is exactly the chance of that total, and so is the average.
2. The probabilities add up to exactly one.
3. Every total that can be rolled is listed once, and no other total is.
4. Every fraction is in lowest terms.
5. Rerolls apply first, then explosions, then keeping, whatever order I write them in.
6. If my expression needs more states than my limit, I'm told why before any counting starts. If it
   doesn't, I get my answer.
7. If I mistype an expression, I'm told where, and never get the odds of something else.
