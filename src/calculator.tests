import big { Nat }
import ./fraction { Fraction }
import ./parser

type Several = Int where 1 <= it <= 12

table Rules  | text: Str {
  plain      | ""
  once       | "ro1"
  repeatedly | "rr2"
  exploding  | "e2"
  both       | "ro2e1"
}

// These pools are too large for the model, which lists every roll.
test "larger pools meet their forecast, and their probabilities add up to one" (
  count: Several,
  sides: Several,
  kept: Several,
  rules: Rules,
) {
  keep = each("", "kh{min(kept, count)}", "kl{min(kept, count)}")
  terms = parser.parse("d4 - {count}d{sides + 1}{rules.text}{keep} + 3")
  needs = Needs.of(terms)
  limit = needs.states().to_int() else panic("these pools are small")
  bits = needs.bits.to_int() else panic("these pools are small")
  expect calculate(terms, limit - 1) fails TooLarge { .. }

  var top = Nat.zero(), bottom = Nat.from_u64(1)
  for chance in calculate(terms, limit).chances {
    part = chance.probability
    expect part.denominator.compare(Nat.from_u64(1).shl(bits)) <= 0
    crossed = top.mul(part.denominator).add(part.numerator.magnitude.mul(bottom))
    sum = Fraction(crossed.to_integer(), bottom.mul(part.denominator))
    (top, bottom) = (sum.numerator.magnitude, sum.denominator)
  }

  expect top == bottom
}
