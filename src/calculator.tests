import big { Nat }
import ./fraction { Fraction }
import ./limit { highest_limit }
import ./parser

type Several = Int where 1 <= it <= 12

table Rules  | text: Str {
  plain      | ""
  once       | "ro1"
  repeatedly | "rr2"
  exploding  | "e2"
  both       | "ro2e1"
  scored     | "e2cs2cf1"
  top_fails  | "ro1e1cf2cd1"
}

// These pools are too large for the model, which lists every roll.
test "larger pools meet their forecast, and their probabilities add up to one" (
  count: Several,
  sides: Several,
  kept: Several,
  rules: Rules,
) {
  keep = each("", "kh{min(kept, count)}", "kl{min(kept, count)}")
  terms = parser.parse("d4 - {count}d{sides + 1}{rules.text}{keep} + 3").terms
  needs = Needs.of(terms)
  limit = needs.states().to_int() else panic("these pools are small")
  bits = needs.bits.to_int() else panic("these pools are small")
  expect calculate(terms, limit - 1) fails TooLarge { .. }

  var top = Nat.zero(), bottom = Nat.from_u64(1)
  for chance in calculate(terms, limit).chances {
    part = chance.probability
    expect part.denominator.compare(Nat.from_u64(1).shl(bits)) <= 0
    crossed = top.mul(part.denominator).add(part.numerator.magnitude.mul(bottom))
    sum = Fraction(crossed.to_integer(), bottom.mul(part.denominator))
    (top, bottom) = (sum.numerator.magnitude, sum.denominator)
  }

  expect top == bottom
}

const numbers: List<Text> = ["0", "1", "2", "3", "6", "40", "9223372036854775807", ""]

const symbols: List<Text> = [
  "d", "+", "-", "ro", "rr", ",", "..", "e", "kh", "kl", "cs", "cd", "cf", "vs", " ", "é",
]

test "any jumble of symbols is answered or refused" (start: u8, pieces: List<(u8, u8)>) {
  var text = "{numbers[start % numbers.size]}d6"
  for (symbol, number) in pieces.first_items(6) {
    text += symbols[symbol % symbols.size] + numbers[number % numbers.size]
    question = parser.parse(text) catch mistake {
      // The mark under a mistake relies on this.
      expect text.bytes[..mistake.offset].is_ascii()
      continue
    }

    if question.against is some(against) {
      _ = compare(question.terms, against, 20_000) catch TooLarge(_) { continue }
    }

    odds = calculate(question.terms, 20_000) catch TooLarge(_) { continue }
    expect not odds.chances.is_empty()
  }
}

test "the largest numbers are refused, even under the highest limit" {
  pattern = each(
    "Nd6",
    "dN",
    "d6eN",
    "Nd1kl1",
    "Nd1khN",
    "dNrr2..N",
    "NdNro1..NeNkhN",
    "Nd6cs6",
    "dNcs1..N",
    "d6eNcd6",
    "NdNeNkhNcfN",
  )
  terms = parser.parse(pattern.replace("N", "{Int.max_value()}")).terms
  expect calculate(terms, highest_limit) fails TooLarge { .. }
}

test "every term of the second side is taken from the first" {
  odds = compare(parser.parse("d2").terms, parser.parse("-d2 + 4 - 1").terms, 100)
  expect "{odds.higher} {odds.equal} {odds.lower}" == "1/4 1/2 1/4"
}

test "one limit covers both sides, and the states that a refusal reports are enough" {
  side = parser.parse("2d6").terms
  _ = calculate(side, 59)
  _ = compare(side, side, 228)
  expect compare(side, side, each(59, 118, 227)) fails TooLarge {
    needs: Needs { outcomes: Integer.from_int(228), bits: Integer.from_int(12) },
    ..,
  }
}
