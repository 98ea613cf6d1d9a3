type Bottom = u16 where it > 0

fn fraction(top: Int, bottom: u64) -> Fraction {
  Fraction(Integer.from_int(top), Nat.from_u64(bottom))
}

test "a fraction is printed in lowest terms, and a whole number has no denominator" {
  expect "{fraction(6, 36)}" == "1/6"
  expect "{fraction(-14, 4)}" == "-7/2"
  expect "{fraction(36, 36)}" == "1"
  expect "{fraction(0, 36)}" == "0"
}

test "a common factor of any size is removed" (top: i16, bottom: Bottom, exponent: u8) {
  factor = Nat.from_u64(30).pow(exponent)
  reduced = Fraction(factor.to_integer().mul_int(top), factor.mul(Nat.from_u64(bottom)))

  common = Int(top).abs().gcd(bottom)
  expect reduced.numerator.to_int() == top / common
  expect reduced.denominator.to_u64() == u64(bottom / common)
}

test "a mixed number has the sign on both of its parts" {
  expect fraction(7, 2).mixed_text() == "3 + 1/2"
  expect fraction(-7, 2).mixed_text() == "-3 - 1/2"
  expect fraction(each(-1, 0, 1, 4), 2).mixed_text() is none
}
