// Exact fractions of any size, in lowest terms.
part proofs/fraction

import big { Integer, Nat }
import ./divisor { divides_both, greatest_common_divisor, have_same_factors }
import ./whole { Whole }

pub type Fraction { pub readonly numerator: Integer, pub readonly denominator: Nat }
  claim @denominator.value() > 0
  claim is_in_lowest_terms(@numerator.magnitude.value(), @denominator.value())

spec fn is_in_lowest_terms(top: Int, bottom: Int) -> Bool {
  every factor: Whole {
    factor.value == 1 or not divides_both(factor.value, top, bottom)
  }
}

// Whether this fraction is exactly `top / bottom`.
pub spec fn Fraction.equals(self, top: Int, bottom: Int) -> Bool {
  @numerator.value() * bottom == top * @denominator.value()
}

// Returns `top / bottom` in lowest terms.
pub fn Fraction.new(top: Integer, bottom: Nat) -> Fraction {
  require not bottom.is_zero()
  claim result.equals(top.value(), bottom.value())

  common = greatest_common_divisor(top.magnitude, bottom)
  magnitude = divide_exactly(top.magnitude, common)
  denominator = divide_exactly(bottom, common)
  proof no_factor_is_left(magnitude.value(), denominator.value(), common.value())
  Fraction { numerator: Integer.from_sign_and_magnitude(top.negative, magnitude), denominator }
}

// Divides by a number that the caller knows to be a factor.
pub fn divide_exactly(number: Nat, factor: Nat) -> Nat {
  claim factor.value() > 0 and result.value() * factor.value() == number.value()

  division = number.div_rem(factor) else panic("a factor is never zero")
  if not division.remainder.is_zero() { panic("a factor leaves no remainder") }
  division.quotient
}

fn Fraction.is_whole(self) -> Bool { @denominator.to_u64() == 1 }

pub Fraction is Shown {
  fn text(self) -> Text {
    if @is_whole() { "{@numerator}" } else { "{@numerator}/{@denominator}" }
  }
}

// Spells the fraction as a whole part and the rest, as in "3 + 1/2" or "-3 - 1/2". Returns none if
// either part would be zero.
pub fn Fraction.mixed_text(self) -> Text? {
  parts = @numerator.magnitude.div_rem(@denominator) else panic("a denominator is never zero")
  if parts.quotient.is_zero() or parts.remainder.is_zero() { return none }

  rest = "{parts.remainder}/{@denominator}"
  if @numerator.negative { "-{parts.quotient} - {rest}" } else { "{parts.quotient} + {rest}" }
}
