// The greatest common divisor of two long numbers, by Lehmer's form of Euclid's algorithm.
// `Nat.gcd` has no claim about its result, so lowest terms couldn't be proved with it.
part proofs/divisor

import big { Nat, limbs_value, place_value }
import ./whole { Whole }

pub spec fn divides_both(factor: Int, first: Int, second: Int) -> Bool {
  factor > 0 and first % factor == 0 and second % factor == 0
}

pub fn greatest_common_divisor(first: Nat, second: Nat) -> Nat {
  // Its factors are the factors that the two have in common.
  claim have_same_factors(result.value(), 0, first.value(), second.value())

  var larger = copy first, smaller = copy second
  loop {
    invariant have_same_factors(larger.value(), smaller.value(), first.value(), second.value())

    if larger.compare(smaller) < 0 { swap(edit larger, edit smaller) }
    if smaller.is_zero() { return larger }
    if to_int(larger) is some(x) and to_int(smaller) is some(y) {
      proof short_numbers(x, y, x.gcd(y))
      return Nat.from_u64(u64(x.gcd(y)))
    }

    if Steps.from_leading_bits(larger, smaller) is some(steps) {
      (larger, smaller) = steps.apply(larger, smaller)
    } else {
      larger = (larger.div_rem(smaller) else panic("it isn't zero")).remainder
    }
  }
}

// Whether `a` and `b` have the same common factors as `c` and `d`.
pub spec fn have_same_factors(a: Int, b: Int, c: Int, d: Int) -> Bool {
  every factor: Whole {
    divides_both(factor.value, a, b) == divides_both(factor.value, c, d)
  }
}

fn to_int(number: Nat) -> Int? { Int.of(try number.to_u64()) }

// Several of Euclid's steps in one, which take (x, y) to (a x - b y, d y - c x).
type Steps { a: u32, b: u32, c: u32, d: u32 }
  // They can be undone, so they keep the common factors, whichever quotients were chosen.
  claim @a * @d - @b * @c == 1

// Runs Euclid's algorithm on the leading 63 bits. Each step has to leave more than 32 of them. So
// the multipliers have at most 31, and the bits that were left out can't make a result negative.
fn Steps.from_leading_bits(larger: Nat, smaller: Nat) -> Steps? {
  shift = max(larger.bit_length() - 63, 0)
  var x = bits_from(larger, shift), y = bits_from(smaller, shift)
  var a = 1, b = 0, c = 0, d = 1
  while y > 0 {
    times_y = x / y
    x -= times_y * y
    if x < 1 << 32 { break }
    (a, b) = (a + times_y * c, b + times_y * d)

    times_x = y / x
    y -= times_x * x
    if y < 1 << 32 { break }
    (c, d) = (c + times_x * a, d + times_x * b)
  }

  if b == 0 { none } else { Steps { a: u32(a), b: u32(b), c: u32(c), d: u32(d) } }
}

// The same as `shr`, for a result that fits in an Int, but it allocates nothing.
fn bits_from(number: Nat, shift: Int) -> Int {
  (at, bit) = (shift / 64, shift % 64)
  low = (number.limbs.get(at) else 0) >> bit
  high = if bit == 0 { 0 } else { (number.limbs.get(at + 1) else 0) <<% (64 - bit) }
  Int(low | high)
}

fn Steps.apply(self, take larger: Nat, take smaller: Nat) -> (Nat, Nat) {
  spec x = (old larger).value()
  spec y = (old smaller).value()
  claim have_same_factors(result.0.value(), result.1.value(), x, y)

  var xs = take larger.limbs, ys = take smaller.limbs
  while ys.size < xs.size {
    invariant limbs_value(ys) == y

    proof big.value_after_push(ys, 0)
    ys.push(0)
  }

  @apply_to_limbs(edit xs, edit ys)
  proof @keeps_factors(x, y)
  (trimmed(xs), trimmed(ys))
}

fn Steps.apply_to_limbs(self, edit xs: [u64], edit ys: [u64]) {
  require xs.size == ys.size
  claim limbs_value(xs) == @a * limbs_value(old xs) - @b * limbs_value(old ys)
  claim limbs_value(ys) == @d * limbs_value(old ys) - @c * limbs_value(old xs)

  var x_carry = 0, y_carry = 0
  for at in 0..xs.size {
    invariant every later in at..xs.size {
      xs[later] == (old xs)[later] and ys[later] == (old ys)[later]
    }

    invariant is_combined(xs, x_carry, @a, old xs, @b, old ys, at)
    invariant is_combined(ys, y_carry, @d, old ys, @c, old xs, at)

    x = i128(xs[at]) * @a - i128(ys[at]) * @b + x_carry
    y = i128(ys[at]) * @d - i128(xs[at]) * @c + y_carry
    proof combines_next_limb(xs, x, @a, old xs, @b, old ys, at)
    proof combines_next_limb(ys, y, @d, old ys, @c, old xs, at)
    (xs[at], x_carry) = (u64.wrap(x), Int(x >> 64))
    (ys[at], y_carry) = (u64.wrap(y), Int(y >> 64))
  }

  if x_carry != 0 or y_carry != 0 { panic("a remainder is never negative, and never grows") }
}

fn trimmed(take limbs: List<u64>) -> Nat {
  claim result.value() == limbs_value(old limbs)

  while limbs.last() == 0 {
    proof big.prefix_value_step(limbs, limbs.size - 1)
    _ = limbs.pop()
  }

  Nat { limbs }
}
