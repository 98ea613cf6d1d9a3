// The proof covers the calls that return, so these look for one that doesn't.

// Limbs that are all zeros or all ones make the longest carries.
type Limb = zeros | one | top_bit | ones | other(u64)
type Limbs = List<Limb> where it.size <= 8

fn number(limbs: [Limb]) -> Nat {
  Nat.from_limbs(limbs.map(limb => match limb {
    :zeros => u64(0)
    :one => 1
    :top_bit => 1 << 63
    :ones => u64.max_value()
    :other(bits) => bits *% 0x9e37_79b9_7f4a_7c15
  }))
}

test "it agrees with the library" (first: Limbs, second: Limbs, common: Limbs) {
  factor = each(Nat.from_u64(1), number(common))
  (x, y) = (number(first).mul(factor), number(second).mul(factor))
  expect greatest_common_divisor(x, y) == x.gcd(y)
  expect greatest_common_divisor(x, x.add(y)) == x.gcd(y)
}

test "it agrees with the library next to each power of two" {
  near_powers = List.filled_by(200, bits => Nat.from_u64(1).shl(bits)).flat_map(power => [
    power.checked_sub(Nat.from_u64(1)) else panic("it's positive"),
    power.add(Nat.from_u64(1)),
  ])
  for x in near_powers {
    for y in near_powers { expect greatest_common_divisor(x, y) == x.gcd(y) }
  }
}

test "neighboring Fibonacci numbers, which take the most steps, have no common factor" {
  var x = Nat.from_u64(1), y = Nat.from_u64(1)
  for _ in 0..1000 {
    (x, y) = (y, x.add(y))
    expect greatest_common_divisor(x, y) == Nat.from_u64(1)
  }
}
