part of divisor

proof fn Steps.keeps_factors(self, x: Int, y: Int) {
  spec new_x = @a * x - @b * y
  spec new_y = @d * y - @c * x
  claim have_same_factors(new_x, new_y, x, y)

  // The old numbers are combinations of the new ones too, so a factor of one pair divides the
  // other.
  prove @d * new_x + @b * new_y == x and @c * new_x + @a * new_y == y
}

// `Int.gcd` only speaks of factors that fit in an Int, but no larger number can be one.
proof fn short_numbers(x: Int, y: Int, common: Int) {
  require 0 < y <= x <= Int.max_value(), divides_both(common, x, y)
  require every d: Int {
    if d > 0 and x % d == 0 and y % d == 0 { common % d == 0 }
  }

  claim every factor: Whole {
    divides_both(factor.value, common, 0) == divides_both(factor.value, x, y)
  }
}

// The first `done` limbs of `out` and the carry are those of a x - b y.
spec fn is_combined(
  out: [u64],
  carry: Int,
  a: Int,
  xs: [u64],
  b: Int,
  ys: [u64],
  done: Int,
) -> Bool {
  0 <= done <= out.size
    and out.size == xs.size
    and out.size == ys.size
    and limbs_value(out[..done]) + place_value(2 * done) * carry
      == a * limbs_value(xs[..done]) - b * limbs_value(ys[..done])
}

proof fn combines_next_limb(out: [u64], sum: i128, a: Int, xs: [u64], b: Int, ys: [u64], at: Int) {
  require 0 <= at < xs.size, xs.size == ys.size
  require is_combined(out, sum - a * xs[at] + b * ys[at], a, xs, b, ys, at)
  claim is_combined(out.with_item_at(at, u64.wrap(sum)), sum >> 64, a, xs, b, ys, at + 1)

  big.prefix_value_step(out.with_item_at(at, u64.wrap(sum)), at)
  big.prefix_value_step(xs, at)
  prove sum == u64.wrap(sum) + (sum >> 64) * 0x1_0000_0000 * 0x1_0000_0000
  big.limb_place_value(at)
}
