part of divisor

import ../whole

proof fn multiple_divides(times: Int, factor: Int) {
  require factor > 0
  claim (times * factor) % factor == 0
}

proof fn combination_keeps_factor(factor: Int, a: Int, x: Int, b: Int, y: Int) {
  claim if divides_both(factor, x, y) { (a * x + b * y) % factor == 0 }

  if not divides_both(factor, x, y) { return }
  times = a * (x / factor) + b * (y / factor)
  prove a * x + b * y == times * factor
  multiple_divides(times, factor)
}

proof fn remainder_keeps_factors(x: Int, y: Int) {
  require x >= 0, y > 0
  claim every factor: Whole {
    divides_both(factor.value, x % y, y) == divides_both(factor.value, x, y)
  } by {
    combination_keeps_factor(factor.value, 1, x, -(x / y), y)
    combination_keeps_factor(factor.value, 1, x % y, x / y, y)
  }
}

proof fn Steps.keeps_factors(self, x: Int, y: Int) {
  spec new_x = @a * x - @b * y
  spec new_y = @d * y - @c * x
  claim have_same_factors(new_x, new_y, x, y)

  prove @d * new_x + @b * new_y == x
  prove @c * new_x + @a * new_y == y
  prove every factor: Whole {
    divides_both(factor.value, new_x, new_y) == divides_both(factor.value, x, y)
  } by {
    combination_keeps_factor(factor.value, @a, x, -Int(@b), y)
    combination_keeps_factor(factor.value, -Int(@c), x, @d, y)
    combination_keeps_factor(factor.value, @d, new_x, @b, new_y)
    combination_keeps_factor(factor.value, @c, new_x, @a, new_y)
  }
}

// `Int.gcd` only speaks of factors that fit in an Int, but no larger number can be one.
proof fn short_numbers(x: Int, y: Int, common: Int) {
  require 0 < y <= x <= Int.max_value(), divides_both(common, x, y)
  require every d: Int {
    if d > 0 and x % d == 0 and y % d == 0 { common % d == 0 }
  }

  claim every factor: Whole {
    divides_both(factor.value, common, 0) == divides_both(factor.value, x, y)
  } by {
    combination_keeps_factor(factor.value, x / common, common, 0, 0)
    combination_keeps_factor(factor.value, y / common, common, 0, 0)
    prove if divides_both(factor.value, x, y) { factor.value <= x }
  }
}

// The first `done` limbs of `out` and the carry are those of a x - b y.
spec fn is_combined(
  out: [u64],
  carry: Int,
  a: Int,
  xs: [u64],
  b: Int,
  ys: [u64],
  done: Int,
) -> Bool {
  0 <= done <= out.size
    and out.size == xs.size
    and out.size == ys.size
    and limbs_value(out[..done]) + place_value(2 * done) * carry
      == a * limbs_value(xs[..done]) - b * limbs_value(ys[..done])
}

proof fn combines_next_limb(out: [u64], sum: i128, a: Int, xs: [u64], b: Int, ys: [u64], at: Int) {
  require 0 <= at < xs.size, xs.size == ys.size
  require is_combined(out, sum - a * xs[at] + b * ys[at], a, xs, b, ys, at)
  claim is_combined(out.with_item_at(at, u64.wrap(sum)), sum >> 64, a, xs, b, ys, at + 1)

  prove out.with_item_at(at, u64.wrap(sum))[..at] == out[..at]

  big.prefix_value_step(out.with_item_at(at, u64.wrap(sum)), at)
  big.prefix_value_step(xs, at)
  big.prefix_value_step(ys, at)
  prove sum == u64.wrap(sum) + (sum >> 64) * 0x1_0000_0000 * 0x1_0000_0000
  big.limb_place_value(at)
}
