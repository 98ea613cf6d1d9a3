// Why adding up the bits of each roll gives the length of the product of their ways.
part of states

// A count is multiplied by `factor`, this many `times`.
proof fn lengths_add(bits: Int, count: Int, factor_bits: Int, factor: Int, times: Int) {
  require is_length_of(bits, count), is_length_of(factor_bits, factor), times >= 0
  decreases times
  claim is_length_of(bits + times * factor_bits, count * big.power(factor, times))

  if times == 0 { return }
  lengths_add(bits, count, factor_bits, factor, times - 1)
  length_of_product(
    bits + (times - 1) * factor_bits,
    count * big.power(factor, times - 1),
    factor_bits,
    factor,
  )
}

proof fn length_of_product(bits: Int, count: Int, factor_bits: Int, factor: Int) {
  require is_length_of(bits, count), is_length_of(factor_bits, factor)
  claim is_length_of(bits + factor_bits, count * factor)

  big.exponents_add(2, bits, factor_bits)
}

proof fn powers_in_order(low: Int, high: Int, times: Int) {
  require 0 <= low <= high
  decreases times
  claim 0 <= big.power(low, times) <= big.power(high, times)

  if times > 0 { powers_in_order(low, high, times - 1) }
}
