part of fraction

// Any other factor, times `common`, would be a common factor that doesn't divide `common`.
proof fn no_factor_is_left(top: Int, bottom: Int, common: Int) {
  require top >= 0,
    bottom > 0,
    common > 0,
    have_same_factors(common, 0, top * common, bottom * common)
  claim every factor: Whole {
    if divides_both(factor.value, top, bottom) { factor.value == 1 }
  } by {
    larger = Whole { value: factor.value * common }
    prove divides_both(larger.value, common, 0)
  }
}
