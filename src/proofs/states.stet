// Why the formulas give the numbers of outcomes that the loops go through.
part of states

proof fn repeated_by_formula(values: Int, count: Int) {
  require count >= 0
  decreases count
  claim outcomes_to_repeat(values, count) == (binomial(count, 2) * (values - 1) + count) * values

  if count == 0 { return }
  repeated_by_formula(values, count - 1)
  next_binomial(count - 1, 0)
}

proof fn rows_by_formula(value: Int, kept: Int, rows: Int) {
  require rows >= 0
  decreases rows
  claim outcomes_in_last_rows(value, kept, rows)
    == ((kept - rows) * value + 1) * binomial(rows + 1, 2) + value * binomial(rows + 1, 3)

  if rows == 0 { return }
  rows_by_formula(value, kept, rows - 1)
  next_binomial(rows, 0)
}

proof fn kept_by_formula(values: Int, kept: Int) {
  require values >= 0, kept >= 0
  decreases values
  claim outcomes_to_keep(values, kept)
    == values * binomial(kept + 1, 2) + binomial(values, 2) * binomial(kept + 1, 3)

  if values == 0 { return }
  kept_by_formula(values - 1, kept)
  rows_by_formula(values - 1, kept, kept)
  next_binomial(values - 1, 0)
}
