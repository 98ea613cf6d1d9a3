import ./helpers { tally_of }

test "two six-sided dice make a triangle" {
  var meter = Meter {}
  expect tally_of(1, [1; 6]).repeated(2, edit meter)
    == tally_of(2, [1, 2, 3, 4, 5, 6, 5, 4, 3, 2, 1])
}

test "a sum keeps the gaps that no pair of rolls fills" {
  var meter = Meter {}
  expect tally_of(1, [2, 0, 0, 3]).plus(tally_of(-5, [1, 7]), edit meter)
    == tally_of(-4, [2, 14, 0, 3, 21])
}

test "negating turns the highest total into the lowest" {
  expect tally_of(2, [1, 0, 5]).negated() == tally_of(-4, [5, 0, 1])
}

test "counts grow past 64 bits" {
  var meter = Meter {}
  coins = tally_of(0, [1, 1]).repeated(100, edit meter)
  expect "{coins.ways[50]}" == "100891344545564193334812497256"
  expect meter.outcomes == 2 * 5050
  expect add_up(coins.ways) == Nat.from_u64(2).pow(100)
}
