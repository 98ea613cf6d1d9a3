import ./helpers { tally_of }

fn chances(lead: Tally) -> Text {
  odds = Comparison.of(lead)
  "{odds.higher} {odds.equal} {odds.lower} {odds.at_least} {odds.at_most}"
}

test "the ways are split at a lead of zero, wherever that is" {
  expect chances(tally_of(-3, [1, 2, 3])) == "0 0 1 0 1"
  expect chances(tally_of(-2, [1, 2, 3])) == "0 1/2 1/2 1/2 1"
  expect chances(tally_of(-1, [1, 2, 3])) == "1/2 1/3 1/6 5/6 1/2"
  expect chances(tally_of(0, [1, 2, 3])) == "5/6 1/6 0 1 1/6"
  expect chances(tally_of(1, [1, 2, 3])) == "1 0 0 1 0"
  expect chances(tally_of(-1, [1, 0, 3])) == "3/4 0 1/4 3/4 1/4"
}

test "a lead may be past 64 bits" {
  far = Tally { ..tally_of(0, [1, 2]), lowest: Integer.from_int(Int.max_value()).mul_int(4) }
  expect chances(far) == "1 0 0 1 0"
  expect chances(far.negated()) == "0 0 1 0 1"
}
