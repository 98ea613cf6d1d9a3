import ./helpers { tally_of }

fn report(tally: Tally) -> Text {
  var bytes = List<u8>()
  Odds.of(tally).write(line => bytes.extend(line))
  bytes.into_text() else panic("the report is text")
}

test "the report leaves out impossible totals, and reduces each fraction" {
  expect report(tally_of(7, [0, 2, 0, 4, 6, 0])) == """
    total  probability
        8  1/6
       10  1/3
       11  1/2
    average: 61/6 = 10 + 1/6

    """
}

test "the first column is as wide as the longest total" {
  expect report(tally_of(-100_000, [3, 3])) == """
      total  probability
    -100000  1/2
     -99999  1/2
    average: -199999/2 = -99999 - 1/2

    """
}

test "a certain total has a probability of one" {
  expect report(tally_of(0, [9])) == "total  probability\n    0  1\naverage: 0\n"
}
