import ./helpers { tally_of }
import ./parser

fn tally_for(text: Str) -> Tally {
  :pool(pool) = parser.parse(text)[0].operand else panic("expected a die")
  tally_die(pool.die)
}

test "a face that's rerolled once can still come up" {
  expect tally_for("d6ro1") == tally_of(1, [1, 7, 7, 7, 7, 7])
  expect tally_for("d6ro5,1..2") == tally_of(1, [3, 3, 9, 9, 3, 9])
}

test "a face that's rerolled repeatedly never comes up" {
  expect tally_for("d6rr1,3..4") == tally_of(1, [0, 1, 0, 0, 1, 1])
}
