import ./helpers { tally_of }
import ./parser

fn tally_for(text: Str) -> Tally {
  :pool(pool) = parser.parse(text).terms[0].operand else panic("expected a die")
  tally_die(pool.die)
}

test "a face that's rerolled once can still come up" {
  expect tally_for("d6ro1") == tally_of(1, [1, 7, 7, 7, 7, 7])
  expect tally_for("d6ro5,1..2") == tally_of(1, [3, 3, 9, 9, 3, 9])
}

test "a face that's rerolled repeatedly never comes up" {
  expect tally_for("d6rr1,3..4") == tally_of(1, [0, 1, 0, 0, 1, 1])
}

test "only the last explosion can end on the top face" {
  expect tally_for("d3e2") == tally_of(1, [9, 9, 0, 3, 3, 0, 1, 1, 1])
  expect tally_for("d1e3") == tally_of(1, [0, 0, 0, 1])
}

test "a rerolled die can explode, and its extra rolls aren't rerolled" {
  expect tally_for(each("d3ro1e1", "d3e1ro1")) == tally_of(1, [3, 12, 0, 4, 4, 4])
}

test "a top face that's rerolled away doesn't explode" {
  expect tally_for("d3rr3e1") == tally_of(1, [3, 3, 0, 0, 0, 0])
}
