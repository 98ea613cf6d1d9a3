import ./parser

fn states(text: Str) -> Text { "{Needs.of(parser.parse(text).terms).states()}" }
fn bits(text: Str) -> Int? { Needs.of(parser.parse(text).terms).bits.to_int() }

test "small expressions need the states that can be counted by hand" {
  expect states("5") == "1"
  expect states("2d6") == "{6 + (1 * 6 + 6 * 6) + 11}"
  expect states("2d6+1") == "{6 + (1 * 6 + 6 * 6) + 11 + 11}"
  expect states("d4-d6") == "{(4 + 4 + 4) + (6 + 6 + 4 * 6)}"
  expect states("d6e2") == "{18 + 18 + 18}"
  expect states("2d20kh1") == "{20 + 20 + 20}"
}

test "a score needs states for its own totals, and for each value of the die" {
  expect states("2d6cs5,6") == "{6 + (1 * 2 + 2 * 2) + 3}"
  expect states("d10e2cs8..10cf1") == "{30 + 5 + 5}"
  expect states("d10e2cs8cf1") == "{30 + 3 + 3}"
  expect states("3d6kh2cd6") == "{6 + 6 * (1 * 2 + 3 * 1) + 5}"
}

test "a long count weighs the square of its thousands of bits, rounded up" {
  expect states("1000d2kh1") == "6"
  expect states("1001d2kh1") == "12"
  expect states("10000d2kh1") == "600"
  expect states("5000d2ro1kh1") == "600"
  expect states("5000d2kh1+5000d2kl1") == "1400"
}

test "each roll counts for the whole bits of the faces that it can end on" {
  expect bits("7") == 0
  expect bits("10d8") == 30
  expect bits("10d9") == 40
  expect bits("10d8ro1..6") == 60
  expect bits("10d8rr1..6") == 10
  expect bits("10d8rr1..6e2") == 70
  expect bits("10d1e5 - 10d8rr1..7") == 0
}

test "a die under a keep rule counts for at least a bit" {
  expect bits(each("10d1kh5", "10d8rr1..7kl5", "10d2kh5")) == 10
}
