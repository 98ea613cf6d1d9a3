import ./model { Sample, Spelling }
import ./reader { Reading, read_expression }

// Returns the offset and the message of the first mistake.
fn mistake(text: Str) -> Text {
  _ = parse(text) catch e { return "{e.offset}: {e.message}" }
  "no mistake"
}

test "dice and numbers are added and subtracted" {
  expect parse("-d4+2d6-3").terms == [
    Term { is_subtracted: true, operand: :pool(Pool { count: 1, die: Die { sides: 4 } }) },
    Term { is_subtracted: false, operand: :pool(Pool { count: 2, die: Die { sides: 6 } }) },
    Term { is_subtracted: true, operand: :number(3) },
  ]
}

test "spaces and capitals make no difference" { expect parse(" + 2D 6 - 1 ") == parse("2d6-1") }

test "a mistake is reported where it is" {
  expect mistake("") == "0: expected dice such as 2d6, or a number"
  expect mistake("2d6 + ") == "6: expected dice such as 2d6, or a number"
  expect mistake("2d6 + -1") == "6: expected dice such as 2d6, or a number"
  expect mistake("2d") == "2: expected the number of sides"
  expect mistake("2d 0") == "3: the number of sides can't be 0"
  expect mistake("1 + 0d6") == "4: the number of dice can't be 0"
  expect mistake("2d1 0") == "4: expected a rule (ro, rr, e, kh, kl, cs, cd or cf), +, - or vs"
  expect mistake("1.5") == "1: expected +, - or vs"
  expect mistake("d9223372036854775808") == "1: a number can't be above 9223372036854775807"
}

test "a reroll has to name real faces, and has to end" {
  expect mistake("d6r1") == "3: expected ro to reroll once, or rr to reroll repeatedly"
  expect mistake("d6ro") == "4: expected a face to reroll"
  expect mistake("d6ro1,") == "6: expected a face to reroll"
  expect mistake("d6ro0") == "4: a d6 has no face 0"
  expect mistake("d6ro5..7") == "7: a d6 has no face 7"
  expect mistake("d6ro3..2") == "4: a range of faces has to go from low to high"
  expect mistake("d6ro1rr2") == "5: a pool can have only one reroll rule"
  expect mistake("d6rr4..6,1..4") == "4: rerolling every face would never end"
  expect mistake("d6rr1..3,1..3") == "no mistake"
  expect mistake("d6ro1..6") == "no mistake"
  expect mistake("d9223372036854775807rr1..9223372036854775807,9223372036854775807")
    == "22: rerolling every face would never end"
}

test "a dash subtracts unless it's directly between a face and a digit" {
  expect parse(each("2d6ro1 -2", "2d6ro1- 2", "2d6ro1\t-2")) == parse("2d6ro1 - 2")
  expect parse("2d6ro1-d4") == parse("2d6ro1 - d4")
  expect parse("4d6ro1kh3-2") == parse("4d6ro1kh3 - 2")
  expect parse("4d6ro1e3-2") == parse("4d6ro1e3 - 2")
  expect parse("2d6-2") == parse("2d6 - 2")
}

test "a misplaced dash or space is reported only if it's the first mistake" {
  expect mistake("0 d6") == "0: the number of dice can't be 0"
  expect mistake("d6ro7-2") == "4: a d6 has no face 7"
  expect mistake("d6ro3..2-1") == "4: a range of faces has to go from low to high"
  expect mistake("d6rr1..6-2") == "4: rerolling every face would never end"
  expect mistake("2d6kh1 d6") == "7: expected a rule (ro, rr, e, kh, kl, cs, cd or cf), +, - or vs"
  expect mistake(each("2 d0", "2 d6ro1-2")).starts_with("2: remove the space")
  expect mistake(each("d6ro1-0d6", "d6ro1-2 d6")).starts_with("5: a range of faces is written")
}

test "explosions need one stated bound" {
  expect mistake("d6e") == "3: expected the number of times that a die may explode"
  expect mistake("d6e0") == "3: the number of times that a die may explode can't be 0"
  expect mistake("d6e1e2") == "4: a pool can have only one explode rule"
}

test "a pool keeps from one of its dice to all of them" {
  expect mistake("4d6k3") == "4: expected kh to keep the highest, or kl to keep the lowest"
  expect mistake("4d6kh") == "5: expected the number of dice to keep"
  expect mistake("4d6kl0") == "5: the number of dice to keep can't be 0"
  expect mistake("4d6kh5") == "5: can't keep 5 of 4 dice"
  expect mistake("4d6kh3kl2") == "6: a pool can have only one keep rule"
  expect mistake("4d6kh4") == "no mistake"
}

test "a counting rule has to name real faces, and comes once" {
  expect mistake(each("d6c", "d6c5", "d6c s5"))
    == "3: expected cs to score 1, cd to score 2, or cf to score -1"

  rule = each("cs", "cd", "cf")
  expect mistake("d6{rule}") == "4: expected a face to count"
  expect mistake("d6{rule}0") == "4: a d6 has no face 0"
  expect mistake("d6{rule}5..7") == "7: a d6 has no face 7"
  expect mistake("d6{rule}1e1{rule}2") == "7: a pool can have only one {rule} rule"
  expect mistake("d6{rule}5-6").starts_with("5: a range of faces is written")
  expect mistake(each("d6{rule}1..6", "d6{rule}2,2", "d6rr2{rule}2", "d6{rule}5 -6"))
    == "no mistake"
}

test "a face in two counting rules is marked at the later one, unless a mistake comes first" {
  expect mistake("5d10cs7..10cd10") == "11: face 10 is already counted by an earlier rule"
  expect mistake("d6cf3cs6 cd1..4") == "9: face 3 is already counted by an earlier rule"
  expect mistake(each("d6cd6cf6,7", "d6cd6cf6,", "d6cd6cf6-2")).starts_with("5: face 6 is already")
  expect mistake("d6cd6cf7,6") == "7: a d6 has no face 7"
  expect mistake("d6cs1,3cd2,4cf5..6 + d6cs6") == "no mistake"
}

// The odds and the states depend only on what's read, so they're the same too.
test "a face and up is read just as a range to the top face is" {
  rule = each("ro", "rr", "cs", "cd", "cf")
  sides = each(4, 12, Int.max_value())
  for face in [3, sides - 1, sides] {
    for before in ["", " ", "2,", "2..3, ", "{sides},"] {
      for after in ["", ",1", " ,4", "e2", " KH1", "vs3", " vs d6", "+2", " + d4", "-2", " -d4"] {
        start = "2d{sides}{rule}{before}{face}"
        expect reading("{start}+{after}") == reading("{start}..{sides} {after}")
      }
    }
  }
}

test "and up goes as far as its own die's top face" {
  expect parse("d6cs6+") == parse("d6cs6")
  expect parse("d6ro1+") == parse("d6ro1..6")
  expect parse("d6e2cs5+") == parse("d6e2cs5..6")
  expect parse("d6rr5+,2+,3") == parse("d6rr2..6")
  expect parse("d10cs8+ + d12cs8+ vs d8cs8+") == parse("d10cs8..10 + d12cs8..12 vs d8cs8")
}

test "a plus after a face still adds if a term follows it" {
  rule = each("ro", "rr", "cs", "cd", "cf")
  for faces in ["1", "5", "1,3", "2..4", "5+,1"] {
    for term in ["2", " 2", "\t2", "0", "d4", " D4", "2d4"] {
      expect parse("2d6{rule}{faces}+{term}").terms
        == parse("2d6{rule}{faces}").terms + parse(term).terms
    }
  }
}

test "and up has the mistakes of a range" {
  expect mistake("d6cs7+") == "4: a d6 has no face 7"
  expect mistake("d6e1cs7+") == "6: a d6 has no face 7"
  expect mistake("d6ro0+") == "4: a d6 has no face 0"
  expect mistake(each("d6rr1+", "d6rr3+,1,2")) == "4: rerolling every face would never end"
  expect mistake(each("5d10cs7+cd10", "5d10cd10cs7+"))
    == "8: face 10 is already counted by an earlier rule"
  expect mistake("d6ro5+,1-2").starts_with("8: a range of faces is written")
  expect mistake("d6ro5+2 d6").starts_with("8: remove the space")
}

test "and up goes only directly after a single face" {
  expect mistake("d10cs3..8+") == "10: expected dice such as 2d6, or a number"
  expect mistake("d10cs3+..8") == "7: expected a rule (ro, rr, e, kh, kl, cs, cd or cf), +, - or vs"
  expect mistake(each("d10cs8 +", "d10cs8 +e2", "d10cs8++", "2d10kh1+", "10d10e2+"))
    == "8: expected dice such as 2d6, or a number"
  expect mistake("d10cs+") == "5: expected a face to count"
}

test "the order that rules are written in makes no difference" {
  rules = each("ro1kh3e2", "e2ro1kh3", "e2kh3ro1", "kh3ro1e2", "kh3 e2 ro1")
  expect parse("4d6{rules}") == parse("4d6ro1e2kh3")
}

test "vs goes between two whole expressions" {
  expect parse("d6").against is none
  expect parse(each("d6ro1+2 vs -d4", "D6RO1+2VS-D4"))
    == Question { terms: parse("d6ro1+2").terms, against: parse("-d4").terms }
  expect parse("5vsd6") == Question { terms: parse("5").terms, against: parse("d6").terms }
}

test "a mistake on either side of vs is marked in the whole line" {
  expect mistake("vs 3") == "0: expected dice such as 2d6, or a number"
  expect mistake(each("d6 vs", "d6 vsvs 3")) == "5: expected dice such as 2d6, or a number"
  expect mistake("d6 + vs 3") == "5: expected dice such as 2d6, or a number"
  expect mistake(each("1 vs 2 vs 3", "1 vs 2 vs")) == "7: there can be only one vs"
  expect mistake("1 v s 2") == "2: expected +, - or vs"
  expect mistake("1 vs 2 3") == "7: expected + or -"
  expect mistake("d6 vs 5 d6").starts_with("8: remove the space")
  expect mistake("d0 vs d0 vs") == "1: the number of sides can't be 0"
}

fn reading(text: Str) -> Reading {
  :question(parse(text) catch e { return :mistake(e.offset) })
}

const keys: List<Text> = [
  "0", "1", "2", "3", "d", "r", "o", "e", "k", "h", "l", "c", "s", "f", "v", "+", "-", ",", ".",
  " ", "x", "é",
]

test "every short ending is read as the second reader reads it, or marked at the same place" {
  start = each(
    "",
    "2d3",
    "d2rr1",
    "d3ro2..",
    "2d2kh1e1",
    "d3cs2",
    "1vs",
    "d2 vs d2",
    "d3cf2cd1..",
    "d3rr2+",
    "d3cf3cs",
  )
  for first in keys {
    for second in keys {
      for third in keys + [""] {
        text = start + first + second + third
        expect (text, reading(text)) == (text, read_expression(text))
      }
    }
  }
}

test "so is an expression with a key left out, added, replaced or swapped anywhere" (
  sample: Sample,
  spelling: Spelling,
  key: u8,
) {
  text = sample.text(spelling)
  expect reading(text) is :question(_) and reading(text) == read_expression(text)

  wrong = keys[key % keys.size]
  for at in 0..text.size {
    (before, here, after) = (text[..at], text[at..at + 1], text[at + 1..])
    swapped = after.first_bytes(1) + here + after.last_bytes(max(after.size - 1, 0))
    endings: List<Text> = ["", after, wrong + here + after, wrong + after, swapped]
    for typo in endings.map(ending => before + ending) {
      expect (typo, reading(typo)) == (typo, read_expression(typo))
    }
  }
}
