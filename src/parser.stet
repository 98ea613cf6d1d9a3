// Reads a dice expression. Letters may be in either case, and spaces may go between the parts.
//
//     question   = expression ["vs" expression]
//     expression = ["+" | "-"] term {("+" | "-") term}
//     term       = number | [number] "d" number {rule}
//     rule       = ("ro" | "rr" | "cs" | "cd" | "cf") faces | "e" number | ("kh" | "kl") number
//     faces      = range {"," range}
//     range      = number [".." number | "+"]
//
// The "+" of a range means "and up". It has to touch its face, and can't be followed by a term.
//
// Two likely slips are refused: a dash directly between a face and a digit, as in "2d6ro1-2", which
// may be meant as a range, and a space before the "d" of "5 d6", where a sign may be missing.
import scan { Scanner }
import ./expression { Die, End, Keep, Operand, Pool, Positive, Question, Reroll, Scoring, Term }
import ./faces { FaceRange, Faces }

const digits = ascii_set("0123456789")

// Fails with a `scan.ParseError` at the first mistake.
pub fn parse(text: Str) -> Question {
  lowered = text.lower_ascii()
  var input = scan.new(lowered)
  terms = parse_expression(edit input, "+, - or vs")
  if not input.eat("vs") { return Question { terms } }

  against = parse_expression(edit input, "+ or -")
  if not input.is_at_end() { fail input.error("there can be only one vs") }
  Question { terms, against }
}

// Reads up to a "vs" or the end of the text. `joiners` says what may follow a term.
fn parse_expression(edit input: Scanner, joiners: Str) -> List<Term> {
  var terms = List<Term>()
  loop {
    is_subtracted = input.eat_token("-")
    has_sign = is_subtracted or input.eat_token("+")
    if not has_sign and terms.last() is some(previous) {
      rules = if previous.operand is :pool(_) {
        "a rule (ro, rr, e, kh, kl, cs, cd or cf), "
      } else {
        ""
      }

      fail input.error("expected {rules}{joiners}")
    }

    terms.push(Term { is_subtracted, operand: parse_operand(edit input) })
    if input.skip_to_token() is none or input.rest.starts_with("vs") { return terms }
  }
}

fn parse_operand(edit input: Scanner) -> Operand {
  start = token_start(edit input)
  if input.eat_token("d") { return :pool(parse_pool(edit input, 1)) }

  number = parse_number(edit input, "dice such as 2d6, or a number")
  number_end = input.offset()
  d_start = token_start(edit input)
  if not input.eat("d") { return :number(number) }

  count = Positive.of(number) else fail input.error_at(start, "the number of dice can't be 0")
  if d_start > number_end {
    fail input.error_at(
      d_start,
      "remove the space to roll that many dice, or put + or - between the two",
    )
  }

  :pool(parse_pool(edit input, count))
}

// A pool can have each of these once. So it can't have both "ro" and "rr", or both "kh" and "kl".
table Rule  | prefix: Str | title: Str {
  reroll    | "r"         | "reroll"
  explode   | "e"         | "explode"
  keep      | "k"         | "keep"
  successes | "cs"        | "cs"
  doubles   | "cd"        | "cd"
  failures  | "cf"        | "cf"
}

// Reads what follows the "d".
fn parse_pool(edit input: Scanner, count: Positive) -> Pool {
  sides = parse_positive(edit input, "the number of sides")
  var die = Die { sides }, keep: Keep? = none, scoring = Scoring {}, given = List<Rule>()
  loop {
    start = token_start(edit input)
    rule = parse_rule_prefix(edit input) else break
    if given.has(rule) {
      fail input.error_at(start, "a pool can have only one {rule.title} rule")
    }

    given.push(rule)

    match rule {
      // allow(slow-guard): it runs once for a pool, over the ranges that were just read.
      :reroll => die.reroll = parse_reroll(edit input, sides)
      :explode =>
        die.explosions = parse_positive(edit input, "the number of times that a die may explode")
      :keep => keep = parse_keep(edit input, count)
      :successes => scoring.successes = parse_faces(edit input, sides, :count(start, scoring))
      :doubles => scoring.doubles = parse_faces(edit input, sides, :count(start, scoring))
      :failures => scoring.failures = parse_faces(edit input, sides, :count(start, scoring))
    }
  }

  is_scored = given.any(rule => rule is :successes | :doubles | :failures)
  Pool { count, die, keep, scoring: if is_scored { scoring } else { none } }
}

// Returns none if no rule comes next.
fn parse_rule_prefix(edit input: Scanner) -> Rule? {
  for rule in Rule.all {
    if input.eat(rule.prefix) { return rule }
  }

  if input.eat("c") {
    fail input.error("expected cs to score 1, cd to score 2, or cf to score -1")
  }

  none
}

// Reads what follows the "k".
fn parse_keep(edit input: Scanner, rolled: Positive) -> Keep {
  end: End = if input.eat("h") {
    :highest
  } else if input.eat("l") {
    :lowest
  } else {
    fail input.error("expected kh to keep the highest, or kl to keep the lowest")
  }

  start = token_start(edit input)
  count = parse_positive(edit input, "the number of dice to keep")
  if count > rolled {
    fail input.error_at(start, "can't keep {count} of {rolled.with_noun("die", "dice")}")
  }

  Keep { end, count }
}

// Reads what follows the "r". Other dice tools disagree on what "r" alone means, so it's refused.
fn parse_reroll(edit input: Scanner, sides: Positive) -> Reroll {
  if input.eat("o") { return :once(parse_faces(edit input, sides, :reroll_once)) }
  if input.eat("r") {
    return :repeatedly(parse_faces(edit input, sides, :reroll_repeatedly))
  }

  fail input.error("expected ro to reroll once, or rr to reroll repeatedly")
}

// What a list of faces is for. A counting rule can't share a face with the pool's `earlier` ones.
type Purpose = reroll_once | reroll_repeatedly | count(rule_start: Size, earlier: read Scoring)

// Only the first mistake is reported, so each check comes as soon as its text has been read: each
// range, then the whole list, and last the dash after it. So "d6cs6cd6,7" is marked for the 6 and
// not the 7, and "d6rr1..6-2" for never ending and not for its dash.
fn parse_faces(edit input: Scanner, sides: Positive, purpose: Purpose) -> Faces {
  start = token_start(edit input)
  meaning = if purpose is :count(_, _) { "a face to count" } else { "a face to reroll" }
  var ranges = List<FaceRange>()
  loop {
    range = parse_range(edit input, sides, meaning)
    if purpose is :count(rule_start, earlier) and counted_face(earlier, range) is some(face) {
      fail input.error_at(rule_start, "face {face} is already counted by an earlier rule")
    }

    ranges.push(range)
    if not input.eat_token(",") { break }
  }

  faces = Faces(ranges)
  if purpose is :reroll_repeatedly and faces.count() == sides {
    fail input.error_at(start, "rerolling every face would never end")
  }

  if is_at_dash_between_digits(input) {
    fail input.error(
      `a range of faces is written with "..", and to subtract, put a space before the dash`
    )
  }

  faces
}

// Returns a face in `range` that one of these rules counts, if there is one.
fn counted_face(scoring: Scoring, range: FaceRange) -> Int? {
  scoring.successes.first_in(range)
    else scoring.doubles.first_in(range)
    else scoring.failures.first_in(range)
}

fn is_at_dash_between_digits(input: Scanner) -> Bool {
  follows_digit = input.text.bytes[..input.offset()].last() is some('0'..='9')
  follows_digit and input.rest.bytes is ['-', '0'..='9', ..]
}

fn parse_range(edit input: Scanner, sides: Positive, meaning: Str) -> FaceRange {
  start = token_start(edit input)
  low = parse_face(edit input, sides, meaning)
  if eat_and_up(edit input) { return FaceRange { low, high: sides } }

  high = if input.eat_token("..") { parse_face(edit input, sides, meaning) } else { low }
  if high < low {
    fail input.error_at(start, "a range of faces has to go from low to high")
  }

  FaceRange { low, high }
}

// Call this just after a face. It leaves a "+" that has a term to add, as in "2d6ro1+3".
fn eat_and_up(edit input: Scanner) -> Bool {
  following = input.rest.strip_prefix("+") else return false
  starts_term = following.trim_start().bytes is ['0'..='9' | 'd', ..]
  not starts_term and input.eat("+")
}

fn parse_face(edit input: Scanner, sides: Positive, meaning: Str) -> Int {
  start = token_start(edit input)
  face = parse_number(edit input, meaning)
  if not (1 <= face <= sides) { fail input.error_at(start, "a d{sides} has no face {face}") }
  face
}

fn parse_positive(edit input: Scanner, meaning: Str) -> Positive {
  start = token_start(edit input)
  number = parse_number(edit input, meaning)
  Positive.of(number) else fail input.error_at(start, "{meaning} can't be 0")
}

fn parse_number(edit input: Scanner, meaning: Str) -> Int {
  start = token_start(edit input)
  word = input.eat_word(digits)
  if word.is_empty() { fail input.error("expected {meaning}") }

  word.to_int() else fail input.error_at(start, "a number can't be above {Int.max_value()}")
}

// Skips any spaces, and returns the offset of what follows them.
fn token_start(edit input: Scanner) -> Size {
  _ = input.skip_to_token()
  input.offset()
}
