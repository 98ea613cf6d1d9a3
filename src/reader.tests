// A second reader of the syntax in README.md, to check the parser against. It's meant to be checked
// by eye, so it's slow, and does one thing at a time: cut the text into tokens, give each token a
// role from a table, look for the first mistake, and only then build the question.
import ./expression { Die, End, Keep, Pool, Question, Scoring, Term }
import ./faces { FaceRange, Faces }

// A mistake is given by its offset.
pub type Reading = question(Question) | mistake(Int)

pub fn read_expression(text: Str) -> Reading {
  all = assign_roles(mark_and_up(tokens(text)))
  for index in 0..all.size {
    spot = Spot { all, index }
    if spot.mistake() is some(offset) { return :mistake(offset) }
  }

  :question(question_of(all))
}

// 1. Tokens

type Kind =
  | number
  | sign
  | dice
  | reroll
  | explode
  | keep
  | score
  | versus
  | dots
  | and_up
  | comma
  | half_rule
  | other
  | end

data Token { kind: Kind, text: Text, at: Int, role: Role = :misplaced }

fn Token.number(self) -> Int {
  @text.to_int() else panic("a number is checked before it's used")
}

fn Token.touches(self, next: Token) -> Bool { @at + @text.size == next.at }

table kind_of(text: Str) -> Kind {
  "+" or "-"           => :sign
  "d"                  => :dice
  "ro" or "rr"         => :reroll
  "e"                  => :explode
  "kh" or "kl"         => :keep
  "cs" or "cd" or "cf" => :score
  "vs"                 => :versus
  ".."                 => :dots
  ","                  => :comma
  "r" or "k" or "c"    => :half_rule
  else                 => :other
}

fn tokens(text: Str) -> List<Token> {
  bytes = text.bytes.lower_ascii()
  var found = List<Token>(), at = 0
  while at < bytes.size {
    digits = bytes[at..].find_where(byte => not byte.is_digit()) else (bytes.size - at)
    pair = bytes[at..].first_items(2).utf8_lossy()
    size = if digits > 0 { digits } else if kind_of(pair) == :other { 1 } else { pair.size }
    word = bytes[at..at + size].utf8_lossy()
    kind = if digits > 0 { Kind.number } else { kind_of(word) }
    if word != " " { found.push(Token { kind, text: word, at }) }
    at += size
  }

  found + [Token { kind: :end, text: "", at }]
}

// Tells each "+" that means "and up" from a sign, by the tokens around it.
fn mark_and_up(take all: List<Token>) -> List<Token> {
  for at in 2..all.size - 1 {
    follows_face = all[at - 2].kind is :reroll | :score | :comma and all[at - 1].kind == :number
    has_term = all[at + 1].kind is :number | :dice
    if all[at].text == "+" and follows_face and all[at - 1].touches(all[at]) and not has_term {
      all[at].kind = :and_up
    }
  }

  all
}

// 2. Roles

type Role =
  | start  // no token has been read yet
  | sign
  | count  // the number that begins a term, with or without a "d" after it
  | dice
  | sides
  | explode
  | times
  | keep
  | kept
  | face_rule  // a rule that takes a list of faces
  | low        // a face by itself, or the first of a range
  | dots
  | high
  | and_up
  | comma
  | half_rule  // "r", "k" or "c" alone
  | versus
  | end
  | misplaced

// Whether the tokens so far are a whole pool, if the last one has this role.
fn Role.completes_pool(self) -> Bool { self is :sides | :times | :kept | :low | :high | :and_up }

table role_after(last: Role, is_whole_pool: Bool, kind: Kind) -> Role {
  :start or :versus or :count          | _    | :sign             => :sign
  :start or :versus or :sign           | _    | :number           => :count
  :start or :versus or :sign or :count | _    | :dice             => :dice
  :count                               | _    | :versus           => :versus
  :count                               | _    | :end              => :end
  :dice                                | _    | :number           => :sides
  :explode                             | _    | :number           => :times
  :keep                                | _    | :number           => :kept
  :face_rule or :comma                 | _    | :number           => :low
  :low                                 | _    | :dots             => :dots
  :dots                                | _    | :number           => :high
  :low                                 | _    | :and_up           => :and_up
  :low or :high or :and_up             | _    | :comma            => :comma
  _                                    | true | :explode          => :explode
  _                                    | true | :keep             => :keep
  _                                    | true | :reroll or :score => :face_rule
  _                                    | true | :half_rule        => :half_rule
  _                                    | true | :sign             => :sign
  _                                    | true | :versus           => :versus
  _                                    | true | :end              => :end
  _                                    | _    | _                 => :misplaced
}

fn assign_roles(take all: List<Token>) -> List<Token> {
  var last = Role.start
  for edit token in all {
    token.role = role_after(last, last.completes_pool(), token.kind)
    last = token.role
  }

  all
}

// 3. Mistakes

// One of the tokens. Those before it have no mistake.
data Spot { all: [Token], index: Int }

// Lists the mistakes that a token can complete, by its role. Each one has a method below, which
// returns the offset to mark, and the first that applies is the one that's reported.
fn Spot.mistake(self) -> Int? {
  match @token().role {
    :misplaced => @token().at
    :versus => @second_vs()
    :sign => @dash_slip()
    :count => @number_outside(0, Int.max_value())
    :dice => @no_dice() else @space_slip()
    :sides | :times => @number_outside(1, Int.max_value())
    :kept => @number_outside(1, number_for(@term(), :count) else 1)
    :explode | :keep | :face_rule => @repeated_rule()
    :half_rule => @repeated_rule() else (@token().at + 1)
    :low => @missing_face() else @counted_twice() else @endless_reroll()
    :high => @missing_face() else @backward_range() else @counted_twice() else @endless_reroll()
    :and_up => @counted_twice() else @endless_reroll()
    :start | :dots | :comma | :end => none
  }
}

fn Spot.token(self) -> read Token { @all[@index] }
fn Spot.next(self) -> read Token { @all[@index + 1] }

// The tokens of this term, up to and including this one.
fn Spot.term(self) -> [Token] {
  start = @all[..@index].find_last_where(token => token.role is :sign | :versus) else 0
  @all[start..@index + 1]
}

// Where in `all` the rule is, for a token in its list of faces.
fn Spot.rule_index(self) -> Int {
  @all[..@index].find_last_where(token => token.role == :face_rule) else panic("a face has a rule")
}

fn Spot.second_vs(self) -> Int? {
  if @all[..@index].any(token => token.role == :versus) { @token().at } else { none }
}

// As in "2d6ro1-2".
fn Spot.dash_slip(self) -> Int? {
  (before, dash, after) = (try @all.get(@index - 1), @token(), @next())
  is_between = before.role is :low | :high and dash.text == "-" and after.kind == :number
  if is_between and before.touches(dash) and dash.touches(after) { dash.at } else { none }
}

// As in "5 d6".
fn Spot.space_slip(self) -> Int? {
  count = try first_with(@term(), :count)
  if count.touches(@token()) { none } else { @token().at }
}

fn Spot.no_dice(self) -> Int? {
  count = try first_with(@term(), :count)
  if count.number() == 0 { count.at } else { none }
}

fn Spot.number_outside(self, least: Int, most: Int) -> Int? {
  if @token().text.to_int() is some(number) and least <= number <= most {
    none
  } else {
    @token().at
  }
}

// A pool has at most one rule for each slot. "ro" and "rr" share one, and so do "kh" and "kl".
fn Token.slot(self) -> Str {
  if @text[0] == 'c' { @text } else { @text[..1] }
}

fn Spot.repeated_rule(self) -> Int? {
  if @term().count(token => token.slot() == @token().slot()) > 1 { @token().at } else { none }
}

fn Spot.missing_face(self) -> Int? { @number_outside(1, sides_of(@term())) }

fn Spot.backward_range(self) -> Int? {
  low = @all[@index - 2]
  if low.number() > @token().number() { low.at } else { none }
}

fn Spot.ends_range(self) -> Bool { @next().role is not :dots | :and_up }

// Two of "cs", "cd" and "cf" have the same face. The later rule is marked.
fn Spot.counted_twice(self) -> Int? {
  rule = @all[@rule_index()]
  if rule.kind != :score or not @ends_range() { return none }

  listed = ranges_under(@term(), rule.text)
  for other in ["cs", "cd", "cf"] {
    if other != rule.text and overlap(listed, ranges_under(@term(), other)) { return rule.at }
  }

  none
}

// "rr" has every face. The start of its list is marked.
fn Spot.endless_reroll(self) -> Int? {
  ends_list = @ends_range() and @next().role != :comma
  if @all[@rule_index()].text != "rr" or not ends_list { return none }

  listed = ranges_under(@term(), "rr")
  for face in 1..=sides_of(@term()) {
    if not listed.any(range => range.low <= face <= range.high) { return none }
  }

  @all[@rule_index() + 1].at
}

fn overlap(first: [FaceRange], second: [FaceRange]) -> Bool {
  first.any(one => second.any(other => one.low <= other.high and other.low <= one.high))
}

// 4. What the tokens say

fn question_of(all: [Token]) -> Question {
  versus = all.find_where(token => token.role == :versus)
    else return Question { terms: terms_of(all) }
  Question { terms: terms_of(all[..versus]), against: terms_of(all[versus + 1..]) }
}

// Each sign begins a new term, and the first term needs none.
fn terms_of(side: [Token]) -> List<Term> {
  last = side.find_last_where(token => token.role == :sign) else 0
  if last == 0 { [term_of(side)] } else { terms_of(side[..last]) + [term_of(side[last..])] }
}

fn term_of(term: [Token]) -> Term {
  is_subtracted = term[0].text == "-"
  count = number_for(term, :count) else 1
  if not has(term, "d") { return Term { is_subtracted, operand: :number(count) } }

  var die = Die { sides: sides_of(term), explosions: number_for(term, :times) else 0 }
  if has(term, "ro") { die.reroll = :once(Faces(ranges_under(term, "ro"))) }
  if has(term, "rr") { die.reroll = :repeatedly(Faces(ranges_under(term, "rr"))) }

  var pool = Pool { count, die }
  if number_for(term, :kept) is some(kept) {
    end: End = if has(term, "kh") { :highest } else { :lowest }
    pool.keep = Keep { end, count: kept }
  }

  if term.any(token => token.kind == :score) {
    pool.scoring = Scoring {
      successes: Faces(ranges_under(term, "cs")),
      doubles: Faces(ranges_under(term, "cd")),
      failures: Faces(ranges_under(term, "cf")),
    }
  }

  Term { is_subtracted, operand: :pool(pool) }
}

// The faces that a term lists after `rule`, and before any other rule.
fn ranges_under(term: [Token], rule: Str) -> List<FaceRange> {
  start = term.find_where(token => token.text == rule) else return []
  var ranges = List<FaceRange>()
  for token in term[start + 1..] {
    match token.role {
      :low => ranges.push(FaceRange { low: token.number(), high: token.number() })
      :high => ranges[ranges.size - 1].high = token.number()
      :and_up => ranges[ranges.size - 1].high = sides_of(term)
      :dots | :comma => {}
      else => break
    }
  }

  ranges
}

fn has(term: [Token], text: Str) -> Bool { term.any(token => token.text == text) }

fn first_with(term: [Token], role: Role) -> read Token? {
  term.first_where(token => token.role == role)
}

fn number_for(term: [Token], role: Role) -> Int? { (try first_with(term, role)).number() }

fn sides_of(term: [Token]) -> Int { number_for(term, :sides) else panic("a pool has sides") }
