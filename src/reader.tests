// A second reader of the syntax in README.md, to check the parser against. It cuts the text into
// tokens, and follows a table of what may come next.
import ./expression { Die, End, Keep, Pool, Question, Scoring, Term }
import ./faces { FaceRange, Faces }

// A mistake is given by its offset.
pub type Reading = question(Question) | mistake(Int)

type Kind =
  | number
  | sign
  | dice
  | reroll
  | explode
  | keep
  | score
  | versus
  | dots
  | and_up
  | comma
  | half_rule
  | other
  | end

data Token { kind: Kind, text: Text, at: Int }

fn Token.touches(self, next: Token) -> Bool { @at + @text.size == next.at }

table kind_of(text: Str) -> Kind {
  "+" or "-"           => :sign
  "d"                  => :dice
  "ro" or "rr"         => :reroll
  "e"                  => :explode
  "kh" or "kl"         => :keep
  "cs" or "cd" or "cf" => :score
  "vs"                 => :versus
  ".."                 => :dots
  ","                  => :comma
  "r" or "k" or "c"    => :half_rule
  else                 => :other
}

fn tokens(text: Str) -> List<Token> {
  bytes = text.bytes.lower_ascii()
  var found = List<Token>(), at = 0
  while at < bytes.size {
    digits = bytes[at..].find_where(byte => not byte.is_digit()) else (bytes.size - at)
    pair = bytes[at..].first_items(2).utf8_lossy()
    size = if digits > 0 { digits } else if kind_of(pair) == :other { 1 } else { pair.size }
    word = bytes[at..at + size].utf8_lossy()
    kind = if digits > 0 { Kind.number } else { kind_of(word) }
    if word != " " { found.push(Token { kind, text: word, at }) }
    at += size
  }

  found + [Token { kind: :end, text: "", at }]
}

// Tells each "+" that means "and up" from a sign, by the tokens around it.
fn mark_and_up(take all: List<Token>) -> List<Token> {
  for at in 2..all.size - 1 {
    follows_face = all[at - 2].kind is :reroll | :score | :comma and all[at - 1].kind == :number
    has_term = all[at + 1].kind is :number | :dice
    if all[at].text == "+" and follows_face and all[at - 1].touches(all[at]) and not has_term {
      all[at].kind = :and_up
    }
  }

  all
}

// What was read last.
type Place =
  | start
  | sign
  | count
  | dice
  | sides
  | explode
  | keep
  | amount
  | before_face
  | low
  | dots
  | high  // the end of a range, which is a face or the "+" of "and up"

table next_place(place: Place, kind: Kind) -> Place? {
  :start                             | :sign                   => :sign
  :start or :sign                    | :number                 => :count
  :start or :sign or :count          | :dice                   => :dice
  :dice                              | :number                 => :sides
  :count or :sides or :amount or :low or :high | :sign or :end => :sign
  :count or :sides or :amount or :low or :high | :versus       => :start
  :sides or :amount or :low or :high | :reroll or :score       => :before_face
  :sides or :amount or :low or :high | :explode                => :explode
  :sides or :amount or :low or :high | :keep                   => :keep
  :explode or :keep                  | :number                 => :amount
  :before_face                       | :number                 => :low
  :low                               | :dots                   => :dots
  :low                               | :and_up                 => :high
  :dots                              | :number                 => :high
  :low or :high                      | :comma                  => :before_face
  _                                  | _                       => none
}

// A rule that takes faces, and those that it has so far.
data FaceList { rule: Token, faces: List<FaceRange> = [] }

fn FaceList.has(self, face: Int) -> Bool { @faces.any(range => range.low <= face <= range.high) }

// A pool has at most one rule for each slot.
fn Token.slot(self) -> Str {
  if @text[0] == 'c' { @text } else { @text[..1] }
}

// What has been read of one term. `rules` has each rule's name under its slot.
data Draft {
  is_subtracted: Bool = false,
  count: Int = 1,
  sides: Int = 0,
  rules: Map<Text, Text> = Map(),
  lists: List<FaceList> = [],
  faces_at: Int = 0,
  explosions: Int = 0,
  kept: Int = 0,
}

fn Draft.rerolls_forever(self) -> Bool {
  list = @lists.last() else return false
  if list.rule.text != "rr" { return false }
  for face in 1..=@sides {
    if not list.has(face) { return false }
  }

  true
}

// Returns where the latest rule starts, if it counts a face that another one does.
fn Draft.recounts_at(self) -> Int? {
  latest = try @lists.last()
  for list in @lists[..@lists.size - 1] {
    if list.rule.kind != :score or latest.rule.kind != :score { continue }
    if list.faces.any(range => latest.has(range.low))
        or latest.faces.any(range => list.has(range.low)) {
      return latest.rule.at
    }
  }

  none
}

fn Draft.faces(self, rule: Str) -> Faces {
  Faces(@lists.filter(list => list.rule.text == rule).flat_map(list => list.faces))
}

fn Draft.term(self) -> Term {
  if @sides == 0 {
    return Term { is_subtracted: @is_subtracted, operand: :number(@count) }
  }

  var die = Die { sides: @sides, explosions: @explosions }
  if @rules.get("r") == "ro" { die.reroll = :once(@faces("ro")) }
  if @rules.get("r") == "rr" { die.reroll = :repeatedly(@faces("rr")) }
  end: End = if @rules.get("k") == "kh" { :highest } else { :lowest }
  keep: Keep? = if @kept > 0 { Keep { end, count: @kept } } else { none }
  var pool = Pool { count: @count, die, keep }
  if @lists.any(list => list.rule.kind == :score) {
    pool.scoring = Scoring {
      successes: @faces("cs"),
      doubles: @faces("cd"),
      failures: @faces("cf"),
    }
  }

  Term { is_subtracted: @is_subtracted, operand: :pool(pool) }
}

pub fn read_expression(text: Str) -> Reading {
  all = mark_and_up(tokens(text))
  var terms = List<Term>(), draft = Draft {}, place = Place.start, first_side: List<Term>? = none
  for index, token in all {
    ends_range = place == :high or (place == :low and token.kind is not :dots | :and_up)
    if ends_range and draft.recounts_at() is some(at) { return :mistake(at) }
    if ends_range and token.kind != :comma and draft.rerolls_forever() {
      return :mistake(draft.faces_at)
    }

    follows_face = place is :low | :high and all[index - 1].kind == :number
    if follows_face and token.text == "-" and all[index - 1].touches(token) {
      following = all[index + 1]
      if following.kind == :number and token.touches(following) { return :mistake(token.at) }
    }

    is_rule = token.kind is :reroll | :explode | :keep | :score | :half_rule
    if is_rule and next_place(place, :keep) is not none {
      if draft.rules.has(token.slot()) { return :mistake(token.at) }
      if token.kind == :half_rule { return :mistake(token.at + 1) }
      draft.rules[token.slot()] = token.text
      if token.kind is :reroll | :score { draft.lists.push(FaceList { rule: token }) }
    }

    next = next_place(place, token.kind) else return :mistake(token.at)
    number = if token.kind == :number {
      token.text.to_int() else return :mistake(token.at)
    } else if token.kind == :and_up {
      draft.sides
    } else {
      1
    }

    if number == 0 and next != :count { return :mistake(token.at) }
    if next is :low | :high and number > draft.sides { return :mistake(token.at) }

    match next {
      :start if first_side is not none => return :mistake(token.at)
      :start => {
        first_side = replace(edit terms, []) + [draft.term()]
        draft = Draft {}
      }
      :sign => {
        if place != :start { terms.push(draft.term()) }
        draft = Draft { is_subtracted: token.text == "-" }
      }
      :count => draft.count = number
      :dice if draft.count == 0 => return :mistake(all[index - 1].at)
      :dice => if place == :count and not all[index - 1].touches(token) {
        return :mistake(token.at)
      }
      :sides => draft.sides = number
      :amount if place == :explode => draft.explosions = number
      :amount if number > draft.count => return :mistake(token.at)
      :amount => draft.kept = number
      :low => {
        edit faces = draft.lists[draft.lists.size - 1].faces
        if faces.is_empty() { draft.faces_at = token.at }
        faces.push(FaceRange { low: number, high: number })
      }
      :high => {
        edit faces = draft.lists[draft.lists.size - 1].faces
        range = faces.pop() else panic("a range starts with its low face")
        if number < range.low { return :mistake(all[index - 2].at) }
        faces.push(FaceRange { low: range.low, high: number })
      }
      :explode | :keep | :before_face | :dots => {}
    }

    place = next
  }

  :question(
    if first_side is some(first) {
      Question { terms: first, against: terms }
    } else {
      Question { terms }
    }
  )
}
