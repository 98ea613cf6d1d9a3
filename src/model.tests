// A slow model of the rules in README.md, which plays out every possible roll of a few small dice.
// It calls none of the program's code.

type Few = Int where 1 <= it <= 4
type Explosions = Int where 0 <= it <= 2
type KeepRule = keep_all | highest(Few) | lowest(Few)
type RerollRule = no_reroll | once | repeatedly

// `marks` says which faces are rerolled.
pub data SamplePool {
  count: Few,
  sides: Few,
  reroll: RerollRule,
  marks: [Bool; 4],
  explosions: Explosions,
  keep: KeepRule,
}

pub data Sample { first: SamplePool, second: SamplePool?, subtracts: Bool, bonus: i8 }

// How many of the equally likely rolls give each total.
type Outcomes = Map<Int, i128>

fn SamplePool.rerolled(self) -> List<Int> {
  var faces = List<Int>()
  for face in 1..=@sides {
    if @reroll != :no_reroll and @marks[face - 1] { faces.push(face) }
  }

  // One face has to stand, or the rolling would never end.
  if @reroll == :repeatedly and faces.size == @sides { _ = faces.pop() }
  faces
}

// Ways to write the same faces.
type Listing = one_by_one | ranges | backward | overlapping
type RuleOrder = Int where 0 <= it <= 5

const rule_orders = [[0, 1, 2], [0, 2, 1], [1, 0, 2], [1, 2, 0], [2, 0, 1], [2, 1, 0]]

// The choices in writing an expression, none of which should change its odds. `capitals` and
// `spaces` are used in turn for its parts.
pub data Spelling {
  order: RuleOrder,
  listing: Listing,
  writes_one_die: Bool,
  leads_with_plus: Bool,
  capitals: [Bool; 7],
  spaces: [Bool; 11],
}

// Joins the faces that are next to each other into ranges.
fn runs(faces: [Int]) -> List<List<Text>> {
  starts = faces.filter(face => not faces.has(face - 1))
  ends = faces.filter(face => not faces.has(face + 1))
  List.filled_by(starts.size, at => ["{starts[at]}", "..", "{ends[at]}"])
}

fn Listing.parts(self, faces: [Int]) -> List<Text> {
  singles: List<List<Text>> = faces.map(face => ["{face}"])
  items = match self {
    :one_by_one => singles
    :ranges => runs(faces)
    :backward => singles.reversed()
    :overlapping => singles.last_items(2) + runs(faces).reversed() + singles.first_items(2)
  }

  items.join([","])
}

fn SamplePool.parts(self, spelling: Spelling) -> List<Text> {
  var rules = List.filled(3, List<Text>())
  if not @rerolled().is_empty() {
    rules[0] = [if @reroll == :once { "ro" } else { "rr" }] + spelling.listing.parts(@rerolled())
  }

  if @explosions > 0 { rules[1] = ["e", "{@explosions}"] }
  match @keep {
    :keep_all => {}
    :highest(kept) => rules[2] = ["kh", "{min(kept, @count)}"]
    :lowest(kept) => rules[2] = ["kl", "{min(kept, @count)}"]
  }

  var parts: List<Text> = ["d", "{@sides}"]
  if @count > 1 or spelling.writes_one_die { parts.insert(0, "{@count}") }
  for rule in rule_orders[spelling.order] { parts.extend(rules[rule]) }
  parts
}

fn Sample.parts(self, spelling: Spelling) -> List<Text> {
  var parts = @first.parts(spelling)
  if spelling.leads_with_plus { parts.insert(0, "+") }
  if @second is some(pool) {
    parts.push(if @subtracts { "-" } else { "+" })
    parts.append(pool.parts(spelling))
  }

  parts.append([if @bonus < 0 { "-" } else { "+" }, "{Int(@bonus).abs()}"])
  parts
}

fn is_number(part: Str) -> Bool { part[0].is_digit() }

fn is_face(parts: [Text], at: Int) -> Bool { parts.get(at - 1) is some("ro" | "rr" | "," | "..") }

fn is_d_after_count(parts: [Text], at: Int) -> Bool {
  parts[at] == "d" and at > 0 and is_number(parts[at - 1])
}

fn Spelling.wants_space(self, at: Int) -> Bool { @spaces[at % @spaces.size] }

// A number of dice has to touch its "d", and a dash between a face and a number needs a space on
// one side.
fn Spelling.has_space_before(self, parts: [Text], at: Int) -> Bool {
  if is_d_after_count(parts, at) { return false }

  is_like_range = parts[at] == "-" and is_face(parts, at - 1) and is_number(parts[at + 1])
  @wants_space(at) or (is_like_range and not @wants_space(at + 1))
}

// Returns each part as it's written, with any space before it.
fn Spelling.write(self, parts: [Text]) -> List<Text> {
  List.filled_by(parts.size, at => {
    part = if @capitals[at % @capitals.size] { parts[at].upper_ascii() } else { parts[at] }
    if @has_space_before(parts, at) { " {part}" } else { part }
  })
}

pub fn Sample.text(self, spelling: Spelling) -> Text { spelling.write(@parts(spelling)).join("") }

// Returns the text, cut in two before each part that `is_cut` chooses.
fn Spelling.cuts(self, parts: [Text], is_cut: fn(Int) -> Bool) -> List<(Text, Text)> {
  written = @write(parts)
  var cuts = List<(Text, Text)>()
  for at in 1..parts.size {
    if is_cut(at) { cuts.push((written[..at].join(""), written[at..].join(""))) }
  }

  cuts
}

pub fn Sample.cuts_after_faces(self, spelling: Spelling) -> List<(Text, Text)> {
  parts = @parts(spelling)
  spelling.cuts(parts, at => is_face(parts, at - 1))
}

pub fn Sample.cuts_after_counts(self, spelling: Spelling) -> List<(Text, Text)> {
  parts = @parts(Spelling { ..spelling, writes_one_die: true })
  spelling.cuts(parts, at => is_d_after_count(parts, at))
}

// Every list of `length` numbers from `choices`.
fn sequences(choices: [Int], length: Int) -> List<List<Int>> {
  if length == 0 { return [List<Int>()] }
  sequences(choices, length - 1).flat_map(start => choices.map(choice => start + [choice]))
}

// Plays one die, given its first roll, its reroll and its extra rolls. Returns none if it has to
// start again.
fn SamplePool.play_die(self, rolls: [Int]) -> Int? {
  var face = rolls[0]
  if @rerolled().has(face) {
    if @reroll == :repeatedly { return none }
    face = rolls[1]
  }

  var value = face
  for extra in rolls[2..] {
    if face != @sides { break }
    face = extra
    value += extra
  }

  value
}

fn SamplePool.outcomes(self) -> Outcomes {
  var die = Outcomes(), pool = Outcomes()
  for rolls in sequences(List.filled_by(@sides, index => index + 1), 2 + @explosions) {
    if @play_die(rolls) is some(value) { die.get_or_insert(value, 0) += 1 }
  }

  for values in sequences(die.keys(), @count) {
    var ways: i128 = 1
    for value in values { ways *= die.get(value) else panic("it's a key") }
    total = match @keep {
      :keep_all => values.sum()
      :highest(kept) => values.sorted().last_items(kept).sum()
      :lowest(kept) => values.sorted().first_items(kept).sum()
    }

    pool.get_or_insert(total, 0) += ways
  }

  pool
}

fn Sample.outcomes(self) -> Outcomes {
  second = if @second is some(pool) { pool.outcomes() } else { Outcomes.of_pairs([(0, 1)]) }
  var both = Outcomes()
  for left, left_ways in @first.outcomes() {
    for right, right_ways in second {
      total = @bonus + if @subtracts { left - right } else { left + right }
      both.get_or_insert(total, 0) += left_ways * right_ways
    }
  }

  both
}

fn gcd(a: i128, b: i128) -> i128 {
  if b == 0 { max(a, -a) } else { gcd(b, a % b) }
}

fn fraction_text(top: i128, bottom: i128) -> Text {
  common = gcd(top, bottom)
  if common == bottom { "{top / common}" } else { "{top / common}/{bottom / common}" }
}

// All that the command should print.
pub fn Sample.report(self) -> Text {
  outcomes = @outcomes()
  var all: i128 = 0, sum: i128 = 0
  for total, ways in outcomes {
    all += ways
    sum += ways * total
  }

  var report = "total  probability\n"
  for total in outcomes.keys().sorted() {
    ways = outcomes.get(total) else panic("it's a key")
    report += "{"{total}".pad_start(5)}  {fraction_text(ways, all)}\n"
  }

  report += "average: {fraction_text(sum, all)}"
  (whole, rest) = (sum / all, sum % all)
  if whole > 0 and rest > 0 { report += " = {whole} + {fraction_text(rest, all)}" }
  if whole < 0 and rest < 0 { report += " = {whole} - {fraction_text(-rest, all)}" }
  report + "\n"
}

test "a spelling can reorder the rules, and use ranges, capitals and spaces" {
  marks = [true, true, false, true]
  first = SamplePool { count: 3, sides: 4, reroll: :once, marks, explosions: 2, keep: :lowest(2) }
  spelling = Spelling {
    order: 5,
    listing: :ranges,
    writes_one_die: false,
    leads_with_plus: true,
    capitals: [true; 7],
    spaces: [false, true, false, false, true, false, true, false, true, false, false],
  }

  expect Sample { first, second: none, subtracts: false, bonus: -7 }.text(spelling)
    == "+ 3D4 KL2 E2 RO1..2 ,4.. 4- 7"
}
