// A slow model of the rules in README.md, which plays out every possible roll of a few small dice.
// It calls none of the program's code.

type Few = Int where 1 <= it <= 4
type Explosions = Int where 0 <= it <= 2
type KeepRule = keep_all | highest(Few) | lowest(Few)
type RerollRule = no_reroll | once | repeatedly

table CountRule | score: Int {
  cs            | 1
  cd            | 2
  cf            | -1
}

// `marks` says which faces are rerolled, and `counted` which rule lists each face.
pub data SamplePool {
  count: Few,
  sides: Few,
  reroll: RerollRule,
  marks: [Bool; 4],
  explosions: Explosions,
  keep: KeepRule,
  counted: [CountRule?; 4]? = none,
}

pub data Sample { first: SamplePool, second: SamplePool?, subtracts: Bool, bonus: i8 }

// How many of the equally likely rolls give each total.
type Outcomes = Map<Int, i128>

fn SamplePool.rerolled(self) -> List<Int> {
  var faces = List<Int>()
  for face in 1..=@sides {
    if @reroll != :no_reroll and @marks[face - 1] { faces.push(face) }
  }

  // One face has to stand, or the rolling would never end.
  if @reroll == :repeatedly and faces.size == @sides { _ = faces.pop() }
  faces
}

fn SamplePool.rule_for(self, face: Int) -> CountRule? { (try @counted)[face - 1] }

fn SamplePool.faces_under(self, rule: CountRule) -> List<Int> {
  List.filled_by(@sides, index => index + 1).filter(face => @rule_for(face) == rule)
}

// Ways to write the same faces.
type Listing = one_by_one | ranges | backward | overlapping
type RuleOrder = Int where 0 <= it <= 5

const rule_orders = [[0, 1, 2], [0, 2, 1], [1, 0, 2], [1, 2, 0], [2, 0, 1], [2, 1, 0]]

// The choices in writing an expression, none of which should change its odds. `count_places` puts
// each counting rule among the others. `capitals` and `spaces` are used in turn for its parts.
pub data Spelling {
  order: RuleOrder,
  count_places: [u8; 3],
  listing: Listing,
  writes_and_up: Bool,
  writes_one_die: Bool,
  leads_with_plus: Bool,
  capitals: [Bool; 7],
  spaces: [Bool; 11],
}

// Joins the faces that are next to each other into ranges.
fn runs(faces: [Int]) -> List<List<Text>> {
  starts = faces.filter(face => not faces.has(face - 1))
  ends = faces.filter(face => not faces.has(face + 1))
  List.filled_by(starts.size, at => ["{starts[at]}", "..", "{ends[at]}"])
}

// This part is written as "+", but isn't a sign.
const and_up = "and up"

fn Spelling.face_parts(self, faces: [Int], sides: Int) -> List<Text> {
  singles: List<List<Text>> = faces.map(face => ["{face}"])
  var items = match @listing {
    :one_by_one => singles
    :ranges => runs(faces)
    :backward => singles.reversed()
    :overlapping => singles.last_items(2) + runs(faces).reversed() + singles.first_items(2)
  }

  for edit item in items {
    if @writes_and_up and item.last() == "{sides}" { item = [item[0], and_up] }
  }

  items.join([","])
}

fn SamplePool.parts(self, spelling: Spelling) -> List<Text> {
  var rules = List.filled(3, List<Text>())
  if not @rerolled().is_empty() {
    rules[0] =
      [if @reroll == :once { "ro" } else { "rr" }] + spelling.face_parts(@rerolled(), @sides)
  }

  if @explosions > 0 { rules[1] = ["e", "{@explosions}"] }
  match @keep {
    :keep_all => {}
    :highest(kept) => rules[2] = ["kh", "{min(kept, @count)}"]
    :lowest(kept) => rules[2] = ["kl", "{min(kept, @count)}"]
  }

  var ordered = rule_orders[spelling.order].map(rule => rules[rule])
  for rule in CountRule.all {
    faces = @faces_under(rule)
    if faces.is_empty() { continue }
    place = spelling.count_places[Int(rule)] % (ordered.size + 1)
    ordered.insert(place, ["{rule.name}"] + spelling.face_parts(faces, @sides))
  }

  var parts: List<Text> = ["d", "{@sides}"]
  if @count > 1 or spelling.writes_one_die { parts.insert(0, "{@count}") }
  for rule in ordered { parts.extend(rule) }
  parts
}

fn Sample.parts(self, spelling: Spelling) -> List<Text> {
  var parts = @first.parts(spelling)
  if spelling.leads_with_plus { parts.insert(0, "+") }
  if @second is some(pool) {
    parts.push(if @subtracts { "-" } else { "+" })
    parts.append(pool.parts(spelling))
  }

  parts.append([if @bonus < 0 { "-" } else { "+" }, "{Int(@bonus).abs()}"])
  parts
}

fn is_number(part: Str) -> Bool { part[0].is_digit() }

fn is_face(parts: [Text], at: Int) -> Bool {
  parts.get(at - 1) is some("ro" | "rr" | "cs" | "cd" | "cf" | "," | "..")
}

fn is_d_after_count(parts: [Text], at: Int) -> Bool {
  parts[at] == "d" and at > 0 and is_number(parts[at - 1])
}

fn Spelling.wants_space(self, at: Int) -> Bool { @spaces[at % @spaces.size] }

// A number of dice has to touch its "d", and "and up" its face. A dash between a face and a number
// needs a space on one side.
fn Spelling.has_space_before(self, parts: [Text], at: Int) -> Bool {
  if is_d_after_count(parts, at) or parts[at] == and_up { return false }

  is_like_range = parts[at] == "-" and is_face(parts, at - 1) and is_number(parts[at + 1])
  @wants_space(at) or (is_like_range and not @wants_space(at + 1))
}

// Returns each part as it's written, with any space before it.
fn Spelling.write(self, parts: [Text]) -> List<Text> {
  List.filled_by(parts.size, at => {
    typed = parts[at].replace(and_up, "+")
    part = if @capitals[at % @capitals.size] { typed.upper_ascii() } else { typed }
    if @has_space_before(parts, at) { " {part}" } else { part }
  })
}

pub fn Sample.text(self, spelling: Spelling) -> Text { spelling.write(@parts(spelling)).join("") }

// Returns the text, cut in two before each part that `is_cut` chooses.
fn Spelling.cuts(self, parts: [Text], is_cut: fn(Int) -> Bool) -> List<(Text, Text)> {
  written = @write(parts)
  var cuts = List<(Text, Text)>()
  for at in 1..parts.size {
    if is_cut(at) { cuts.push((written[..at].join(""), written[at..].join(""))) }
  }

  cuts
}

pub fn Sample.cuts_after_faces(self, spelling: Spelling) -> List<(Text, Text)> {
  parts = @parts(spelling)
  spelling.cuts(parts, at => is_face(parts, at - 1))
}

pub fn Sample.cuts_after_counts(self, spelling: Spelling) -> List<(Text, Text)> {
  parts = @parts(Spelling { ..spelling, writes_one_die: true })
  spelling.cuts(parts, at => is_d_after_count(parts, at))
}

// Every list of `length` items from `choices`.
fn sequences<T: Plain>(choices: [T], length: Int) -> List<List<T>> {
  if length == 0 { return [List<T>()] }
  sequences(choices, length - 1).flat_map(start => choices.map(choice => start + [choice]))
}

// Plays one die, given its first roll, its reroll and its extra rolls. Returns the rolls that
// stand, or none if it has to start again.
fn SamplePool.play_die(self, rolls: [Int]) -> List<Int>? {
  var face = rolls[0]
  if @rerolled().has(face) {
    if @reroll == :repeatedly { return none }
    face = rolls[1]
  }

  var standing: List<Int> = [face]
  for extra in rolls[2..] {
    if face != @sides { break }
    face = extra
    standing.push(extra)
  }

  standing
}

fn SamplePool.outcomes(self) -> Outcomes {
  is_scored = CountRule.all.any(rule => not @faces_under(rule).is_empty())

  // A die ends with a sum and a score.
  var die = Map<(Int, Int), i128>(), pool = Outcomes()
  for rolls in sequences(List.filled_by(@sides, index => index + 1), 2 + @explosions) {
    faces = @play_die(rolls) else continue
    die.get_or_insert((faces.sum(), faces.sum(face => @rule_for(face)?.score else 0)), 0) += 1
  }

  for hand in sequences(die.keys(), @count) {
    var ways: i128 = 1
    for ending in hand { ways *= die.get(ending) else panic("it's a key") }
    by_sum = hand.sorted_by(((sum, _)) => sum)
    kept_dice = match @keep {
      :keep_all => by_sum[..]
      :highest(kept) => by_sum.last_items(kept)
      :lowest(kept) => by_sum.first_items(kept)
    }

    total = kept_dice.sum(((sum, score)) => if is_scored { score } else { sum })
    pool.get_or_insert(total, 0) += ways
  }

  pool
}

fn Sample.outcomes(self) -> Outcomes {
  second = if @second is some(pool) { pool.outcomes() } else { Outcomes.of_pairs([(0, 1)]) }
  var both = Outcomes()
  for left, left_ways in @first.outcomes() {
    for right, right_ways in second {
      total = @bonus + if @subtracts { left - right } else { left + right }
      both.get_or_insert(total, 0) += left_ways * right_ways
    }
  }

  both
}

fn gcd(a: i128, b: i128) -> i128 {
  if b == 0 { max(a, -a) } else { gcd(b, a % b) }
}

fn fraction_text(top: i128, bottom: i128) -> Text {
  common = gcd(top, bottom)
  if common == bottom { "{top / common}" } else { "{top / common}/{bottom / common}" }
}

// All that the command should print.
pub fn Sample.report(self) -> Text {
  outcomes = @outcomes()
  var all: i128 = 0, sum: i128 = 0
  for total, ways in outcomes {
    all += ways
    sum += ways * total
  }

  var report = "total  probability\n"
  for total in outcomes.keys().sorted() {
    ways = outcomes.get(total) else panic("it's a key")
    report += "{"{total}".pad_start(5)}  {fraction_text(ways, all)}\n"
  }

  report += "average: {fraction_text(sum, all)}"
  (whole, rest) = (sum / all, sum % all)
  if whole > 0 and rest > 0 { report += " = {whole} + {fraction_text(rest, all)}" }
  if whole < 0 and rest < 0 { report += " = {whole} - {fraction_text(-rest, all)}" }
  report + "\n"
}

type Small = Int where -6 <= it <= 6

// A sample against a small number or one pool, which may be on either side of the "vs".
pub data Contest { sample: Sample, number: Small, pool: SamplePool?, subtracts: Bool, leads: Bool }

// The sample's bonus is made small too, or one side would nearly always be sure to win.
fn Contest.close_sample(self) -> Sample { Sample { ..@sample, bonus: @sample.bonus % 4 } }

pub fn Contest.text(self, spelling: Spelling) -> Text {
  var other: List<Text> = if @number < 0 { ["-", "{-@number}"] } else { ["{@number}"] }
  if @pool is some(pool) {
    other += [if @subtracts { "-" } else { "+" }] + pool.parts(spelling)
  }

  sample = @close_sample().parts(spelling)
  spelling.write(if @leads { sample + ["vs"] + other } else { other + ["vs"] + sample }).join("")
}

// All that the command should print. It compares each total of one side with each of the other.
pub fn Contest.report(self) -> Text {
  rolls = if @pool is some(pool) { pool.outcomes() } else { Outcomes.of_pairs([(0, 1)]) }
  var ways: [i128; 5] = [0; 5], all: i128 = 0
  for total, total_ways in @close_sample().outcomes() {
    for roll, roll_ways in rolls {
      other = if @subtracts { @number - roll } else { @number + roll }
      (first, second) = if @leads { (total, other) } else { (other, total) }
      all += total_ways * roll_ways
      for row, holds in [
        first > second,
        first == second,
        first < second,
        first >= second,
        first <= second,
      ] {
        if holds { ways[row] += total_ways * roll_ways }
      }
    }
  }

  var report = "outcome   probability\n"
  for row, name in ["higher", "equal", "lower", "at least", "at most"] {
    report += "{name.pad_end(10)}{fraction_text(ways[row], all)}\n"
  }

  report
}

test "a spelling can reorder the rules, and use ranges, capitals and spaces" {
  marks = [true, true, false, true]
  first = SamplePool { count: 3, sides: 4, reroll: :once, marks, explosions: 2, keep: :lowest(2) }
  spelling = Spelling {
    order: 5,
    count_places: [0, 0, 3],
    listing: :ranges,
    writes_and_up: false,
    writes_one_die: false,
    leads_with_plus: true,
    capitals: [true; 7],
    spaces: [false, true, false, false, true, false, true, false, true, false, false],
  }

  expect Sample { first, second: none, subtracts: false, bonus: -7 }.text(spelling)
    == "+ 3D4 KL2 E2 RO1..2 ,4.. 4- 7"

  scored = SamplePool { ..first, counted: [:cf, none, :cs, :cs] }
  unspaced = Spelling { ..spelling, spaces: [false; 11] }
  expect Sample { first: scored, second: none, subtracts: false, bonus: 0 }.text(unspaced)
    == "+3D4CS3..4KL2E2CF1..1RO1..2,4..4+0"

  open_ended = Spelling { ..unspaced, writes_and_up: true }
  expect Sample { first: scored, second: none, subtracts: false, bonus: -7 }.text(open_ended)
    == "+3D4CS3+KL2E2CF1..1RO1..2,4+-7"
}
