// A slow model of the rules in README.md, which plays out every possible roll of a few small dice.
// It calls none of the program's code.

type Few = Int where 1 <= it <= 4
type Explosions = Int where 0 <= it <= 2
type KeepRule = keep_all | highest(Few) | lowest(Few)
type RerollRule = no_reroll | once | repeatedly

// `marks` says which faces are rerolled.
pub data SamplePool {
  count: Few,
  sides: Few,
  reroll: RerollRule,
  marks: [Bool; 4],
  explosions: Explosions,
  keep: KeepRule,
}

pub data Sample { first: SamplePool, second: SamplePool?, subtracts: Bool, bonus: i8 }

// How many of the equally likely rolls give each total.
type Outcomes = Map<Int, i128>

fn SamplePool.rerolled(self) -> List<Int> {
  var faces = List<Int>()
  for face in 1..=@sides {
    if @reroll != :no_reroll and @marks[face - 1] { faces.push(face) }
  }

  // One face has to stand, or the rolling would never end.
  if @reroll == :repeatedly and faces.size == @sides { _ = faces.pop() }
  faces
}

fn SamplePool.text(self) -> Text {
  faces = @rerolled().map(face => "{face}").join(",")
  reroll = if faces.is_empty() { "" } else if @reroll == :once { "ro{faces}" } else { "rr{faces}" }
  explode = if @explosions == 0 { "" } else { "e{@explosions}" }
  keep = match @keep {
    :keep_all => ""
    :highest(kept) => "kh{min(kept, @count)}"
    :lowest(kept) => "kl{min(kept, @count)}"
  }

  "{@count}d{@sides}{reroll}{explode}{keep}"
}

pub fn Sample.text(self) -> Text {
  sign = if @subtracts { "-" } else { "+" }
  second = if @second is some(pool) { "{sign}{pool.text()}" } else { "" }
  "{@first.text()}{second}{if @bonus < 0 { "" } else { "+" }}{@bonus}"
}

// Every list of `length` numbers from `choices`.
fn sequences(choices: [Int], length: Int) -> List<List<Int>> {
  if length == 0 { return [List<Int>()] }
  sequences(choices, length - 1).flat_map(start => choices.map(choice => start + [choice]))
}

// Plays one die, given its first roll, its reroll and its extra rolls. Returns none if it has to
// start again.
fn SamplePool.play_die(self, rolls: [Int]) -> Int? {
  var face = rolls[0]
  if @rerolled().has(face) {
    if @reroll == :repeatedly { return none }
    face = rolls[1]
  }

  var value = face
  for extra in rolls[2..] {
    if face != @sides { break }
    face = extra
    value += extra
  }

  value
}

fn SamplePool.outcomes(self) -> Outcomes {
  var die = Outcomes(), pool = Outcomes()
  for rolls in sequences(List.filled_by(@sides, index => index + 1), 2 + @explosions) {
    if @play_die(rolls) is some(value) { die.get_or_insert(value, 0) += 1 }
  }

  for values in sequences(die.keys(), @count) {
    var ways: i128 = 1
    for value in values { ways *= die.get(value) else panic("it's a key") }
    total = match @keep {
      :keep_all => values.sum()
      :highest(kept) => values.sorted().last_items(kept).sum()
      :lowest(kept) => values.sorted().first_items(kept).sum()
    }

    pool.get_or_insert(total, 0) += ways
  }

  pool
}

fn Sample.outcomes(self) -> Outcomes {
  second = if @second is some(pool) { pool.outcomes() } else { Outcomes.of_pairs([(0, 1)]) }
  var both = Outcomes()
  for left, left_ways in @first.outcomes() {
    for right, right_ways in second {
      total = @bonus + if @subtracts { left - right } else { left + right }
      both.get_or_insert(total, 0) += left_ways * right_ways
    }
  }

  both
}

fn gcd(a: i128, b: i128) -> i128 {
  if b == 0 { max(a, -a) } else { gcd(b, a % b) }
}

fn fraction_text(top: i128, bottom: i128) -> Text {
  common = gcd(top, bottom)
  if common == bottom { "{top / common}" } else { "{top / common}/{bottom / common}" }
}

// All that the command should print.
pub fn Sample.report(self) -> Text {
  outcomes = @outcomes()
  var all: i128 = 0, sum: i128 = 0
  for total, ways in outcomes {
    all += ways
    sum += ways * total
  }

  var report = "total  probability\n"
  for total in outcomes.keys().sorted() {
    ways = outcomes.get(total) else panic("it's a key")
    report += "{"{total}".pad_start(5)}  {fraction_text(ways, all)}\n"
  }

  report += "average: {fraction_text(sum, all)}"
  (whole, rest) = (sum / all, sum % all)
  if whole > 0 and rest > 0 { report += " = {whole} + {fraction_text(rest, all)}" }
  if whole < 0 and rest < 0 { report += " = {whole} - {fraction_text(-rest, all)}" }
  report + "\n"
}
