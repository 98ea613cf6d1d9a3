part of die

// The ways for a face to come up when the `rerolled` faces are rerolled once.
proof fn settles_after_one_reroll(die: Die, rerolled: Faces, face: Int) {
  require die.reroll == :once(rerolled), 1 <= face <= die.sides
  claim ways_to_settle(die, face)
    == faces_covered(rerolled.ranges, die.sides) + if rerolled.has(face) { 0 } else { die.sides }

  pairs_that_settle(rerolled, die.sides, die.sides, face)
}

// The same, for just the first rolls up to `last`.
proof fn pairs_that_settle(rerolled: Faces, sides: Int, last: Int, face: Int) {
  require 1 <= face <= sides, last >= 0
  decreases last
  claim faces_of(last).sum(first => {
    faces_of(sides).count(second => face == if rerolled.has(first) { second } else { first })
  })
    == faces_covered(rerolled.ranges, last)
      + if rerolled.has(face) or face > last { 0 } else { sides }

  if last == 0 { return }
  pairs_that_settle(rerolled, sides, last - 1, face)
  second_rolls_that_settle(rerolled, sides, last, face)
}

proof fn second_rolls_that_settle(rerolled: Faces, sides: Int, first: Int, face: Int) {
  require sides >= 0
  decreases sides
  claim faces_of(sides).count(second => face == if rerolled.has(first) { second } else { first })
    == if rerolled.has(first) {
      if 1 <= face <= sides { 1 } else { 0 }
    } else if face == first {
      sides
    } else {
      0
    }

  if sides > 0 { second_rolls_that_settle(rerolled, sides - 1, first, face) }
}

proof fn lower_face_stays(sides: Int, face: Int, extra: Int, value: Int) {
  require face != sides
  decreases extra
  claim ways_to_explode(sides, face, extra, value)
    == if face == value { big.power(sides, extra) } else { 0 }

  if extra > 0 { lower_face_stays(sides, face, extra - 1, value) }
}

// Of the faces up to `last`, which is below the top, only `value` itself ends as `value`.
proof fn lower_faces_stay(sides: Int, last: Int, extra: Int, value: Int) {
  require 0 <= last < sides
  decreases last
  claim faces_of(last).sum(face => ways_to_explode(sides, face, extra, value))
    == if 1 <= value <= last { big.power(sides, extra) } else { 0 }

  if last == 0 { return }
  lower_faces_stay(sides, last - 1, extra, value)
  lower_face_stays(sides, last, extra, value)
}

proof fn top_face_explodes(sides: Int, extra: Int, value: Int) {
  require sides >= 1, extra >= 1
  claim ways_to_explode(sides, sides, extra, value)
    == ways_to_explode(sides, sides, extra - 1, value - sides)
      + if sides < value < 2 * sides { big.power(sides, extra - 1) } else { 0 }

  lower_faces_stay(sides, sides - 1, extra - 1, value - sides)
}

proof fn top_face_range(sides: Int, extra: Int, value: Int) {
  require sides >= 1, extra >= 0
  decreases extra
  claim if value < sides or value >= sides * (extra + 1) {
    ways_to_explode(sides, sides, extra, value) == if value == sides * (extra + 1) { 1 } else { 0 }
  }

  if extra == 0 { return }
  top_face_explodes(sides, extra, value)
  top_face_range(sides, extra - 1, value - sides)
}

// The top face ends as `value` when the last of `used` extra rolls is below the top.
proof fn top_face_stops(sides: Int, extra: Int, used: Int, value: Int) {
  require sides >= 1, 1 <= used <= extra, sides * used <= value < sides * (used + 1)
  decreases used
  claim ways_to_explode(sides, sides, extra, value)
    == if value == sides * used { 0 } else { big.power(sides, extra - used) }

  top_face_explodes(sides, extra, value)
  if used == 1 {
    top_face_range(sides, extra - 1, value - sides)
  } else {
    top_face_stops(sides, extra - 1, used - 1, value - sides)
  }
}

// The ways to end as `value` from a lower face, and from the top one.
spec fn exploded(settled: [Nat], explosions: Int, value: Int) -> Int {
  sides = settled.size
  ways_at(settled, sides - 1) * ways_to_explode(sides, sides, explosions, value)
    + if value < sides { ways_at(settled, value - 1) * big.power(sides, explosions) } else { 0 }
}

proof fn settled_lower_faces_stay(die: Die, last: Int, value: Int) {
  require 0 <= last < die.sides
  decreases last
  claim faces_of(last).sum(face => {
    ways_to_settle(die, face) * ways_to_explode(die.sides, face, die.explosions, value)
  })
    == if 1 <= value <= last {
      ways_to_settle(die, value) * big.power(die.sides, die.explosions)
    } else {
      0
    }

  if last == 0 { return }
  settled_lower_faces_stay(die, last - 1, value)
  lower_face_stays(die.sides, last, die.explosions, value)
}

proof fn die_is_exploded(die: Die, settled: [Nat], value: Int) {
  require settled.size == die.sides
  require every at, ways in settled { ways.value() == ways_to_settle(die, at + 1) }
  claim die_ways(die, value) == exploded(settled, die.explosions, value)

  settled_lower_faces_stay(die, die.sides - 1, value)
}

// So a pool loses no roll by trying only the values from 1 to `top_value`.
pub proof fn no_value_is_out_of_range(die: Die, value: Int) {
  claim if value < 1 or value > top_value(die) { die_ways(die, value) == 0 }

  top_face_range(die.sides, die.explosions, value)
}

// The ways for a die to settle on one of the faces up to `last`.
pub spec fn settled_ways(die: Die, last: Int) -> Int {
  faces_of(last).sum(face => ways_to_settle(die, face))
}

// Each way to settle goes on in as many ways as the extra rolls can fall.
pub proof fn count_die_ways(die: Die) {
  spec settled = settled_ways(die, die.sides)
  claim all_die_ways(die) == settled * big.power(die.sides, die.explosions)
  claim settled == match die.reroll {
    none => die.sides
    some(:once(_)) => die.sides * die.sides
    some(:repeatedly(faces)) => die.sides - faces_covered(faces.ranges, die.sides)
  }

  count_settled_ways(die, die.sides)
  count_values_up_to(die, top_value(die))
  count_top_face_ways(die.sides, die.explosions)
}

proof fn count_settled_ways(die: Die, last: Int) {
  require 0 <= last <= die.sides
  decreases last
  claim settled_ways(die, last) == match die.reroll {
    none => last
    some(:once(faces)) => last * faces_covered(faces.ranges, die.sides)
      + (last - faces_covered(faces.ranges, last)) * die.sides
    some(:repeatedly(faces)) => last - faces_covered(faces.ranges, last)
  }

  if last == 0 { return }
  count_settled_ways(die, last - 1)
  if die.reroll is some(:once(faces)) { settles_after_one_reroll(die, faces, last) }
}

// The ways for the top face to end as one of the values up to `last`.
spec fn top_face_ways(sides: Int, extra: Int, last: Int) -> Int {
  range_list(1, last + 1).sum(value => ways_to_explode(sides, sides, extra, value))
}

proof fn count_values_up_to(die: Die, last: Int) {
  require last >= 0
  decreases last
  claim range_list(1, last + 1).sum(value => die_ways(die, value))
    == ways_to_settle(die, die.sides) * top_face_ways(die.sides, die.explosions, last)
      + settled_ways(die, min(last, die.sides - 1)) * big.power(die.sides, die.explosions)

  if last == 0 { return }
  count_values_up_to(die, last - 1)
  settled_lower_faces_stay(die, die.sides - 1, last)

  spec from_top = ways_to_explode(die.sides, die.sides, die.explosions, last)
  spec from_lower = if last < die.sides { ways_to_settle(die, last) } else { 0 }
  prove die_ways(die, last)
    == ways_to_settle(die, die.sides) * from_top + from_lower * big.power(die.sides, die.explosions)
  prove top_face_ways(die.sides, die.explosions, last)
    == top_face_ways(die.sides, die.explosions, last - 1) + from_top
  prove settled_ways(die, min(last, die.sides - 1))
    == settled_ways(die, min(last - 1, die.sides - 1)) + from_lower
}

proof fn count_top_face_ways(sides: Int, extra: Int) {
  require sides >= 1, extra >= 0
  decreases extra
  claim top_face_ways(sides, extra, sides * (extra + 1)) == big.power(sides, extra)

  top_face_ways_up_to(sides, extra, sides * (extra + 1))
  if extra > 0 { count_top_face_ways(sides, extra - 1) }
}

proof fn top_face_ways_up_to(sides: Int, extra: Int, last: Int) {
  require sides >= 1, extra >= 0, last >= 0
  decreases last
  claim top_face_ways(sides, extra, last)
    == if extra == 0 {
      if last < sides { 0 } else { 1 }
    } else {
      top_face_ways(sides, extra - 1, max(last - sides, 0))
        + max(min(last - sides, sides - 1), 0) * big.power(sides, extra - 1)
    }

  if last == 0 { return }
  top_face_ways_up_to(sides, extra, last - 1)
  if extra == 0 { return }
  top_face_explodes(sides, extra, last)
  top_face_range(sides, extra - 1, last - sides)
}

// With `rr`, the first roll either stands, or the die starts again with the same chances. So if
// `top / bottom` is the chance to settle on `face`, it's the average of its chances after each
// first roll. The chance that `ways_to_settle` gives is the only one that is.
pub proof fn rerolling_comes_to_this(die: Die, rerolled: Faces, face: Int, top: Int, bottom: Int) {
  require die.reroll == :repeatedly(rerolled), 1 <= face <= die.sides, bottom > 0

  spec all = settled_ways(die, die.sides)
  spec is_average = top * die.sides == after_first_rolls(rerolled, die.sides, face, top, bottom)
  claim all > 0 and is_average == (top * all == ways_to_settle(die, face) * bottom)

  count_die_ways(die)
  add_up_first_rolls(rerolled, die.sides, face, top, bottom)
}

// Adds up the chance of `face` after each first roll up to `last`, as numerators over `bottom`.
pub spec fn after_first_rolls(rerolled: Faces, last: Int, face: Int, top: Int, bottom: Int) -> Int {
  faces_of(last)
    .sum(first => if rerolled.has(first) { top } else if first == face { bottom } else { 0 })
}

proof fn add_up_first_rolls(rerolled: Faces, last: Int, face: Int, top: Int, bottom: Int) {
  require last >= 0, face >= 1
  decreases last
  claim after_first_rolls(rerolled, last, face, top, bottom)
    == faces_covered(rerolled.ranges, last) * top
      + if rerolled.has(face) or face > last { 0 } else { bottom }

  if last > 0 { add_up_first_rolls(rerolled, last - 1, face, top, bottom) }
}
