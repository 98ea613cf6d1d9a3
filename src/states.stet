// Works out how many states an expression needs, by formula, so that it takes no time however large
// the expression is. The formulas are proved to follow the loops in die, tally and keep.
//
// A function named `compute_x` is the code that's proved to equal the spec function `x`.
part proofs/bits, proofs/states

import big { Integer }
import ./binomial { binomial, next_binomial }
import ./die { count_die_ways, settled_ways }
import ./expression { Die, Pool, Positive, Term }
import ./keep { outcomes_in_last_rows, outcomes_to_keep }
import ./meaning { all_die_ways, all_ways, top_value }
import ./scores { score_spread, compute_score_spread }
import ./tally { outcomes_to_repeat }

// A partial outcome whose count of ways fits in this many bits is one state.
const bits_per_state = 1_000

// - `outcomes`: the partial outcomes that the counting goes through.
// - `bits`: the ways to roll all the dice number at most 2 to this power.
pub data Needs { outcomes: Integer, bits: Integer }

// The time to multiply or reduce long numbers grows with the square of their length. Without this,
// 1000000000d6kh1 would pass as a few states, and never finish.
pub fn Needs.states_per_outcome(self) -> Integer {
  claim result.value() == max((@bits.value() * @bits.value() + 999_999) / 1_000_000, 1)

  unit = Integer.from_int(bits_per_state * bits_per_state)
  weight = @bits.mul(@bits).div_rounded(unit, :ceiling) else panic("the unit isn't zero")
  if weight.is_zero() { Integer.from_int(1) } else { weight }
}

pub fn Needs.states(self) -> Integer {
  claim result.value() == @outcomes.value() * @states_per_outcome().value()

  @outcomes.mul(@states_per_outcome())
}

// How far apart the least and the most that one die adds to its pool can be.
pub spec fn die_spread(pool: Pool) -> Int {
  if pool.scoring is some(scoring) {
    score_spread(pool.die, scoring)
  } else {
    top_value(pool.die) - 1
  }
}

// The totals that a term's tally has room for.
pub spec fn term_totals(term: Term) -> Int {
  :pool(pool) = term.operand else return 1
  (pool.keep?.count else pool.count) * die_spread(pool) + 1
}

pub spec fn sum_totals(terms: [Term]) -> Int { terms.sum(term => term_totals(term) - 1) + 1 }

pub spec fn outcomes_in_pool(pool: Pool) -> Int {
  values = top_value(pool.die)
  values + match pool.keep {
    none => outcomes_to_repeat(die_spread(pool) + 1, pool.count)
    some(keep) if pool.scoring is none => outcomes_to_keep(values, keep.count)
    some(keep) => values * outcomes_in_last_rows(die_spread(pool), keep.count, keep.count)
  }
}

// The partial outcomes that the counting goes through.
pub spec fn outcomes_in(terms: [Term]) -> Int {
  last = terms.last() else return 0
  earlier = terms[..terms.size - 1]
  outcomes_in(earlier)
    + sum_totals(earlier) * term_totals(last)
    + if last.operand is :pool(pool) { outcomes_in_pool(pool) } else { 0 }
}

// A keep rule also counts the ways to choose among its dice, which are up to 2 for each die, even
// if a die has only one way to fall.
pub spec fn largest_die_count(pool: Pool) -> Int {
  max(all_die_ways(pool.die), if pool.keep is none { 1 } else { 2 })
}

// The ways for all of the dice to fall, with that allowance for keep rules.
pub spec fn largest_count(terms: [Term]) -> Int {
  last = terms.last() else return 1
  earlier = largest_count(terms[..terms.size - 1])
  :pool(pool) = last.operand else return earlier
  earlier * big.power(largest_die_count(pool), pool.count)
}

// Whether `bits` is at least the base-2 logarithm of `count`, and at most twice that.
pub spec fn is_length_of(bits: Int, count: Int) -> Bool {
  bits >= 0 and 1 <= count <= big.power(2, bits) <= count * count
}

pub fn Needs.of(terms: [Term]) -> Needs {
  claim result.outcomes.value() == outcomes_in(terms)

  // The bits are enough for all of the ways, and at most twice what the largest count takes.
  claim all_ways(terms) <= largest_count(terms)
  claim is_length_of(result.bits.value(), largest_count(terms))

  var outcomes = Integer.from_int(0), totals = Integer.from_int(1)
  for done, term in terms {
    invariant outcomes.value() == outcomes_in(terms[..done])
    invariant totals.value() == sum_totals(terms[..done])

    :pool(pool) = term.operand else {
      outcomes = outcomes.add(totals)
      continue
    }

    // Each running total is paired with each of the pool's totals.
    spread = compute_die_spread(pool).mul_int(pool.keep?.count else pool.count)
    outcomes = outcomes.add(compute_outcomes_in_pool(pool)).add(totals.mul(spread.add_int(1)))
    totals = totals.add(spread)
  }

  Needs { outcomes, bits: bits_in(terms) }
}

// The values from 1 to the die's highest, including any that can't come up.
fn compute_top_value(die: Die) -> Integer {
  claim result.value() == top_value(die)

  Integer.from_int(die.explosions).add_int(1).mul_int(die.sides)
}

fn compute_die_spread(pool: Pool) -> Integer {
  claim result.value() == die_spread(pool)

  if pool.scoring is some(scoring) {
    compute_score_spread(pool.die, scoring)
  } else {
    compute_top_value(pool.die).sub_int(1)
  }
}

fn bits_in(terms: [Term]) -> Integer {
  claim all_ways(terms) <= largest_count(terms)
  claim is_length_of(result.value(), largest_count(terms))

  var bits = Integer.from_int(0)
  for done, term in terms {
    :pool(pool) = term.operand else continue
    per_die = die_bits_after_keeping(pool)
    proof count_die_ways(pool.die)
    proof powers_in_order(all_die_ways(pool.die), largest_die_count(pool), pool.count)
    proof lengths_add(
      bits.value(),
      largest_count(terms[..done]),
      per_die.value(),
      largest_die_count(pool),
      pool.count,
    )
    bits = bits.add(per_die.mul_int(pool.count))
  }

  bits
}

// Under a keep rule, a die has at least one bit, for the choice of whether it's kept.
fn die_bits_after_keeping(pool: Pool) -> Integer {
  claim is_length_of(result.value(), largest_die_count(pool))

  bits = die_bits_before_keeping(pool.die)
  if pool.keep is not none and bits.is_zero() { Integer.from_int(1) } else { bits }
}

// The bits for one die's own rolls: the first, any reroll, and every extra roll that it might get.
fn die_bits_before_keeping(die: Die) -> Integer {
  claim is_length_of(result.value(), all_die_ways(die))

  per_roll = roll_bits(die.sides)
  settling = match die.reroll {
    none => per_roll
    some(:once(_)) => 2 * per_roll
    some(:repeatedly(faces)) => roll_bits(die.sides - faces.count())
  }

  proof count_die_ways(die)
  proof lengths_add(per_roll, die.sides, per_roll, die.sides, 1)
  proof lengths_add(settling, settled_ways(die, die.sides), per_roll, die.sides, die.explosions)
  Integer.from_int(die.explosions).mul_int(per_roll).add_int(settling)
}

// The bits that it takes to tell this many faces apart.
fn roll_bits(faces: Positive) -> Int {
  claim result <= 63 and is_length_of(result, faces)

  bits = (faces - 1).bit_width()
  proof big.power_of_two_is_shift(bits)
  bits
}

fn compute_outcomes_in_pool(pool: Pool) -> Integer {
  claim result.value() == outcomes_in_pool(pool)

  values = compute_top_value(pool.die)
  spread = compute_die_spread(pool)
  counting = if pool.keep is some(keep) {
    // At each value, the row for p placed dice has p * m + 1 totals, and each of those goes on in
    // kept - p ways. In a sum, m is the value's index, and in a score it's the spread. This adds
    // them up over every value and p.
    every_m = if pool.scoring is none { choose(values, 2) } else { values.mul(spread) }
    proof kept_by_formula(values.value(), keep.count)
    after_kept = Integer.from_int(keep.count).add_int(1)
    values.mul(choose(after_kept, 2)).add(every_m.mul(choose(after_kept, 3)))
  } else {
    // After n dice there are n * spread + 1 totals, and each is paired with all that a die can add.
    proof repeated_by_formula(spread.value() + 1, pool.count)
    totals = choose(Integer.from_int(pool.count), 2).mul(spread).add_int(pool.count)
    totals.mul(spread.add_int(1))
  }

  values.add(counting)
}

// The binomial coefficient.
fn choose(from: Integer, picks: Int) -> Integer {
  require picks >= 0 and not from.negative
  claim result.value() == binomial(from.value(), picks)

  var ways = Integer.from_int(1)
  proof next_binomial(from.value(), 0)
  for picked in 0..picks {
    proof next_binomial(from.value(), picked)
    product = ways.mul(from.sub_int(picked))
    ways = product.div_rounded(Integer.from_int(picked + 1), :down) else panic("it isn't zero")
  }

  ways
}
