// Works out the odds of a whole expression, or refuses one that needs too many states.
part proofs/comparison, proofs/pool, proofs/terms

import big { Integer, Nat }
import ./comparison { Comparison, totals_below }
import ./die { tally_die }
import ./expression { Die, End, Keep, Pool, Term }
import ./keep { best_first, hands_making, indexes_of, keep_scores, keep_sum }
import ./limit { StateLimit, TooLarge }
import ./meaning {
  all_die_ways, all_ways, die_ways, inserted, pool_bound, pool_ways, total_of, total_bound, worth,
  ranked, signed, top_value, ways_to_be_higher, ways_to_be_lower, ways_to_lead, ways_to_finish,
  ways_to_total,
}
import ./odds { Odds, weighted_totals }
import ./scores { Scores, is_grouped, points_at, ways_for_points }
import ./states { Needs, die_spread, outcomes_in, outcomes_in_pool, sum_totals }
import ./tally { Meter, Tally, no_pairs_outside, pairs_making, picks_making, sum_of, ways_at }
import ./whole { Whole }

pub fn calculate(terms: [Term], limit: StateLimit) -> Odds {
  spec is_too_large = Needs.of(terms).states().value() > limit
  claim fails == is_too_large

  // While the numbers are short, a state is just a partial outcome, as the spec has it. One with
  // too many of those is refused whatever its numbers are.
  claim if outcomes_in(terms) > limit { fails }
  claim if Needs.of(terms).bits.value() <= 1_000 { fails == (outcomes_in(terms) > limit) }

  // A refusal reports the states that it was refused for, so the limit that it suggests is enough.
  claim if fails TooLarge(refusal) {
    refusal.limit == limit and refusal.needs.states().value() == Needs.of(terms).states().value()
  }

  // A refusal is prompt, because it comes before any counting.
  claim if is_too_large { tally_terms never called }

  // Each probability is the share of the ways for the dice to fall that give its total.
  spec all = all_ways(terms)
  claim if succeeds {
    every chance in result.chances {
      chance.probability.equals(ways_to_total(terms, chance.total.value()), all)
    }
  }

  // The totals that can be rolled are listed, each once and in order, and no others are.
  claim if succeeds {
    every total: Whole {
      result.lists(total.value) == (ways_to_total(terms, total.value) > 0)
    }
  }

  claim if succeeds { result.is_in_order() }

  // The probabilities add up to one, and the average is the sum of each total times its
  // probability.
  claim if succeeds {
    all > 0 and result.chances.sum(chance => chance.numerator_over(all)) == all
  }

  claim if succeeds {
    result.average.equals(weighted_totals(result.chances, all), all)
  }

  Odds.of(tally_within(terms, limit))
}

// How the total of `first` compares with that of `second`.
pub fn compare(first: [Term], second: [Term], limit: StateLimit) -> Comparison {
  // One limit covers both sides, which need the states of the first minus the second.
  spec needed = Needs.of(difference(first, second)).states().value()
  claim fails == (needed > limit)
  claim if fails TooLarge(refusal) {
    refusal.limit == limit and refusal.needs.states().value() == needed
  }

  // A refusal comes before either side is counted.
  claim if needed > limit { tally_terms never called }

  // Each chance is its share of the ways for the dice of both sides to fall, and each of those ways
  // is higher, equal or lower. So those three add up to one.
  spec higher = ways_to_be_higher(first, second)
  spec equal = ways_to_lead(first, second, 0)
  spec lower = ways_to_be_lower(first, second)
  claim if succeeds { result.shares(higher, equal, lower) }
  claim if succeeds { higher + equal + lower == all_ways(first) * all_ways(second) }

  both = difference(first, second)
  lead = tally_within(both, limit)
  proof difference_has_every_roll(both, first, second)
  proof compared_as_meant(lead, both, first, second)
  Comparison.of(lead)
}

fn difference(first: [Term], second: [Term]) -> List<Term> {
  claim is_difference(result, first, second)

  first + second.map(term => Term { ..term, is_subtracted: not term.is_subtracted })
}

fn tally_within(terms: [Term], limit: StateLimit) -> Tally {
  needs = Needs.of(terms)
  if needs.states().compare(Integer.from_int(limit)) > 0 { fail TooLarge { needs, limit } }

  var meter = Meter {}
  tally = tally_terms(terms, edit meter)
  if needs.outcomes.to_int() != meter.outcomes { panic("the forecast of states was wrong") }
  tally
}

fn tally_terms(terms: [Term], edit meter: Meter) -> Tally {
  claim counts_terms(result, terms) and sum_of(result.ways) == all_ways(terms)
  claim is_within_bound(result, terms)

  // It goes through exactly as many partial outcomes as `Needs.of` forecasts.
  claim meter.outcomes == old meter.outcomes + outcomes_in(terms)

  var sum = Tally.certain(Integer.from_int(0))
  for done, term in terms {
    invariant counts_terms(sum, terms[..done]) and sum_of(sum.ways) == all_ways(terms[..done])
    invariant is_within_bound(sum, terms[..done])
    invariant sum.ways.size == sum_totals(terms[..done])
    invariant meter.outcomes == old meter.outcomes + outcomes_in(terms[..done])

    operand = match term.operand {
      :number(number) => Tally.certain(Integer.from_int(number))
      :pool(pool) => tally_pool(pool, edit meter)
    }

    spec before = sum
    spec tally = operand
    sum = sum.plus(if term.is_subtracted { operand.negated() } else { operand }, edit meter)
    prove every total: Whole {
      sum.ways_to_roll(total.value) == ways_to_total(terms[..done] + [term], total.value)
    } by {
      adding_a_term(before, terms[..done], tally, term, total.value)
      no_pairs_outside(before.ways, tally.ways, total.value - sum.lowest.value())
      no_pairs_outside(before.ways, tally.ways.reversed(), total.value - sum.lowest.value())
    }
  }

  sum
}

// Keeping compares the dice by their values after rerolls and explosions, and scoring comes last.
fn tally_pool(pool: Pool, edit meter: Meter) -> Tally {
  claim counts_pool(result, pool)
  claim result.ways.size == (pool.keep?.count else pool.count) * die_spread(pool) + 1
  claim meter.outcomes == old meter.outcomes + outcomes_in_pool(pool)
  claim sum_of(result.ways) == big.power(all_die_ways(pool.die), pool.count)

  die = tally_die(pool.die)
  meter.outcomes += die.ways.size
  if pool.scoring is some(scoring) {
    tally_score(pool, die, Scores.of(pool.die, scoring), edit meter)
  } else {
    tally_sum(pool, die, edit meter)
  }
}

fn tally_sum(pool: Pool, die: Tally, edit meter: Meter) -> Tally {
  proved require pool.scoring is none, die.lowest.value() == 1, lists_die(die.ways, pool)
  claim counts_pool(result, pool)

  sum = match pool.keep {
    none => die.repeated(pool.count, edit meter)
    some(keep) => keep_sum(die, pool.count, keep, edit meter)
  }

  prove every total: Whole {
    sum.ways_to_roll(total.value) == pool_ways(pool, total.value)
  } by {
    summed_as_meant(sum, pool, die.ways, total.value)
  }

  sum
}

fn tally_score(pool: Pool, die: Tally, scores: Scores, edit meter: Meter) -> Tally {
  proved require lists_die(die.ways, pool), lists_scores(scores, pool)
  proved require -die.ways.size <= scores.lowest, scores.lowest + scores.spread <= 2 * die.ways.size
  claim counts_pool(result, pool)

  spec var grouped = List<Nat>()
  score = match pool.keep {
    none => {
      one = scores.tally(die)
      spec grouped = one.ways
      one.repeated(pool.count, edit meter)
    }
    some(keep) => keep_scores(die, scores, pool.count, keep, edit meter)
  }

  prove every total: Whole {
    score.ways_to_roll(total.value) == pool_ways(pool, total.value)
  } by {
    scored_as_meant(score, pool, die.ways, scores, grouped, total.value)
  }

  score
}
