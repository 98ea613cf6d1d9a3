// Counts the ways to roll each total of an expression, a term at a time.
part proofs/pool, proofs/terms

import big { Integer, Nat }
import ./die { tally_die }
import ./expression { Die, End, Keep, Pool, Term }
import ./keep { best_first, hands_making, indexes_of, keep_scores, keep_sum }
import ./meaning {
  all_die_ways, all_ways, die_ways, inserted, pool_bound, pool_ways, ranked, signed, top_value,
  total_bound, total_of, ways_to_finish, ways_to_total, worth,
}
import ./scores { Scores, is_grouped, points_at, ways_for_points }
import ./states { die_spread, outcomes_in, outcomes_in_pool, sum_totals }
import ./tally { Meter, Tally, no_pairs_outside, pairs_making, picks_making, sum_of, ways_at }
import ./whole { Whole }

pub fn tally_terms(terms: [Term], edit meter: Meter) -> Tally {
  claim counts_terms(result, terms) and sum_of(result.ways) == all_ways(terms)
  claim is_within_bound(result, terms)

  // It goes through exactly as many partial outcomes as `Needs.of` forecasts.
  claim meter.outcomes == old meter.outcomes + outcomes_in(terms)

  var sum = Tally.certain(Integer.from_int(0))
  for done, term in terms {
    invariant counts_terms(sum, terms[..done]) and sum_of(sum.ways) == all_ways(terms[..done])
    invariant is_within_bound(sum, terms[..done])
    invariant sum.ways.size == sum_totals(terms[..done])
    invariant meter.outcomes == old meter.outcomes + outcomes_in(terms[..done])

    operand = match term.operand {
      :number(number) => Tally.certain(Integer.from_int(number))
      :pool(pool) => tally_pool(pool, edit meter)
    }

    spec before = sum
    spec tally = operand
    sum = sum.plus(if term.is_subtracted { operand.negated() } else { operand }, edit meter)
    prove every total: Whole {
      sum.ways_to_roll(total.value) == ways_to_total(terms[..done] + [term], total.value)
    } by {
      adding_a_term(before, terms[..done], tally, term, total.value)
      no_pairs_outside(before.ways, tally.ways, total.value - sum.lowest.value())
      no_pairs_outside(before.ways, tally.ways.reversed(), total.value - sum.lowest.value())
    }
  }

  sum
}

// Keeping compares the dice by their values after rerolls and explosions, and scoring comes last.
fn tally_pool(pool: Pool, edit meter: Meter) -> Tally {
  claim counts_pool(result, pool)
  claim result.ways.size == (pool.keep?.count else pool.count) * die_spread(pool) + 1
  claim meter.outcomes == old meter.outcomes + outcomes_in_pool(pool)
  claim sum_of(result.ways) == big.power(all_die_ways(pool.die), pool.count)

  die = tally_die(pool.die)
  meter.outcomes += die.ways.size
  if pool.scoring is some(scoring) {
    tally_score(pool, die, Scores.of(pool.die, scoring), edit meter)
  } else {
    tally_sum(pool, die, edit meter)
  }
}

fn tally_sum(pool: Pool, die: Tally, edit meter: Meter) -> Tally {
  proved require pool.scoring is none, die.lowest.value() == 1, lists_die(die.ways, pool)
  claim counts_pool(result, pool)

  sum = match pool.keep {
    none => die.repeated(pool.count, edit meter)
    some(keep) => keep_sum(die, pool.count, keep, edit meter)
  }

  prove every total: Whole {
    sum.ways_to_roll(total.value) == pool_ways(pool, total.value)
  } by {
    summed_as_meant(sum, pool, die.ways, total.value)
  }

  sum
}

fn tally_score(pool: Pool, die: Tally, scores: Scores, edit meter: Meter) -> Tally {
  proved require lists_die(die.ways, pool), lists_scores(scores, pool)
  proved require -die.ways.size <= scores.lowest, scores.lowest + scores.spread <= 2 * die.ways.size
  claim counts_pool(result, pool)

  spec var grouped = List<Nat>()
  score = match pool.keep {
    none => {
      one = scores.tally(die)
      spec grouped = one.ways
      one.repeated(pool.count, edit meter)
    }
    some(keep) => keep_scores(die, scores, pool.count, keep, edit meter)
  }

  prove every total: Whole {
    score.ways_to_roll(total.value) == pool_ways(pool, total.value)
  } by {
    scored_as_meant(score, pool, die.ways, scores, grouped, total.value)
  }

  score
}
