// Works out the odds of a whole expression, or refuses one that needs too many states. The claims
// here are the program's main promises.
part proofs/comparison

import big { Integer }
import ./comparison { Comparison, totals_below }
import ./counting { counts_terms, is_within_bound, tally_terms }
import ./expression { Term }
import ./limit { StateLimit, TooLarge }
import ./meaning {
  all_ways, pool_bound, signed, total_bound, ways_to_be_higher, ways_to_be_lower, ways_to_lead,
  ways_to_total,
}
import ./odds { Odds, weighted_totals }
import ./states { Needs, outcomes_in }
import ./tally { Meter, Tally, sum_of }
import ./whole { Whole }

pub fn calculate(terms: [Term], limit: StateLimit) -> Odds {
  spec is_too_large = Needs.of(terms).states().value() > limit
  claim fails == is_too_large

  // While the numbers are short, a state is just a partial outcome, as the spec has it. One with
  // too many of those is refused whatever its numbers are.
  claim if outcomes_in(terms) > limit { fails }
  claim if Needs.of(terms).bits.value() <= 1_000 { fails == (outcomes_in(terms) > limit) }

  // A refusal reports the states that it was refused for, so the limit that it suggests is enough.
  claim if fails TooLarge(refusal) {
    refusal.limit == limit and refusal.needs.states().value() == Needs.of(terms).states().value()
  }

  // A refusal is prompt, because it comes before any counting.
  claim if is_too_large { tally_terms never called }

  // Each probability is the share of the ways for the dice to fall that give its total.
  spec all = all_ways(terms)
  claim if succeeds {
    every chance in result.chances {
      chance.probability.equals(ways_to_total(terms, chance.total.value()), all)
    }
  }

  // The totals that can be rolled are listed, each once and in order, and no others are.
  claim if succeeds {
    every total: Whole {
      result.lists(total.value) == (ways_to_total(terms, total.value) > 0)
    }
  }

  claim if succeeds { result.is_in_order() }

  // The probabilities add up to one, and the average is the sum of each total times its
  // probability.
  claim if succeeds {
    all > 0 and result.chances.sum(chance => chance.numerator_over(all)) == all
  }

  claim if succeeds {
    result.average.equals(weighted_totals(result.chances, all), all)
  }

  Odds.of(tally_within(terms, limit))
}

// How the total of `first` compares with that of `second`.
pub fn compare(first: [Term], second: [Term], limit: StateLimit) -> Comparison {
  // One limit covers both sides, which need the states of the first minus the second.
  spec needed = Needs.of(difference(first, second)).states().value()
  claim fails == (needed > limit)
  claim if fails TooLarge(refusal) {
    refusal.limit == limit and refusal.needs.states().value() == needed
  }

  // A refusal comes before either side is counted.
  claim if needed > limit { tally_terms never called }

  // Each chance is its share of the ways for the dice of both sides to fall, and each of those ways
  // is higher, equal or lower. So those three add up to one.
  spec higher = ways_to_be_higher(first, second)
  spec equal = ways_to_lead(first, second, 0)
  spec lower = ways_to_be_lower(first, second)
  claim if succeeds { result.shares(higher, equal, lower) }
  claim if succeeds { higher + equal + lower == all_ways(first) * all_ways(second) }

  both = difference(first, second)
  lead = tally_within(both, limit)
  proof difference_has_every_roll(both, first, second)
  proof compared_as_meant(lead, both, first, second)
  Comparison.of(lead)
}

fn difference(first: [Term], second: [Term]) -> List<Term> {
  claim is_difference(result, first, second)

  first + second.map(term => Term { ..term, is_subtracted: not term.is_subtracted })
}

fn tally_within(terms: [Term], limit: StateLimit) -> Tally {
  needs = Needs.of(terms)
  if needs.states().compare(Integer.from_int(limit)) > 0 { fail TooLarge { needs, limit } }

  var meter = Meter {}
  tally = tally_terms(terms, edit meter)
  if needs.outcomes.to_int() != meter.outcomes { panic("the forecast of states was wrong") }
  tally
}
