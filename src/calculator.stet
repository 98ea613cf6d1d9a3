// Works out the odds of a whole expression.
import big { Integer }
import ./die { tally_die }
import ./expression { Pool, Term }
import ./keep { keep_highest, keep_lowest }
import ./odds { Odds }
import ./tally { Tally }

pub fn calculate(terms: [Term]) -> Odds { Odds.of(tally_terms(terms)) }

fn tally_terms(terms: [Term]) -> Tally {
  var sum = Tally.certain(Integer.from_int(0))
  for term in terms {
    operand = match term.operand {
      :number(number) => Tally.certain(Integer.from_int(number))
      :pool(pool) => tally_pool(pool)
    }

    sum = sum.plus(if term.is_subtracted { operand.negated() } else { operand })
  }

  sum
}

// Keeping comes last, so it compares the dice by their values after rerolls and explosions.
fn tally_pool(pool: Pool) -> Tally {
  die = tally_die(pool.die)
  keep = pool.keep else return die.repeated(pool.count)
  match keep.end {
    :highest => keep_highest(die, pool.count, keep.count)
    :lowest => keep_lowest(die, pool.count, keep.count)
  }
}
