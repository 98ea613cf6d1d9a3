// Works out the odds of a whole expression.
import big { Integer }
import ./die { tally_die }
import ./expression { Pool, Term }
import ./odds { Odds }
import ./tally { Tally }

pub fn calculate(terms: [Term]) -> Odds { Odds.of(tally_terms(terms)) }

fn tally_terms(terms: [Term]) -> Tally {
  var sum = Tally.certain(Integer.from_int(0))
  for term in terms {
    operand = match term.operand {
      :number(number) => Tally.certain(Integer.from_int(number))
      :pool(pool) => tally_pool(pool)
    }

    sum = sum.plus(if term.is_subtracted { operand.negated() } else { operand })
  }

  sum
}

fn tally_pool(pool: Pool) -> Tally { tally_die(pool.die).repeated(pool.count) }
