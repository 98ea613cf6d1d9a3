// Turns a count of ways into probabilities and an average, and lays them out for printing.
import big { Integer }
import ./fraction { Fraction }
import ./tally { Tally, add_up, sum_of }
import ./whole { Whole }

pub data Chance { total: Integer, probability: Fraction }

// `chances` has the possible totals, from the lowest to the highest.
pub data Odds { chances: List<Chance>, average: Fraction }

// The numerator that the probability has when it's written over `denominator`.
pub spec fn Chance.numerator_over(self, denominator: Int) -> Int {
  @probability.numerator.value() * denominator / @probability.denominator.value()
}

// The sum of each total times its probability, as a numerator over `denominator`.
pub spec fn weighted_totals(chances: [Chance], denominator: Int) -> Int {
  chances.sum(chance => chance.total.value() * chance.numerator_over(denominator))
}

pub spec fn Odds.lists(self, total: Int) -> Bool {
  any chance in @chances { chance.total.value() == total }
}

pub spec fn Odds.is_in_order(self) -> Bool {
  every i in 1..@chances.size { @chances[i - 1].total.value() < @chances[i].total.value() }
}

pub fn Odds.of(tally: Tally) -> Odds {
  spec all = sum_of(tally.ways)

  // Each probability is its total's share of the ways, and isn't zero.
  claim every chance in result.chances {
    tally.ways_to_roll(chance.total.value()) > 0
      and chance.probability.equals(tally.ways_to_roll(chance.total.value()), all)
  }

  // No total is listed twice, and no possible total is left out.
  claim result.is_in_order()
  claim every total: Whole {
    result.lists(total.value) == (tally.ways_to_roll(total.value) > 0)
  }

  // The probabilities add up to one.
  claim all > 0 and result.chances.sum(chance => chance.numerator_over(all)) == all

  // The average is the sum of each total times its probability.
  claim result.average.equals(weighted_totals(result.chances, all), all)

  all_ways = add_up(tally.ways)
  var chances = List<Chance>(), sum = Integer.from_int(0)
  for index, ways in tally.ways {
    invariant every each in chances { each.total.value() < tally.lowest.value() + index }
    invariant chances.sum(each => each.numerator_over(all)) == sum_of(tally.ways[..index])
    invariant sum.value() == weighted_totals(chances, all)
    invariant every at in 0..index {
      tally.ways[at].is_zero()
        or any each in chances { each.total.value() == tally.lowest.value() + at }
    }

    if ways.is_zero() { continue }

    total = tally.lowest.add_int(index)
    sum = sum.add(total.mul(ways.to_integer()))
    chance = Chance { total, probability: Fraction(ways.to_integer(), all_ways) }
    prove chance.numerator_over(all) == ways.value()
    chances.push(chance)
  }

  Odds { chances, average: Fraction(sum, all_ways) }
}

// Passes the report to `print` a line at a time, since all of it may be very long.
pub fn Odds.write<E>(self, print: fn([u8]) fails E) {
  var width = "total".size
  for chance in @chances { width = max(width, chance.total.decimal().size) }

  print("{"total".pad_start(width)}  probability\n")
  for chance in @chances {
    print("{chance.total.decimal().pad_start(width)}  {chance.probability}\n")
  }

  mixed = if @average.mixed_text() is some(text) { " = {text}" } else { "" }
  print("average: {@average}{mixed}\n")
}
