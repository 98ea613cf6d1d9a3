// Turns the ways for one roll to lead another into the chances that it's higher, equal or lower,
// and lays them out for printing.
import big { Integer, Nat }
import ./fraction { Fraction }
import ./tally { Tally, add_up, sum_of }

pub data Comparison {
  higher: Fraction,
  equal: Fraction,
  lower: Fraction,
  at_least: Fraction,
  at_most: Fraction,
}

// Whether these are the chances that go with those numbers of ways.
pub spec fn Comparison.shares(self, higher: Int, equal: Int, lower: Int) -> Bool {
  all = higher + equal + lower
  all > 0
    and @higher.equals(higher, all)
    and @equal.equals(equal, all)
    and @lower.equals(lower, all)
    and @at_least.equals(higher + equal, all)
    and @at_most.equals(lower + equal, all)
}

// How many of a tally's totals are below `total`.
pub spec fn totals_below(tally: Tally, total: Int) -> Int {
  max(min(total - tally.lowest.value(), tally.ways.size), 0)
}

fn count_below(tally: Tally, total: Int) -> Int {
  claim result == totals_below(tally, total)

  distance = Integer.from_int(total).sub(tally.lowest)
  if distance.negative { return 0 }
  if distance.to_int() is some(count) { min(count, tally.ways.size) } else { tally.ways.size }
}

// `lead` has the ways for the first roll's total minus the second's.
pub fn Comparison.of(lead: Tally) -> Comparison {
  spec zero = totals_below(lead, 0)
  spec one = totals_below(lead, 1)
  claim result.shares(
    sum_of(lead.ways[one..]),
    sum_of(lead.ways[zero..one]),
    sum_of(lead.ways[..zero]),
  )

  (start, end) = (count_below(lead, 0), count_below(lead, 1))
  lower = add_up(lead.ways[..start])
  equal = add_up(lead.ways[start..end])
  higher = add_up(lead.ways[end..])
  all = higher.add(equal).add(lower)
  Comparison {
    higher: Fraction(higher.to_integer(), all),
    equal: Fraction(equal.to_integer(), all),
    lower: Fraction(lower.to_integer(), all),
    at_least: Fraction(higher.add(equal).to_integer(), all),
    at_most: Fraction(lower.add(equal).to_integer(), all),
  }
}

pub fn Comparison.write<E>(self, print: fn([u8]) fails E) {
  print("outcome   probability\n")
  print("higher    {@higher}\n")
  print("equal     {@equal}\n")
  print("lower     {@lower}\n")
  print("at least  {@at_least}\n")
  print("at most   {@at_most}\n")
}
