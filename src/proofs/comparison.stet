// Why the tally of one side minus the other has the ways for the first to be higher, equal or
// lower.
part of calculator

// Whether `both` has the terms of `first`, and then those of `second` with the opposite signs.
spec fn is_difference(both: [Term], first: [Term], second: [Term]) -> Bool {
  both.size == first.size + second.size
    and both[..first.size] == first
    and every at, term in second {
      both[first.size + at].operand == term.operand
        and both[first.size + at].is_subtracted != term.is_subtracted
    }
}

proof fn difference_has_every_roll(both: [Term], first: [Term], second: [Term]) {
  require is_difference(both, first, second)
  decreases second.size
  claim all_ways(both) == all_ways(first) * all_ways(second)
  claim total_bound(both) == total_bound(first) + total_bound(second)

  if second.size > 0 {
    difference_has_every_roll(both[..both.size - 1], first, second[..second.size - 1])
  }
}

proof fn difference_is_lead(both: [Term], first: [Term], second: [Term], lead: Int) {
  require is_difference(both, first, second)
  decreases second.size
  claim ways_to_total(both, lead) == ways_to_lead(first, second, lead)

  last = second.last() else return
  opposite = both[both.size - 1]
  shorter = both[..both.size - 1]
  earlier = second[..second.size - 1]
  match last.operand {
    :number(number) => difference_is_lead(shorter, first, earlier, lead + signed(last, number))
    :pool(pool) => {
      prove every value in -pool_bound(pool)..pool_bound(pool) + 1 {
        ways_to_total(shorter, lead - signed(opposite, value))
          == ways_to_lead(first, earlier, lead + signed(last, value))
      } by {
        difference_is_lead(shorter, first, earlier, lead + signed(last, value))
      }
    }
  }
}

// The ways for each lead in `from..to` are a run of the tally's.
proof fn leads_are_a_run(
  tally: Tally,
  both: [Term],
  first: [Term],
  second: [Term],
  from: Int,
  to: Int,
) {
  require is_difference(both, first, second), counts_terms(tally, both), from <= to
  decreases to - from
  claim range_list(from, to).sum(lead => ways_to_lead(first, second, lead))
    == sum_of(tally.ways[totals_below(tally, from)..totals_below(tally, to)])

  if from == to { return }
  last = Whole { value: to - 1 }
  leads_are_a_run(tally, both, first, second, from, last.value)
  difference_is_lead(both, first, second, last.value)
}

proof fn compared_as_meant(tally: Tally, both: [Term], first: [Term], second: [Term]) {
  require is_difference(both, first, second),
    counts_terms(tally, both),
    is_within_bound(tally, both)

  spec zero = totals_below(tally, 0)
  spec one = totals_below(tally, 1)
  claim ways_to_be_higher(first, second) == sum_of(tally.ways[one..])
  claim ways_to_lead(first, second, 0) == sum_of(tally.ways[zero..one])
  claim ways_to_be_lower(first, second) == sum_of(tally.ways[..zero])
  claim sum_of(tally.ways)
    == sum_of(tally.ways[one..]) + sum_of(tally.ways[zero..one]) + sum_of(tally.ways[..zero])

  difference_has_every_roll(both, first, second)
  bound = total_bound(first) + total_bound(second)
  leads_are_a_run(tally, both, first, second, 1, bound + 1)
  leads_are_a_run(tally, both, first, second, 0, 1)
  leads_are_a_run(tally, both, first, second, -bound, 0)
}
