// Why adding each term's tally to the sum so far gives the ways for the whole expression.
part of counting

pub spec fn counts_terms(sum: Tally, terms: [Term]) -> Bool {
  every total: Whole {
    sum.ways_to_roll(total.value) == ways_to_total(terms, total.value)
  }
}

pub spec fn is_within_bound(sum: Tally, terms: [Term]) -> Bool {
  -total_bound(terms) <= sum.lowest.value()
    and sum.lowest.value() + sum.ways.size <= total_bound(terms) + 1
}

spec fn counts_pool(tally: Tally, pool: Pool) -> Bool {
  tally.lowest.value() >= -pool_bound(pool)
    and tally.lowest.value() + tally.ways.size <= pool_bound(pool) + 1
    and every total: Whole {
      tally.ways_to_roll(total.value) == pool_ways(pool, total.value)
    }
}

spec fn counts_operand(tally: Tally, term: Term) -> Bool {
  match term.operand {
    :number(number) =>
      tally.lowest.value() == number and tally.ways.size == 1 and sum_of(tally.ways) == 1
    :pool(pool) => counts_pool(tally, pool)
  }
}

// The part of `ways_to_total` in which the last term, a pool, comes to less than `end`.
spec fn ways_with_pool_below(earlier: [Term], last: Term, pool: Pool, end: Int, total: Int) -> Int {
  range_list(-pool_bound(pool), end)
    .sum(value => pool_ways(pool, value) * ways_to_total(earlier, total - signed(last, value)))
}

proof fn adding_a_pool(
  sum: Tally,
  earlier: [Term],
  tally: Tally,
  last: Term,
  pool: Pool,
  end: Int,
  total: Int,
) {
  require counts_terms(sum, earlier),
    counts_pool(tally, pool),
    not last.is_subtracted,
    end >= -pool_bound(pool)
  decreases end + pool_bound(pool)

  spec done = max(min(end - tally.lowest.value(), tally.ways.size), 0)
  claim ways_with_pool_below(earlier, last, pool, end, total)
    == pairs_making(sum.ways, tally.ways[..done], total - sum.lowest.value() - tally.lowest.value())

  if end == -pool_bound(pool) { return }
  adding_a_pool(sum, earlier, tally, last, pool, end - 1, total)
  value = Whole { value: end - 1 }
  rest = Whole { value: total - value.value }
  prove tally.ways_to_roll(value.value) == pool_ways(pool, value.value)
  prove sum.ways_to_roll(rest.value) == ways_to_total(earlier, rest.value)
}

// A negated tally starts from the pool's highest total, so this goes through its ways from the end.
proof fn subtracting_a_pool(
  sum: Tally,
  earlier: [Term],
  tally: Tally,
  last: Term,
  pool: Pool,
  end: Int,
  total: Int,
) {
  require counts_terms(sum, earlier),
    counts_pool(tally, pool),
    last.is_subtracted,
    end >= -pool_bound(pool)
  decreases end + pool_bound(pool)

  spec highest = tally.lowest.value() + tally.ways.size - 1
  spec left = max(min(highest + 1 - end, tally.ways.size), 0)
  spec at = total - sum.lowest.value() + highest
  claim ways_with_pool_below(earlier, last, pool, end, total)
    == pairs_making(sum.ways, tally.ways.reversed(), at)
      - pairs_making(sum.ways, tally.ways.reversed()[..left], at)

  if end == -pool_bound(pool) { return }
  subtracting_a_pool(sum, earlier, tally, last, pool, end - 1, total)
  value = Whole { value: end - 1 }
  rest = Whole { value: total + value.value }
  prove tally.ways_to_roll(value.value) == pool_ways(pool, value.value)
  prove sum.ways_to_roll(rest.value) == ways_to_total(earlier, rest.value)
}

// The ways for `sum` and the term, whose operand has this tally, to come to `total`.
spec fn ways_with_term(sum: Tally, tally: Tally, term: Term, total: Int) -> Int {
  at = total - sum.lowest.value()
  if term.is_subtracted {
    pairs_making(sum.ways, tally.ways.reversed(), at + tally.lowest.value() + tally.ways.size - 1)
  } else {
    pairs_making(sum.ways, tally.ways, at - tally.lowest.value())
  }
}

proof fn adding_a_term(sum: Tally, earlier: [Term], tally: Tally, last: Term, total: Int) {
  require counts_terms(sum, earlier), counts_operand(tally, last)
  claim ways_to_total(earlier + [last], total) == ways_with_term(sum, tally, last, total)

  :pool(pool) = last.operand else return
  end = pool_bound(pool) + 1
  if last.is_subtracted {
    subtracting_a_pool(sum, earlier, tally, last, pool, end, total)
  } else {
    adding_a_pool(sum, earlier, tally, last, pool, end, total)
  }
}
