// Why `keep_first` ends with the right ways for each total: all along, the ways that are finished
// and the ways that the partial outcomes would go on to, together, are the right ones.
part of keep

// A die's ways and points, how many dice are rolled, and how many are kept.
spec data Problem { ways: List<Nat>, points: List<Int>, count: Int, kept: Int }

spec fn Problem.adds(self, value: Int) -> Int { points_at(@points, value) }

// The ways for the dice that aren't placed to add `at`, with values from `least` up.
spec fn Problem.rest(self, placed: Int, least: Int, at: Int) -> Int {
  hands_making(@ways, @points, least, [], @count - placed, @kept - placed, at)
}

// The ways for a row of partial outcomes to go on to the total `at`.
spec fn Problem.from_row(self, row: [Nat], placed: Int, least: Int, at: Int) -> Int {
  if row.size == 0 { return 0 }
  last = row.size - 1
  @from_row(row[..last], placed, least, at) + row[last].value() * @rest(placed, least, at - last)
}

// The same for all the rows. Those from `done` on have dealt with `value`.
spec fn Problem.from_rows(self, rows: [List<Nat>], value: Int, done: Int, at: Int) -> Int {
  if rows.size == 0 { return 0 }
  last = rows.size - 1
  @from_rows(rows[..last], value, done, at)
    + @from_row(rows[last], last, if last < done { value } else { value + 1 }, at)
}

// The part of a row's ways in which fewer than `limit` dice show `value`.
spec fn Problem.with_fewer(self, row: [Nat], placed: Int, value: Int, limit: Int, at: Int) -> Int {
  decreases limit

  if limit <= 0 { return 0 }
  showing = limit - 1
  @with_fewer(row, placed, value, showing, at)
    + ways_for_exactly(ways_at(@ways, value), @count - placed, showing) * @from_row(
      row,
      placed + showing,
      value + 1,
      at - showing * @adds(value),
    )
}

spec fn Problem.enough(self, placed: Int, value: Int) -> Int {
  ways_for_enough(
    ways_at(@ways, value),
    ways_from(@ways, value + 1),
    @count - placed,
    0,
    @kept - placed,
  )
}

spec data Progress { finished: List<Nat>, partial: List<List<Nat>> }

// The ways to roll `at` that are neither finished nor still to come from the rows.
spec fn Problem.missing(self, now: Progress, value: Int, done: Int, at: Int) -> Int {
  @rest(0, 0, at) - ways_at(now.finished, at) - @from_rows(now.partial, value, done, at)
}

spec fn Problem.misses_nothing(self, now: Progress, value: Int, done: Int) -> Bool {
  every at: Whole { @missing(now, value, done, at.value) == 0 }
}

// While a row is taken out, what's missing is its ways in which no die shows the value, and those
// in which too few do, but at least `sent`.
spec fn Problem.misses_row(
  self,
  now: Progress,
  row: [Nat],
  placed: Int,
  value: Int,
  sent: Int,
) -> Bool {
  every at: Whole {
    @missing(now, value, placed, at.value)
      == @from_row(row, placed, value + 1, at.value)
        + @with_fewer(row, placed, value, @kept - placed, at.value)
        - @with_fewer(row, placed, value, sent, at.value)
  }
}

// No row goes past the total of its dice all adding `most`.
spec fn rows_fit(rows: [List<Nat>], most: Int) -> Bool {
  every placed, row in rows { row.size <= placed * most + 1 }
}

// This is what `extend_into` does.
spec fn is_extended(after: [Nat], before: [Nat], source: [Nat], shift: Int, factor: Int) -> Bool {
  after.size == before.size
    and 0 <= shift <= after.size - source.size
    and every at in 0..after.size {
      after[at].value() == before[at].value() + ways_at(source, at - shift) * factor
    }
}

spec fn is_padded(after: [Nat], before: [Nat]) -> Bool {
  after.size >= before.size
    and every at in 0..after.size { after[at].value() == ways_at(before, at) }
}

proof fn Problem.padding_adds_nothing(
  self,
  after: [Nat],
  before: [Nat],
  placed: Int,
  least: Int,
  at: Int,
) {
  require is_padded(after, before)
  decreases after.size
  claim @from_row(after, placed, least, at) == @from_row(before, placed, least, at)

  if after.size == 0 { return }
  last = after.size - 1
  @padding_adds_nothing(after[..last], before[..min(last, before.size)], placed, least, at)
}

proof fn Problem.extending_adds(
  self,
  after: [Nat],
  before: [Nat],
  source: [Nat],
  shift: Int,
  factor: Int,
  placed: Int,
  least: Int,
  at: Int,
) {
  require after.size == before.size,
    shift >= 0,
    source.size == 0 or shift + source.size <= after.size
  require every i in 0..after.size {
    after[i].value() == before[i].value() + ways_at(source, i - shift) * factor
  }

  decreases after.size
  claim @from_row(after, placed, least, at)
    == @from_row(before, placed, least, at) + factor * @from_row(source, placed, least, at - shift)

  if after.size == 0 { return }
  last = after.size - 1
  reaches_last = source.size > 0 and shift + source.size == after.size
  earlier = if reaches_last { source[..source.size - 1] } else { source }
  @extending_adds(after[..last], before[..last], earlier, shift, factor, placed, least, at)
}

proof fn Problem.changing_a_row(
  self,
  rows: [List<Nat>],
  placed: Int,
  row: List<Nat>,
  value: Int,
  done: Int,
  new_done: Int,
  at: Int,
) {
  require 0 <= placed < rows.size, new_done == done or (new_done == placed and done == placed + 1)
  require placed >= new_done
  decreases rows.size
  claim @from_rows(rows.with_item_at(placed, row), value, new_done, at)
    == @from_rows(rows, value, done, at)
      - @from_row(rows[placed], placed, if placed < done { value } else { value + 1 }, at)
      + @from_row(row, placed, value + 1, at)

  last = rows.size - 1
  if placed < last {
    @changing_a_row(rows[..last], placed, row, value, done, new_done, at)
  }
}

proof fn Problem.fewer_by_last_outcome(
  self,
  row: [Nat],
  placed: Int,
  value: Int,
  limit: Int,
  at: Int,
) {
  decreases limit

  spec last = row.size - 1
  claim @with_fewer(row, placed, value, limit, at)
    == if row.size == 0 {
      0
    } else {
      @with_fewer(row[..last], placed, value, limit, at)
        + row[last].value() * hands_with_fewer(
          @ways,
          @points,
          value,
          @count - placed,
          0,
          @kept - placed,
          at - last,
          limit,
        )
    }

  if limit > 0 { @fewer_by_last_outcome(row, placed, value, limit - 1, at) }
}

// A whole row splits as each of its outcomes does.
proof fn Problem.row_splits(self, row: [Nat], placed: Int, value: Int, at: Int) {
  require value < @ways.size, placed < @kept <= @count

  spec needed = @kept - placed
  claim @from_row(row, placed, value, at)
    == @with_fewer(row, placed, value, needed, at)
      + ways_at(row, at - needed * @adds(value)) * @enough(placed, value)

  @fewer_by_last_outcome(row, placed, value, needed, at)
  if row.size == 0 { return }
  last = row.size - 1
  @row_splits(row[..last], placed, value, at)
  splits_by_least_value(@ways, @points, value, @count - placed, 0, needed, at - last)
}

proof fn Problem.starts(self, now: Progress) {
  require now.partial.size >= 1, now.partial[0].size == 1, now.partial[0][0].value() == 1
  require every placed in 1..now.partial.size { now.partial[placed].size == 0 }
  require every count in now.finished { count.value() == 0 }
  claim @misses_nothing(now, 0, now.partial.size)

  prove every at: Whole { @missing(now, 0, now.partial.size, at.value) == 0 } by {
    @only_the_first_row(now.partial, now.partial.size, at.value)
  }
}

proof fn Problem.only_the_first_row(self, rows: [List<Nat>], done: Int, at: Int) {
  require 1 <= rows.size <= done, every placed in 1..rows.size { rows[placed].size == 0 }
  claim @from_rows(rows, 0, done, at) == @from_row(rows[0], 0, 0, at)

  if rows.size > 1 { @only_the_first_row(rows[..rows.size - 1], done, at) }
}

// Taking a row out, and finishing its outcomes in which enough dice show the value.
proof fn Problem.takes_row(
  self,
  before: Progress,
  now: Progress,
  row: [Nat],
  placed: Int,
  value: Int,
) {
  require value < @ways.size, 0 <= placed < @kept <= @count, before.partial.size == @kept
  require @misses_nothing(before, value, placed + 1)
  require now.partial == before.partial.with_item_at(placed, []),
    is_padded(row, before.partial[placed])
  require is_extended(
    now.finished,
    before.finished,
    row,
    (@kept - placed) * @adds(value),
    @enough(placed, value),
  )
  claim @misses_row(now, row, placed, value, 1)

  prove every at: Whole {
    @missing(now, value, placed, at.value)
        == @with_fewer(row, placed, value, @kept - placed, at.value)
      and @with_fewer(row, placed, value, 1, at.value)
        == @from_row(row, placed, value + 1, at.value)
  } by {
    @changing_a_row(before.partial, placed, [], value, placed + 1, placed, at.value)
    @padding_adds_nothing(row, before.partial[placed], placed, value, at.value)
    @row_splits(row, placed, value, at.value)
    exactly_by_formula(ways_at(@ways, value), @count - placed, 0)
    next_binomial(@count - placed, 0)
  }
}

// Moving on its outcomes in which exactly `showing` dice show the value.
proof fn Problem.sends_row(
  self,
  before: Progress,
  now: Progress,
  row: [Nat],
  placed: Int,
  value: Int,
  showing: Int,
) {
  spec target = placed + showing

  require 0 <= placed < target < before.partial.size, now.partial.size == before.partial.size
  require @misses_row(before, row, placed, value, showing)
  require now.finished == before.finished,
    now.partial == before.partial.with_item_at(target, now.partial[target])

  spec factor = ways_for_exactly(ways_at(@ways, value), @count - placed, showing)

  require is_extended(
    now.partial[target],
    before.partial[target],
    row,
    showing * @adds(value),
    factor,
  )

  claim @misses_row(now, row, placed, value, showing + 1)

  prove every at: Whole {
    @missing(now, value, placed, at.value)
      == @missing(before, value, placed, at.value)
        - factor * @from_row(row, target, value + 1, at.value - showing * @adds(value))
  } by {
    @changing_a_row(before.partial, target, now.partial[target], value, placed, placed, at.value)
    @extending_adds(
      now.partial[target],
      before.partial[target],
      row,
      showing * @adds(value),
      factor,
      target,
      value + 1,
      at.value,
    )
  }
}

proof fn Problem.puts_row_back(self, before: Progress, row: List<Nat>, placed: Int, value: Int) {
  require 0 <= placed < before.partial.size, before.partial[placed].size == 0
  require @misses_row(before, row, placed, value, @kept - placed)

  spec now = Progress { ..before, partial: before.partial.with_item_at(placed, row) }
  claim @misses_nothing(now, value, placed)
}

proof fn Problem.moves_to_next_value(self, now: Progress, value: Int) {
  require @misses_nothing(now, value, 0)
  claim @misses_nothing(now, value + 1, now.partial.size)
}

// With no values left, a partial outcome has no way to go on.
proof fn Problem.rows_end(self, rows: [List<Nat>], done: Int, at: Int) {
  require rows.size <= done <= @count
  claim @from_rows(rows, @ways.size, done, at) == 0

  if rows.size == 0 { return }
  @rows_end(rows[..rows.size - 1], done, at)
  @row_ends(rows[rows.size - 1], rows.size - 1, at)
}

proof fn Problem.row_ends(self, row: [Nat], placed: Int, at: Int) {
  require placed < @count
  claim @from_row(row, placed, @ways.size, at) == 0

  if row.size > 0 { @row_ends(row[..row.size - 1], placed, at) }
}

proof fn Problem.ends(self, now: Progress) {
  require now.partial.size <= @count, @misses_nothing(now, @ways.size, now.partial.size)
  claim every at: Whole {
    ways_at(now.finished, at.value) == hands_making(@ways, @points, 0, [], @count, @kept, at.value)
  } by {
    @rows_end(now.partial, now.partial.size, at.value)
  }
}
