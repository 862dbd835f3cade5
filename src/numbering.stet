// Numbers an update's new cases in the register file's order, though they aren't found in it.

part proofs/numbering

import random

const block_size = 64

pub type Numbering {
  newcomer_cases: List<u16>,  // for each row, how many cases it opens if it isn't in the casebook
  block_totals: List<Size>,   // the old cases, and the newcomers' before each block of rows
  other_rows: List<Size>,     // the row of each new case of a student who is in it, in order
}
  claim @other_rows.is_sorted()
  claim @block_totals.size == @newcomer_cases.size.ceil_div(block_size) + 1
  claim every block, total in @block_totals {
    total
      == @block_totals[0] + @newcomer_cases[..min(block * block_size, @newcomer_cases.size)].sum()
  }

pub spec fn Numbering.old_count(self) -> Int { @block_totals[0] }

pub spec fn Numbering.newcomer_count(self, row: Int) -> Int { @newcomer_cases.get(row) else 0 }

// How many cases a row opens.
pub spec fn Numbering.opened_at(self, row: Int) -> Int {
  @newcomer_count(row) + @other_rows.count(other => other == row)
}

// How many cases there would be on reaching a row, if the rows were taken in turn.
pub spec fn Numbering.plain_count(self, row: Int) -> Int {
  decreases row

  if row <= 0 { @old_count() } else { @plain_count(row - 1) + @opened_at(row - 1) }
}

pub simd fn Numbering.new(
  old_count: Size,
  take newcomer_cases: List<u16>,
  take other_rows: List<Size>,
) -> Numbering {
  require other_rows.is_sorted()
  claim result.old_count() == old_count
  claim result.newcomer_cases == old newcomer_cases and result.other_rows == old other_rows

  var block_totals: List<Size> = [old_count], total = old_count
  size = newcomer_cases.size
  for block in 0..size.ceil_div(block_size) {
    invariant block_totals.size == block + 1 and total == block_totals[block]

    total += sum(newcomer_cases[block * block_size..min((block + 1) * block_size, size)])
    block_totals.push(total)
  }

  Numbering { newcomer_cases, block_totals, other_rows }
}

inline fn sum(counts: [u16]) -> Size {
  claim result == counts.sum()

  var total = 0
  for count in counts { total += count }
  total
}

pub inline fn Numbering.newcomer_cases_at(self, row: Size) -> Size {
  // A counter needn't advance over a row that has none.
  claim every counter: Counter {
    if result == 0 and @is_at(counter, row) { @is_at(counter, row + 1) }
  }

  @newcomer_cases[row]
}

// Returns the number before that of a row's first new case.
pub fn Numbering.count_before(self, row: Size) -> Size {
  claim result == @plain_count(row)

  proof @count_in_parts(row)
  proof @others_before(row, @other_rows.partition_point(other => other < row))
  block = row / block_size
  others = @other_rows.partition_point(other => other < row)
  @block_totals[block] + sum(@newcomer_cases[block * block_size..row]) + others
}

// Returns the number of one of a row's new cases, given what it would be if that row came first.
// An old case keeps its number.
pub fn Numbering.final_number(self, row: Size, number: Size) -> Size {
  claim result
    == if number <= @old_count() { number } else { @plain_count(row) + number - @old_count() }

  old_count = @block_totals[0]
  if number <= old_count { number } else { @count_before(row) + (number - old_count) }
}

// A new case never gets an old case's number, or another new case's.
pub proof fn Numbering.no_number_twice(
  self,
  row: Size,
  nth: Size,
  later_row: Size,
  later_nth: Size,
) {
  require (row, nth) < (later_row, later_nth)
  require 1 <= nth <= @opened_at(row), 1 <= later_nth <= @opened_at(later_row)
  claim @old_count() < @plain_count(row) + nth < @plain_count(later_row) + later_nth
}

pub fn Numbering.newcomer_total(self) -> Size {
  @block_totals[@block_totals.size - 1] - @block_totals[0]
}

pub fn Numbering.total(self) -> Size {
  claim result == @plain_count(@newcomer_cases.size)

  // The next update won't give any of these numbers again.
  claim every row in 0..@newcomer_cases.size { @plain_count(row) + @opened_at(row) <= result }

  @count_before(@newcomer_cases.size)
}

// Gives `count_before` for newcomers in turn, more quickly.
pub type Counter { count: Size, next_other: Size }

// Says whether a counter has passed just the newcomers before a row.
pub spec fn Numbering.is_at(self, counter: Counter, row: Int) -> Bool {
  0 <= row <= @newcomer_cases.size
    and counter.next_other <= @other_rows.size
    and (every i in 0..counter.next_other { @other_rows[i] < row })
    and counter.count == @old_count() + @newcomer_cases[..row].sum() + counter.next_other
}

pub fn Numbering.counter_from(self, row: Size) -> Counter {
  claim @is_at(result, row)

  proof @others_before(row, @other_rows.partition_point(other => other < row))
  Counter {
    count: @count_before(row),
    next_other: @other_rows.partition_point(other => other < row),
  }
}

pub inline fn Numbering.advance(self, edit counter: Counter, row: Size) -> Size {
  proved require @is_at(counter, row)
  claim result == @plain_count(row) and @is_at(counter, row + 1)

  while @other_rows.get(counter.next_other) is some(other) and other < row {
    counter.next_other += 1
    counter.count += 1
  }

  proof @count_in_parts(row)
  proof @others_before(row, counter.next_other)
  before = counter.count
  counter.count += @newcomer_cases[row]
  before
}

test "cases are numbered as if the rows were taken in turn" (seed: u64, size: u8, start: u8) {
  var rng = random.new(seed), newcomer_cases = List<u16>(), other_rows = List<Size>()
  var expected: List<Size> = [7]
  for row in 0..Int(size) {
    (count, is_newcomer) = (rng.below(3), rng.below(2) == 0)
    newcomer_cases.push(if is_newcomer { u16(count) } else { 0 })
    if not is_newcomer { other_rows.grow_by(count, row) }
    expected.push(expected[row] + count)
  }

  numbering = Numbering.new(7, newcomer_cases, other_rows)
  expect numbering.total() == expected[size]
  var counter = numbering.counter_from(min(start, size))
  for row in Int(start)..Int(size) {
    expect numbering.count_before(row) == expected[row]
    if newcomer_cases[row] > 0 { expect numbering.advance(edit counter, row) == expected[row] }
  }
}
