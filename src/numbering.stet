// Numbers an update's new cases in the register file's order, though they aren't found in it.

import random

const block_size = 64

pub type Numbering {
  newcomer_cases: List<u16>,  // for each row, how many cases it opens if it isn't in the casebook
  block_totals: List<Size>,   // the old cases, and the newcomers' before each block of rows
  other_rows: List<Size>,     // the row of each new case of a student who is in it, in order
}

pub simd fn Numbering.new(
  old_count: Size,
  take newcomer_cases: List<u16>,
  take other_rows: List<Size>,
) -> Numbering {
  var block_totals: List<Size> = [old_count], total = old_count
  for block in newcomer_cases.chunks(block_size) {
    total += sum(block)
    block_totals.push(total)
  }

  Numbering { newcomer_cases, block_totals, other_rows }
}

inline fn sum(counts: [u16]) -> Size {
  var total = 0
  for count in counts { total += count }
  total
}

pub inline fn Numbering.newcomer_cases_at(self, row: Size) -> Size { @newcomer_cases[row] }

// Returns the number before that of a row's first new case.
pub fn Numbering.count_before(self, row: Size) -> Size {
  block = row / block_size
  others = @other_rows.partition_point(other => other < row)
  @block_totals[block] + sum(@newcomer_cases[block * block_size..row]) + others
}

pub fn Numbering.newcomer_total(self) -> Size {
  @block_totals[@block_totals.size - 1] - @block_totals[0]
}

pub fn Numbering.total(self) -> Size { @count_before(@newcomer_cases.size) }

// Gives `count_before` for newcomers in turn, more quickly.
pub type Counter { count: Size, next_other: Size }

pub fn Numbering.counter_from(self, row: Size) -> Counter {
  Counter {
    count: @count_before(row),
    next_other: @other_rows.partition_point(other => other < row),
  }
}

// No newcomer may be skipped.
pub inline fn Numbering.advance(self, edit counter: Counter, row: Size) -> Size {
  while @other_rows.get(counter.next_other) is some(other) and other < row {
    counter.next_other += 1
    counter.count += 1
  }

  before = counter.count
  counter.count += @newcomer_cases[row]
  before
}

test "cases are numbered as if the rows were taken in turn" (seed: u64, size: u8, start: u8) {
  var rng = random.new(seed), newcomer_cases = List<u16>(), other_rows = List<Size>()
  var expected: List<Size> = [7]
  for row in 0..Int(size) {
    (count, is_newcomer) = (rng.below(3), rng.below(2) == 0)
    newcomer_cases.push(if is_newcomer { u16(count) } else { 0 })
    if not is_newcomer { other_rows.grow_by(count, row) }
    expected.push(expected[row] + count)
  }

  numbering = Numbering.new(7, newcomer_cases, other_rows)
  expect numbering.total() == expected[size]
  var counter = numbering.counter_from(min(start, size))
  for row in Int(start)..Int(size) {
    expect numbering.count_before(row) == expected[row]
    if newcomer_cases[row] > 0 { expect numbering.advance(edit counter, row) == expected[row] }
  }
}
