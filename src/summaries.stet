// What a command keeps about each of a few students, on its way from their marks to the roll.
//
// Students are taken several at a time, and each stage of the work is done for them all before the
// next. Otherwise the processor waits for masks that it has only just stored, and each branch that
// it guesses wrong costs a whole student's work.
import ./buffer { Buffer }
import ./spells { finding_size }
import ./year { max_sessions }

pub const students_at_once = 16

// A summary may have a finding for every other session.
pub const max_summary_size = finding_size * (max_sessions / 2)

// The summaries are end to end in `bytes`.
pub type Summaries { bytes: Buffer, sizes: [Size; students_at_once] }

pub fn Summaries.new() -> Summaries {
  Summaries {
    bytes: Buffer.new(students_at_once * max_summary_size + 16),
    sizes: [0; students_at_once],
  }
}

pub inline fn Summaries.clear(edit self) {
  @bytes.clear()
  @sizes = [0; students_at_once]
}

// Adds a word's lowest `kept` bytes to a student's summary. The students have to come in order.
pub inline fn Summaries.put_word(edit self, student: Size, word: u64, kept: Size) {
  @bytes.put_word(word, kept)
  @sizes[student] += kept
}

// Does the same with two words.
pub inline fn Summaries.put_words(edit self, student: Size, low: u64, high: u64, kept: Size) {
  @bytes.put_words(low, high, kept)
  @sizes[student] += kept
}

// Visits the first `count` students, each with the size of their summary and bytes that start with
// it.
pub inline fn Summaries.for_each(self, count: Size, visit: fn(Size, Size, [u8])) {
  var start: Size = 0
  for student in 0..count {
    visit(student, @sizes[student], @bytes.with_spare()[start..])
    start += @sizes[student]
  }
}
