// What a command keeps about each of a few students, on its way from their marks to the roll.
//
// Students are taken several at a time, and each stage of the work is done for them all before the
// next. Otherwise the processor waits for masks that it has only just stored, and each branch that
// it guesses wrong costs a whole student's work.
import ./buffer { Buffer }
import ./spells { Finding, finding_size }
import ./year { max_sessions }

pub const students_at_once = 16

// A summary may have a finding for every other session.
pub const max_summary_size = finding_size * (max_sessions / 2)

// The summaries are end to end in `bytes`. For claims, `findings` has what each student's holds.
pub type Summaries {
  bytes: Buffer,
  sizes: [Size; students_at_once],
  pub readonly findings: ProofOnly<List<List<Finding>>>,
}
  claim @findings.size == students_at_once

pub spec fn Summaries.has_none_from(self, student: Int) -> Bool {
  every later in max(student, 0)..students_at_once { @findings[later].size == 0 }
}

pub fn Summaries.new() -> Summaries {
  claim result.has_none_from(0)

  Summaries {
    bytes: Buffer.new(students_at_once * max_summary_size + 16),
    sizes: [0; students_at_once],
    findings: proof_only(range_list(0, students_at_once).map(_ => List<Finding>())),
  }
}

pub inline fn Summaries.clear(edit self) {
  claim @has_none_from(0)

  @bytes.clear()
  @sizes = [0; students_at_once]
  @findings = proof_only(@findings.map(_ => List<Finding>()))
}

// Adds a word's lowest `kept` bytes to a student's summary. The students have to come in order.
pub inline fn Summaries.put_word(edit self, student: Size, word: u64, kept: Size) {
  @bytes.put_word(word, kept)
  @sizes[student] += kept
}

// Adds a finding to a student's summary if `is_kept`, with no branch on that.
pub inline fn Summaries.put_finding(edit self, student: Size, finding: Finding, is_kept: Bool) {
  proved require student < students_at_once and @has_none_from(student + 1)
  spec added = if is_kept { [finding] } else { [] }
  claim @findings == (old @findings).with_item_at(student, (old @findings)[student] + added)

  kept = finding_size * Int(is_kept)
  @bytes.put_words(finding.spell.pack(), u64(finding.since), kept)
  @sizes[student] += kept
  @findings = proof_only(@findings.with_item_at(student, @findings[student] + added))
}

// Visits the first `count` students, each with the size of their summary and bytes that start with
// it.
pub inline fn Summaries.for_each(self, count: Size, visit: fn(Size, Size, [u8])) {
  var start: Size = 0
  for student in 0..count {
    visit(student, @sizes[student], @bytes.with_spare()[start..])
    start += @sizes[student]
  }
}
