// The CSV that `record` reads and `history` prints. No field can hold a line break, so it's read a
// line at a time, with the same rules for blank lines and line endings as the registers.
import csv
import time { Date }
import ./entries { Entry, Outcome }

const columns: List<Text> = ["date", "student", "case", "threshold", "outcome", "note"]

pub const header = "{columns.join(",")}\n"

pub table Problem | message: Str {
  no_header       | "expected the header {columns.join(",")}"
  cut_short       | "the line has no line break, so the file may have been cut short"
  not_utf8        | "the line isn't UTF-8 text"
  has_control     | "a field can't have a control character"
  bad_quotes      | "a double quote isn't closed, or is out of place"
  not_six_fields  | "expected six fields, with quotes around any that has a comma"
  bad_date        | "expected a date such as 2024-09-02"
  bad_case        | "expected a case's number"
  bad_outcome     | "the outcome has to be done, tried or again"
}

pub data Invalid { line: Size, problem: Problem }

// The entries that come before the first line that's `invalid`, and the line that each is on. One
// of them may yet turn out to be the file's first wrong line.
pub data CallFile { entries: List<Entry> = [], lines: List<Size> = [], invalid: Invalid? = none }

pub fn parse(bytes: [u8]) -> CallFile {
  var file = CallFile {}, rest = bytes, line: Size = 0, has_header = false
  while not rest.is_empty() {
    line += 1
    {
      (text, some(after)) = rest.cut('\n') else fail Problem.cut_short
      rest = after
      fields = fields_of(text.strip_suffix("\r") else text) else continue
      if has_header {
        file.entries.push(parse_entry(fields))
        file.lines.push(line)
      } else {
        if fields != columns { fail Problem.no_header }
        has_header = true
      }
    } catch problem {
      file.invalid = Invalid { line, problem }
      return file
    }
  }

  if not has_header { file.invalid = Invalid { line: 1, problem: :no_header } }
  file
}

// Skips a byte-order mark, and returns none for a blank line.
fn fields_of(line: [u8]) -> List<Text>? {
  text = line.utf8() else fail Problem.not_utf8
  for char in text.chars {
    if char is '\u{0}'..='\u{1f}' | '\u{7f}'..='\u{9f}' { fail Problem.has_control }
  }

  var rows = csv.rows(text, ',') catch _ { fail Problem.bad_quotes }
  rows.pop()
}

fn parse_entry(fields: [Text]) -> Entry {
  [date, student, case, threshold, outcome, note] = fields else fail Problem.not_six_fields
  Entry {
    date: Date.parse(date) else fail Problem.bad_date,
    student,
    case: case.parse_digits(10) else fail Problem.bad_case,
    threshold,
    outcome: Outcome.from_name(outcome) else fail Problem.bad_outcome,
    note,
  }
}

// A recorded entry's student and threshold are names, so only its note can need quotes.
pub fn row(entry: Entry) -> Text {
  Entry { date, student, case, threshold, outcome, note } = entry
  cell = if note.has(',') or note.has('"') { "\"{note.replace(`"`, `""`)}\"" } else { note }
  "{date},{student},{case},{threshold},{outcome.name},{cell}\n"
}
