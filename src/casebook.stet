// The whole district's cases for one year, which are saved from each run to the next.
import bytes { Bytes }
import time { Date }
import ./cases { Case, Change }
import ./roll { Roll }
import ./spells { Threshold }
import ./year { Year }

pub data Casebook {
  first_day: Date,  // the day that its sessions are numbered from
  as_of: Date,      // the last day that it has counted
  students: Map<Text, List<Case>> = Map(),
}

pub Casebook is Bytes { is_saved = true }

pub type Mismatch = other_year(first_day: Date) | already_later(as_of: Date)

pub Mismatch is Shown {
  fn text(self) -> Text {
    match self {
      :other_year(first_day) => "the casebook is for the year that began on {first_day}"
      :already_later(as_of) => "the casebook already runs to {as_of}, and can't go back"
    }
  }
}

// Moves the casebook on to a day. With another year or an earlier day, an update would withdraw
// cases whose registers nobody had corrected.
pub fn Casebook.advance(edit self, year: Year, as_of: Date) {
  if year.first_day != @first_day { fail Mismatch.other_year(@first_day) }
  if as_of < @as_of { fail Mismatch.already_later(@as_of) }
  @as_of = as_of
}

// `found` has every student in the registers, with their spells that meet a threshold. Other
// students' cases are left as they are.
pub fn Casebook.update(edit self, found: Roll, thresholds: [Threshold]) -> List<(Text, Change)> {
  var case_count = 0
  for _, known in @students { case_count += known.size }

  var changes = List<(Text, Change)>()
  found.for_each(0, found.count, (_, record) => {
    student = record.name.utf8_lossy()
    if record.summary.is_empty() and not @students.has(student) { return }
    edit known = @students.get_or_insert(student, [])
    now = spells.list_found(record.summary)
    for change in cases.reconcile(edit known, now, thresholds, edit case_count) {
      changes.push((student, change))
    }
  })

  changes
}

// Returns the students who have a standing case but aren't in the registers.
pub fn Casebook.unchecked_students(self, found: Roll) -> List<Text> {
  var unchecked = List<Text>()
  for student, known in @students {
    if found.find(student) is none and known.any(case => case.is_standing) {
      unchecked.push(student)
    }
  }

  unchecked
}
