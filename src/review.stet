// Compares one page of the casebook with the spells in the registers.
part proofs/review

import ./buffer { Buffer }
import ./cases { Case, Change }
import ./cover { Cover }
import ./formats
import ./pages { PackedCase, Page, Student }
import ./roll { Place, Roll }
import ./spells

pub data Notice { place: Place, change: Change }

// A student who has new cases, by their row and by where they start in the patch.
pub data Opening { row: Size, start: Size }

// A page can't tell how many new cases come before its own. So for now, each student's are numbered
// as if they were the first.
pub data Review {
  patch: Buffer = Buffer.new(),  // replaces the page's patch
  notices: List<Notice> = [],
  openings: List<Opening> = [],
  rows: List<Size> = [],       // those of its students who are in the registers
  unchecked: List<Text> = [],  // those who aren't, and have a standing case
}

// `current` is the position of the district's thresholds in the cover.
pub simd fn of_page(page: Page, found: Roll, cover: Cover, current: Size) -> Review {
  // Another school's student has no change listed, and their cases aren't revised.
  claim if succeeds {
    every notice in result.notices { not found.is_from_other_school(notice.place.row) }
  }

  claim before Review.revise(place: revised) { not found.is_from_other_school(revised.row) }

  var review = Review {}, finder = roll.Finder.new()
  page.for_each_student((student, is_patched) => {
    if finder.find(found, student.name) is some((place, record)) {
      review.rows.push(place.row)
      if record.summary is some(summary) {
        if not is_up_to_date(student, summary, current)
            and review.revise(student, place, summary, cover, current) {
          return
        }
      } else {
        // Another school's changes wouldn't be listed, so its cases are only checked for damage.
        student.for_each_case(_ => {})
      }
    } else {
      review.note_absence(student, cover)
    }

    if is_patched { review.patch.add(student.bytes) }
  })

  review
}

// Says whether a student's standing cases are just their spells, judged by today's thresholds, and
// none of their cases is joined. That's so for most, and then `cases.reconcile` would change
// nothing.
inline fn is_up_to_date(student: Student, summary: [u8], current: Size) -> Bool {
  claim if succeeds and result {
    match_summary(student.cases_from(0), summary, summary.size, current)
  }

  var at: Size = 0, summary_at: Size = 0, is_same = true
  spec var passed = List<PackedCase>()
  while at < student.cases.size {
    invariant passed + student.cases_from(at) == student.cases_from(0)
    invariant if is_same { match_summary(passed, summary, summary_at, current) }

    (case, next) = student.case_at(at)
    if case.is_standing() {
      is_same = is_same & (summary.le64(summary_at) == case.spell) & (case.threshold_set == current)
      is_same = is_same & (case.owns_from is none)
      summary_at += spells.finding_size
    } else {
      is_same = is_same & (case.ending?.merged_into is none)
    }

    spec passed = passed + [case]
    at = next
  }

  is_same and summary_at == summary.size
}

// A student is only passed over if their cases meet `cases.reconcile`'s terms for changing nothing.
pub proof fn skips_only_the_up_to_date(
  student: Student,
  summary: [u8],
  cover: Cover,
  current: Size,
) {
  claim if student.case_list(cover) returns known and spells.list_found(summary) returns found {
    if is_up_to_date(student, summary, current) returns true {
      cases.are_up_to_date(known, found, current)
    }
  }

  if student.case_list(cover) returns known { standing_hold(student.cases_from(0), known) }
}

// Puts the student in the patch, unless their cases turn out not to change. Says whether it did.
fn Review.revise(
  edit self,
  student: Student,
  place: Place,
  summary: [u8],
  cover: Cover,
  current: Size,
) -> Bool {
  claim every notice in @notices { notice.place == place or (old @notices).has(notice) }

  before = student.case_list(cover)
  var known = copy before, case_count = cover.case_count

  // Any student's joins may still be as the fourth format saved them. Later ones are left alone.
  formats.convert_fourth_format_joins(edit known)

  found = spells.list_found(summary)
  for change in cases.reconcile(edit known, found, cover.threshold_sets, current, edit case_count) {
    @notices.push(Notice { place, change })
  }

  if known == before { return false }
  if case_count > cover.case_count {
    @openings.push(Opening { row: place.row, start: @patch.size })
  }

  pages.put_student(edit @patch, student.name, known)
  true
}

fn Review.note_absence(edit self, student: Student, cover: Cover) {
  if student.case_list(cover).any(case => case.is_standing()) {
    @unchecked.push(student.name.utf8_lossy())
  }
}
