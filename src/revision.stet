// Brings a casebook into line with the spells in the registers.
import ./buffer { Buffer }
import ./casebook { Casebook }
import ./cases { Case, Change }
import ./cover { Cover }
import ./pages
import ./roll { Roll }
import ./spells { Threshold }

pub type Revision {
  pub readonly cover: Cover,
  pub readonly changes: List<(Text, Change)>,
  pub readonly unchecked: List<Text>,  // those with a standing case who aren't in the registers
  students: Map<Text, List<Case>>,
}

// `found` has every student in the registers, with their spells that meet a threshold. Other
// students' cases are left as they are.
pub fn Revision.new(book: Casebook, found: Roll, thresholds: List<Threshold>) -> Revision {
  var cover = book.cover, students = Map<Text, List<Case>>()
  for page in 0..book.page_count() {
    pages.for_each_student(book.read_page(page), student => {
      students[student.name.utf8_lossy()] = student.case_list(cover.threshold_sets.size)
    })
  }

  current = cover.adopt(thresholds)
  var changes = List<(Text, Change)>(), case_count = cover.case_count
  found.for_each(0, found.count, (_, record) => {
    student = record.name.utf8_lossy()
    if record.summary.is_empty() and not students.has(student) { return }
    edit known = students.get_or_insert(student, [])
    now = spells.list_found(record.summary)
    for change in cases.reconcile(edit known, now, cover.threshold_sets, current, edit case_count) {
      changes.push((student, change))
    }
  })

  cover.case_count = case_count
  var unchecked = List<Text>()
  for student, known in students {
    if found.find(student) is none and known.any(case => case.is_standing) {
      unchecked.push(student)
    }
  }

  Revision { cover, changes, unchecked, students }
}

pub fn Revision.save(self, folder: Path) {
  casebook.save(folder, @cover, @students.size.ceil_div(256), part => {
    var page = Buffer.new()
    for at in 256 * part..min(256 * (part + 1), @students.size) {
      pages.put_student(edit page, @students.key_at(at), @students.value_at(at))
    }

    page
  })
}
