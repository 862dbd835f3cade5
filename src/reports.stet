// Writes the reports, as CSV. Only a note can need quoting, and `call_file` sees to that.
import ./buffer { Buffer }
import ./call_file
import ./cases { Case, Change }
import ./cells { Dates, Labels }
import ./cover { Cover }
import ./due { Calls }
import ./entries { Entry }
import ./marks { Totals }
import ./pages { Page }
import ./revision { Revision }
import ./roll { Roll }
import ./spells

pub const totals_header = "student,possible,present,excused,unexplained,unrecorded\n"

pub fn totals(students: Roll, part: Size) -> Buffer {
  var out = Buffer.new(36 * students.part_size(part))
  students.for_each_in_part(part, (_, record) => {
    summary = record.summary else return  // Another school's student gets no row.
    Totals { present, excused, unexplained, unrecorded } = Totals.read(summary)
    out.make_room(record.name.size + 32)
    cells.put_name(edit out, record.name)
    for count in [
      present + excused + unexplained + unrecorded,
      present,
      excused,
      unexplained,
      unrecorded,
    ] {
      cells.put_count(edit out, count)
    }

    out.replace_last('\n')
  })

  out
}

pub const spells_header = "student,{spell_columns}\n"

pub fn spell_list(students: Roll, part: Size, dates: Dates, labels: Labels) -> Buffer {
  var out = Buffer.new(96 * students.part_size(part))
  students.for_each_in_part(part, (_, record) => {
    summary = record.summary else return  // Another school's student gets no row.
    spells.for_each_found(summary, spell => {
      out.make_room(record.name.size + 1 + labels.spell_room())
      cells.put_name(edit out, record.name)
      cells.put_spell(edit out, spell, dates, labels)
    })
  })

  out
}

pub const changes_header = "change,case,student,{spell_columns}\n"

pub fn change_list(revision: Revision, part: Size, style: Style) -> Buffer {
  var out = Buffer.new()
  revision.for_each_change(part, (student, change) => put_change(edit out, student, change, style))
  out
}

inline fn put_change(edit out: Buffer, student: [u8], change: Change, style: Style) {
  event = match change.event {
    :new => "new,"
    :reopened => "reopened,"
    :escalated => "escalated,"
    :withdrawn => "withdrawn,"
    :merged(_) => "merged into "
  }

  out.make_room(event.size + cells.number_room)
  out.put(event)
  if change.event is :merged(number) { cells.put_number(edit out, number) }
  put_case(edit out, student, change.case, style)
}

pub const cases_header = "case,student,{spell_columns}\n"

pub fn standing_cases(page: Page, cover: Cover, style: Style) -> Buffer {
  var out = Buffer.new(4 * (page.stored.size + page.patch.size))
  page.for_each_student((student, _) => student.for_each_case(case => {
    if case.is_standing() { put_case(edit out, student.name, case.unpack(cover), style) }
  }))

  out
}

pub const due_header = "case,student,{spell_columns},due,tries,last_try\n"

// Lists either the waiting cases whose student has returned, or the others.
pub fn due_cases(
  page: Page,
  has_returned: Bool,
  calls: Calls,
  cover: Cover,
  style: Style,
) -> Buffer {
  var out = Buffer.new()
  page.for_each_student((student, _) => {
    for waiting in calls.waiting(student.name.utf8_lossy(), student.case_list(cover), cover) {
      if (waiting.case.spell.returned is not none) != has_returned { continue }
      put_case(edit out, student.name, waiting.case, style)
      out.replace_last(',')
      last_try = waiting.tries.max().map(date => "{date}") else ""
      out.add("{waiting.due.join(" ")},{waiting.tries.size},{last_try}\n")
    }
  })

  out
}

pub const history_part_size = 2048

pub fn history(listed: [Entry], part: Size) -> Buffer {
  var out = Buffer.new()
  for entry in listed[part * history_part_size..].first_items(history_part_size) {
    out.add(call_file.row(entry))
  }

  out
}

// What's needed to write a casebook's cases.
pub type Style { dates: Dates, labels: List<Labels> }

pub fn Style.new(cover: Cover) -> Style {
  Style {
    dates: Dates.new(cover.first_day),
    labels: cover.threshold_sets.map(set => Labels.new(set)),
  }
}

inline fn put_case(edit out: Buffer, student: [u8], case: Case, style: Style) {
  labels = style.labels[case.threshold_set]
  out.make_room(cells.number_room + student.size + 1 + labels.spell_room())
  cells.put_number(edit out, case.number)
  cells.put_name(edit out, student)
  cells.put_spell(edit out, case.spell, style.dates, labels)
}

const spell_columns = "first,last,excused,unexplained,unrecorded,returned,thresholds"
