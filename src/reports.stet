// Writes the reports, as CSV. No cell needs quoting, since each holds names, dates or a number.
import time { Date }
import ./buffer { Buffer }
import ./cells { Dates, Labels }
import ./casebook { Casebook }
import ./cases { Change }
import ./marks { Totals }
import ./roll { Roll }
import ./spells { Spell, Threshold }
import ./year

pub const totals_header = "student,possible,present,excused,unexplained,unrecorded\n"

pub fn totals(students: Roll, part: Size) -> Buffer {
  var out = Buffer.new(room_for(students, bytes_each: 36))
  students.for_each_in_part(part, (_, record) => {
    Totals { present, excused, unexplained, unrecorded } = Totals.read(record.summary)
    out.make_room(record.name.size + 32)
    cells.put_name(edit out, record.name)
    for count in [
      present + excused + unexplained + unrecorded,
      present,
      excused,
      unexplained,
      unrecorded,
    ] {
      cells.put_count(edit out, count)
    }

    out.replace_last('\n')
  })

  out
}

pub const spells_header = "student,{spell_columns}\n"

pub fn spell_list(students: Roll, part: Size, dates: Dates, labels: Labels) -> Buffer {
  var out = Buffer.new(room_for(students, bytes_each: 96))
  students.for_each_in_part(part, (_, record) => {
    spells.for_each_found(record.summary, spell => {
      out.make_room(record.name.size + 1 + labels.spell_room())
      cells.put_name(edit out, record.name)
      cells.put_spell(edit out, spell, dates, labels)
    })
  })

  out
}

// A first guess at the size of one part of a report.
fn room_for(students: Roll, bytes_each: Size) -> Size {
  min(students.count, roll.part_size) * bytes_each
}

pub fn change_list(changes: [(Text, Change)], first_day: Date) -> Text {
  session_names = year.session_names(first_day)
  var report = "change,case,student,{spell_columns}\n"
  for (student, change) in changes {
    report.add("{describe(change.event)},{change.case.number},{student},")
    finish_row(edit report, change.case.spell, change.case.thresholds_met, session_names)
  }

  report
}

pub fn standing_cases(book: Casebook) -> Text {
  session_names = year.session_names(book.first_day)
  var report = "case,student,{spell_columns}\n"
  for student, known in book.students {
    for case in known {
      if not case.is_standing { continue }
      report.add("{case.number},{student},")
      finish_row(edit report, case.spell, case.thresholds_met, session_names)
    }
  }

  report
}

fn describe(event: cases.Event) -> Text {
  match event {
    :new => "new"
    :reopened => "reopened"
    :escalated => "escalated"
    :withdrawn => "withdrawn"
    :merged(number) => "merged into {number}"
  }
}

const spell_columns = "first,last,excused,unexplained,unrecorded,returned,thresholds"

fn finish_row(edit report: Text, spell: Spell, thresholds_met: [Text], session_names: [Text]) {
  report.add("{session_names[spell.first]},{session_names[spell.last]},")
  report.add("{spell.excused},{spell.unexplained},{spell.unrecorded},")
  if spell.returned is some(session) { report.add(session_names[session]) }
  report.add(",{thresholds_met.join(" ")}\n")
}
