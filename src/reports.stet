// Writes the reports, as CSV. No cell needs quoting, since each holds names, dates or a number.
import time { Date }
import ./casebook { Casebook }
import ./cases { Change }
import ./marks { Totals }
import ./roll { Roll }
import ./spells { Spell, Threshold }
import ./year

pub fn totals(students: Roll) -> Text {
  var report = "student,possible,present,excused,unexplained,unrecorded\n"
  students.for_each(0, students.count, (_, record) => {
    Totals { present, excused, unexplained, unrecorded } = Totals.read(record.summary)
    possible = present + excused + unexplained + unrecorded
    student = record.name.utf8_lossy()
    report.add("{student},{possible},{present},{excused},{unexplained},{unrecorded}\n")
  })

  report
}

pub fn spell_list(students: Roll, first_day: Date, thresholds: [Threshold]) -> Text {
  session_names = year.session_names(first_day)
  var report = "student,{spell_columns}\n"
  students.for_each(0, students.count, (_, record) => {
    spells.for_each_found(record.summary, spell => {
      report.add("{record.name.utf8_lossy()},")
      finish_row(edit report, spell, spell.thresholds_met(thresholds), session_names)
    })
  })

  report
}

pub fn change_list(changes: [(Text, Change)], first_day: Date) -> Text {
  session_names = year.session_names(first_day)
  var report = "change,case,student,{spell_columns}\n"
  for (student, change) in changes {
    report.add("{describe(change.event)},{change.case.number},{student},")
    finish_row(edit report, change.case.spell, change.case.thresholds_met, session_names)
  }

  report
}

pub fn standing_cases(book: Casebook) -> Text {
  session_names = year.session_names(book.first_day)
  var report = "case,student,{spell_columns}\n"
  for student, known in book.students {
    for case in known {
      if not case.is_standing { continue }
      report.add("{case.number},{student},")
      finish_row(edit report, case.spell, case.thresholds_met, session_names)
    }
  }

  report
}

fn describe(event: cases.Event) -> Text {
  match event {
    :new => "new"
    :reopened => "reopened"
    :escalated => "escalated"
    :withdrawn => "withdrawn"
    :merged(number) => "merged into {number}"
  }
}

const spell_columns = "first,last,excused,unexplained,unrecorded,returned,thresholds"

fn finish_row(edit report: Text, spell: Spell, thresholds_met: [Text], session_names: [Text]) {
  report.add("{session_names[spell.first]},{session_names[spell.last]},")
  report.add("{spell.excused},{spell.unexplained},{spell.unrecorded},")
  if spell.returned is some(session) { report.add(session_names[session]) }
  report.add(",{thresholds_met.join(" ")}\n")
}
