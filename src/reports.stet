// Writes the reports, as CSV. No cell needs quoting, since each holds names, dates or a number.
import ./marks { Totals }

pub fn totals(students: Map<Text, Totals>) -> Text {
  var report = "student,possible,present,excused,unexplained,unrecorded\n"
  for student, counts in students {
    Totals { present, excused, unexplained, unrecorded } = counts
    possible = present + excused + unexplained + unrecorded
    report.add("{student},{possible},{present},{excused},{unexplained},{unrecorded}\n")
  }

  report
}
