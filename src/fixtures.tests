// Builds the program's own values from the model's.
import ./marks { CodeTable, Marks }
import ./mask { Mask }
import ./model { Slot }
import ./sifting
import ./spells { Finding, Spell, Threshold }
import ./summaries { Summaries }

pub fn code_table() -> CodeTable {
  var codes = CodeTable.new()
  for mark in marks.Mark.all { _ = codes.define("/IN-"[Int(mark)], mark) }
  codes
}

pub fn open_sessions(slots: [Slot]) -> Mask {
  var open = Mask {}
  for session, slot in slots { open.set(session, slot.is_open) }
  open
}

pub fn marks_of(slots: [Slot]) -> Marks {
  var marks = Marks.new()
  expect code_table().classify(slots.map(slot => slot.code), open_sessions(slots), edit marks)
  marks
}

// Returns each student's spells that meet a threshold.
pub fn sifted(students: [Marks], thresholds: [Threshold]) -> List<List<Finding>> {
  var summaries = Summaries.new(), found = List<List<Finding>>()
  sifting.put_found(students, spells.Lowest.of(thresholds), edit summaries)
  summaries.for_each(
    students.size,
    (_, size, bytes) => found.push(spells.list_found(bytes[..size])),
  )
  found
}

pub fn findings_in(slots: [Slot], thresholds: [Threshold]) -> List<Finding> {
  sifted([marks_of(slots)], thresholds)[0]
}

pub fn spells_in(slots: [Slot], thresholds: [Threshold]) -> List<Spell> {
  findings_in(slots, thresholds).map(finding => finding.spell)
}
