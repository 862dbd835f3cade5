// Builds the program's own values from the model's.
import ./marks { CodeTable, Marks }
import ./mask { Mask }
import ./model { Slot }
import ./spells

pub fn code_table() -> CodeTable {
  var codes = CodeTable.new()
  for mark in marks.Mark.all { _ = codes.define("/IN-"[Int(mark)], mark) }
  codes
}

pub fn open_sessions(slots: [Slot]) -> Mask {
  var open = Mask.new()
  for session, slot in slots { open.set(session, slot.is_open) }
  open
}

pub fn marks_of(slots: [Slot]) -> Marks {
  var marks = Marks {}
  codes = slots.map(slot => slot.code)
  expect code_table().classify(codes, open_sessions(slots), edit marks) == codes.size
  marks
}

pub fn spells_in(slots: [Slot], thresholds: [spells.Threshold]) -> List<spells.Spell> {
  var found = List<u8>()
  spells.put_found(marks_of(slots), spells.Lowest.of(thresholds), edit found)
  spells.list_found(found)
}
